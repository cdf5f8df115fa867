# The Rising Sea

The tides were measured early [@berg-tides, p. 14], and measured well [@berg-tides, 15-17].
Not everyone trusted the dikes [@berg-dikes; see also @ulla, ch. 2], and some had reason
[@ulla, 90].

Salt came first [@salt], and silt after it [@silt, 9], though the dates are in
doubt.^[Compare [@almanac] with [@berg-tides, 20].]

@ulla [p. 92] blames the moon, and @salt's figures bear her out. Nils Berg [-@berg-dikes, 44] was
not convinced.^[Nor were @silt [12], who rely on the @almanac.] He had said so twice
[@berg-dikes; @berg-tides].
