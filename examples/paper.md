# The Rising Sea

The tides were measured early [@berg-tides, p. 14], and measured well [@berg-tides, 15-17].
Not everyone trusted the dikes [@berg-dikes; see also @ulla, ch. 2], and some had reason
[@ulla, 90].

Salt came first [@salt], and silt after it [@silt, 9], though the dates are in
doubt.^[Compare [@almanac] with [@berg-tides, 20].]
