# The Rising Sea

The tides were measured early (N. Berg, 2001b, p. 14), and measured well (N. Berg, 2001b, pp. 15–17).
Not everyone trusted the dikes (N. Berg, 2001a; see also U. Berg, 2001, ch. 2), and some had reason
(U. Berg, 2001, p. 90).

Salt came first (Okafor, Lund et al., 2015), and silt after it (Okafor, Çelik et al., 2015, p. 9), though the dates are in
doubt.[^1]

U. Berg (2001, p. 92) blames the moon, and Okafor, Lund et al.'s (2015) figures bear her out. Nils Berg (2001a, p. 44) was
not convinced.[^2] He had said so twice
(N. Berg, 2001a, 2001b).

[^1]: Compare (*Harbour Almanac*, n.d.) with (N. Berg, 2001b, p. 20).

[^2]: Nor were Okafor, Çelik et al. (2015, p. 12), who rely on the *Harbour Almanac* (n.d.).

# References

Berg, N. (2001a). Do Dikes Hold? *Coastal History, 12*(3), 41–60. https://doi.org/10.5555/ch.12.3

Berg, N. (2001b). *Tides of the North Sea*. Fjord Press.

Berg, U. (2001). *Tides*.

*Harbour Almanac* (n.d.).

Okafor, A., Çelik, E., & Roe, J.-P. (2015). Silt. In *Low Lands* (pp. 7–30). Delta.

Okafor, A., Lund, B., & Roe, J.-P. (2015). Salt in the Polders. *Soil, 8*.
