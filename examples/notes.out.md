# The Rising Sea

The tides were measured early,[^1] and measured well.[^2]
Not everyone trusted the dikes,[^3] and some had reason.[^4]

Salt came first,[^5] and silt after it,[^6] though the dates are in
doubt.[^7]

U. Berg[^8] blames the moon, and Okafor et al.'s[^9] figures bear her out. Nils Berg[^10] was
not convinced.[^11] He had said so twice.[^12]

[^1]: Nils Berg, *Tides of the North Sea* (Oslo: Fjord Press, 2001), 14.

[^2]: Ibid., 15–17.

[^3]: Nils Berg, “Do Dikes Hold?,” *Coastal History* 12, no. 3 (2001); see also Ulla Berg, *Tides* (2001), ch. 2.

[^4]: U. Berg, *Tides*, 90.

[^5]: Ada Okafor, Bo Lund, and Jean-Paul Roe, “Salt in the Polders,” *Soil* 8 (2015).

[^6]: Ada Okafor, Emre Çelik, and Jean-Paul Roe, “Silt,” in *Low Lands*, ed. Els van Dam (Delta, 2015), 9.

[^7]: Compare *Harbour Almanac* (n.d.) with N. Berg, *Tides*, 20.

[^8]: U. Berg, *Tides*, 92.

[^9]: Okafor et al., “Salt in the Polders.”

[^10]: Berg, “Do Dikes Hold?,” 44.

[^11]: Nor were Okafor et al. (“Silt,” 12), who rely on the *Harbour Almanac*.

[^12]: Berg, “Do Dikes Hold?”; N. Berg, *Tides*.

# Bibliography

Berg, Nils. “Do Dikes Hold?” *Coastal History* 12, no. 3 (2001): 41–60.

Berg, Nils. *Tides of the North Sea*. Oslo: Fjord Press, 2001.

Berg, Ulla. *Tides*. 2001.

*Harbour Almanac*. n.d.

Okafor, Ada, Emre Çelik, and Jean-Paul Roe. “Silt.” In *Low Lands*, edited by Els van Dam, 7–30. Delta, 2015.

Okafor, Ada, Bo Lund, and Jean-Paul Roe. “Salt in the Polders.” *Soil* 8 (2015).
