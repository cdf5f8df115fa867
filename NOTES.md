# Notes

## Open questions
- The office "receives references in every style". This is taken to mean that the data has been
  captured already, as CSL-JSON, which reference managers export. Typed-out references aren't parsed.
- "The preceding citation" could be one pair of brackets or a whole note. The stricter reading is
  used: "same as above" at the start of a note needs the whole note before it to name that one work.
- Is `["(" (year | "n.d.") ")"]` a group whose fields are all empty when there's no year? It's taken
  to be one, so it vanishes, fallback and all.

## Rules that must always hold
1. Two different works never share a short citation without a warning.
2. Year letters follow the order of the bibliography.
3. A group whose fields are all empty prints nothing, not even its punctuation.
4. "Same as above" appears only when the preceding citation names that one work, and never points
   the reader to a page that the author didn't cite.
5. Every cited work is in the bibliography exactly once, in the style's order, and no other is.
6. The author's own words come through unchanged.
