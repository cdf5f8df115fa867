# Notes

## Rules that must always hold
They apply to the manuscript as `cite` reads it. README.md's "Limits" say where that isn't how Markdown, or
the author, would read it.

1. Two different works never share a short citation without a warning. A narrative citation, a `-@key` or
   a remainder in a run never fits two cited works without a warning that names both. What counts as
   sharing and fitting is under "Look-alikes" below.
2. Year letters follow the order of the bibliography.
3. A group whose fields are all empty prints nothing, not even its punctuation.
4. "Same as above" appears only when the preceding citation, of any kind, names that one work. If that one
   has a locator, this one has the same, or prints its own with a page or a number in it.
5. Every cited work is in the bibliography exactly once, in the style's order, and no other is.
6. The author's own words, and whatever is read as code, come through unchanged, apart from what's under
   "Markers and the author's text" below. A comment in a citation isn't among those words. No known key is
   left in prose or indented code without a warning, unless it's part of a longer word.
7. Every note prints just the works that were cited in it, in their places.
8. Every work in a citation is printed in the author's order, with its own prefix. With `collapse`, none
   loses its locator, and every work in a run has the run's `narrative` name. Without it, there are no runs.
9. Neither the kind of space in a citation, nor what a comment or code says, changes which works and pages
   are cited.
10. A table keeps its rows.

## Other rules that a user would notice

### Look-alikes
- Two texts look alike if they differ only in case, emphasis, invisible characters, the shape of quotes and
  dashes, or spaces, periods and commas that aren't between digits. Accents count, but the dot of a Turkish
  i doesn't.
- Only cited works are compared, and without the author's prefix. A short citation counts even if the
  manuscript never uses it.
- A name and remainder are compared as a narrative citation prints them without a locator, and also with the
  other works' short citations. So are a name and the `first` that follows it in an author's note. Where
  `-@key` prints `later`, or a citation gets a note of its own, that's compared and the name isn't.
- A remainder in a run fits another work if that one's remainder looks the same, without a locator, and its
  name would look like the run's when printed by the template and with the detail of the run's first work.
  That template is `later` if it prints the same as `first` for that work, and after a `-@key`'s remainder
  it's `narrative` with no detail. The name is the first list of names that the template prints, or its
  fallback, or else the first field, with any words that go with that field alone, as in `editor ", ed."`.
- A detail is kept only if it helps to separate some works, and a name is spelled out only at the position
  that does so. What a work is given also shows in its first mention and its bibliography entry.
- Letters start from a in each set of works that look alike, and go on from z to aa. A year that doesn't end
  in a digit gets a hyphen, as in "forthcoming-a". If the year is an extra, and `extras` comes before
  `year-letters`, it's shown for the letter's sake.

### "Same as above", and runs
- "Same as above" is only for the first work in a citation. It doesn't reach across a note with no
  citations, or between the text and a note. The short citation is used instead if `same` would print
  nothing or drop a new locator. A number in code names no place.
- For a run, two people are the same if all the parts of their names are, once tags, entities and extra
  spaces are read. A work that's cited twice in a row makes a run with itself.

### Warnings and refusals
- There are also warnings for two entries that look the same (probably one work entered twice), a year
  letter that the bibliography doesn't print, a locator that the style doesn't print, and a known key
  that's left in a prefix or a locator. In indented code, a key gets its warning even after a backslash or
  in backticks.
- Nothing is printed if a key in brackets is unknown, an id is repeated, a citation is malformed, or
  `first`, `later` or `bibliography` prints only punctuation for a cited work. `[^label]` notes are
  refused too, and so are a fence that isn't closed and a template that's nested some 200 deep.
- `[anti-@berg]` is refused, since a `-@key` would drop the author's hyphen. The `-` has to begin its part
  of the citation, or follow a space or a comma.

### Reading the manuscript
- Escapes and HTML comments hold no citations. A fence may be in a list or a quote.
- For indented code, no list is opened by a rule such as `* * *`, or by an item's mark in a note, a comment,
  code or a block quote, and a line with just a quote's `>` isn't blank.
- A table's rule has cells of hyphens, and at least one `|` or `:`. One in code or a comment doesn't count.
  Nothing joins a table's first line to prose just above it. Brackets and notes that would run out of a
  row, or into a table, aren't closed, so `[@key` and `^[` are refused there.
- A key in braces may have anything in it but a square bracket or a closing brace. A bare key's letters and
  digits may be of any script, and code ends it. An `'s` after it is a possessive only if it ends the word.
- Before a bare key, a backtick or a prime isn't a quotation mark, `---` isn't an em dash, and a quote's `>`
  needs a space after it. Otherwise the key is left as written.
- A space in a citation doesn't include `\&nbsp;`, `&#160;` or a zero-width space. Keys, ids and locators
  are the same if they differ only in the kind of space. There may be space between a key and the comma
  before its locator. A line break in a citation's code is printed as a space.
- A narrative citation's locator may have an `@` in code or a comment, and may be on the next line of a
  quote. Brackets stay in the text if they follow a comment, are below a heading or in a deeper quote, have
  others inside them, as in `@berg [p. 3 [sic]]`, or have a link's label, as in `@berg [posted it][1]`.
- A locator is also pages if it begins with p., pp., or page or pages and a page's number, but not with an
  abbreviation such as p.m. In the pages and ranges that it begins with, a hyphen between digits, or two
  between letters or digits, becomes an en dash. The rest is left alone. One like 2:45 gets those dashes
  too, and keeps a "p." or "pp." that the author wrote.

### Markers and the author's text
- A citation's marker closes up to the word before it, even over a line break and that line's `>` marks. It
  stays put if it begins a paragraph or a deeper quote, or is below a heading's line of `=`. A `>` that's two
  columns left of the one above is taken to end a list item, and so to begin a paragraph.
- It moves after any of `.,;:!?` that follow, as does the marker of an author's note that begins a line. It
  stops one mark short where it would break an image or make a link.
- No marker becomes a note's definition. One that would, at the start of a line or after the marks of a
  quote or a list, moves after its colon, and gets a space if a parenthesis is next: `:[^1] (b)`.
- A citation in parentheses gets a space before it where it would meet a `]` and make a link, and so does
  the author's `(` straight after a name's marker. A name that begins a line is escaped where it would open
  a list, a heading or a quote.
- A note that a citation opens begins with a capital, unless it begins with a field. The author's own note
  is trimmed, indented and taken out of any block quote. In a style with notes, a citation inside it has no
  `before`, and has `after` only if it ends the note.
- The style's period is dropped after `.`, `?`, `!` or `…`, and its comma after a comma. So are the author's,
  after a citation in their own note. A name also loses its last period where the author's reaches it past
  other markers, as in `@a [@b].` The dots of an ellipsis aren't periods.

### Printing and sorting
- A field, a locator or a remainder is empty if it has nothing to see: only spaces, invisible characters
  and, in a field, tags such as `<i>`. `narrative` is never given the locator.
- In a field, `<i>`, `<b>`, `<sub>` and `<sup>` are obeyed, and the tags for small capitals and protected
  case are dropped. Italics inside the style's italics are upright. In a name, all of those tags are
  dropped. Entities such as `&amp;` are decoded, except in an id.
- Emphasis is written with stars, or with `<em>` and `<strong>` where Markdown would misread those.
- In deciding whether "JR" is two initials, a family name is all capitals if it has a capital and no small
  letter. So "van BERG" isn't, even if the reference gives "van" as a non-dropping particle.
- Months and seasons are printed in English, and a year before 1 as "380 BCE". Free text that isn't a date
  such as 2001-05 is printed as the year, and sorted by its first four-digit number, if it has one.
- Sorting goes word by word and ignores case, accents and punctuation other than commas. Whole numbers go by
  value, names by family name and then given name, and empty keys go last. "The" counts as a word, and
  "van Gogh" is under V. The style's own words count only in a key that prints no field.
