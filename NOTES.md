# Notes

## Open questions
None.

## Rules that must always hold
1. Two different works never share a short citation without a warning. A narrative citation, a `-@key`
   or a remainder in a run never fits two cited works without a warning that names both.
2. Year letters follow the order of the bibliography.
3. A group whose fields are all empty prints nothing, not even its punctuation.
4. "Same as above" appears only when the preceding citation, of any form, names that one work, and never
   points the reader to a page that the author didn't cite.
5. Every cited work is in the bibliography exactly once, in the style's order, and no other is.
6. The author's own words, and whatever is read as code, come through unchanged, and no known key is
   left in prose or indented code without a warning. A comment in a citation isn't among those words.
7. Every note prints just the works that were cited in it, in their places.
8. With `collapse`, every work in a citation is still printed, in the author's order, with its own prefix
   and locator, and every work in a run has the run's `narrative` name. Without it, nothing is collapsed.
9. Neither the kind of space in a citation, nor what a comment or code says, changes which works and pages
   are cited.
10. A table keeps its rows.

## Other rules that a user would notice
- Two texts look alike if they differ only in case, emphasis, invisible characters, the shape of
  quotes and dashes, or spaces, periods and commas that aren't between digits. Accents count, but the
  dot of a Turkish i doesn't. The Cyrillic letters that README.md lists look like their Latin twins.
- A field or a locator is empty if it has nothing to see: only spaces, invisible characters and, in a
  field, tags such as `<i>`.
- Only cited works are compared. A short citation counts even if the manuscript never uses it. The
  author's prefix isn't part of what's compared.
- Detail is added by comparing short citations. Works that look alike only in their first forms, or
  only with a locator, get a warning and no detail.
- A name and remainder are compared as a narrative citation prints them, and also with the other works'
  short citations. So are a name and the `first` that follows it in an author's note. Where `-@key` prints
  `later`, or a citation gets a note of its own, that's compared like any other mention, and the name isn't.
- `narrative` is never given the locator. A remainder prints nothing if it has nothing to see.
- For a run, two names are the same if all their parts are, once tags, entities and extra spaces are
  read. So "A. Berg" isn't "Ann Berg". A work that's cited twice in a row makes a run with itself.
- "Same as above" stays, and is in no run, if the short citation would drop its locator.
- A remainder in a run fits another cited work if that one's remainder looks the same, without a locator,
  and its name would look like the run's, if it were printed by the template and with the detail of the
  run's first work. After a `-@key`'s remainder, that's `narrative` with no detail. The name is the first
  list of names that the template prints, or its fallback, or else the first field. Words that go with that
  field alone, as in `editor ", ed."`, are part of it, and no others are.
- A detail is kept only if it helps to separate some works, and a name is spelled out only at the
  position that does so. What a work is given also shows in its first mention and its bibliography entry.
- Letters start from a in each set of works that look alike, and go on from z to aa. A year that's a
  word gets a hyphen, as in "forthcoming-a". A letter that the short citation can't print isn't given.
  If the year is an extra, and `extras` comes before `year-letters`, it's shown for the letter's sake.
- "Same as above" is only for the first work in a citation. In the notes, it doesn't reach across one
  with no citations, and it never reaches between the text and a note. The short citation is used
  instead if the one above has a locator and this one has none, or a different one with no page or
  number in it, such as "my italics". It's also used if `same` would print nothing or drop a new locator,
  or if the next work continues its run.
- There are also warnings for two entries that look the same (probably one work entered twice), a year
  letter that the bibliography doesn't print, a locator that the style doesn't print, and a known
  @key that isn't read as a citation, in the text, a prefix or a locator.
- Nothing is printed if a key in brackets is unknown, an id is repeated, a citation is malformed, or
  `first`, `later` or `bibliography` prints only punctuation for a cited work. `[^label]` notes are
  refused, and so is a template that's nested some 200 deep.
- Escapes, code and HTML comments hold no citations. A fence may be in a list or a quote, and one that
  isn't closed is refused.
- For indented code, no list is opened by a rule such as `* * *`, or by an item's mark in a note, a
  comment, code or a block quote. So an indented line after `> - item` and a blank line is code.
  A line with just a quote's `>` isn't blank. A known key in that code gets its warning
  even after a backslash or in backticks, and no marker closes up to the code.
- A key in braces may have anything in it but a square bracket or a closing brace. A bare key's
  letters and digits may be of any script. A backtick or a prime before it isn't a quotation mark, and an
  `'s` after it is a possessive only if it ends the word.
- A space in a citation is any of Unicode's white space, or an `&nbsp;` with no backslash. `&#160;` and a
  zero-width space aren't. Keys, ids and locators are the same if they differ only in the kind of space.
- Brackets after a narrative citation are its locator even if they have an `@` in code or a comment.
  A comment between the key and the brackets leaves them in the text.
- A number in code names no place, so it doesn't let "same as above" follow a citation of a page.
- Code in a citation ends a bare key, and a line break in it is printed as a space. There may be space, as
  a comment may leave, between a key and the comma before its locator.
- A narrative citation's locator may be on the next line of a quote, but not below a heading or a table's
  row, or in a deeper quote.
- A table's rule has cells of hyphens, and at least one `|` or `:`. One in code or a comment doesn't count.
  Nothing joins a table's first line to prose just above it. Brackets and notes that would run out of a
  row, or into a table, aren't closed, so `[@key` and `^[` are refused there.
- A line of `=`, as below a heading, is a rule that no marker closes up to.
- The @ of `>@berg` doesn't begin its line, and `---` isn't an em dash, so after either the key is left as
  written, with a warning. `> @berg` is a narrative citation.
- The brackets of `@berg [posted it][1]` are a link, and not a locator. Nor are brackets that have others
  inside them a locator, as in `@berg [p. 3 [sic]]`. Both stay in the text.
- `[anti-@berg]` is refused, since a `-@key` would drop the author's hyphen. The `-` has to begin its part
  of the citation, or follow a space or a comma.
- The works in one citation stay in the author's order.
- A locator is pages if it begins with p., pp., a number that isn't an ordinal, or page or pages and a
  page's number, but not with an abbreviation such as p.m. In the pages and ranges that it begins with,
  a hyphen between digits, or two between letters or digits, becomes an en dash. The rest is left alone.
  One that begins with digits, a colon and a digit, as in 2:45, gets those dashes too, but no "p." or
  "pp." unless the author wrote one.
- The author's text changes in three ways only. A citation's marker closes up to the word before it,
  and moves after any of `.,;:!?` that follow, as does the marker of an author's note that begins a line.
  It stops one mark short where it would break an image or make a link. Within one paragraph of a quote,
  it closes up over a line break and that line's `>` marks, which count as space. A citation that begins
  a paragraph or a deeper quote stays put. A `>` that's two columns left of the one above is taken to
  end a list item, and so to begin a paragraph.
  A note that a citation opens begins with a capital, unless it begins with a field. The author's own
  note is trimmed, indented and taken out of any block quote, and a period or a comma after a citation
  in it is tidied as the style's would be.
- No marker becomes a note's definition. One that would, at the start of a line or after the marks of a
  quote or a list, moves after its colon, and gets a space if a parenthesis is next: `:[^1] (b)`.
- A citation in parentheses gets a space before it where it would meet a `]` and make a link, and so
  does the author's `(` straight after a name's marker. A name that begins a line is escaped where it
  would open a list, a heading or a quote.
- A name also loses its last period where the author's reaches it past other markers, as in `@a [@b].`
  The dots of an ellipsis aren't periods.
- In a style with notes, a citation inside the author's own note has no `before`, and has `after` only
  if it ends the note.
- The style's period is dropped after `.`, `?`, `!` or `…`, and its comma after a comma.
- Sorting goes word by word and ignores case, accents and punctuation other than commas. Whole numbers
  go by value, names by family name and then given name, and empty keys go last. "The" counts as a
  word, and "van Gogh" is under V. The style's own words count only in a key that prints no field.
- In deciding whether "JR" is two initials, a family name is all capitals if it has a capital and no
  small letter. So "van BERG" isn't, even if the reference gives "van" as a non-dropping particle, and
  the given name "IAN" beside it is three initials.
- Months and seasons are printed in English, and a year before 1 as "380 BCE". A date that's given as
  free text is printed as the year, and sorted by its first four-digit number, if it has one.
- In a field, `<i>`, `<b>`, `<sub>` and `<sup>` are obeyed, and the tags for small capitals and protected
  case are dropped. Italics inside italics are upright. In a name, all of those tags are dropped.
  Entities such as `&amp;` are decoded, except in an id.
- Emphasis is written with stars, or with `<em>` and `<strong>` where Markdown would misread those.
