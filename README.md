# cite

`cite` is for a journal's editors, who have to print every author's citations in the journal's own style.
You write that style once, as templates for first mentions, later mentions and the bibliography. `cite` runs
them over a Markdown manuscript, and prints it with finished citations or notes and a sorted bibliography.
Where two works would look alike, it adds initials, more authors or year letters, as the style directs.

## Running it

Build the command at the top of this project. Then give it a style, the references in CSL-JSON, and the
manuscript. This example cites two works of 2001 by different Bergs.

```sh
stet build -o tmp/cite

cat > tmp/journal.style <<'END'
citations = in-text
sort = author, year
tell-apart = initials, year-letters
first = join(", ", names(author, form: family), year, [locator-label " "] locator)
bibliography = join(". ", names(author, inverted: first), year, italic(title)) "."
END

cat > tmp/references.json <<'END'
[{"id": "tides", "title": "Tides", "issued": {"date-parts": [[2001]]},
  "author": [{"given": "Ulla", "family": "Berg"}]},
 {"id": "kelp", "title": "Kelp", "issued": {"date-parts": [[2001]]},
  "author": [{"given": "Ann", "family": "Berg"}]}]
END

cat > tmp/paper.md <<'END'
The sea rose [@tides, p. 3], and the kelp died [@kelp].
END

tmp/cite tmp/journal.style tmp/references.json tmp/paper.md
```

Both would be "Berg, 2001", so each gets an initial:

```markdown
The sea rose (U. Berg, 2001, p. 3), and the kelp died (A. Berg, 2001).

# Bibliography

Berg, Ann. 2001. *Kelp*.

Berg, Ulla. 2001. *Tides*.
```

There are two fuller styles to start from. [notes.style](examples/notes.style) turns
[paper.md](examples/paper.md) into [notes.out.md](examples/notes.out.md), which has footnotes, and
[author-date.style](examples/author-date.style) turns it into [author-date.out.md](examples/author-date.out.md).
Read [Limits](#limits) before you rely on the output. The last section says
[what's proved and what's only tested](#whats-proved-and-whats-only-tested), and [NOTES.md](NOTES.md) has the
finer rules.

Warnings and errors go to standard error. The exit code is 0 if the manuscript was finished, even
with warnings, 1 for a mistake in one of the files, 2 if one can't be read or the command line is
wrong, and 3 if the output couldn't be written.

## The manuscript and the references

The manuscript is Markdown. A citation is `[@key]`, or with a prefix, a locator and more works,
`[see @berg, pp. 3-5; @roe, ch. 2]`. An odd key goes in braces, as in `@{a b}`, and `\@` is a plain @.
The author's own notes are written `^[like this, with [@berg] inside]`.

Within a citation's brackets, any Unicode space, or `&nbsp;`, does what a plain space does. Between the
words of a prefix or a locator, it's printed as typed. A citation is read as if its comments weren't there,
and they aren't printed. Code in a prefix or a locator is printed as written, and its `@`, `;` and brackets
mean nothing. Brackets with an `@` only in code or comments aren't a citation.

Code in backticks or a fence is printed as written. Outside lists and block quotes, so is a line that's
indented by four spaces or a tab, if it starts the manuscript, or follows a blank line or another
such line. A list runs from an item's mark until a blank line is followed by an unindented line
that isn't an item.

A table, with or without outer bars, runs from the line above its rule, such as `:-- | --:`, to the next
blank line. It keeps its rows: no marker closes up from one to another, and no narrative citation takes its
locator from the next. Nor does a marker close up to a rule such as `___`, or to a comment on lines of its own.

The references are a list in CSL-JSON, which Zotero and other reference managers export. A work's
`id` is its key.

In telling works apart, Cyrillic АВЕКМНОРСТУХІЈЅ look like Latin ABEKMHOPCTYXIJS, in either case and
with accents. They're printed and sorted as they were typed.

## Narrative citations

A work can be part of a sentence, if the style has a `narrative` template for its name, and a `remainder`
for the rest of its citation. Without them, a bare `@key` is left as it is, with a warning if it's known,
and `[-@key]` is refused.

| Written | In an in-text style | In a style with notes | In that style's author's notes |
|-|-|-|-|
| `@berg [p. 3] shows` | Berg (2001, p. 3) shows | Berg¹ shows | Berg (*Tides*, 3) shows |
| `@berg's view` | Berg's (2001) view | Berg's¹ view | Berg's (*Tides*) view |
| `Berg [see -@berg]` | Berg (see 2001) | Berg¹ | Berg see *Tides* |

- A bare `@key` is a citation if its @ begins a line or a note, or follows a space, `(`, a quotation mark,
  `*` or an em dash. Code, comments, links written `[…](…)`, prefixes and locators hold none.
- The key is in braces, or is letters, digits and underscores with single `-`, `.`, `:` or `/` between
  them. An unknown one may be someone's handle, so it's left as written, with a warning.
- Brackets that come next in the paragraph, with only space between, are its locator, unless they're a
  citation or a link. Write `\[` to keep them in the text.
- If the remainder prints nothing, `@key` is just the name, and `-@key` prints `later`. A name loses its
  last period where the author's would come straight after it.
- A marker's note is what `[@key]` would give. In the author's notes of a style with notes, a work's first
  mention has `first` in place of the remainder.
- Both forms count as citations, but "same as above" never replaces a name or a remainder.
- Where a name and remainder stand for a work, there's a warning if, locators aside, they'd fit another cited
  work too. For `-@key`, the name is taken with no added detail, since the author typed "Smith" and not
  "J. Smith".
- A narrative citation is refused if `narrative` prints only punctuation for its work.

## Giving a name once

With `collapse = ", "` in the style, works that are next to each other in one citation form a run if they
have exactly the same authors, in the same order, and `narrative` prints the same for each, with its own
detail. Works with no authors go by their editors, among themselves, and one with neither is in no run.
No work is moved to make a run.

| Written | Printed |
|-|-|
| `[@early; @tides; @roe]` | (Berg, 1999, 2001; Roe, 2004) |
| `[@early, p. 3; @tides]` | (Berg, 1999, p. 3; 2001) |
| `[@early; but see @tides]` | (Berg, 1999; but see Berg, 2001) |
| `Berg [-@early; @tides]` | Berg (1999, 2001) |
| `[@early; @tides]`, if Ulla Berg's 2001 is cited too | (Berg, 1999; A. Berg, 2001) |

- Each work after a run's first prints just its remainder, even at its first mention. The `collapse` text
  goes before it, but `between` stays after a locator.
- A work begins a new run if it has a prefix, or if its remainder would drop a locator that's printed
  otherwise.
- A work whose remainder prints nothing without a locator is in no run, so `[@undated; @early]` gives
  "(Berg; Berg, 1999)".
- A run opens with the short citation in place of "same as above". If that would drop its locator, "same as
  above" stays, and is in no run.
- There's a warning if a run's name and one of its remainders, locators aside, fit another cited work too.

## Styles

```
citations = in-text
sort = author | title, year
tell-apart = initials, authors, year-letters

let date = year | "n.d." ["-" letter]

first = join(", ", names(author, form: family, max: 2) | italic(title), date, locator)
bibliography = [names(author, inverted: first) ". "] date ". " [italic(title) "."]
```

A statement begins at the start of a line, and goes on over indented lines. `#` begins a comment.

| Statement | Meaning |
|-|-|
| `first`, `bibliography` | The templates for a first mention and for an entry. Both are required. |
| `later` | The short citation, for later mentions. The default is `first`. |
| `same` | "Same as above", such as `"ibid." [", " locator]`. The default is `later`. |
| `narrative`, `remainder` | The name in a sentence, and the citation without it. A style has both or neither. |
| `let NAME` | A template that those below it can use. |
| `sort` | Templates to sort by, each of which may follow `descending`. Ties, or all works if there's no `sort`, are in the order that they're first cited. |
| `tell-apart` | What to add when short citations look alike, in the order to try: any of `initials`, `given-names`, `authors`, `extras` and `year-letters`. |
| `citations` | `notes` (the default) or `in-text`. |
| `before`, `between`, `after` | The text around a citation's works. The defaults are `""`, `"; "` and `"."` in notes, and `"("`, `"; "` and `")"` in the text. |
| `collapse` | The text between the works of a run. Without it there are no runs. It needs `citations = in-text`, `narrative` and `remainder`. |
| `punctuation` | Whether a period or a comma goes `inside-quotes` or `outside-quotes` (the default). |
| `heading` | The Markdown above the bibliography. The default is `"# Bibliography"`. |

| Template | Prints |
|-|-|
| `"text"`, `title` | A text, or a field. `\"` and `\\` are the only escapes. |
| `a b`, `(a b)` | One and then the other. |
| `[a b]` | A group: nothing at all, unless a field in it prints. |
| `a \| b \| c` | The first option in which a field prints. If there's none, the last prints only if it can do without its fields, as `"n.d." ["-" letter]` can and `editor ", ed."` can't. |
| `join(", ", a, b)` | The parts that print, with the separator between them. |
| `if a { b } else { c }` | A choice, by whether a field in `a` prints. The other conditions are `type is book, report` and `several editor`. `else` is optional, and `else if` works. |
| `italic(a)`, `bold(a)`, `upper(a)`, `capital(a)` | `a` in that way. |
| `quoted(a)`, `quoted(a, "«", "»")` | `a` in quotation marks. |
| `extra(a)` | `a`, but only for a work that the step `extras` tells apart. |
| `names(author, form: initials, …)` | A list of names, with the options below. |

The options of `names`, with the default first where there's a choice:

- `form: full`, `initials` or `family`, and `inverted: no`, `first` or `all`.
- `max: N` cuts a list of more than N names to `keep: 1`, and adds `et-al: " et al."`.
- `between: ", "` and `last: " and "` go between names, and `pair:` replaces `last` in a list of two.
- `initial: ". "` follows each initial, and `comma: ", "` an inverted family name.

A given name that's just two or three capitals is that many initials, so "JR" gives "J. R.", unless the
family name is all capitals too. The full form stays as it was typed.

The fields are CSL's, such as `author`, `editor`, `title`, `title-short`, `container-title`, `volume`,
`page` and `DOI`. [src/work.stet](src/work.stet) lists them all. There are also:

- `year`, `month` and `day`, and the same after `accessed-` or `original-`. `year` includes the year
  letter, and `letter` is that letter alone, for a work with no year.
- `locator`, without any "p." that the author wrote, and `locator-label`, which is "p." or "pp." if the
  locator is pages.
- `first-note`, the number of the note that first cites the work, and `entry-number`, its place in
  the bibliography.

## Limits

The likeliest come first. None gets a warning or an error, unless it says so.

### In an ordinary paper

- In a style with notes, `etc. [@a].` gives "etc..[^1]", and so does any abbreviation. Leave out the
  second period.
- A marker doesn't close up over a no-break space, so that space stays before the period. Put a plain
  space before the citation.
- A table runs to the next blank line, so a caption or a heading needs one above it.
- `pp. xi-xii` keeps its hyphen. Write `xi--xii`.
- Quotes inside a quoted title stay double. Make them single in the references.
- A month of 0 refuses the references with an error, even in a work that isn't cited. Leave the month out.
- Only CSL-JSON is read, and not references that are typed out.
- One person who's entered as both "Ann Berg" and "A. Berg" is sorted and told apart as two people, though
  "A. Berg, 2001" then fits both. Enter each name in one way.
- A locator that begins with a bare number is a page, unless it's an ordinal or is like `2:45`. So
  "1999 edition" gets "p.". Write "the 1999 edition".
- "Ibid." can seem to repeat a page that wasn't meant. Any locator with a number counts as a new place, so
  "Ibid., 2nd ed." may follow a citation of page 3. A page outside the brackets, as in `^[See [@a], p. 3.]`,
  isn't seen at all. Give each citation its page, inside its brackets.
- Front matter, HTML and `$math$` are read as prose. So are indented lines in a list or a block quote, or
  just below a heading or a line of prose. There `nocite: [@a]` is a citation, and `x^[2]` becomes a note.
  Add such front matter afterward, fence such code, and write `x^{[2]}`.
- A paragraph that's indented like code is taken for code. Its citations are left as they are, and each
  known key gets a warning. Take the indentation out.
- A mark that closes just after a key becomes its locator, so `[*see @a*]` gives `(*see Berg, 1999, *)`.
  Write `[*see* @a]`. Emphasis that closes before the brackets of `*@a* [p. 3]` leaves them in the text.
- The capital that opens a note turns the prefix "pH values" into "PH values". Put another word first.
- A `-@key` after another author's work reads as part of a run, so `[@berg, p. 3; -@roe]` gives
  "(Berg, 1999, p. 3; 2001)". Put the `-@key` first.
- A date's "circa" is dropped, and so are the month and day that end a range. Give such a date as free text.
  But the free text "1910-11" is read as November 1910, so write that range with an en dash.
- A marker closes up to a bare URL, and some renderers take it for part of that. Write `<address>`.

### In writing a style

- A group vanishes with its fallback, so `["(" (year | "n.d.") ")"]` prints nothing if there's no year.
  Leave out the square brackets.
- A sort key ignores the options of `names`, so it can't list all of "Berg et al." by year.
- Detail goes to every list of a work's names. Spelling out its first author spells out its first editor
  too, and showing more authors shows more editors.
- Works that look alike only in their first mentions, only with a locator, or only in name and remainder,
  get a warning and no detail.
- A name and remainder are compared without a locator. So "Berg (Tides 2)" could be page 2 of one work or
  the title of another, and a run's "Berg, 1999, 2001" could be page 2001. Print `locator-label`.
- `narrative` has to name works as the citations do. If it gives an editor where they give a title, that
  editor's *Atlas* and *Handbook* make the run "(*Atlas*, 1999, 2001)".

### In unusual text

- A stray backtick can pair with one in the next row of a table, or in a quote, past a rule or in a fence
  just below. The citations between them are left as written. If that hides a closing bracket or an opening
  fence, the manuscript may be refused. Write `` \` ``.
- A stray `<!--` hides every citation up to the next `-->`, even paragraphs later. Write `\<!--`.
- Half-open intervals make a citation of what's between them, as in `[0, 1), @a shows that (0, 1]`.
  Write `\[`.
- Only `[@key](address)` is a link. `[ask @key][1]`, `[@key]: address` and a `[@key]` inside an address
  are read as citations. Write `\@`.
- A wrapped line that begins like "1990. " opens a list, so indented code below it is read as prose. Fence
  the code.
- The author's note `^[1990. A wet year.]` becomes a list, and `^[> 50% of sites.]` a block quote. Write
  `1990\.` and `\>`.
- A bare `@berg&roe` cites `berg`, if that's a key too, so write `@{berg&roe}`. A key that's part of a word, as in
  `see@berg` or `如@berg所示`, is left as written. Put it in brackets.
- A name such as "Lund et al." loses its period if `[@b].` begins the next line, even where that marker
  can't close up, as below a heading. Put a blank line between them.
- Two or three capitals are taken for initials, so IAN Webb is "I. A. N. Webb", but JR WEBB is "J. WEBB".
  Enter "Ian" and "J. R.".
- Italics inside italics are lost within one field, as in `<i>The <i>Beagle</i> Diary</i>`. Write
  `<i>The</i> Beagle <i>Diary</i>`.
- Ukrainian names aren't sorted by their own alphabet, so Єфремов and Іваненко come after Яковенко.
- No script but Cyrillic is matched with Latin, so a name with a Greek Β for its B isn't seen to look like
  the other.
- A missing space tells nothing apart, so "A. Berg" looks like "Aberg", and gets detail or a warning.
- Two works with the open range "2001–" get "2001–-a" and "2001–-b".
- Every cited work is compared again for each kind of detail that a run's name has. With 20,000 works that
  takes a second or two, but minutes if they're by teams of a dozen who all have one family name.

## What's proved, and what's only tested

What's proved holds for every manuscript that the command finishes. What's tested has been tried on
examples and generated inputs. `stet prove --thorough` checks the first, and
`stet test --thorough --scripts` the second.

The proofs cover the middle of the job, and both ends are only tested. One end is reading: the style, the
references, and which parts of the manuscript are citations, with their keys, prefixes and locators. The other
is setting what the style prints for each mention into the text or a note. Many of the limits above lie there.

The numbers below are those of the rules in [NOTES.md](NOTES.md).

### Look-alikes (rule 1)

It's proved that a warning names both works, before the manuscript is printed, in each of these cases:

- Two cited works look alike in their short citations, or in any mention but "same as above" or a remainder.
- The name and remainder of a narrative citation or a `-@key`, without the locator, look like another cited
  work's. The same goes for a `first` that takes the remainder's place.
- A remainder in a run, without its locator and under the name of the run's first work, looks like another
  cited work's.

Which texts look alike is only tested, and so is that tidying their punctuation can't make them alike. It's
also only tested that the name and remainder being compared are those that the reader sees. That includes
leaving the detail off a typed name, and picking a run's name out of its first citation.

### Year letters (rule 2)

It's proved that works which still look alike at the `year-letters` step get a, b, c in bibliography order,
and that no other step changes a letter. A letter that wouldn't show in the short citation isn't given. If
that step is the style's last, then of two works that only their letters tell apart, the one listed first has
the earlier letter.

How a template prints the letter is only tested.

### Groups (rule 3)

It's proved that a group whose fields are all empty prints nothing, and that one which prints anything has a
visible character from a field or the locator.

It's only tested which tags and characters count as invisible, that a group prints when it should, and that
a fallback's last option vanishes too.

### "Same as above" (rule 4)

It's proved that this is printed only when the preceding citation names that one work. At the start of a
note, the whole of the note before has to. The two citations then have the same locator, or this one prints
its own, which names a place if the one above has a locator.

It's only tested that spaces don't make locators differ, and that a place, such as "ch. 2", is told from a
remark, such as "my italics". So is the numbering of the notes, and that "same as above" is used wherever it
may be, and never where a remainder is due.

### The bibliography (rule 5)

It's proved that the bibliography has each cited work once and no other, numbered from 1. No work comes after
one that it should precede by the style's sort keys, and the output ends with a paragraph for each, in that
order.

Turning a name, a title or a date into a value to sort by is only tested. So are the order of ties and the
words of an entry.

### The author's words (rule 6)

It's proved that splitting the manuscript into text, code, citations and notes loses nothing. Spaces and `>`
aside, the running text keeps its words in order and its punctuation in order, and gains only the citations
and markers, in their places. Adding a text or a marker drops a `>` only from the start of a line.

It's only tested that spaces and a quote's `>` change just where NOTES.md says, and never in code, and that
punctuation trades places with nothing but a marker. So are the warning for a key that's left, the printing
of the author's notes, prefixes, locators and possessives, and a name's last period.

### Runs (rule 8)

It's proved that collapsing drops and moves no mention, loses no locator that was printed before, and changes
nothing if the style has no `collapse`. A work is collapsed only if it has no prefix, and follows one with the
same authors, or editors, that isn't "same as above". `narrative` prints the same for both, and both have a
remainder.

It's only tested that works collapse wherever they should, that each name and remainder is printed from the
right reference and with its detail, and that prefixes and separators are printed.

### Everything else

The rest is only tested. That includes names, the search for the detail that tells works apart, the other
warnings, the Markdown for emphasis, and rules 7, 9 and 10. The tests are filed by subject, and share their
references and helpers through [helpers.tests](src/helpers.tests). These are the broadest:

- [rules.tests](src/rules.tests) generates styles, references and manuscripts, and checks the finished text
  against rules 1 to 6. It checks narrative citations and runs against a model.
- [notes.tests](src/notes.tests) compares generated notes with what their author wrote and cited.
- [phrase.tests](src/phrase.tests) and [verbatim.tests](src/verbatim.tests) check that a citation gives what it
  would with plain spaces and no comments, and that code is left alone.
- [blocks.tests](src/blocks.tests) checks that each row of a generated table gives what it would alone.
- [examples.tests](src/examples.tests) tries the example styles with every choice among ten fields, and runs
  the example at the top of this page.
- [large.py](test/large.py) runs 20,000 works and 100,000 citations, which take about a second.
