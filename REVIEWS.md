# Reviews

Bugs 1 to 4 of the first review, and 1 and 2 of the second, have since been fixed.

## 2027-01-08, at f5435f1

I read all of the code, and ran the built command on runs that meet initials, teams, editors, undated
works, `-@key` and "same as above"; on styles that choose by a work's type; on odd spaces, dates and
Markdown; and on a file cut short, a full disk and its own output. 16,000 random manuscripts, a third with
odd references, gave no panic. In the example author-date style, 2,800 random citations of works with authors
or editors collapsed as a separate model did, and missed no warning. 300 papers by 3,000 authors took 9 s.

Below, `early` and `tides` are Ann Berg's books of 1999 and 2001, and `roe` is Jo Roe's of 2001. The style is
examples/author-date.style unless another is given.

### Bugs, worst first

1. **A run cites a work under another work's title, with no warning.** Take the sample style under "Styles"
   in README.md, and add:

       narrative = names(author, form: family, max: 2) | italic(title)
       remainder = join(", ", date, locator)
       collapse = ", "

   *Atlas* (1999) and *Handbook* (2001) have no author, and both have the editor Els Dam.
   - Input: `[@atlas; @handbook]`.
   - Right: "(*Atlas*, 1999; *Handbook*, 2001)", or at least a warning. The ticket makes them a run by their
     editor, but rule 8 says that every work is still printed.
   - Got: "(*Atlas*, 1999, 2001)", with no warning. There's none even if a real *Atlas* of 2001, with no
     editor, is cited too, which breaks rule 1.
   - Likewise, in a style that cites legislation by its title, the Water Act and the Fisheries Act by the
     author Parliament give "(Water Act, 1999, 2001)".

2. **A remainder in a run fits two works, with no warning** (rule 1). In the example style, set
   `let date = year | if type is article-journal { "in press" } else { "n.d." }`. `ulla` is Ulla Berg's
   `article-journal` of 2001.
   - Input: `[@early; @tides] [@ulla]`.
   - Right: the warning that @tides and @ulla can't be told apart. The unchanged style prints the very same
     text, and does warn.
   - Got: "(Berg, 1999, 2001) (U. Berg, 2001)", with no warning.
   - The unchanged style misses it too if the other work is a film of 2001 called *Berg*, with a `director`.
     Without the director it warns.
   - The same warning can be false. In bug 1's style, `[@atlas; @handbook] [@other]`, where *Other* (2001)
     has another editor, says that @handbook and @other are each cited as "2001".

3. **A comment or code inside square brackets is read for citations.** NOTES.md says that they hold none.
   - Input: `[@early; <!-- @roe; --> @tides]`.
   - Right: Roe isn't cited, and so isn't listed (rule 5). A refusal would do too.
   - Got: `(Berg, 1999; <!-- Roe, 2001; --> Berg, 2001)`, with no warning. Roe is in the bibliography, though
     a reader sees no citation of it.
   - Input: ``[run `cite @early now` first]``. Right: unchanged (rule 6).
   - Got: ``(run `cite Berg, 1999, now` first)``, with no warning. And ``[the `git diff @{u}` output]`` stops
     the whole manuscript, with "@u isn't in the references".

4. **A no-break space in a citation breaks it, with no warning.** Here ⍽ is U+00A0.
   - Input: `[see⍽@early, p. 3]`.
   - Right: "(see Berg, 1999, p. 3)", as with a plain space. It looks the same to the author, and it counts
     as a space before a bare `@key` and after "p.".
   - Got: "[see Berg (1999), p. 3]". In notes.style it's "[see Berg,[^1] p. 3]", and the note has no page.
   - `[@early,⍽p. 3-5]` gives "(Berg, 1999, ⍽p. 3-5)" for "pp. 3–5". `[@early;⍽@roe]` and
     `[@early, p.&nbsp;3]` are refused, with "each part of a citation needs an @key".

5. **A range of years in free text loses its end.**
   - Input: `"issued": {"literal": "1910-11"}`.
   - Right: "(Berg, 1910-11)". NOTES.md says that free text is printed as the year, and "1914-18" is.
   - Got: "(Berg, 1910)", with no warning, and the month is November.

6. **A stray backtick pairs with one in the next block, if no blank line is between.**
   - Input: the line ``It`s so [@early].`` and just below it ``> It`s [@roe]``.
   - Right: both are cited, since Markdown's code can't run from a paragraph into a quote (rule 6).
   - Got: `[@early]` is left as written, with no warning. So it is across a `***` rule. If a closed fence
     with a backtick in it comes next instead, the manuscript is refused, with "this code fence isn't closed".

### For the owner to decide

README.md or NOTES.md names these gaps. I saw each, and none gets a warning.

- In a style that prints no "p.", `[@early; @tides]` and `[@early, p. 2001]` both give "(Berg, 1999, 2001)".
- In an author's note, page 2 of *Tides* and the book *Tides, 2* differ only in their italics.
- `[@early, p. 3]` and then `[@early, 2nd ed.]` gives "Ibid., 2nd ed.", which a reader takes for page 3.
- `[@early, 1999 edition]` gives "p. 1999 edition", "circa" is dropped from a date, and IAN Webb is
  "Webb, I. A. N."
- `$x^[2]$` becomes a note, and the link definition `[@roe]: address` becomes a citation.
- A Berg with a Greek Β shares "(Berg, 2001)" with the Latin one.

The open questions in NOTES.md on `[@undated; @early]` and on a lost initial do get their warnings, apart
from bug 2. These others aren't named, and get no warning:

- A `-@key` after another author's work reads as part of a run. `[@early, p. 3; -@roe]` and
  `[@early, p. 3; @tides]` both give "(Berg, 1999, p. 3; 2001)".
- A `<!--` in the middle of a sentence hides every citation up to the next `-->`, even paragraphs later.
- Front matter and HTML are read as prose. `nocite: [@roe]` becomes note 1, so that the first real citation of
  Roe is "Ibid.", and `<code>y^[a]</code>` gains a note.
- Two works with the open range "2001–" get "2001–-a" and "2001–-b".

## 2027-01-08, at e264b23

A second review of the same code, which leaves runs alone. The bugs above are still open. I read the source,
and ran the built command on tables and other blocks, CRLF, odd keys and locators, the example styles with
ordinary kinds of work, sorting in Latin and Cyrillic, CSL-JSON of the wrong shape, and slow pipes. Nothing
panicked. A library of 320 MB took 1 s. Thirteen large manuscripts in awkward shapes took 7 s at worst, and 12
papers by 3,000 authors, half of them entered with initials, took 6 s. I used no Markdown renderer, so what's
said of rendering goes by Markdown's rules. The keys and the default style are as above.

### Bugs, worst first

None of these gets a warning.

1. **A marker joins a table's row to the row above.** In notes.style, with a table that has no outer bars:

       Study | Result
       --- | ---
       [@early] | rose
       [@roe] | fell

   - Right: two rows, `[^1] | rose` and `[^2] | fell`. NOTES.md has a marker close up to the word before it
     within a paragraph, and the rows are kept if the table has outer bars.
   - Got: the one row `[^1] | rose[^2] | fell`. Roe is now cited for "rose", and "fell" is in a third cell,
     which a table of two columns doesn't show (rule 6).
   - With `:-- | --:` as the rule, the first row joins that too, as `:-- | --:[^1] | rose`, and it's no table.
   - A citation below `___` or a comment's line is pulled up as well, as in `<!-- check -->[^1] says so`.

2. **Both example styles print "In" and punctuation around nothing, for ordinary works.**
   - Input: `[@atlas]` in notes.style, where *Atlas* (1999) is a `book` with the editor Els Dam.
   - Right: "Els Dam, ed., *Atlas* (1999).", since the book isn't in anything.
   - Got: "Els Dam, ed., *Atlas*, in , ed. Els Dam (1999).", and the entry
     "Dam, Els, ed. *Atlas*. In , edited by Els Dam. 1999." A book with an author and an editor gets it too.
   - A `report` with `"page": "1-40"` gets "In , 1–40." there, and "In  (pp. 1–40)." in author-date.style.

3. **A year at the start of a wrapped line lets the code below be changed.**
   - Input:

         It ended in
         1990. The code:

             y = x^[2]

   - Right: unchanged, as it is if "1990." is on the first line. In Markdown a list that breaks into a
     paragraph has to start at 1, so this is code outside a list.
   - Got: `y = x[^1]`, and a new note that says "2". A `[@roe]` in that code is cited and listed.

4. **A known key in the text is read as a shorter one, or goes unreported** (rule 6).
   - Input: `@berg&roe show`, where the references have both `berg` (1990) and `berg&roe` (2005).
   - Right: a warning about @berg&roe, as there is if `berg` isn't in the references. `[@berg&roe]` works.
   - Got: "Berg (1990)&roe show". The wrong work is listed, and the right one isn't.
   - `如@early所示` is left as written with no warning, though `如@early 所示` gets one.

5. **Telling authors apart spells out an editor too.** In the example style, put
   `[names(editor, form: initials) " (Eds.), "]` after `"In "`. Cite Alf Berg's book of 2001, and Ann Berg's
   chapter of 2001 in a book by the editors Els Dam and Jo Roe.
   - Right: "In E. Dam and J. Roe (Eds.)". NOTES.md keeps a detail only if it helps to separate works, and
     no editor is in either citation.
   - Got: "In Els Dam and J. Roe (Eds.)". Showing a second author also lengthens a cut list of editors.

6. **A mark that closes after a key becomes its locator.**
   - Input: `[*see @early*]`. Right: "(*see Berg, 1999*)", or a refusal.
   - Got: `(*see Berg, 1999, *)`, whose stars are printed. `[(see @early)]` gives "((see Berg, 1999, ))".

7. **Italics inside italics are lost within one field.**
   - Input: in notes.style, an article called `On <i>The <i>Beagle</i> Diary</i> Again`.
   - Right: "On *The* Beagle *Diary* Again". NOTES.md says that italics inside italics are upright.
   - Got: "On *The Beagle* Diary Again".

### For the owner to decide

These follow the rules as they're written, or a test. None gets a warning.

- In notes.style, `silt, etc. [@early].` gives "silt, etc..[^1]", and so does any abbreviation, such as "U.S."
- Half-open intervals make a citation of what's between them. `On [0, 1), @early shows that (0, 1] is open`
  gives "On (0, 1), Berg, 1999, shows that (0, 1) is open", and in notes.style "On[^1] is open".
- A sort key ignores the options of `names`, and README.md doesn't say so. So
  `sort = names(author, form: family, max: 1), year` can't list "Berg et al." by year. And one person who's
  entered as both "Ann Berg" and "A. Berg" gets entries for "Berg, A." in the order 2005, 1999, 2010.
- Two such works of 2001 become "(Ann Berg, 2001)" and "(A. Berg, 2001)", and the second fits both.
- After `^[See [@early], p. 3.]`, a `[@early]` for the whole book is "Ibid.", which a reader takes for page 3.
- The capital that opens a note turns the prefixes "pH values" and "β-decay" into "PH values" and "Β-decay".
- The author's note `^[> 50% of sites.]` becomes a block quote, and `^[1990. A wet year.]` a list.
- Ukrainian names aren't sorted by their alphabet: Єфремов and Іваненко come after Яковенко.
