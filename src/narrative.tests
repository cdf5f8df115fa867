// Tests narrative citations and -@key, from the manuscript to the finished text.
import ./audit
import ./references
import ./style
import ./typeset { Finished, Refusal }

const library = `
  [{"id": "a", "title": "Kelp", "author": [{"family": "Berg", "given": "Ann"}], "issued": 2001},
   {"id": "b", "title": "Tides", "author": [{"family": "Roe", "given": "Bo"}], "issued": 1999},
   {"id": "c", "title": "Reefs", "author": [{"family": "Berg", "given": "Ann"}], "issued": 2001},
   {"id": "ulla", "title": "Dunes", "author": [{"family": "Berg", "given": "Ulla"}], "issued": 2001},
   {"id": "dam", "title": "Dikes", "author": [{"family": "Dam", "given": "Els"}], "issued": 2001},
   {"id": "many", "title": "Silt", "author": [{"family": "Lund"}, {"family": "Ng"}]},
   {"id": "undated", "title": "Fog", "author": [{"family": "Ng", "given": "Li"}]}]
  `

const in_text = `
  citations = in-text
  first = join(", ", author | title, year, locator)
  later = join(", ", names(author, form: family, max: 1) | title, year, locator)
  same = "ibid." [", " locator]
  narrative = names(author, form: family, max: 1)
  remainder = join(", ", year, locator)
  bibliography = title [" " year]
  `

const in_notes = in_text.replace("citations = in-text", "before = \"«\"\nafter = \"»\"")

// Gives one of a style's statements another value.
fn setting(house: Str, name: Str, value: Str) -> Text {
  house.lines().filter(line => not line.starts_with("{name} =")).join("\n") + "\n{name} = {value}"
}

fn finish(house: Str, source: Str) -> Finished {
  typeset.run(style.parse(house), references.read(library), source)
}

// Returns the text and its notes.
fn show(house: Str, source: Str) -> Text {
  finish(house, source).markdown.cut_text("\n\n# Bibliography").0
}

fn warnings(house: Str, source: Str) -> List<Text> {
  finish(house, source).warnings.map(warning => "{warning.line}: {warning.message}")
}

test "-@key prints the remainder, or the short citation if that's empty" {
  expect show(in_text, "Berg [see -@a, 3; @b] and Ng [-@undated], [-@undated] [-@undated, 4]")
    == "Berg (see 2001, 3; Bo Roe, 1999) and Ng (Ng), (Ng) (4)"
  expect show(setting(in_text, "remainder", `year " " locator`), "[-@undated]") == "(Ng)"
}

test "-@key is never the same as above, but what follows it may be" {
  expect show(in_text, "[@a] [-@a] [@a] [-@b] [@a] [@b]")
    == "(Ann Berg, 2001) (2001) (ibid.) (1999) (Berg, 2001) (Roe, 1999)"
}

test "the - is ignored in a citation that makes a note" {
  source = "Berg [-@a] and [-@a, 3], Roe [see -@b; -@a]."
  expect finish(in_notes, source) == finish(in_notes, source.replace("-@", "@"))
}

test "in the author's note, -@key prints the first form and then the remainder" {
  expect show(in_notes, "^[[see -@a] and Berg [-@a, 3]]")
    == "[^1]\n\n[^1]: See Ann Berg, 2001 and Berg 2001, 3»"
}

test "a -@key that's unknown or isn't closed is refused" {
  expect finish(in_text, each("[-@x]", "[-@a", "[-@a [sic]]")) fails Refusal { .. }
}

test "a locator that the remainder doesn't print gets a warning" {
  expect warnings(setting(in_text, "remainder", "year"), "[-@a, 3]")
    == ["1: the style doesn't print the locator of @a"]
}

test "in the text, a narrative citation is the name and then any remainder" {
  expect show(in_text, "@a and @undated agree.^[@b too, says @a]")
    == "Berg (2001) and Ng agree.[^1]\n\n[^1]: Roe (1999) too, says Berg (2001)"
  expect show("{in_text}\nbefore = \"«\"\nafter = \"»\"", "@a^[@a]")
    == "Berg «2001»[^1]\n\n[^1]: Berg «2001»"
}

test "in a style with notes, the name gets the marker and the note of [@key]" {
  expect show(in_notes, "@a, [@b] @b and @a [@a].")
    == show(in_notes, "Berg [@a], [@b] Roe [@b] and Berg [@a] [@a].")
}

test "in that style's author's notes, it has plain parentheses and never 'after'" {
  expect show(in_notes, "^[@a says so, as does @a]")
    == "[^1]\n\n[^1]: Berg (Ann Berg, 2001) says so, as does Berg (2001)"
}

test "a note that a name opens begins with a capital" {
  house = setting(each(in_text, in_notes), "narrative", `"the " title " report"`)
  expect show(house, "[@a] ^[ @a]").ends_with("]: The Kelp report (2001)")
}

test "a possessive stays with the name" {
  expect show(in_text, "@a's, @\{b}’s, '@a'so, '@a'")
    == "Berg's (2001), Roe’s (1999), 'Berg (2001)'so, 'Berg (2001)'"
  expect show(in_notes, "@a's.").starts_with("Berg's.[^1]\n")
}

test "a key is read after a space, a parenthesis, a quotation mark, a star or an em dash" {
  before = each(
    "\n",
    "\n> ",
    " ",
    "\t",
    "\u{a0}",
    "\u{2009}",
    "(",
    "\"",
    "'",
    "“",
    "„",
    "«",
    "「",
    "*",
    "—",
  )
  expect show(in_text, "So{before}@a") == "So{before}Berg (2001)"
  expect warnings(in_text, "So{before}@a") == []
}

test "a known key anywhere else is left, with a warning" {
  source = each("_@a", "so/@a", "so–@a", "so -@a", "so,@a", "`x`@a", ">@a", "é@a", "    @a")
  expect show(in_text, source) == source
  expect warnings(in_text, source) == ["1: @a isn't read as a citation, so it's left as it is"]
}

test "code, comments, escapes, addresses and an @ with no key are left in silence" {
  source = each(
    "` @a`",
    "```\n@a\n```",
    "<!-- @a -->",
    `\@a`,
    "ann@a.org",
    "5 @ 3",
    "@-a",
    "@\{}",
    "@\{a",
    "    @x",
  )
  expect finish(in_text, source) == Finished { markdown: source, warnings: [] }
}

test "a prefix or a locator holds no narrative citation" {
  source = each("[(@a) @b]", "[@b, ch. 2 (@a)]")
  expect show(in_text, source).contains("(@a)")
  expect warnings(in_text, source) == ["1: @a isn't read as a citation, so it's left as it is"]
}

test "a bare key is words with single marks between them" {
  key = each("a", "_1", "a-b.c:d/2_x", "müller", "mu\u{308}ller", "李2001")
  after = each("", ".", "--b", "..b", ":/b", "-", " b", "'s", "+b", ")", "—b", "*")
  expect leading_key("{key}{after}") == ("{key}", key.size)
}

test "a key in braces may be wrapped, but has no bracket or blank line" {
  expect leading_key("\{a,\n> b}'s") == ("a, b", 8)
  expect leading_key(each("\{a]}", "\{a\n\nb}")) is none
}

test "an unknown key is left, with one warning that names it" {
  key = each("someone", "a-2003", "a_")
  source = each("So\n@{key}'s [p. 3].", "So\n^[@{key}'s [p. 3].]")
  house = each(in_text, in_notes)
  expect show(house, source).contains("@{key}'s [p. 3].")
  expect warnings(house, source) == ["2: @{key} isn't in the references, so it's left as it is"]
}

test "a known key that needs braces is named in its warning" {
  works = references.read(`[{"id": "r&d", "title": "R"}]`)
  expect typeset.run(style.parse(in_text), works, "@r&d's").warnings.map(warning => warning.message)
    == ["@r&d isn't read as a citation, so it's left as it is"]
}

test "a work with no name is refused only if it's in a narrative citation" {
  house = setting(each(in_text, in_notes), "narrative", `year ","`)
  expect warnings(house, "@a [@undated] [-@undated]") == []
  expect finish(house, "[@undated]\n{each("@undated", "^[@undated]")}\n@undated") fails Refusal {
    errors: [
      audit.Remark { line: 2, message: "the template 'narrative' prints nothing for @undated" },
    ],
  }
}

test "a link holds no narrative citation, in its text or its address" {
  link = each(
    "[ask @a](x)",
    "![by\n@a](x)",
    "[ask [sic] (@a)](x)",
    "[ask @a ![b](c) d](x)",
    "[`]` \\] @a](x)",
    "[ask](x_(y)_(@a))",
    "[ask](x \"by @a\")",
  )
  (open, close) = each(("", ""), ("[0, 1) ", ""), ("[so ", "]"), ("[x](y) (", ")"), ("^[", "]"))
  source = "{open}@b; {link} @b{close}"
  printed = link.replace("\n", if open == "^[" { "\n    " } else { "\n" })
  expect show(in_text, source).contains("Roe (1999); {printed} Roe (1999)")
  expect finish(in_text, source).warnings.map(warning => warning.message)
    == ["@a isn't read as a citation, so it's left as it is"]
  expect warnings(in_text, source.replace("@a", "@someone")) == []
}

test "brackets that make no link hide nothing" {
  source = each(
    "[so (@a)] (x)",
    "[so (@a)](x",
    "[so @a\n\n](x)",
    `\[so @a](x)`,
    "[so^[@a](x)]",
    "[x] so] (@a)",
  )
  expect show(in_text, source).contains("Berg (2001)")
}

test "brackets that come next in the paragraph are the locator, and the space goes" {
  (lead, below) = each(("", ""), ("> ", "> "), ("> ", ""), ("- ", "  "), ("- > ", "  >"))
  space = each("", " ", "\u{a0}\t", "\n{below}", "  \r\n{below}\u{2009}")
  expect show(in_text, "{lead}@a's{space}[pp.\n{below}3-5; ch. 2] so")
    == "{lead}Berg's (2001, 3–5; ch. 2) so"
  expect show(in_text, "{lead}So^[@a{space}[3]]") == "{lead}So[^1]\n\n[^1]: Berg (2001, 3)"
  expect show(in_notes, "{lead}@a{space}[3].") == show(in_notes, "{lead}Berg [@a, 3].")
}

test "brackets that are further on, or are a link, stay in the text" {
  source = each(
    "@a, [3]",
    "@a > [3]",
    "@a\n\n[3]",
    "> @a\r\n>\r\n> [3]",
    "@a\n> [3]",
    "- @a\n- [x] so",
    "# @a\n[3]",
    "| @a\n[3]",
    `@a \[3]`,
    "@a [3",
    "@a [3\n\n]",
    "@a [3 [sic]]",
    "@a [so](x)",
    "@a [so][1]",
  )
  expect show(in_text, source) == source.replace("@a", "Berg (2001)")
}

test "a citation isn't a locator, and may follow one" {
  expect show(in_text, "@a [see -@b] @a [3][-@b] @a [4][so](x)")
    == "Berg (2001) (see 1999) Berg (2001, 3)(1999) Berg (2001, 4)[so](x)"
  expect finish(in_text, each("@a [@b, @a]", "@a [^1]", "@a[^1]")) fails Refusal { .. }
}

test "a narrative citation's locator gets the usual warnings" {
  expect warnings(in_text, "@a [3 (@b)]")
    == ["1: @b isn't read as a citation, so it's left as it is"]
  expect warnings(setting(in_text, "remainder", each("year", "editor")), "@a [3]")
    == ["1: the style doesn't print the locator of @a"]
}

test "a narrative citation is never the same as above, but gives its page to one that is" {
  expect show(in_text, "@a [3] [@a, 3] @a [3] [@a] @b [@a]")
    == "Berg (2001, 3) (ibid.) Berg (2001, 3) (Berg, 2001) Roe (1999) (Berg, 2001)"
}

test "a name loses its last period only to one that comes straight after it" {
  expect show(in_text, "@many. @many, @many... @many's. @many [3]. @many . @many [@a].^[@many. So]")
    == "Lund et al. Lund et al., Lund et al.... Lund et al.'s. Lund et al. (3). Lund et al. . "
      + "Lund et al. (Ann Berg, 2001).[^1]\n\n[^1]: Lund et al. So"

  (source, text) = each(
    ("@many.", "Lund et al.[^1]"),
    ("@many [3].", "Lund et al.[^1]"),
    ("> @many[@a]\n> [@b].", "> Lund et al.[^1][^2][^3]"),
    ("@many\n\n[@a].", "Lund et al.[^1]\n\n.[^2]"),
    ("@many^[So.].", "Lund et al.[^1][^2]."),
    ("@many.(b)", "Lund et al.[^1].(b)"),
  )
  expect show(in_notes, source).cut_text("\n\n[^1]: ").0 == text
}

test "the period that's lost is the name's, and not the author's" {
  house = setting(in_text, "narrative", `italic(names(author, max: 1) ".")`)
  expect show(house, "@many.^[@many.]") == "*Lund et al*.[^1]\n\n[^1]: *Lund et al*."
}

table Sequel | text: Str {
  space      | " "
  line_break | "\n"
  period     | ". "
  comma      | ","
  locator    | "[3] "
  citation   | "[@a]"
  note       | "^[So.]"
}

test "whatever follows a name, it ends in just one period" (sequels: List<Sequel>) {
  text = show(each(in_text, in_notes), "@many" + sequels.map(sequel => sequel.text).join(""))
  expect text.starts_with("Lund et al.") and not text.starts_with("Lund et al..")
}

test "a name's marker doesn't become a link" {
  expect show(in_notes, "@a(b)").starts_with("Berg[^1] (b)\n")
}

test "a name doesn't open a list, a heading or a quote" {
  (name, escaped) = each(("1. FC Köln", `1\. FC Köln`), ("# One", `\# One`), ("> One", `\> One`))
  house = setting(in_text, "narrative", "\"{name}\"")
  lead = each("", "So\n", "So\n> - ")
  expect show(house, "{lead}@a @a^[@a]")
    == "{lead}{escaped} (2001) {name} (2001)[^1]\n\n[^1]: {escaped} (2001)"
}

// Makes a style's short citations differ by their titles, which its remainders lack.
fn by_title(house: Str) -> Text {
  setting(setting(house, "first", `title [" " locator]`), "later", `title [" " locator]`)
}

const a_and_c = "2: @a and @c can't be told apart: each is cited as \"Berg (2001)\""

test "a name and remainder are compared with every cited work's, without a locator" {
  cited = each("@a", "@a's [3]", "[-@a]", "[@b; see -@a, 3]")
  house = by_title(each(in_text, in_notes))
  expect warnings(house, "[@a; @c, 4]\n^[{cited}]") == [a_and_c]
  expect warnings(house, "[@a; @dam]\n^[{cited}]") == []
  expect warnings(by_title(in_text), "[@c]\n{cited}") == [a_and_c]
}

test "they aren't compared unless they stand for one of the works" {
  expect warnings(by_title(in_text), "[@a; @c] @b [-@b]") == []
  expect warnings(by_title(in_notes), each("@a @c @a [-@c]", "^[@a and [-@c]]")) == []
  expect warnings(setting(by_title(in_text), "remainder", "locator"), "[-@a] [-@c]") == []
}

test "a first form that takes the remainder's place is compared without its locator too" {
  house = setting(in_notes, "later", "title")
  expect warnings(house, "^[@a and [-@c]]")
    == ["1: @a and @c can't be told apart: each is cited as \"Ann Berg, 2001\""]
  expect warnings(house, each("^[@a [3]] [@c, 4]", "^[[-@a, 3]] [@c]"))
    == ["1: @a and @c can't be told apart: each is cited as \"Berg (Ann Berg, 2001)\""]
}

test "works that look alike in every form get one warning" {
  expect warnings(in_text, "@a @c [-@a] [@c]").size == 1
}

test "two authors may share a remainder" { expect warnings(in_text, "@a @dam [-@a] [-@dam]") == [] }

test "detail tells typed names apart only if it's in the remainder" {
  house = "{in_text}\ntell-apart = initials, year-letters"
  expect show(house, "@a @ulla [-@c]") == "A. Berg (2001a) U. Berg (2001) (2001b)"
  expect warnings(house, each("@a @ulla", "[-@a] [-@c]")) == []
  expect warnings(house, "@ulla\n[-@a]") == [a_and_c.replace("@c", "@ulla")]

  named = `names(author, form: family) extra(" " title)`
  with_extras = setting(setting(by_title(in_text), "later", named), "narrative", named)
    + "\ntell-apart = extras"
  expect warnings(with_extras, "@c\n@a") == []
  expect warnings(with_extras, "@c\n[-@a]") == [a_and_c]
}

table Scrap  | text: Str {
  key        | "@a,"
  possessive | " @a's "
  typed      | "-@a,"
  handle     | "@x,"
  brace      | "\{"
  space      | " "
  line_break | "\n"
  quote      | ">"
  open       | "["
  close      | "]"
  note       | "^["
  address    | "]("
  end        | ")"
  accent     | " é,"
  dash       | "—"
}

test "among any brackets, no word is lost, and a known key is cited or warned of" (
  scraps: List<Scrap>,
) {
  house = setting(each(in_text, in_notes), "same", `""`)
  source = scraps.map(scrap => scrap.text).join("")
  finished = finish(house, source) catch Refusal(_) { return }
  text = finished.markdown.replace("«É", "«é")  // A prefix that opens a note gets a capital.
  for word in ["é", "—", "@x"] { expect text.count(word) == source.count(word) }
  expect finished.markdown.count("@a")
    == finished.warnings.count(warning => warning.message.starts_with("@a "))
}

table Cell  | written: Str {
  words     | "so"
  brackets  | "[3]"
  citation  | "[-@a]"
  sentence  | "[-@a]."
  two       | "[-@a] [-@a]"
  noted     | "^[So.] [-@a]"
  narrative | "@many"
  opener    | "[0, 1)"
  closer    | "(0, 1]"
}

type Row = (Cell, Cell)
type Rows = List<Row> where 1 <= it.size <= 4

// Leaves out the notes, and the numbers of their markers.
fn unnumbered(house: Str, source: Str) -> Text {
  var text: Text = show(house, "\n\n{source}")[2..].cut_text("\n\n[^1]: ").0
  for number in 1..=20 { text = text.replace("[^{number}]", "[^]") }
  text
}

test "each row of a table is printed as it would be alone, and prose below it still closes up" (
  rows: Rows,
  above: Cell?,
  is_in_text: Bool,
  has_returns: Bool,
) {
  house = if is_in_text { in_text } else { in_notes }
  lead = each("", "> ", "  ")
  (open, rule, close) = each(("", ":-- | --:", ""), ("| ", "-|-", " |"), ("", "---|:-:", " |"))

  var lines = rows.map(((left, right)) => "{open}{left.written} | {right.written}{close}")
  lines.insert(1, "{open}{rule}{close}")
  if above is some(cell) { lines.insert(0, "So {cell.written}") }
  lines.append(["", "So a | b\n{lead}[@b]."])

  line_break = if has_returns { "\r\n" } else { "\n" }
  expect unnumbered(house, lines.map(line => lead + line).join(line_break))
    == lines.map(line => unnumbered(house, lead + line)).join(line_break)
}
