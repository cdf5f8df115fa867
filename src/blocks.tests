// Tests tables, rules and the other lines that nothing may join.
import server/scenarios { CommandResult }
import ./helpers {
  body_of, by_title_style, cite, ibid_style, in_notes, in_text, outline, refusal, show,
}
import ./manuscript { Mistake, parse }

test "a marker stays in its row, and below a rule or a comment" with scenarios {
  house = `
    sort = title
    first = join(", ", author, title, locator)
    later = join(", ", names(author, form: family), title, locator)
    narrative = names(author, form: family)
    remainder = join(", ", title, locator)
    bibliography = join(". ", title, year) "."
    `
  source = "Study | Result\n:-- | --:\n[@early] | rose\n[@roe] | fell\n\n___\n[@tides] says so.\n\n"
    + "<!-- check -->\n[@roe, p. 2] agrees.\n\nSo P(a | b) is small\n[see\u{a0}@early, p. 3].\n"
  expect cite(house, source) == CommandResult {
    stdout: "Study | Result\n:-- | --:\n[^1] | rose\n[^2] | fell\n\n___\n[^3] says so.\n\n"
      + "<!-- check -->\n[^4] agrees.\n\nSo P(a | b) is small.[^5]\n\n[^1]: Ann Berg, Early.\n\n"
      + "[^2]: Jo Roe, Reefs.\n\n[^3]: Ann Berg, Tides.\n\n[^4]: Roe, Reefs, 2.\n\n"
      + "[^5]: See Berg, Early, 3.\n\n# Bibliography\n\nEarly. 1999.\n\nReefs. 2004.\n\nTides. 2001.\n",
  }
}

test "a narrative citation takes no locator from the next row" with scenarios {
  source = "Result | Study\n--- | ---\nrose | @early\n[none] | @roe\n\n"
    + "That P(a | b) is small, @early\n[p. 3] shows.\n"
  expect cite(by_title_style, source) == CommandResult {
    stdout: "Result | Study\n--- | ---\nrose | Berg (1999)\n[none] | Roe (2004)\n\n"
      + "That P(a | b) is small, Berg (1999, p. 3) shows.\n\n"
      + "# Bibliography\n\nEarly. 1999.\n\nReefs. 2004.\n",
  }
}

test "a citation or a note that would join a table's lines is refused" {
  wrapped = each("[@a;\n@b]", "[@a <!--\n-->]", "^[so\nso]")
  source = each("\n\nSo {wrapped} | b\n-|-", "a | b\n-|-\nc | {wrapped} | d")
  expect parse(source, :notes) fails Mistake { line: 3, .. }
}

test "a note may have a table of its own" {
  expect outline("So^[a | b\n-|-\n[@a] | c]") == "So(1: a | b\n-|-\n<a@1> | c)"
}

test "a marker closes up to no rule, and to no comment on lines of its own" {
  block =
    each("___", "_ _ _", " ***", "- - -", "==", "<!-- a -->", "<!-- a\n\nb --> <!-- c -->\t\r")
  (lead, below) = each(("", ""), ("So\n", ""), ("> ", "> "), ("- ", "  "))
  before = lead + "{block}\n".replace("\n", "\n{below}")
  expect body_of("{before}[@a] [@b] says") == "{before}[^1][^2] says"
}

test "a marker closes up to prose that only looks like one of those, or like a table" {
  before = each(
    "So ___",
    "So <!-- a -->",
    "So <!-- a\nb -->",
    "<!-- a --> so <!-- b -->",
    "a | b\nc | d",
    "```\n--|--\n```\na | b",
    "<!--\n--|--\n-->\na | b",
    "    a\n    --|--\na | b",
  )
  expect body_of("{before}\n[@a] says") == "{before}[^1] says"
}

table Cell  | written: Str {
  words     | "so"
  brackets  | "[3]"
  citation  | "[-@tides]"
  sentence  | "[-@tides]."
  two       | "[-@tides] [-@tides]"
  noted     | "^[So.] [-@tides]"
  narrative | "@many"
  opener    | "[0, 1)"
  closer    | "(0, 1]"
}

type Row = (Cell, Cell)

type Rows = List<Row> where 1 <= it.size <= 4

// Leaves out the notes, and the numbers of their markers.
fn unnumbered(house: Str, source: Str) -> Text {
  var text: Text = show(house, "\n\n{source}")[2..].cut_text("\n\n[^1]: ").0
  for number in 1..=20 { text = text.replace("[^{number}]", "[^]") }
  text
}

test "each row of a table is printed as it would be alone, and prose below it still closes up" (
  rows: Rows,
  above: Cell?,
  is_in_text: Bool,
  has_returns: Bool,
) {
  house = if is_in_text { in_text } else { in_notes }
  lead = each("", "> ", "  ")
  (open, rule, close) = each(("", ":-- | --:", ""), ("| ", "-|-", " |"), ("", "---|:-:", " |"))

  var lines = rows.map(((left, right)) => "{open}{left.written} | {right.written}{close}")
  lines.insert(1, "{open}{rule}{close}")
  if above is some(cell) { lines.insert(0, "So {cell.written}") }
  lines.append(["", "So a | b\n{lead}[@roe]."])

  line_break = if has_returns { "\r\n" } else { "\n" }
  expect unnumbered(house, lines.map(line => lead + line).join(line_break))
    == lines.map(line => unnumbered(house, lead + line)).join(line_break)
}

test "a line such as #5 holds a marker back, but doesn't end code" with scenarios {
  source = "Methods\n==\n[@tides] led.\n\n#5 rose\n[@roe] too.\n\n#5 ran `a\n[@roe]` once.\n\n"
    + "^[Aside.]. So.\n\n- ^[Another.]. So.\n"
  expect cite(ibid_style, source) == CommandResult {
    stdout: "Methods\n==\n[^1] led.\n\n#5 rose\n[^2] too.\n\n#5 ran `a\n[@roe]` once.\n\n"
      + ".[^3] So.\n\n- [^4]. So.\n\n[^1]: Ann Berg, Tides.\n\n[^2]: Jo Roe, Reefs.\n\n"
      + "[^3]: Aside.\n\n[^4]: Another.\n\n# Bibliography\n\nAnn Berg. Tides.\n\n"
      + "Jo Roe. Reefs.\n",
  }
}

test "the command refuses a citation that runs from one row into the next" with scenarios {
  source = "Result | Study\n--- | ---\nrose | [@tides;\n@roe] | fell\n"
  expect cite(ibid_style, source)
    == refusal("m:3: error: this citation isn't closed, or has a bracket in it\n")
}

test "a heading in a list item ends code, but doesn't hold a marker back" {
  expect outline("- # O`Neill\n  [@a] O`Neill") == "- # O`Neill\n  <a@1> O`Neill"
  expect body_of("- # So\n  [@a] says") == "- # So[^1] says"
}

test "only code stops at a list item or a heading" {
  lead = each("- ", "# ", "| ")
  expect outline("`a\n{lead}[@a]`") == "`a\n{lead}<a@1>`"
  expect outline("[see\n{lead}@a] ^[a\n{lead}b]") == "<a@1> (2: a\n{lead}b)"
}

test "code and a link's label may run from row to row, but a key in braces may not" {
  header = "a | b\n-|-\n"
  expect outline("{header}` | [@a]\nc | `") == "{header}` | [@a]\nc | `"
  expect show(in_text, "{header}@tides [3][c\nd]") == "{header}Berg (2001) [3][c\nd]"
  expect show(in_text, "{header}@\{tides\n}") == "{header}@\{tides\n}"
}
