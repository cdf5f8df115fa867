// Tests code and comments, in the text and in citations.
import server/scenarios { CommandResult }
import ./helpers {
  body_of, by_title_style, cite, finish, notes_style, outcome, outline, warnings, with_bibliography,
}
import ./manuscript { Mistake, parse }

test "code, comments, links and escapes hold no citations" {
  source = each(
    "`[@a]` ``x ` [@a]``",
    "```\n[@a]\n\n[^1]\n````\n",
    "  ~~~ text\r\n[@a]\r\n  ~~~\r\n",
    "<!-- [@a] -->",
    "[ask @a](https://example.org)",
    `\[@a] \^[x] \é`,
    "[see\n\n@a]",
    "[see\n\n<!-- so --> @a]",
    "[0, 1)\n~~~\n@a]\n~~~\n",
    "a ` b\n\n~~x~~ ] [",
  )
  expect outline("{source} [@b] `") == "{source} <b@1> `"
}

test "a fence in a list or a quote hides its own lines, and no others" {
  code = each(
    "1. ```\n   x\n\n   [@a]\n   ```",
    "- ~~~\n  [@a]\n  ~~~",
    "> ~~~\n> x^[2] [@a]\n> ~~~",
    "```\nx\n    ```\n[@a]\n```",
  )
  expect outline("{code}\n\nB [@b].") == "{code}\n\nB <b@1>."
}

test "a fence that isn't closed is refused" {
  source = each("A\n~~~\n\nB [@b].", "A\n> ```\n> x\n\n[@b]\n\n> ```")
  expect parse(source, :notes) fails Mistake { line: 2, .. }
}

test "a stray backtick doesn't pair with one in the next list item, or below a heading" {
  expect outline("- the `80s [@a]\n- the `90s") == "- the `80s <a@1>\n- the `90s"
  expect outline("# O`Neill\nSo [@a] says O`Neill.") == "# O`Neill\nSo <a@1> says O`Neill."
}

// What a block is inside: the marks on its first line, and on each line after that.
table Container | opening: Str | continuing: Str {
  quote         | "> "         | "> "
  bullet        | "- "         | "  "
  numbered      | "12. "       | "    "
}

// Prose cites @a, and code only seems to cite @b.
table Block      | text: Str {
  prose          | "one\n[@a] two"
  stray_tick     | "[@a] O`Neill [@a]"
  heading        | "# O`Neill [@a]\n[@a] O`Neill"
  table_rows     | "| ` | [@a] |\n|-|-|\n| [@a] | ` |"
  span           | "`x\n[@b]` [@a]"
  ticks          | "```\n[@b]\n\nx^[2]\n```"
  tildes         | "~~~ text\n[@b]\n~~~~"
  fence_in_fence | "````\n```\n[@b]\n    ````\n> ````\n[@b]\n````"
}

type Nesting = List<Container> where it.size <= 3

test "prose has citations and code has none, in any list or quote" (
  blocks: List<(Block, Nesting)>,
  is_tight: Bool,
) {
  var source = ""
  for (block, nesting) in blocks {
    opening = nesting.map(container => container.opening).join("")
    continuing = nesting.map(container => container.continuing).join("")
    needs_gap = not (is_tight and nesting.first() is some(:bullet))
    source.add(if needs_gap { "\n\n" } else { "\n" })
    source.add(opening + block.text.replace("\n", "\n{continuing}"))
  }

  expect outline(source, :in_text) == source.replace("[@a]", "<a>")
}

test "a fence that's left open in a list or a quote isn't closed by code that's outside it" {
  container = each(Container.all)
  source = "A\n\n{container.opening}```\n{container.continuing}x\n\nSo [@a].\n\n```text\ny\n```"
  expect parse(source, :notes) fails Mistake { line: 3, .. }
}

test "only a list item's mark keeps the indented lines below it from being code" {
  above = each(
    "* * *",
    "- - -",
    "```\n- x\n```",
    "<!--\n- x\n-->",
    "    - x",
    "> - x",
    "- x\n\n```\nx\n```",
  )
  expect outline("{above}\n\n    x^[2] [@a]") == "{above}\n\n    x^[2] [@a]"
}

test "a line that's indented below prose, a heading or a quote's blank line is read" {
  above = each("So", "# So", "> So\n>", "So\n    so")
  expect outline("{above}\n    [@a]") == "{above}\n    <a@1>"
}

test "an indented line is code outside a quote, and is read inside one" {
  expect body_of("So\n\n    [@a] end") == "So\n\n    [@a] end"
  expect body_of("> So\n> \n>     [@a] end") == "> So\n> \n>     [^1] end"
}

test "indented code is printed as written, with a warning for a known key" with scenarios {
  code = "    grep \"^[A-Z]\" names | sed \"s/[^a-z]//\"\n    ~~~~\n\n\tx = y[@roe]"
  expect cite(
    notes_style,
    "1. We sampled kelp.\n\n    It was dried [@tides].\n\nThen we ran:\n\n{code}\n\nIt worked [@tides, p. 3].\n",
  )
    == CommandResult {
      stdout: "1. We sampled kelp.\n\n    It was dried.[^1]\n\nThen we ran:\n\n{code}\n\nIt worked.[^2]\n\n"
        + "[^1]: Ann Berg, Tides.\n\n[^2]: Berg, 3.\n\n# Bibliography\n\nAnn Berg. Tides.\n",
      stderr: "m:10: warning: @roe isn't read as a citation, so it's left as it is\n",
    }
}

test "a pattern in indented code doesn't become a note" with scenarios {
  expect cite(notes_style, "    grep \"^[A-Z]\"\n")
    == CommandResult { stdout: "    grep \"^[A-Z]\"\n" }
}

table Indent | text: Str | is_deep: Bool {
  flush      | ""        | false
  three      | "   "     | false
  four       | "    "    | true
  tab        | "\t"      | true
  mixed      | " \t "    | true
}

table Opening | text: Str {
  blank       | ""
  words       | "So "
  citation    | "[@tides] "
  bullet      | "- "
  number      | "12. "
  quote       | "> "
}

// What would be rewritten or refused in prose, or would hide what follows it.
table Snippet | text: Str {
  note        | "x^[2]"
  label       | "[^a-z]"
  tildes      | "~~~~"
  ticks       | "```"
  comment     | "<!--"
  unclosed    | "[@x"
}

type Line { indent: Indent, opening: Opening, snippet: Snippet }

// These two follow the words of README.md, and look back from the line in question.
fn is_in_list(lines: [Line], at: Size) -> Bool {
  line = lines[at]
  if line.opening is :bullet | :number and not line.indent.is_deep { return true }
  if at == 0 { return false }

  is_after_blank = lines[at - 1].opening == :blank
  if is_after_blank and line.opening != :blank and line.indent == :flush { return false }
  is_in_list(lines, at - 1) or (line.opening is :bullet | :number and not is_code(lines, at))
}

fn is_code(lines: [Line], at: Size) -> Bool {
  if lines[at].opening == :blank or not lines[at].indent.is_deep { return false }
  at == 0
    or (lines[at - 1].opening == :blank and not is_in_list(lines, at - 1))
    or is_code(lines, at - 1)
}

type Lines = List<Line> where it.size <= 12

test "indented code comes through whole with its warnings, and all else is read" (
  lines: Lines,
  has_returns: Bool,
) {
  var written = List<Text>(), code = List<Text>(), expected = List<Text>()
  for at, line in lines {
    lead = line.indent.text + line.opening.text
    if is_code(lines, at) {
      written.push("{lead}{line.snippet.text} [@waves] ")
      code.push(written[at])
      for key in ["@tides", "@waves"].filter(key => written[at].contains(key)) {
        expected.push("{at + 1}: {key} isn't read as a citation, so it's left as it is")
      }
    } else {
      written.push(if line.opening == :blank { lead } else { "{lead}[@tides] so" })
    }
  }

  source = written.join(if has_returns { "\r\n" } else { "\n" })
  templates = "first = title\ncitations = {each("notes", "in-text")}"
  output = finish(with_bibliography(templates), source).markdown
  expect output.lines().filter(line => line.has('@')).join("\n") == code.join("\n")
  expect warnings(with_bibliography(templates), source) == expected
}

test "comments and code in square brackets hold no citations" with scenarios {
  kept = "Then [run `cite @roe now` first], read [the `git diff @\{u}` output], "
    + "and stop [here <!-- @roe -->]."
  source = "One [@early; <!-- @roe; --> @tides]. Two [@early <!-- ; @roe -->]. "
    + "Three [@tides, p. 3<!-- check -->]. Four [see `f(a; @b)` in @early].\n\n{kept}\n"
  expect cite(by_title_style, source) == CommandResult {
    stdout: "One (Berg, 1999, 2001). Two (Berg, 1999). Three (Berg, 2001, p. 3). "
      + "Four (see `f(a; @b)` in Berg, 1999).\n\n{kept}\n\n"
      + "# Bibliography\n\nEarly. 1999.\n\nTides. 2001.\n",
  }
}

test "a bracket in a comment or code doesn't end a citation" {
  expect outline(each("][@<!--]-->@a]", "][@@a `]`]")) == "]<@a@1>"
}

table Scrap | text: Str {
  key       | "@tides2"
  unknown   | "@\{x}"
  semicolon | ";"
  page      | ", p. 1-2"
  space     | " "
  entity    | "&nbsp;"
  open      | "["
  close     | "]"
  note      | "^["
  backslash | "\\"
  tick      | "`x"
  comment   | "<!--x"
}

// Each % is a place for a comment or code.
const commented_citations: List<Text> = [
  "[%see %also% %@tides%, %pp%. 3%-5%;% -@waves %]",
  "[@tides, p. 3] [@tides, p. 3 %] [@tides, on %]",
  "@tides [% p. 3 %]",
  "^[So [see % @tides, p. 3 %].]",
  "[@tides; %]",
  "[%@tides [sic]]",
]

// Brackets with just this in them are no citation, and so may be a link's label.
fn check_left_alone(verbatim: Str) {
  expect outcome("[so {verbatim}]") == ["[so {verbatim}]"]
  expect outcome("@waves [3][{verbatim}]")
    == outcome("@waves [3][%]").map(text => text.replace("%", verbatim))
}

test "a citation is read as if its comments weren't there" (scraps: List<Scrap>) {
  comment = "<!-- {scraps.map(scrap => scrap.text).join(each("", "\n\n"))}-->"
  source = commented_citations[each(0..commented_citations.size)]
  expect outcome(source.replace("%", comment)) == outcome(source.replace("%", ""))
  expect outcome("> [@tides {comment}, p. 3;\n> {comment}\n> @waves]")
    == outcome("> [@tides, p. 3; @waves]")
  check_left_alone(comment)
}

test "code in a citation is printed as written, and read as a word" (scraps: List<Scrap>) {
  code = "``x{scraps.map(scrap => scrap.text).join("")}-->``"
  source = commented_citations[each(1..5)]
  expect outcome(source.replace("%", code)) == outcome(source).map(text => text.replace("%", code))
  check_left_alone(code)
}
