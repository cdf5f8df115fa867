import server/scenarios { CommandResult }
import ./helpers { body_of, cite, notes_style, with_ibids }
import ./style
import ./tags

test "a marker closes up to its word, and goes after punctuation" {
  expect with_ibids("One [@a], two\r\n[@a] [@b]?! Three [@a]")
    == "One,[^1] two?![^2][^3] Three[^4]\n\n[^1]: Ibid.\n\n[^2]: Ibid.\n\n[^3]: Ibid.\n\n[^4]: Ibid.\n"
}

test "a marker isn't closed up where that would change the Markdown" {
  before = each("# Title\n", "One.\n\n", "- ", "A\n  1. ", "> ", "A\\\n", "```\nx\n```\n")
  expect with_ibids("{before}[@a] says") == "{before}[^1] says\n\n[^1]: Ibid.\n"
}

test "a marker doesn't change what the author's text means in Markdown" {
  expect body_of("# Title [@a]\n[@b] says") == "# Title[^1]\n[^2] says"
  expect body_of("See [@a].![map](x.png)") == "See.[^1]![map](x.png)"
  expect body_of("One [@a];(b) two") == "One[^1];(b) two"
  expect body_of("One\n^[Or two.]: three") == "One\n:[^1] three"
}

test "a citation in the author's note is part of its sentence" {
  expect with_ibids("A.^[See [@a]. Or\nnot.] B^[[@a]]")
    == "A.[^1] B[^2]\n\n[^1]: See ibid. Or\n    not.\n\n[^2]: Ibid.\n"
}

test "a citation in the text is wrapped where it stands" {
  expect with_ibids("A [@a].^[So [@a].]\n", "citations = in-text")
    == "A (ibid.).[^1]\n\n[^1]: So (ibid.).\n"

  space = each("", " ")
  expect with_ibids("^[So.]{space}[@a]", "citations = in-text") == "[^1] (ibid.)\n\n[^1]: So.\n"
}

test "the bibliography comes last, under its heading" {
  expect with_ibids("A\n", `heading = "## Works"`, ["1984. X", "B"])
    == "A\n\n## Works\n\n1984\\. X\n\nB\n"
  expect with_ibids("A\n", `heading = ""`, ["B"]) == "A\n\nB\n"
  expect with_ibids("Nothing is cited.  ") == "Nothing is cited.  "
}

test "a note loses only the marks of the quotes that it's in" {
  expect with_ibids("> A.^[So:\n> > b]").ends_with("[^1]: So:\n    > b\n")
}

// Lays out a manuscript in which every citation and the one entry print as this field.
fn show_field(text: Str, source: Str, settings: Str = "") -> Text {
  layout = style.parse("first = title\nbibliography = title\n{settings}").layout
  document = manuscript.parse(source, layout.placement)
  pieces = tags.from_field(text)
  assemble(layout, document, document.citations.map(_ => Rendered { pieces }), [pieces])
}

test "a bar in a citation doesn't end its table's cell" {
  expect show_field("Home | WHO", "| [@a] |", "citations = in-text")
    .starts_with(`| (Home \| WHO) |`)
}

test "a citation after a bracket doesn't become a link" {
  expect show_field("Berg", "So [sic][@a]", "citations = in-text").starts_with("So [sic] (Berg)")
  expect show_field("Berg", "^[So [sic][@a]]", "citations = in-text").contains("So [sic] (Berg)")
}

test "a note that's a number doesn't become a list" {
  expect show_field("1984", "[@a]").contains(`[^1]: 1984\.`)
}

table Scrap | text: Str {
  word      | "a"
  number    | "1"
  period    | "."
  closer    | ")"
  opener    | "("
  bracket   | "]"
  bar       | "|"
  quote     | ">"
  hash      | "#"
  hyphen    | "-"
  plus      | "+"
  star      | "*"
  space     | " "
}

test "no field can make a link, a cell, a list, a quote or a heading" (
  opening: Scrap,
  scraps: List<Scrap>,
) {
  text = (opening.text + scraps.map(scrap => scrap.text).join("")).trim()
  if text.is_empty() { return }

  source = "| [sic][@a] | b^[c][@a] |"
  output = show_field(text, source, each("citations = in-text", "", `after = ""`))
  unescaped = output.replace(`\|`, "x").replace(`\]`, "x")
  expect unescaped.lines()[0].count("|") == 3 and not unescaped.contains("](")
  for line in output.lines()[1..].filter(line => line != "# Bibliography") {
    block = if line.starts_with("[^") { line.cut(' ').1 else "" } else { line }
    expect block.is_empty() or (margin.whole(block + " ").is_empty() and not block.starts_with("#"))
  }
}

test "a space before the end of the author's note doesn't cost it its period" {
  expect show_field("Berg", "^[See [@a] ]").contains("[^1]: See Berg.\n")
}

table Token | text: Str {
  word      | "a"
  citation  | "[@a]"
  wrapped   | "\n[@a]"
  period    | "."
  space     | " "
  newline   | "\n"
  crlf      | "\r\n"
  backslash | "\\\n"
  heading   | "\n# a"
  item      | "\n- "
  fence     | "\n```\nx\n```\n"
  angle     | ">"
}

test "markers close up inside a quote just as they do outside one" (tokens: List<Token>) {
  lead = each("> ", ">", "> > ", "  > ")
  source = "So\n\n{tokens.map(token => token.text).join("")} end"

  // Indented lines are code only outside a quote.
  if manuscript.parse(source, :notes).parts.any(part => part is :code(_)) { return }

  expect body_of(lead + source.replace("\n", "\n{lead}"))
    == lead + body_of(source).replace("\n", "\n{lead}")
}

type Depth = Int where 0 <= it <= 2
type Content = words | citation | blank | item

// As in Markdown, a line goes on with the paragraph above unless it's in more quotes than that is.
test "a marker closes up within a paragraph, and never into another" (
  lines: List<(Depth, Content)>,
) {
  var source = "So", expected = "So", paragraph: Int? = 0, count = 0
  for (depth, content) in lines {
    lead = "\n{"> ".repeat(depth)}"
    goes_on = content is :words | :citation and paragraph is some(above) and depth <= above
    if not goes_on {
      paragraph = if content == :blank { none } else { depth }
    }

    if content == :citation {
      count += 1
      source.add("{lead}[@a] so")
      expected.add("{if goes_on { "" } else { lead }}[^{count}] so")
    } else {
      line = lead + match content {
        :words => "so"
        :item => "- so"
        else => ""
      }

      source.add(line)
      expected.add(line)
    }
  }

  expect body_of(source).trim_end() == expected.trim_end()
}

test "a marker closes up in a quote that's in a list, and never to a quote's fence or heading" {
  expect body_of("- > One\n  > [@a]\n  > [@b].") == "- > One.[^1][^2]"

  before = each("> ```\n> x\n> ```\n", "> # Title\n") + each("", "> ")
  expect body_of("{before}[@a] says") == "{before}[^1] says"
}

test "no marker becomes a note's definition or a link, whatever is around it" {
  above = each("", "So\n", "So\n\n", "# So\n", "> So\\\n")
  lead = each("", "  ", "> ", ">", "- ", "> 1. ", "So ")
  noted = each("[@a]", "^[b]", "[@a] [@a]")
  after = ":" + each("", ":", ".", "!") + each("", ":", ".", "!") + each("", " b", "(b)", "![b](c)")
  text = body_of("{above}{lead}{noted}{after}")
  for line in text.lines() {
    expect not line[margin.whole(line).size..].starts_with("[^1]:")
  }

  expect not text.contains("[^1](") and not text.contains("[^2](")
  expect text
    .replace("[^1]", "")
    .replace("[^2]", "")
    .replace(" ", "")
    .ends_with(after.replace(" ", ""))
}

test "a marker moves after a colon only where it would otherwise define its note" {
  expect body_of("> ^[b]: c") == "> :[^1] c" and body_of("- [@a]:(b)") == "- :[^1] (b)"
  expect body_of("> ^[b]. c") == "> [^1]. c" and body_of("So ^[b]: c") == "So [^1]: c"
  expect body_of("So\n[@a]:(b)") == "So[^1]:(b)" and body_of("[@a] [@a]:(b)") == "[^1][^2]:(b)"
}

test "a citation that begins a quote below a list's own quote stays put" {
  above = each("- > One", "1. > One\n   > two", "- One\n\n  > two")
  expect body_of("{above}\n> [@a] says") == "{above}\n> [^1] says"
  expect body_of("> - > One\n> > [@a] says") == "> - > One\n> > [^1] says"
}

test "a marker closes up over a quote's line break, but not over its blank line" with scenarios {
  expect cite(notes_style, "> The sea is deep\n> [@tides]. It is cold.\n>\n> [@roe] says so too.\n")
    == CommandResult {
      stdout: "> The sea is deep.[^1] It is cold.\n>\n> [^2] says so too.\n\n"
        + "[^1]: Ann Berg, Tides.\n\n[^2]: Jo Roe, Reefs.\n\n# Bibliography\n\nAnn Berg. Tides.\n\nJo Roe. Reefs.\n",
    }
}

test "a paragraph that begins with a citation and a colon doesn't define its note" with scenarios {
  expect cite(notes_style, "One.\n\n[@tides]:(b) two.\n") == CommandResult {
    stdout: "One.\n\n:[^1] (b) two.\n\n[^1]: Ann Berg, Tides.\n\n# Bibliography\n\nAnn Berg. Tides.\n",
  }
}
