// Shows each citation as <its keys@its note>, and each of the author's notes as (number: text).
fn outline(source: Str, placement: Placement = :notes) -> Text {
  parsed = parse(source, placement)
  outline_parts(parsed.parts, parsed.citations)
}

fn outline_parts(parts: [Part], citations: [Citation]) -> Text {
  var text = ""
  for part in parts {
    match part {
      :text(words) | :code(words) => text.add(words)
      :citation(at, _) | :narrative(at, _, _) => {
        keys = citations[at].mentions.map(mention => mention.key).join("+")
        text.add(if citations[at].note is some(note) { "<{keys}@{note}>" } else { "<{keys}>" })
      }
      :note(number, inner, _) => text.add("({number}: {outline_parts(inner, citations)})")
    }
  }

  text
}

test "citations and the author's notes are numbered together" {
  source = "É [@a; @b].^[See [sic] [@c] and\n[@a].] Z [@b]"
  expect outline(source) == "É <a+b@1>.(2: See [sic] <c@2> and\n<a@2>.) Z <b@3>"
  expect outline(source, :in_text) == "É <a+b>.(1: See [sic] <c@1> and\n<a@1>.) Z <b>"
  expect parse(source, :notes).citations.map(found => found.line) == [1, 1, 2, 2]
}

test "code, comments, links and escapes hold no citations" {
  source = each(
    "`[@a]` ``x ` [@a]``",
    "```\n[@a]\n\n[^1]\n````\n",
    "  ~~~ text\r\n[@a]\r\n  ~~~\r\n",
    "<!-- [@a] -->",
    "[ask @a](https://example.org)",
    `\[@a] \^[x] \é`,
    "[see\n\n@a]",
    "[see\n\n<!-- so --> @a]",
    "[0, 1)\n~~~\n@a]\n~~~\n",
    "a ` b\n\n~~x~~ ] [",
  )
  expect outline("{source} [@b] `") == "{source} <b@1> `"
}

test "keys outside citations are recorded" {
  expect parse("As\n@a says, to b@c or `@d`.^[@e]", :notes).loose_keys
    == [LooseKey { key: "a", line: 2 }, LooseKey { key: "e", line: 2 }]
}

test "what can't be read is refused, with its line" {
  source =
    each("[@a", "[@a\n\n]", "[@a [sic]]", "[@a, @b]", "^[a", "^[a\r\n\r\nb]", "^[a^[b]]", "a[^1]")
  expect parse("Title\n{source}", :notes) fails Mistake { line: 2, .. }
}

table Fragment | text: Str {
  open         | "["
  close        | "]"
  caret        | "^"
  key          | "@a"
  at           | "@"
  brace        | "\{"
  tick         | "`"
  fence        | "```"
  backslash    | "\\"
  newline      | "\n"
  space        | " "
  tab          | "\t"
  semicolon    | ";"
  comment      | "<!--"
  comment_end  | "-->"
  accent       | "é"
  citation     | "[@a]"
  note         | "^[b [@a].]"
}

// Checks the parts against the start of the source, and returns what's left of it.
fn after_parts(parts: [Part], source: Str) -> Text {
  var rest: Text = source
  for part in parts {
    rest = match part {
      :text(words) | :code(words) => after_prefix(words, rest)
      :note(_, inner, _) => after_prefix("]", after_parts(inner, after_prefix("^[", rest)))
      :narrative(_, _, _) => panic("a narrative citation was read with no keys")
      :citation(_, _) => {
        after = after_bracket(after_prefix("[", rest))
        expect rest[..rest.size - after.size].has('@')
        after
      }
    }
  }

  rest
}

// Returns what follows the first ] that isn't in an escape, a comment or code.
fn after_bracket(text: Str) -> Text {
  var at = 0
  while text[at] != ']' {
    rest = text.bytes[at..]
    at += match rest {
      ['\\', ..] => 2
      ['`', ..] => code_size(rest)
      ['<', ..] if rest.find_bytes("-->") is some(end) => end
      else => 1
    }
  }

  text[at + 1..]
}

// Code runs to the next run of as many backticks, if its paragraph has one.
fn code_size(text: [u8]) -> Size {
  runs = text.chunks_by(byte => byte == '`').map(run => copy run)
  closer = runs[1..].find(runs[0]) else return runs[0].size
  size = runs[..closer + 2].sum(run => run.size)
  if margin.has_blank_line(text[..size]) { runs[0].size } else { size }
}

fn after_prefix(prefix: Str, text: Str) -> Text {
  expect text.starts_with(prefix)
  text[prefix.size..]
}

test "a manuscript is refused or read, and what isn't marked up is kept" (
  fragments: List<Fragment>,
  placement: Placement,
) {
  text = fragments.map(fragment => fragment.text).join("")
  for source in [text, "^[{text}] [@a]"] {
    parsed = parse(source, placement) catch Mistake(_) { continue }
    expect after_parts(parsed.parts, source) == ""
  }
}

test "a fence in a list or a quote hides its own lines, and no others" {
  code = each(
    "1. ```\n   x\n\n   [@a]\n   ```",
    "- ~~~\n  [@a]\n  ~~~",
    "> ~~~\n> x^[2] [@a]\n> ~~~",
    "```\nx\n    ```\n[@a]\n```",
  )
  expect outline("{code}\n\nB [@b].") == "{code}\n\nB <b@1>."
}

test "a fence that isn't closed is refused" {
  source = each("A\n~~~\n\nB [@b].", "A\n> ```\n> x\n\n[@b]\n\n> ```")
  expect parse(source, :notes) fails Mistake { line: 2, .. }
}

test "a stray backtick doesn't pair with one in the next list item, or below a heading" {
  expect outline("- the `80s [@a]\n- the `90s") == "- the `80s <a@1>\n- the `90s"
  expect outline("# O`Neill\nSo [@a] says O`Neill.") == "# O`Neill\nSo <a@1> says O`Neill."
}

// What a block is inside: the marks on its first line, and on each line after that.
table Container | opening: Str | continuing: Str {
  quote         | "> "         | "> "
  bullet        | "- "         | "  "
  numbered      | "12. "       | "    "
}

// Prose cites @a, and code only seems to cite @b.
table Block      | text: Str {
  prose          | "one\n[@a] two"
  stray_tick     | "[@a] O`Neill [@a]"
  heading        | "# O`Neill [@a]\n[@a] O`Neill"
  table_rows     | "| ` | [@a] |\n|-|-|\n| [@a] | ` |"
  span           | "`x\n[@b]` [@a]"
  ticks          | "```\n[@b]\n\nx^[2]\n```"
  tildes         | "~~~ text\n[@b]\n~~~~"
  fence_in_fence | "````\n```\n[@b]\n    ````\n> ````\n[@b]\n````"
}

type Nesting = List<Container> where it.size <= 3

test "prose has citations and code has none, in any list or quote" (
  blocks: List<(Block, Nesting)>,
  is_tight: Bool,
) {
  var source = ""
  for (block, nesting) in blocks {
    opening = nesting.map(container => container.opening).join("")
    continuing = nesting.map(container => container.continuing).join("")
    needs_gap = not (is_tight and nesting.first() is some(:bullet))
    source.add(if needs_gap { "\n\n" } else { "\n" })
    source.add(opening + block.text.replace("\n", "\n{continuing}"))
  }

  expect outline(source, :in_text) == source.replace("[@a]", "<a>")
}

test "a fence that's left open in a list or a quote isn't closed by code that's outside it" {
  container = each(Container.all)
  source = "A\n\n{container.opening}```\n{container.continuing}x\n\nSo [@a].\n\n```text\ny\n```"
  expect parse(source, :notes) fails Mistake { line: 3, .. }
}

test "only a list item's mark keeps the indented lines below it from being code" {
  above = each(
    "* * *",
    "- - -",
    "```\n- x\n```",
    "<!--\n- x\n-->",
    "    - x",
    "> - x",
    "- x\n\n```\nx\n```",
  )
  expect outline("{above}\n\n    x^[2] [@a]") == "{above}\n\n    x^[2] [@a]"
}

test "a line that's indented below prose, a heading or a quote's blank line is read" {
  above = each("So", "# So", "> So\n>", "So\n    so")
  expect outline("{above}\n    [@a]") == "{above}\n    <a@1>"
}

test "a citation or a note that would join a table's lines is refused" {
  wrapped = each("[@a;\n@b]", "[@a <!--\n-->]", "^[so\nso]")
  source = each("\n\nSo {wrapped} | b\n-|-", "a | b\n-|-\nc | {wrapped} | d")
  expect parse(source, :notes) fails Mistake { line: 3, .. }
}

test "a note may have a table of its own" {
  expect outline("So^[a | b\n-|-\n[@a] | c]") == "So(1: a | b\n-|-\n<a@1> | c)"
}

test "a bracket in a comment or code doesn't end a citation" {
  expect outline(each("][@<!--]-->@a]", "][@@a `]`]")) == "]<@a@1>"
}
