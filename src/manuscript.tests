import ./helpers { outline }

test "citations and the author's notes are numbered together" {
  source = "É [@a; @b].^[See [sic] [@c] and\n[@a].] Z [@b]"
  expect outline(source) == "É <a+b@1>.(2: See [sic] <c@2> and\n<a@2>.) Z <b@3>"
  expect outline(source, :in_text) == "É <a+b>.(1: See [sic] <c@1> and\n<a@1>.) Z <b>"
  expect parse(source, :notes).citations.map(found => found.line) == [1, 1, 2, 2]
}

test "keys outside citations are recorded" {
  expect parse("As\n@a says, to b@c or `@d`.^[@e]", :notes).loose_keys
    == [LooseKey { key: "a", line: 2 }, LooseKey { key: "e", line: 2 }]
}

test "what can't be read is refused, with its line" {
  source =
    each("[@a", "[@a\n\n]", "[@a [sic]]", "[@a, @b]", "^[a", "^[a\r\n\r\nb]", "^[a^[b]]", "a[^1]")
  expect parse("Title\n{source}", :notes) fails Mistake { line: 2, .. }
}

table Fragment | text: Str {
  open         | "["
  close        | "]"
  caret        | "^"
  key          | "@a"
  at           | "@"
  brace        | "\{"
  tick         | "`"
  fence        | "```"
  backslash    | "\\"
  newline      | "\n"
  space        | " "
  tab          | "\t"
  semicolon    | ";"
  comment      | "<!--"
  comment_end  | "-->"
  accent       | "é"
  citation     | "[@a]"
  note         | "^[b [@a].]"
}

// Checks the parts against the start of the source, and returns what's left of it.
fn after_parts(parts: [Part], source: Str) -> Text {
  var rest: Text = source
  for part in parts {
    rest = match part {
      :text(words) | :code(words) => after_prefix(words, rest)
      :boundary => rest
      :note(_, inner, _) => after_prefix("]", after_parts(inner, after_prefix("^[", rest)))
      :narrative(_, _, _) => panic("a narrative citation was read with no keys")
      :citation(_, _) => {
        after = after_bracket(after_prefix("[", rest))
        expect rest[..rest.size - after.size].has('@')
        after
      }
    }
  }

  rest
}

// Returns what follows the first ] that isn't in an escape, a comment or code.
fn after_bracket(text: Str) -> Text {
  var at = 0
  while text[at] != ']' {
    rest = text.bytes[at..]
    at += match rest {
      ['\\', ..] => 2
      ['`', ..] => code_size(rest)
      ['<', ..] if rest.find_bytes("-->") is some(end) => end
      else => 1
    }
  }

  text[at + 1..]
}

// Code runs to the next run of as many backticks, if its paragraph has one.
fn code_size(text: [u8]) -> Size {
  runs = text.chunks_by(byte => byte == '`').map(run => copy run)
  closer = runs[1..].find(runs[0]) else return runs[0].size
  size = runs[..closer + 2].sum(run => run.size)
  if has_blank_line(text[..size]) { runs[0].size } else { size }
}

// The first and last lines don't count, since the text may have only part of them.
fn has_blank_line(text: [u8]) -> Bool {
  lines = text.split('\n').list()
  lines.size > 2 and lines[1..lines.size - 1].any(line => margin.is_blank(line))
}

fn after_prefix(prefix: Str, text: Str) -> Text {
  expect text.starts_with(prefix)
  text[prefix.size..]
}

test "a manuscript is refused or read, and what isn't marked up is kept" (
  fragments: List<Fragment>,
  placement: Placement,
) {
  text = fragments.map(fragment => fragment.text).join("")
  for source in [text, "^[{text}] [@a]"] {
    parsed = parse(source, placement) catch Mistake(_) { continue }
    expect after_parts(parsed.parts, source) == ""
  }
}
