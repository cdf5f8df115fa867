// What an author writes between a citation's brackets. It's printed as typed, but read by its
// shape.
import ./margin
import ./prose
import ./verbatim { Token }

const brace_ends = ascii_set("}[]")
const plain_spaces = ascii_set_where(byte => byte.is_space())

// This stands for code, since it's no part of a key or a page, and no key begins after it.
const code_filler = "]"

// Returns the size of the key in braces that the text begins with.
pub fn braced_size(text: [u8]) -> Size? {
  if not text.starts_with("\{") { return none }

  end = try text.find_in(brace_ends)
  if text[end] == '}' { end + 1 } else { none }
}

// A key in braces is taken whole, since it may have a backtick.
pub fn token_at(text: [u8], at: Size) -> (Token, Size) {
  if text[at] == '@' and braced_size(text[at + 1..]) is some(size) { return (:text, size + 1) }
  verbatim.token_at(text, at)
}

// Puts `filler` in place of each byte of such tokens.
fn blot_out(text: Str, unwanted: Token, filler: Str) -> Text {
  var kept = "", start = 0, at = 0
  while at < text.size {
    (token, size) = token_at(text, at)
    if token == unwanted {
      kept.add(text[start..at] + filler.repeat(size))
      start = at + size
    }

    at += size
  }

  kept + text[start..]
}

// Drops the comments, and unwraps the rest. Only in code do plain spaces still come together.
pub fn as_one_line(written: Str) -> Text {
  unquoted = margin.unquote(blot_out(written, :comment, ""), depth: written.size)
  text = unquoted.split('\n').map(line => line.trim()).join(" ")

  var words = List<Str>(), start = 0
  without_code = blot_out(text, :code, code_filler)
  for word in without_code.split_in(plain_spaces) {
    if not word.is_empty() { words.push(text[start..start + word.size]) }
    start += word.size + 1
  }

  words.join(" ")
}

// Returns a text of the same size, in which every space is plain and code means nothing.
pub fn shape(line: Str) -> Text { blot_out_spaces(blot_out(line, :code, code_filler)) }

// Puts a plain space in place of each byte of any space.
fn blot_out_spaces(text: Str) -> Text {
  var plain = "", is_escaped = false
  while text[plain.size..].chars.first() is some(char) {
    if char.is_space() {
      plain.add(" ".repeat(char.utf8_size()))
    } else if not is_escaped and text[plain.size..].starts_with(prose.space_entity) {
      plain.add(" ".repeat(prose.space_entity.size))
    } else {
      plain.push_char(char)
    }

    is_escaped = char == '\\' and not is_escaped
  }

  plain
}

pub fn trim(text: Str) -> Str {
  plain = blot_out_spaces(text)
  start = text.size - plain.trim_start().size
  text[start..start + plain.trim().size]
}

// Returns the words with one plain space between them.
pub fn with_plain_spaces(text: Str) -> Text { blot_out_spaces(text).words().list().join(" ") }

expect trim("\u{a0}a&nbsp;b &nbsp;") == "a&nbsp;b" and trim("&nbsp;") == ""
expect with_plain_spaces(`a&nbsp;\&nbsp;\\&nbsp;b`) == `a \&nbsp;\\ b`
expect as_one_line(" a  <!-- b -->\n> `c  d\r\n> e`\tf ") == "a `c  d e` f"
