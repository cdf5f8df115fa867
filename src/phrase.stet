// What an author writes between a citation's brackets. It's printed as typed, but read by its
// shape.
import ./characters
import ./keys
import ./margin
import ./verbatim { Token }

const plain_spaces = ascii_set_where(byte => byte.is_space())

// This stands for code, since it's no part of a key or a page, and no key begins after it.
const code_filler = "]"

// `shape` has a byte for each of the text's. In it every space is plain, and code means nothing.
pub type Phrase { pub readonly text: Text, pub readonly shape: Text }

pub fn Phrase.new(line: Str) -> Phrase {
  Phrase { text: line, shape: blot_out_spaces(blot_out(line, :code, code_filler)) }
}

// Reads what's between a pair of brackets, which may have comments and line breaks.
pub fn read(written: Str) -> Phrase { Phrase(as_one_line(written)) }

fn Phrase.slice(self, start: Size, end: Size) -> Phrase {
  Phrase { text: @text[start..end], shape: @shape[start..end] }
}

pub fn Phrase.trim(take self) -> Phrase {
  size = @shape.trim().size
  if size == @shape.size { return self }

  start = @shape.size - @shape.trim_start().size
  @slice(start, start + size)
}

// A space at the end of the prefix stands for any kind. It's left, since it may be several bytes.
pub fn Phrase.strip_prefix(self, prefix: Str) -> Phrase? {
  if @shape.starts_with(prefix) { @slice(prefix.trim_end().size, @text.size) } else { none }
}

pub fn Phrase.strip_hyphen(self) -> Phrase? {
  if @shape.ends_with("-") { @slice(0, @text.size - 1) } else { none }
}

// Splits at each semicolon that isn't in code, an `&nbsp;` or the braces of a key. Each part is
// read afresh, so that nothing that's left open in one reaches into the next.
pub fn Phrase.split_mentions(take self) -> List<Phrase> {
  var parts = List<Phrase>(), start = 0, at = 0
  while at < @shape.size {
    if @shape[at] == ';' {
      parts.push(Phrase(@text[start..at]))
      start = at + 1
    } else if @shape[at] == '@' {
      at += keys.braced_size(@shape.bytes[at + 1..], stops_at_bracket: false) else 0
    }

    at += 1
  }

  parts.push(if start == 0 { self } else { Phrase(@text[start..]) })
  parts
}

pub fn Phrase.has_key(self) -> Bool { keys.find(@shape) is not none }

// Returns what's before the first key's @, the key, and the rest. That's read afresh, since a brace
// that a bare key opens may have hidden code in it.
pub fn Phrase.cut_at_key(self) -> (Phrase, Text, Phrase)? {
  at = try keys.find(@shape)
  (key, size) = keys.leading(@shape[at + 1..])
  (@slice(0, at), with_plain_spaces(key), Phrase(@text[at + 1 + size..]))
}

// A key in braces is taken whole, since it may have a backtick.
pub fn token_at(text: [u8], at: Size) -> (Token, Size) {
  if text[at] == '@' and keys.braced_size(text[at + 1..], stops_at_bracket: true) is some(size) {
    return (:text, size + 1)
  }

  verbatim.token_at(text, at)
}

// Puts `filler` in place of each byte of such tokens.
fn blot_out(text: Str, unwanted: Token, filler: Str) -> Text {
  var kept = "", start = 0, at = 0
  while at < text.size {
    (token, size) = token_at(text, at)
    if token == unwanted {
      kept.add(text[start..at] + filler.repeat(size))
      start = at + size
    }

    at += size
  }

  kept + text[start..]
}

// Drops the comments, and unwraps the rest. Only in code do plain spaces still come together.
fn as_one_line(written: Str) -> Text {
  unquoted = margin.unquote_all(blot_out(written, :comment, ""))
  text = unquoted.split('\n').map(line => line.trim()).join(" ")

  var words = List<Str>(), start = 0
  without_code = blot_out(text, :code, code_filler)
  for word in without_code.split_in(plain_spaces) {
    if not word.is_empty() { words.push(text[start..start + word.size]) }
    start += word.size + 1
  }

  words.join(" ")
}

// Puts a plain space in place of each byte of any space.
fn blot_out_spaces(text: Str) -> Text {
  var plain = "", is_escaped = false
  while text[plain.size..].chars.first() is some(char) {
    if char.is_space() {
      plain.add(" ".repeat(char.utf8_size()))
    } else if not is_escaped and text[plain.size..].starts_with(characters.space_entity) {
      plain.add(" ".repeat(characters.space_entity.size))
    } else {
      plain.push_char(char)
    }

    is_escaped = char == '\\' and not is_escaped
  }

  plain
}

// Returns the words with one plain space between them.
pub fn with_plain_spaces(text: Str) -> Text { blot_out_spaces(text).words().list().join(" ") }

expect Phrase("\u{a0}a&nbsp;b &nbsp;").trim().text == "a&nbsp;b"
expect Phrase("&nbsp;").trim().text == ""
expect with_plain_spaces(`a&nbsp;\&nbsp;\\&nbsp;b`) == `a \&nbsp;\\ b`
expect as_one_line(" a  <!-- b -->\n> `c  d\r\n> e`\tf ") == "a `c  d e` f"
