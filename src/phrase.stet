// What an author writes between a citation's brackets. It's printed as typed, but read by its
// shape.
import ./prose

// Returns the text with a plain space for each byte of any other space, so that a position in one
// is the same position in the other.
pub fn shape(text: Str) -> Text {
  var plain = "", is_escaped = false
  while text[plain.size..].chars.first() is some(char) {
    if char.is_space() {
      plain.add(" ".repeat(char.utf8_size()))
    } else if not is_escaped and text[plain.size..].starts_with(prose.space_entity) {
      plain.add(" ".repeat(prose.space_entity.size))
    } else {
      plain.push_char(char)
    }

    is_escaped = char == '\\' and not is_escaped
  }

  plain
}

pub fn trim(text: Str) -> Str {
  plain = shape(text)
  start = text.size - plain.trim_start().size
  text[start..start + plain.trim().size]
}

// Returns the words with one plain space between them.
pub fn with_plain_spaces(text: Str) -> Text { shape(text).words().list().join(" ") }

expect trim("\u{a0}a&nbsp;b &nbsp;") == "a&nbsp;b" and trim("&nbsp;") == ""
expect with_plain_spaces(`a&nbsp;\&nbsp;\\&nbsp;b`) == `a \&nbsp;\\ b`
