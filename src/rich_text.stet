// What a style prints: a list of pieces, each of which remembers where its text came from.
import ./characters

pub type Origin =
  | field          // a reference's data
  | style          // a template's own words and punctuation
  | closing_quote  // the style's, which a period or a comma may have to move past
  | manuscript     // the author's Markdown, such as a locator

pub table Level | open: Str | close: Str {
  baseline      | ""        | ""
  subscript     | "<sub>"   | "</sub>"
  superscript   | "<sup>"   | "</sup>"
}

pub data Piece {
  text: Text,
  origin: Origin,
  is_italic: Bool = false,
  is_bold: Bool = false,
  level: Level = :baseline,
}

pub fn shows_nothing(pieces: [Piece]) -> Bool {
  not pieces.any(piece => characters.is_visible(piece.text))
}

pub spec fn has_visible_field(pieces: [Piece]) -> Bool {
  any piece in pieces {
    piece.origin is :field | :manuscript and characters.is_visible(piece.text)
  }
}

pub fn plain(pieces: [Piece]) -> Text { pieces.map(piece => piece.text).join("") }
