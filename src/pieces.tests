// Makes pieces for the tests.
import ./rich_text { Piece }

pub fn field(text: Str) -> Piece { Piece { text, origin: :field } }
pub fn style(text: Str) -> Piece { Piece { text, origin: :style } }
pub fn italic(text: Str) -> Piece { Piece { text, origin: :field, is_italic: true } }

pub fn quoted(text: Str) -> List<Piece> {
  [style("“"), field(text), Piece { text: "”", origin: :closing_quote }]
}
