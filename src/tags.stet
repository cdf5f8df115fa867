// Reads the tags in a reference's fields.
import ./characters
import ./rich_text { Piece }

// Splits a field at the tags that CSL-JSON allows in it, as in "CO<sub>2</sub> and <i>Fucus</i>".
// Anything else in angle brackets is text. A field with nothing to see, like "<i> </i>", has no
// pieces.
pub fn from_field(text: Str) -> List<Piece> {
  claim result.is_empty() or rich_text.has_visible_field(result)

  var pieces = List<Piece>(), next = Piece { text: "", origin: :field }
  for at, part in text.split('<').list() {
    invariant next.origin == :field and every piece in pieces { piece.origin == :field }

    var rest = part
    if at > 0 {
      if part.cut('>') is (tag, some(after)) and obey(edit next, tag) {
        rest = after
      } else {
        pieces.push(Piece { ..next, text: "<" })
      }
    }

    if not rest.is_empty() { pieces.push(Piece { ..next, text: rest }) }
  }

  if pieces.any(piece => characters.is_visible(piece.text)) { pieces } else { [] }
}

// Returns false if the tag isn't known.
fn obey(edit piece: Piece, tag: Str) -> Bool {
  match tag {
    "i" | "/i" => piece.is_italic = tag == "i"
    "b" | "/b" => piece.is_bold = tag == "b"
    "sub" => piece.level = :subscript
    "sup" => piece.level = :superscript
    "/sub" | "/sup" => piece.level = :baseline
    `span class="nocase"` | `span style="font-variant:small-caps;"` | "/span" | "sc" | "/sc" => {}
    else => return false
  }

  true
}
