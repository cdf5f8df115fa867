// What the style printed for each mention.
import ./audit
import ./citation { Locator, Mention }
import ./prose { Piece }

// `stands_alone` says that a wording tells the reader by itself what's cited. An introduction is
// `first`, where it's printed after a name in place of the remainder. A collapsed mention is a
// remainder that goes by the name of its run.
pub table Wording | stands_alone: Bool {
  whole           | true
  same_as_above   | false
  remainder       | false
  introduction    | true
  collapsed       | false
}

// What the style printed for one mention. Only a narrative citation has a `name`, and only a
// collapsed mention has a `reading`.
pub data Printed {
  mention: Mention,
  line: Int,
  pieces: List<Piece>,
  wording: Wording,
  name: List<Piece> = [],
  reading: audit.Reading? = none,
}

pub spec fn shows_locator(printed: Printed) -> Bool {
  any piece in printed.pieces { piece.origin == :manuscript }
}

pub fn loses_locator(pieces: [Piece], locator: Locator) -> Bool {
  not locator.text.is_empty() and not pieces.any(piece => piece.origin == :manuscript)
}
