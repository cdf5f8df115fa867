// What the style printed for each mention.
import ./citation { Locator, Mention }
import ./reading { Spelling }
import ./rich_text { Piece }

// Which of the style's templates a mention was printed by, and in what role. A collapsed mention is
// a remainder that goes by the name of its run, whose first work is at `opener` in the
// bibliography.
pub type Wording =
  | first
  | later
  | same_as_above
  | remainder     // after a name in the sentence
  | introduction  // `first`, in place of such a remainder
  | collapsed(opener: Size, spelling: Spelling)

// Whether it tells the reader by itself what's cited.
pub fn Wording.stands_alone(self) -> Bool { self is :first | :later | :introduction }

// `entry` is the position of the mention's work in the bibliography.
pub data Printed { mention: Mention, entry: Size, line: Int, pieces: List<Piece>, wording: Wording }

pub spec fn shows_locator(pieces: [Piece]) -> Bool {
  any piece in pieces { piece.origin == :manuscript }
}

pub fn loses_locator(pieces: [Piece], locator: Locator) -> Bool {
  not locator.text.is_empty() and not pieces.any(piece => piece.origin == :manuscript)
}
