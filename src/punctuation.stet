// Mends periods, commas and dashes, and gives a sentence its capital.
import unicode
import ./rich_text { Piece }

// Mends the joints where the style's punctuation meets what's before it. No period is added after
// "J." or "Why?", and with `moves_into_quotes`, a period or a comma goes inside a closing quote.
pub fn tidy(pieces: [Piece], moves_into_quotes: Bool) -> List<Piece> {
  // Only the style's own punctuation is touched, and never a field or the author's words.
  claim result.filter(piece => is_fixed(piece)) == pieces.filter(piece => is_fixed(piece))

  var tidied = List<Piece>()
  for position, piece in pieces {
    invariant tidied.filter(done => is_fixed(done))
      == pieces[..position].filter(done => is_fixed(done))

    var rest = piece.text[..]
    if piece.origin == :style and leading_mark(rest) is some(mark) {
      rest = rest[mark.size..]
      var before_quotes = tidied.size
      while before_quotes > 0 and tidied[before_quotes - 1].origin == :closing_quote {
        before_quotes -= 1
      }

      at = if moves_into_quotes { before_quotes } else { tidied.size }
      is_redundant = before_quotes > 0 and makes_redundant(tidied[before_quotes - 1].text, mark)
      if not is_redundant { tidied.insert(at, Piece { ..piece, text: mark }) }
    }

    if not rest.is_empty() { tidied.push(Piece { ..piece, text: rest }) }
  }

  tidied
}

spec fn is_fixed(piece: Piece) -> Bool { piece.origin != :style and not piece.text.is_empty() }

// The dots of an ellipsis aren't periods.
pub fn leading_mark(text: Str) -> Str? {
  if text.starts_with(",") {
    ","
  } else if text.starts_with(".") and not text.starts_with("..") {
    "."
  } else {
    none
  }
}

// As in `leading_mark`, an ellipsis is left whole.
pub fn drop_last_period(edit pieces: List<Piece>) {
  edit last = pieces.last() else return
  if last.text.ends_with(".") and not last.text.ends_with("..") {
    last.text.truncate(last.text.size - 1)
  }
}

fn makes_redundant(before: Str, mark: Str) -> Bool {
  before.ends_with(mark) or (mark == "." and ["?", "!", "…"].any(end => before.ends_with(end)))
}

// Turns a hyphen between two digits into an en dash, as in 12–15, and so too a pair of hyphens
// between letters or digits, as in xii--xv.
pub fn with_range_dashes(pages: Str) -> Text {
  chars = pages.char_list()
  var dashed = ""
  for at, char in chars {
    if at > 0 and begins_hyphen_pair(chars, at - 1) { continue }

    is_range = begins_hyphen_pair(chars, at) or (char == '-' and is_between_digits(chars, at))
    dashed.push_char(if is_range { '–' } else { char })
  }

  dashed
}

fn is_between_digits(chars: [Char], at: Size) -> Bool {
  0 < at < chars.size - 1 and chars[at - 1].is_digit() and chars[at + 1].is_digit()
}

fn begins_hyphen_pair(chars: [Char], at: Size) -> Bool {
  at > 0
    and chars[at - 1..] is [before, '-', '-', after, ..]
    and [before, after].all(c => c.is_digit() or unicode.is_letter(c))
}

// Whether the text has more than the marks that may come before a sentence's first word.
pub fn begins_sentence(text: Str) -> Bool { text.chars.any(char => not is_opener(char)) }

fn is_opener(char: Char) -> Bool {
  char.is_space() or char is '*' | '_' | '(' | '[' | '"' | '“' | '‘' | '„' | '«'
}

pub fn capitalize(text: Str) -> Text {
  (openers, rest) = unicode.split_prefix_where(text, char => is_opener(char))
  first = rest.chars.first() else return text
  "{openers}{unicode.title_char(first)}{rest[first.utf8_size()..]}"
}
