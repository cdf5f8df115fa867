// What a style prints: a list of pieces, each of which remembers where its text came from.
import unicode

pub type Origin =
  | field          // a reference's data
  | style          // a template's own words and punctuation
  | closing_quote  // the style's, which a period or a comma may have to move past
  | manuscript     // the author's Markdown, such as a locator

pub table Level | open: Str | close: Str {
  baseline      | ""        | ""
  subscript     | "<sub>"   | "</sub>"
  superscript   | "<sup>"   | "</sup>"
}

pub data Piece {
  text: Text,
  origin: Origin,
  is_italic: Bool = false,
  is_bold: Bool = false,
  level: Level = :baseline,
}

// An author may write a no-break space in this way.
pub const space_entity = "&nbsp;"

// Whether a reader would see anything of this text.
pub fn is_visible(text: Str) -> Bool {
  claim if every c in text.chars { c.is_space() } { not result }

  text.chars.any(c => can_be_seen(c))
}

pub fn shows_nothing(pieces: [Piece]) -> Bool { not pieces.any(piece => is_visible(piece.text)) }

fn can_be_seen(c: Char) -> Bool {
  not (c.is_space() or c.is_unsafe_to_print() or unicode.is_default_ignorable(c))
}

// Splits a field at the tags that CSL-JSON allows in it, as in "CO<sub>2</sub> and <i>Fucus</i>".
// Anything else in angle brackets is text. A field with nothing to see, like "<i> </i>", has no
// pieces.
pub fn from_field(text: Str) -> List<Piece> {
  claim result.is_empty() or has_visible_field(result)

  var pieces = List<Piece>(), next = Piece { text: "", origin: :field }
  for at, part in text.split('<').list() {
    invariant next.origin == :field and every piece in pieces { piece.origin == :field }

    var rest = part
    if at > 0 {
      if part.cut('>') is (tag, some(after)) and next.obey(tag) {
        rest = after
      } else {
        pieces.push(Piece { ..next, text: "<" })
      }
    }

    if not rest.is_empty() { pieces.push(Piece { ..next, text: rest }) }
  }

  if pieces.any(piece => is_visible(piece.text)) { pieces } else { [] }
}

pub spec fn has_visible_field(pieces: [Piece]) -> Bool {
  any piece in pieces {
    piece.origin is :field | :manuscript and is_visible(piece.text)
  }
}

// Returns false if the tag isn't known.
fn Piece.obey(edit self, tag: Str) -> Bool {
  match tag {
    "i" | "/i" => @is_italic = tag == "i"
    "b" | "/b" => @is_bold = tag == "b"
    "sub" => @level = :subscript
    "sup" => @level = :superscript
    "/sub" | "/sup" => @level = :baseline
    `span class="nocase"` | `span style="font-variant:small-caps;"` | "/span" | "sc" | "/sc" => {}
    else => return false
  }

  true
}

pub fn plain(pieces: [Piece]) -> Text { pieces.map(piece => piece.text).join("") }

// Returns a key that two texts share if a reader couldn't be relied on to tell them apart: if they
// differ only in case, emphasis, spacing, invisible characters, the shape of quotes and dashes, or
// Cyrillic letters that look Latin. Periods, commas and spaces count only between digits. A run of
// them counts as one, since `tidy` may yet drop some.
pub fn look(pieces: [Piece]) -> Text {
  var visible = "", gap: Char? = none
  text = plain(pieces).replace("´", "'").replace(space_entity, " ")
  for char in unicode.nfkc(with_latin_twins(text)).chars {
    if char.is_space() {
      gap = ' '
    } else if char is '.' | ',' {
      gap = gap else char
    } else if can_be_seen(char) {
      is_in_number = char.is_digit() and visible.bytes.last() is some('0'..='9')
      if gap.take() is some(mark) and is_in_number { visible.push_char(mark) }

      // Two hyphens stand for a dash, and two apostrophes for a quote.
      shape = plainest_shape(char)
      is_doubled =
        (shape == '-' and visible.ends_with("-")) or (shape == '\'' and visible.ends_with("'"))
      if not is_doubled { visible.push_char(shape) }
    }
  }

  unicode.name_key(visible)
}

const cyrillic_twins: List<Char> = "АВЕКМНОРСТУХІЈЅ".char_list()
const latin_twins: List<Char> = "ABEKMHOPCTYXIJS".char_list()

// A Cyrillic letter is parted from its accents first, so that ё becomes ë.
fn with_latin_twins(take text: Text) -> Text {
  if text.is_ascii() { return text }

  var latin = ""
  for char in text.chars {
    if unicode.script(char) == :cyrillic {
      for part in unicode.nfkd("{char}").chars { latin.push_char(latin_twin(part) else part) }
    } else {
      latin.push_char(char)
    }
  }

  latin
}

fn latin_twin(char: Char) -> Char? {
  capital = latin_twins[try cyrillic_twins.find(unicode.upper_char(char))]
  if unicode.is_upper(char) { capital } else { capital.lower_ascii() }
}

// Turkish has two letters i, whose capitals can't be told from other languages'.
fn plainest_shape(char: Char) -> Char {
  if is_quote(char) {
    '\''
  } else if is_dash(char) {
    '-'
  } else if char is 'ı' | 'İ' {
    'i'
  } else {
    char
  }
}

// This includes apostrophes, and the accents, primes and half rings that are typed for them.
pub fn is_quote(char: Char) -> Bool {
  char is '`' | '´' | '′' | 'ʹ'..='ʿ' or is_quotation_mark(char)
}

pub fn is_quotation_mark(char: Char) -> Bool {
  char is '\'' | '"' | '‘'..='\u{201f}' | '«' | '»' | '‹' | '›' | '⹂' | '「'..='』'
    | '\u{301d}'..='\u{301f}'
}

pub fn is_dash(char: Char) -> Bool {
  char is '−' | '⁓' or unicode.category(char) == :dash_punctuation
}

fn is_between_digits(chars: [Char], at: Size) -> Bool {
  0 < at < chars.size - 1 and chars[at - 1].is_digit() and chars[at + 1].is_digit()
}

// Turns a hyphen between two digits into an en dash, as in 12–15, and so too a pair of hyphens
// between letters or digits, as in xii--xv.
pub fn with_range_dashes(pages: Str) -> Text {
  chars = pages.char_list()
  var dashed = ""
  for at, char in chars {
    if at > 0 and begins_hyphen_pair(chars, at - 1) { continue }

    is_range = begins_hyphen_pair(chars, at) or (char == '-' and is_between_digits(chars, at))
    dashed.push_char(if is_range { '–' } else { char })
  }

  dashed
}

fn begins_hyphen_pair(chars: [Char], at: Size) -> Bool {
  at > 0
    and chars[at - 1..] is [before, '-', '-', after, ..]
    and [before, after].all(c => c.is_digit() or unicode.is_letter(c))
}

// Mends the joints where the style's punctuation meets what's before it. No period is added after
// "J." or "Why?", and with `moves_into_quotes`, a period or a comma goes inside a closing quote.
pub fn tidy(pieces: [Piece], moves_into_quotes: Bool) -> List<Piece> {
  // Only the style's own punctuation is touched, and never a field or the author's words.
  claim result.filter(piece => is_fixed(piece)) == pieces.filter(piece => is_fixed(piece))

  var tidied = List<Piece>()
  for position, piece in pieces {
    invariant tidied.filter(done => is_fixed(done))
      == pieces[..position].filter(done => is_fixed(done))

    var rest = piece.text[..]
    if piece.origin == :style and leading_mark(rest) is some(mark) {
      rest = rest[mark.size..]
      var before_quotes = tidied.size
      while before_quotes > 0 and tidied[before_quotes - 1].origin == :closing_quote {
        before_quotes -= 1
      }

      at = if moves_into_quotes { before_quotes } else { tidied.size }
      is_redundant = before_quotes > 0 and makes_redundant(tidied[before_quotes - 1].text, mark)
      if not is_redundant { tidied.insert(at, Piece { ..piece, text: mark }) }
    }

    if not rest.is_empty() { tidied.push(Piece { ..piece, text: rest }) }
  }

  tidied
}

spec fn is_fixed(piece: Piece) -> Bool { piece.origin != :style and not piece.text.is_empty() }

// The dots of an ellipsis aren't periods.
pub fn leading_mark(text: Str) -> Str? {
  if text.starts_with(",") {
    ","
  } else if text.starts_with(".") and not text.starts_with("..") {
    "."
  } else {
    none
  }
}

// As in `leading_mark`, an ellipsis is left whole.
pub fn drop_last_period(edit pieces: List<Piece>) {
  edit last = pieces.last() else return
  if last.text.ends_with(".") and not last.text.ends_with("..") {
    last.text.truncate(last.text.size - 1)
  }
}

fn makes_redundant(before: Str, mark: Str) -> Bool {
  before.ends_with(mark) or (mark == "." and ["?", "!", "…"].any(end => before.ends_with(end)))
}

// Whether the text has more than the marks that may come before a sentence's first word.
pub fn begins_sentence(text: Str) -> Bool { text.chars.any(char => not is_opener(char)) }

fn is_opener(char: Char) -> Bool {
  char.is_space() or char is '*' | '_' | '(' | '[' | '"' | '“' | '‘' | '„' | '«'
}

pub fn capitalize(text: Str) -> Text {
  (openers, rest) = unicode.split_prefix_where(text, char => is_opener(char))
  first = rest.chars.first() else return text
  "{openers}{unicode.title_char(first)}{rest[first.utf8_size()..]}"
}

pub fn markdown(pieces: [Piece]) -> Text {
  runs = pieces
    .filter(piece => not piece.text.is_empty())
    .chunks_by(piece => (piece.is_italic, piece.is_bold))
    .map(run => (run[0].is_italic, run[0].is_bold, run.map(piece => piece.markdown()).join("")))

  var output = ""
  for at, (is_italic, is_bold, text) in runs {
    // Markdown ignores a star that has a space on its inner side.
    (spaces, rest) = unicode.split_prefix_where(text, c => c.is_space())
    words = unicode.trim(rest)
    output.add(spaces)
    if words.is_empty() { continue }

    after = if rest.size > words.size or at + 1 == runs.size {
      ' '
    } else {
      first_char(runs[at + 1].2)
    }

    can_use_stars =
      can_have_star(last_char(output), first_char(words)) and can_have_star(after, last_char(words))
    var marked: Text = words
    if is_italic {
      marked = if can_use_stars { "*{marked}*" } else { "<em>{marked}</em>" }
    }

    if is_bold {
      marked = if can_use_stars { "**{marked}**" } else { "<strong>{marked}</strong>" }
    }

    output.add(marked + rest[words.size..])
  }

  output
}

// It also ignores one that has punctuation on its inner side and a letter on its outer.
fn can_have_star(outer: Char, inner: Char) -> Bool {
  outer != '*'
    and (outer.is_space()
      or unicode.is_punctuation_or_symbol(outer)
      or not unicode.is_punctuation_or_symbol(inner))
}

// Markdown counts the ends of a text as spaces.
fn first_char(text: Str) -> Char { text.chars.first() else ' ' }
pub fn last_char(text: Str) -> Char { text.last_bytes(4).char_list().last() else ' ' }

fn Piece.markdown(self) -> Text {
  if @origin == :manuscript { @text } else { "{@level.open}{escape(@text)}{@level.close}" }
}

fn escape(text: Str) -> Text {
  var escaped = ""
  for char in text.chars {
    if char is '\\' | '`' | '*' | '_' | '[' | ']' | '<' | '^' | '~' | '$' | '|' {
      escaped.push('\\')
    }

    escaped.push_char(char)
  }

  escaped
}

const digits = ascii_set("0123456789")

// Keeps Markdown from reading a paragraph such as "1984. London." as a list, a heading or a quote.
pub fn as_paragraph(line: Str) -> Text {
  at = line.skip(0, digits)
  marks = if at > 0 { [". ", ") ", ".\t", ")\t"] } else { ["#", ">", "- ", "+ "] }
  rest = "{line[at..]} "
  if marks.any(mark => rest.starts_with(mark)) { "{line[..at]}\\{line[at..]}" } else { line }
}
