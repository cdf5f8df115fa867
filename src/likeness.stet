// Which texts look alike to a reader.
import unicode
import ./characters
import ./rich_text { Piece }

// Returns a key that two texts share if a reader couldn't be relied on to tell them apart: if they
// differ only in case, emphasis, spacing, invisible characters, the shape of quotes and dashes, or
// Cyrillic letters that look Latin. Periods, commas and spaces count only between digits. A run of
// them counts as one, since `tidy` may yet drop some.
pub fn look(pieces: [Piece]) -> Text {
  var visible = "", gap: Char? = none
  text = rich_text.plain(pieces).replace("´", "'").replace(characters.space_entity, " ")
  for char in unicode.nfkc(with_latin_twins(text)).chars {
    if char.is_space() {
      gap = ' '
    } else if char is '.' | ',' {
      gap = gap else char
    } else if characters.can_be_seen(char) {
      is_in_number = char.is_digit() and visible.bytes.last() is some('0'..='9')
      if gap.take() is some(mark) and is_in_number { visible.push_char(mark) }

      // Two hyphens stand for a dash, and two apostrophes for a quote.
      shape = plainest_shape(char)
      is_doubled =
        (shape == '-' and visible.ends_with("-")) or (shape == '\'' and visible.ends_with("'"))
      if not is_doubled { visible.push_char(shape) }
    }
  }

  unicode.name_key(visible)
}

const cyrillic_twins: List<Char> = "АВЕКМНОРСТУХІЈЅ".char_list()
const latin_twins: List<Char> = "ABEKMHOPCTYXIJS".char_list()

// A Cyrillic letter is parted from its accents first, so that ё becomes ë.
fn with_latin_twins(take text: Text) -> Text {
  if text.is_ascii() { return text }

  var latin = ""
  for char in text.chars {
    if unicode.script(char) == :cyrillic {
      for part in unicode.nfkd("{char}").chars { latin.push_char(latin_twin(part) else part) }
    } else {
      latin.push_char(char)
    }
  }

  latin
}

fn latin_twin(char: Char) -> Char? {
  capital = latin_twins[try cyrillic_twins.find(unicode.upper_char(char))]
  if unicode.is_upper(char) { capital } else { capital.lower_ascii() }
}

// Turkish has two letters i, whose capitals can't be told from other languages'.
fn plainest_shape(char: Char) -> Char {
  if characters.is_quote(char) {
    '\''
  } else if characters.is_dash(char) {
    '-'
  } else if char is 'ı' | 'İ' {
    'i'
  } else {
    char
  }
}
