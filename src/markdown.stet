// Writes what a style printed as Markdown.
import unicode
import ./characters
import ./rich_text { Piece }

pub fn write(pieces: [Piece]) -> Text {
  runs = pieces
    .filter(piece => not piece.text.is_empty())
    .chunks_by(piece => (piece.is_italic, piece.is_bold))
    .map(run => (run[0].is_italic, run[0].is_bold, run.map(piece => write_piece(piece)).join("")))

  var output = ""
  for at, (is_italic, is_bold, text) in runs {
    // Markdown ignores a star that has a space on its inner side.
    (spaces, rest) = unicode.split_prefix_where(text, c => c.is_space())
    words = unicode.trim(rest)
    output.add(spaces)
    if words.is_empty() { continue }

    after = if rest.size > words.size or at + 1 == runs.size {
      ' '
    } else {
      characters.first_char(runs[at + 1].2)
    }

    can_use_stars = can_have_star(characters.last_char(output), characters.first_char(words))
      and can_have_star(after, characters.last_char(words))
    var marked: Text = words
    if is_italic {
      marked = if can_use_stars { "*{marked}*" } else { "<em>{marked}</em>" }
    }

    if is_bold {
      marked = if can_use_stars { "**{marked}**" } else { "<strong>{marked}</strong>" }
    }

    output.add(marked + rest[words.size..])
  }

  output
}

// It also ignores one that has punctuation on its inner side and a letter on its outer.
fn can_have_star(outer: Char, inner: Char) -> Bool {
  outer != '*'
    and (outer.is_space()
      or unicode.is_punctuation_or_symbol(outer)
      or not unicode.is_punctuation_or_symbol(inner))
}

fn write_piece(piece: Piece) -> Text {
  if piece.origin == :manuscript {
    piece.text
  } else {
    "{piece.level.open}{escape(piece.text)}{piece.level.close}"
  }
}

fn escape(text: Str) -> Text {
  var escaped = ""
  for char in text.chars {
    if char is '\\' | '`' | '*' | '_' | '[' | ']' | '<' | '^' | '~' | '$' | '|' {
      escaped.push('\\')
    }

    escaped.push_char(char)
  }

  escaped
}

const digits = ascii_set("0123456789")

// Keeps Markdown from reading a paragraph such as "1984. London." as a list, a heading or a quote.
pub fn as_paragraph(line: Str) -> Text {
  at = line.skip(0, digits)
  marks = if at > 0 { [". ", ") ", ".\t", ")\t"] } else { ["#", ">", "- ", "+ "] }
  rest = "{line[at..]} "
  if marks.any(mark => rest.starts_with(mark)) { "{line[..at]}\\{line[at..]}" } else { line }
}
