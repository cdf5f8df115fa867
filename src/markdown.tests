import ./pieces { field, italic, style }
import ./tags

test "Markdown gets the emphasis, and data is escaped" {
  expect write([italic(" A* "), italic("Search "), style("[1]")]) == ` *A\* Search* \[1\]`
  expect write([Piece { ..italic("A"), is_bold: true }, italic(" ")]) == "***A*** "
  expect write([Piece { text: "*passim*", origin: :manuscript }]) == "*passim*"
  expect as_paragraph("1984. London.") == `1984\. London.`
  expect as_paragraph("#MeToo") == `\#MeToo`
  expect as_paragraph("1984, London.") == "1984, London."
}

test "emphasis is written with tags where Markdown would ignore its stars" {
  expect write([italic("Kelp ("), field("Fucus"), italic(") beds")])
    == "<em>Kelp (</em>Fucus<em>) beds</em>"
  expect write(tags.from_field("K<i><sub>m</sub></i>")) == "K<em><sub>m</sub></em>"
}

// Returns each character but the spaces, with whether it's italic and bold. As in CommonMark, stars
// count only if they flank the text that they're about.
fn read_emphasis(source: Str) -> List<(Char, Bool, Bool)> {
  chars = " {source} "
    .replace("<em>", "<")
    .replace("</em>", "<")
    .replace("<strong>", ">")
    .replace("</strong>", ">")
    .char_list()
  var seen = List<(Char, Bool, Bool)>(), is_italic = false, is_bold = false, open_stars = 0, at = 0
  while at < chars.size {
    stars = chars[at..].find_where(char => char != '*') else panic("it ends with a space")
    if stars > 0 {
      (before, after) = (chars[at - 1], chars[at + stars])
      (outer, inner) = if open_stars == 0 { (before, after) } else { (after, before) }
      expect inner != ' ' and (inner == 'a' or outer != 'a')
      expect open_stars is 0 or open_stars == stars
      open_stars = if open_stars == 0 { stars } else { 0 }
      (is_italic, is_bold) = (open_stars is 1 | 3, open_stars is 2 | 3)
    } else {
      match chars[at] {
        '<' => is_italic = not is_italic
        '>' => is_bold = not is_bold
        ' ' => {}
        else => seen.push((chars[at], is_italic, is_bold))
      }
    }

    at += max(stars, 1)
  }

  seen
}

table Sign | char: Char {
  word     | 'a'
  bracket  | '('
  gap      | ' '
}

test "a renderer finds the emphasis that was meant" (signs: List<(Sign, Bool, Bool)>) {
  pieces =
    signs.map(((sign, is_italic, is_bold)) => Piece { ..field("{sign.char}"), is_italic, is_bold })
  expect read_emphasis(write(pieces))
    == signs
      .map(((sign, is_italic, is_bold)) => (sign.char, is_italic, is_bold))
      .filter(each => each.0 != ' ')
}
