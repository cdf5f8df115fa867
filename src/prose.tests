fn field(text: Str) -> Piece { Piece { text, origin: :field } }
fn style(text: Str) -> Piece { Piece { text, origin: :style } }
fn italic(text: Str) -> Piece { Piece { text, origin: :field, is_italic: true } }

fn quoted(text: Str) -> List<Piece> {
  [style("“"), field(text), Piece { text: "”", origin: :closing_quote }]
}

test "the style's period isn't added to one that's there" {
  expect plain(tidy([field("Smith, J."), style(". "), field("Why?"), style(".")], false))
    == "Smith, J. Why?"
  expect plain(tidy([field("Smith, J."), style(", ed."), style(".")], false)) == "Smith, J., ed."
  expect plain(tidy(quoted("Why?") + [style(". ")], each(false, true))) == "“Why?” "
}

test "the punctuation of a field and the dots of an ellipsis are left alone" {
  expect plain(tidy([field("Inc."), field(".NET")], false)) == "Inc..NET"
  expect plain(tidy([field("Inc."), style("...")], false)) == "Inc...."
}

test "a period or a comma moves inside quotes only if the style says so" {
  expect plain(tidy(quoted("Tides") + [style(", in")], true)) == "“Tides,” in"
  expect plain(tidy(quoted("Tides") + [style(", in")], false)) == "“Tides”, in"
  expect plain(tidy(quoted("Tides") + [style("; in")], true)) == "“Tides”; in"
}

test "tidying touches nothing but periods and commas" (pieces: List<Piece>, moves: Bool) {
  expect plain(tidy(pieces, moves)).replace(".", "").replace(",", "")
    == plain(pieces).replace(".", "").replace(",", "")
}

test "texts look alike unless a reader would notice the difference" {
  expect look([field("O'Néill-Roe 2001")]) == look([italic("o’ne\u{301}ill–roe\u{a0} 20\u{ad}01")])
  expect look(quoted("Why.")) == look(quoted("Why"))
  expect look([field("Part 1.2")]) != look([field("Part 12")])
  expect look([field("Müller")]) != look([field("Muller")])
}

test "Markdown gets the emphasis, and data is escaped" {
  expect markdown([italic(" A* "), italic("Search "), style("[1]")]) == ` *A\* Search* \[1\]`
  expect markdown([Piece { ..italic("A"), is_bold: true }, italic(" ")]) == "***A*** "
  expect markdown([Piece { text: "*passim*", origin: :manuscript }]) == "*passim*"
  expect as_paragraph("1984. London.") == `1984\. London.`
  expect as_paragraph("#MeToo") == `\#MeToo`
  expect as_paragraph("1984, London.") == "1984, London."
}

expect capitalize("ibid.") == "Ibid." and capitalize("é") == "É" and capitalize("") == ""

expect with_range_dashes("1-5, 7--9, A-3, 4-") == "1–5, 7–9, A-3, 4-"

test "a field's own tags are obeyed, and other angle brackets are text" {
  expect markdown(from_field(`CO<sub>2</sub> in <i>Fucus</i> <span class="nocase">pH</span>`))
    == "CO<sub>2</sub> in *Fucus* pH"
  expect markdown(from_field("1 < 2 <script>")) == `1 \< 2 \<script>`
  expect markdown(from_field("<b>E</b> = mc<sup>2</sup>")) == "**E** = mc<sup>2</sup>"
  expect from_field("<i> </i>") == [] and plain(from_field("<u> </u>")) == "<u> </u>"
  expect look(from_field("<i>Fucus</i>")) == look(from_field("Fucus"))
}

test "spaces, periods and commas count only between digits" {
  expect look([field(each("J.R. Berg", "JR Berg", "J R  Berg"))]) == look([field("J. R. Berg")])
  expect look([field(each("1..2", "1.\u{ad}2", "1\u{1}.2"))]) == look([field("1.2")])
  expect look([field(each("1, 2", "1 ,2", "1.\u{a0}2"))]) == look([field("1 2")])
  expect Set.of(["12", "1 2", "1.2", "1,2"].map(text => look([field(text)]))).size == 4
}

table Scrap   | text: Str {
  digit       | "1"
  letter      | "a"
  period      | "."
  comma       | ","
  space       | " "
  question    | "?"
  ellipsis    | "…"
  soft_hyphen | "\u{ad}"
}

// Looks are compared before tidying, so two that differ mustn't come to be printed the same.
test "tidying doesn't change how a text looks" (scraps: List<(Scrap, Origin)>, moves: Bool) {
  middle = scraps.map(((scrap, origin)) => Piece {
    text: if origin == :closing_quote { "”" } else { scrap.text },
    origin,
  })

  pieces = [field("1")] + middle + [field("2")]
  expect look(tidy(pieces, moves)) == look(pieces)
}

test "texts look alike whichever quotes, dashes or Turkish case they were typed with" {
  (a, b) = each(
    ("1914–18", "1914‒18"),
    ("1914–18", "1914--18"),
    ("„Tides“", "“Tides”"),
    ("``Tides''", "«Tides»"),
    ("O'Neill", "O´Neill"),
    ("Yılmaz", "YILMAZ"),
    ("İpek", "ipek"),
  )
  expect look([field(a)]) == look([field(b)])
}

fn chars_with(property: Str) -> List<Char> {
  ranges = unicode.property_ranges(property) else panic("Unicode has this property")
  var found = List<Char>()
  for pair in ranges.chunks(2) {
    for code in pair[0]..=pair[1] {
      found.push(Char.of(u32(code)) else panic("it's a character"))
    }
  }

  found
}

test "all that Unicode calls quotes look alike, and so do its dashes, and a letter and its capital" {
  for (property, usual) in [("Quotation_Mark", "'"), ("Dash", "-")] {
    unlike =
      chars_with(property).filter(char => look([field("a{char}b")]) != look([field("a{usual}b")]))
    expect unlike == []
  }

  expect chars_with("Lowercase_Letter")
      .filter(char => look([field("{char}")]) != look([field(unicode.upper("{char}"))]))
    == []
}

test "emphasis is written with tags where Markdown would ignore its stars" {
  expect markdown([italic("Kelp ("), field("Fucus"), italic(") beds")])
    == "<em>Kelp (</em>Fucus<em>) beds</em>"
  expect markdown(from_field("K<i><sub>m</sub></i>")) == "K<em><sub>m</sub></em>"
}

// Returns each character but the spaces, with whether it's italic and bold. As in CommonMark, stars
// count only if they flank the text that they're about.
fn read_emphasis(source: Str) -> List<(Char, Bool, Bool)> {
  chars = " {source} "
    .replace("<em>", "<")
    .replace("</em>", "<")
    .replace("<strong>", ">")
    .replace("</strong>", ">")
    .char_list()
  var seen = List<(Char, Bool, Bool)>(), is_italic = false, is_bold = false, open_stars = 0, at = 0
  while at < chars.size {
    stars = chars[at..].find_where(char => char != '*') else panic("it ends with a space")
    if stars > 0 {
      (before, after) = (chars[at - 1], chars[at + stars])
      (outer, inner) = if open_stars == 0 { (before, after) } else { (after, before) }
      expect inner != ' ' and (inner == 'a' or outer != 'a')
      expect open_stars is 0 or open_stars == stars
      open_stars = if open_stars == 0 { stars } else { 0 }
      (is_italic, is_bold) = (open_stars is 1 | 3, open_stars is 2 | 3)
    } else {
      match chars[at] {
        '<' => is_italic = not is_italic
        '>' => is_bold = not is_bold
        ' ' => {}
        else => seen.push((chars[at], is_italic, is_bold))
      }
    }

    at += max(stars, 1)
  }

  seen
}

table Sign | char: Char {
  word     | 'a'
  bracket  | '('
  gap      | ' '
}

test "a renderer finds the emphasis that was meant" (signs: List<(Sign, Bool, Bool)>) {
  pieces =
    signs.map(((sign, is_italic, is_bold)) => Piece { ..field("{sign.char}"), is_italic, is_bold })
  expect read_emphasis(markdown(pieces))
    == signs
      .map(((sign, is_italic, is_bold)) => (sign.char, is_italic, is_bold))
      .filter(each => each.0 != ' ')
}

// Each Cyrillic capital, by its code, with the Latin one that it looks like.
const twins: List<(Char, Char)> = [
  ('\u{410}', 'A'),
  ('\u{412}', 'B'),
  ('\u{415}', 'E'),
  ('\u{41a}', 'K'),
  ('\u{41c}', 'M'),
  ('\u{41d}', 'H'),
  ('\u{41e}', 'O'),
  ('\u{420}', 'P'),
  ('\u{421}', 'C'),
  ('\u{422}', 'T'),
  ('\u{423}', 'Y'),
  ('\u{425}', 'X'),
  ('\u{406}', 'I'),
  ('\u{408}', 'J'),
  ('\u{405}', 'S'),
]

fn look_of(text: Str) -> Text { look([field(text)]) }

test "a Cyrillic letter looks like its Latin twin, in either case and with any accent" {
  (cyrillic, latin) = each(twins)
  accents = chars_with("Nonspacing_Mark").filter(char => char < '\u{340}')
  for accent in accents.map(char => "{char}") + [""] {
    for (a, b) in [(cyrillic, latin), (unicode.lower_char(cyrillic), unicode.lower_char(latin))] {
      expect look_of("{a}{accent}") == look_of("{b}{accent}")
      expect look_of(unicode.nfc("{a}{accent}")) == look_of(unicode.nfc("{b}{accent}"))
    }
  }
}

test "no other letter of another script looks like a Latin one, and accents still count" {
  matched = chars_with("Uppercase_Letter")
    .filter(char => unicode.script(char) is not :latin | :common and look_of("{char}").is_ascii())
  expect matched == twins.map(pair => pair.0).sorted()
  expect look_of("\u{451}") == look_of("ë") and look_of("\u{451}") != look_of("e")
}
