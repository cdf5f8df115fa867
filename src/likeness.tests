import ./pieces { field, italic, quoted }
import ./punctuation
import ./rich_text { Origin }

test "texts look alike unless a reader would notice the difference" {
  expect look([field("O'Néill-Roe 2001")]) == look([italic("o’ne\u{301}ill–roe\u{a0} 20\u{ad}01")])
  expect look(quoted("Why.")) == look(quoted("Why"))
  expect look([field("Part 1.2")]) != look([field("Part 12")])
  expect look([field("Müller")]) != look([field("Muller")])
}

test "spaces, periods and commas count only between digits" {
  expect look([field(each("J.R. Berg", "JR Berg", "J R  Berg"))]) == look([field("J. R. Berg")])
  expect look([field(each("1..2", "1.\u{ad}2", "1\u{1}.2"))]) == look([field("1.2")])
  expect look([field(each("1, 2", "1 ,2", "1.\u{a0}2"))]) == look([field("1 2")])
  expect Set.of(["12", "1 2", "1.2", "1,2"].map(text => look([field(text)]))).size == 4
}

table Scrap   | text: Str {
  digit       | "1"
  letter      | "a"
  period      | "."
  comma       | ","
  space       | " "
  question    | "?"
  ellipsis    | "…"
  soft_hyphen | "\u{ad}"
}

// Looks are compared before tidying, so two that differ mustn't come to be printed the same.
test "tidying doesn't change how a text looks" (scraps: List<(Scrap, Origin)>, moves: Bool) {
  middle = scraps.map(((scrap, origin)) => Piece {
    text: if origin == :closing_quote { "”" } else { scrap.text },
    origin,
  })

  pieces = [field("1")] + middle + [field("2")]
  expect look(punctuation.tidy(pieces, moves)) == look(pieces)
}

test "texts look alike whichever quotes, dashes or Turkish case they were typed with" {
  (a, b) = each(
    ("1914–18", "1914‒18"),
    ("1914–18", "1914--18"),
    ("„Tides“", "“Tides”"),
    ("``Tides''", "«Tides»"),
    ("O'Neill", "O´Neill"),
    ("Yılmaz", "YILMAZ"),
    ("İpek", "ipek"),
  )
  expect look([field(a)]) == look([field(b)])
}

fn chars_with(property: Str) -> List<Char> {
  ranges = unicode.property_ranges(property) else panic("Unicode has this property")
  var found = List<Char>()
  for pair in ranges.chunks(2) {
    for code in pair[0]..=pair[1] {
      found.push(Char.of(u32(code)) else panic("it's a character"))
    }
  }

  found
}

test "all that Unicode calls quotes look alike, and so do its dashes, and a letter and its capital" {
  for (property, usual) in [("Quotation_Mark", "'"), ("Dash", "-")] {
    unlike =
      chars_with(property).filter(char => look([field("a{char}b")]) != look([field("a{usual}b")]))
    expect unlike == []
  }

  expect chars_with("Lowercase_Letter")
      .filter(char => look([field("{char}")]) != look([field(unicode.upper("{char}"))]))
    == []
}

// Each Cyrillic capital, by its code, with the Latin one that it looks like.
const twins: List<(Char, Char)> = [
  ('\u{410}', 'A'),
  ('\u{412}', 'B'),
  ('\u{415}', 'E'),
  ('\u{41a}', 'K'),
  ('\u{41c}', 'M'),
  ('\u{41d}', 'H'),
  ('\u{41e}', 'O'),
  ('\u{420}', 'P'),
  ('\u{421}', 'C'),
  ('\u{422}', 'T'),
  ('\u{423}', 'Y'),
  ('\u{425}', 'X'),
  ('\u{406}', 'I'),
  ('\u{408}', 'J'),
  ('\u{405}', 'S'),
]

fn look_of(text: Str) -> Text { look([field(text)]) }

test "a Cyrillic letter looks like its Latin twin, in either case and with any accent" {
  (cyrillic, latin) = each(twins)
  accents = chars_with("Nonspacing_Mark").filter(char => char < '\u{340}')
  for accent in accents.map(char => "{char}") + [""] {
    for (a, b) in [(cyrillic, latin), (unicode.lower_char(cyrillic), unicode.lower_char(latin))] {
      expect look_of("{a}{accent}") == look_of("{b}{accent}")
      expect look_of(unicode.nfc("{a}{accent}")) == look_of(unicode.nfc("{b}{accent}"))
    }
  }
}

test "no other letter of another script looks like a Latin one, and accents still count" {
  matched = chars_with("Uppercase_Letter")
    .filter(char => unicode.script(char) is not :latin | :common and look_of("{char}").is_ascii())
  expect matched == twins.map(pair => pair.0).sorted()
  expect look_of("\u{451}") == look_of("ë") and look_of("\u{451}") != look_of("e")
}
