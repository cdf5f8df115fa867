import server/scenarios { CommandResult }
import ./helpers { author_date_style, cite }
import ./style
import ./work { Name, Value }
import ./rich_text

// Makes an entry from a line such as "Ann Berg, Bo Lund/2001/Tides".
fn entry_of(line: Str) -> Entry {
  parts = line.split('/').list()
  var made = Work { id: line }
  made.names["author"] = parts[0].split(',').map(person => {
    words = person.words().list()
    Name { given: words[0], family: words[1] }
  })

  for at, field in ["year", "title"] {
    if parts.get(at + 1) is some(text) and not text.is_empty() {
      made.values[field] = Value { text }
    }
  }

  Entry { work: made, line: 1 }
}

const templates = `
  first = join(" ", names(author, form: family, max: 2), extra(title), year)
  bibliography = title
  `

fn shorts(steps: Str, lines: [Str], source: Str = templates) -> List<Text> {
  parsed = style.parse("{source}\ntell-apart = {steps}")
  var entries = lines.map(line => entry_of(line))
  tell_apart(edit entries, parsed.later, parsed.steps)
  entries.map(cited => rich_text.plain(cited.print(parsed.later)))
}

test "each work gets only the detail that it needs" {
  expect shorts("initials, given-names", ["Ann Berg/1", "Alf Berg/1", "Bo Berg/1", "Cy Berg/2"])
    == ["Ann Berg 1", "Alf Berg 1", "B. Berg 1", "Berg 2"]
}

test "only the name that differs is spelled out" {
  expect shorts("initials", ["Ann Berg, Bo Lund", "Ann Berg, Cy Lund"])
    == ["Berg and B. Lund", "Berg and C. Lund"]
}

test "authors are added until the lists differ" {
  expect shorts("authors", [
    "A A, B B, C C, D D", "A A, B B, E E, D D", "A A, F F, C C", "A A, B B, C C",
  ]) == ["A, B, C et al.", "A, B, E et al.", "A, F et al.", "A, B and C"]
}

test "the style's order decides what's tried first" {
  lines = ["Ann Berg, B Lund, C Roe/1/Tides", "Bo Berg, D Moe, C Roe/1/Waves"]
  expect shorts("initials, authors, extras", lines) == ["A. Berg et al. 1", "B. Berg et al. 1"]
  expect shorts("authors, initials, extras", lines) == ["Berg, Lund et al. 1", "Berg, Moe et al. 1"]
  expect shorts("extras, authors, initials", lines)
    == ["Berg et al. Tides 1", "Berg et al. Waves 1"]
}

test "a hidden name is spelled out only if the style allows both" {
  lines = ["A Berg, Bo Lund, C Roe", "A Berg, Cy Lund, C Roe"]
  expect shorts(each("initials, authors", "authors, initials"), lines)
    == ["Berg, B. Lund et al.", "Berg, C. Lund et al."]
  expect shorts(each("initials", "authors"), lines) == ["Berg et al.", "Berg et al."]
}

test "detail that doesn't help isn't added" {
  expect shorts("initials, given-names, authors, extras", [
    "A Berg, B Lund, C Roe/1/X",
    "A BERG, B Lund, C Roe/1/x",
  ]) == ["Berg et al. 1", "BERG et al. 1"]
}

test "letters go only to the works that still look alike" {
  lines = ["Ann Berg/2001", "Bo Berg/2001", "Ann Berg/2002", "Ann Berg/2001"]
  expect shorts("initials, year-letters", lines)
    == ["A. Berg 2001a", "B. Berg 2001", "Berg 2002", "A. Berg 2001b"]
  expect shorts("year-letters, initials", lines)
    == ["Berg 2001a", "Berg 2001b", "Berg 2002", "Berg 2001c"]
}

test "a letter is set off from a year that's a word" {
  expect shorts("year-letters", ["A Berg/in press", "A Berg/in press"])
    == ["Berg in press-a", "Berg in press-b"]
}

test "works that have no year are left to the next step" {
  expect shorts("year-letters, extras", ["A Berg//Tides", "A Berg//Waves"])
    == ["Berg Tides", "Berg Waves"]
}

const year_as_extra = `
  first = join(" ", names(author, form: family), title, extra(year))
  bibliography = title
  `

test "a year that's an extra is shown so that it can take a letter" {
  expect shorts("extras, year-letters", ["A Berg/2001/Tides", "A Berg/2001/Tides"], year_as_extra)
    == ["Berg Tides 2001a", "Berg Tides 2001b"]
}

type Bit = Int where 0 <= it <= 1

test "extras and then letters tell any works apart, wherever the year is" (
  works: List<(Bit, Bit, Bit)>,
) {
  date =
    each("year", "extra(year)", `extra(year | "n.d." ["-" letter])`, "extra(title) extra(year)")
  steps =
    each("extras, year-letters", "extras, initials, year-letters", "extras, year-letters, initials")
  lines = works.map(((name, year, title)) => "{["A", "B"][name]} Berg/200{year}/T{title}")
  printed = shorts(steps, lines, "first = names(author, form: family) {date}\nbibliography = title")
  expect Set.of(printed).size == works.size

  // A work gets a letter only if another has the same year, and no year if it has no rival.
  for at, short in printed {
    if works.count(other => other.1 == works[at].1) == 1 {
      expect short.ends_with("g") or short[short.size - 1].is_digit()
    }
  }

  if works.size == 1 and date != "year" { expect printed == ["Berg"] }
}

test "a name that's typed with a Cyrillic letter gets a year letter" with scenarios {
  expect cite(author_date_style, "One [@cyrillic]. Two [@tides].\n") == CommandResult {
    stdout: "One (\u{412}erg, 2001b). Two (Berg, 2001a).\n\n# Bibliography\n\n"
      + "Berg, A. (2001a). Tides.\n\n\u{412}erg, A. (2001b). Waves.\n",
  }
}

test "a work's detail shows in its citations and in its entry" with scenarios {
  house = `
    citations = in-text
    sort = author, year
    tell-apart = initials, given-names, authors, year-letters
    first = join(", ", names(author, form: family, max: 2), year)
    bibliography = join(". ", names(author, form: initials, inverted: all), year, title) "."
    `
  works = `
    [{"id": "ann", "type": "book", "title": "Kelp", "author": [{"given": "Ann", "family": "Berg"}], "issued": {"date-parts": [[2001]]}},
     {"id": "alf", "type": "book", "title": "Tides", "author": [{"given": "Alf", "family": "Berg"}], "issued": {"date-parts": [[2001]]}},
     {"id": "bo", "type": "book", "title": "Reefs", "author": [{"given": "Bo", "family": "Berg"}], "issued": {"date-parts": [[2001]]}},
     {"id": "salt", "type": "book", "title": "Salt", "author": [{"given": "Eva", "family": "Lund"}, {"given": "Li", "family": "Ng"}, {"given": "Jo", "family": "Roe"}], "issued": {"date-parts": [[2005]]}},
     {"id": "silt", "type": "book", "title": "Silt", "author": [{"given": "Eva", "family": "Lund"}, {"given": "Al", "family": "Wu"}, {"given": "Jo", "family": "Roe"}], "issued": {"date-parts": [[2005]]}}]
    `
  source = "One [@ann; @alf; @bo]. Two [@silt; @salt].\n"
  expect cite(house, source, works) == CommandResult {
    stdout: "One (Ann Berg, 2001; Alf Berg, 2001; B. Berg, 2001). "
      + "Two (Lund, Wu et al., 2005; Lund, Ng et al., 2005).\n\n# Bibliography\n\n"
      + "Berg, Alf. 2001. Tides.\n\nBerg, Ann. 2001. Kelp.\n\nBerg, B. 2001. Reefs.\n\n"
      + "Lund, E., Ng, L. and Roe, J. 2005. Salt.\n\n"
      + "Lund, E., Wu, A. and Roe, J. 2005. Silt.\n",
  }
}

test "an extra is printed only for the works that need it" with scenarios {
  house = `
    punctuation = inside-quotes
    sort = author, year
    tell-apart = extras, year-letters
    first = join(", ", author, quoted(title), year, locator)
    later = join(", ", names(author, form: family), quoted(title), extra(year), locator)
    bibliography = join(". ", names(author, inverted: first), quoted(title), year) "."
    `
  works = `
    [{"id": "old", "type": "book", "title": "Tides", "author": [{"given": "Ann", "family": "Berg"}], "issued": {"date-parts": [[1999]]}},
     {"id": "new", "type": "book", "title": "Tides", "author": [{"given": "Ann", "family": "Berg"}], "issued": {"date-parts": [[2001]]}},
     {"id": "roe", "type": "book", "title": "Reefs", "author": [{"given": "Jo", "family": "Roe"}], "issued": {"date-parts": [[2004]]}}]
    `
  source = "One [@new]. Two [@old, p. 3]. Three [@roe]. Four [@new, p. 5]. Five [@roe].\n"
  expect cite(house, source, works) == CommandResult {
    stdout: "One.[^1] Two.[^2] Three.[^3] Four.[^4] Five.[^5]\n\n"
      + "[^1]: Ann Berg, “Tides,” 2001.\n\n[^2]: Ann Berg, “Tides,” 1999, 3.\n\n"
      + "[^3]: Jo Roe, “Reefs,” 2004.\n\n[^4]: Berg, “Tides,” 2001, 5.\n\n"
      + "[^5]: Roe, “Reefs.”\n\n# Bibliography\n\nBerg, Ann. “Tides.” 1999.\n\n"
      + "Berg, Ann. “Tides.” 2001.\n\nRoe, Jo. “Reefs.” 2004.\n",
  }
}
