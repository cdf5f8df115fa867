import ./helpers { finish, notes_of, warnings, with_bibliography, with_memory }

test "later mentions remember the note of the first" {
  house = with_memory + "\nsame = \"ibid.\" [\", \" locator]"
  source = "^[Hi.] [@tides, 3] [@tides, 3] [@tides, 4] [@waves; @tides] [see @waves]"
  expect notes_of(house, source) == [
    "Hi.",
    "Full Tides, 3.",
    "Ibid.",
    "Ibid., 4.",
    "Full Waves; Tides (n 2).",
    "See Waves (n 5).",
  ]
  expect warnings(house, source) == []
}

test "a style without 'same' or 'later' uses the form before it" {
  expect notes_of(with_memory, "[@tides, 3] [@tides, 3]") == ["Full Tides, 3.", "Tides (n 1) 3."]
  expect notes_of(with_bibliography("first = title"), "[@tides] [@tides]") == ["Tides.", "Tides."]
}

test "'same' isn't used where it would print nothing or lose a new page" {
  house = with_memory + "\nsame = if type is interview \{ \"id.\" }"
  source = "[@tides] [@tides] [@waves, 1] [@waves, 1] [@waves, 2]"
  expect notes_of(house, source)
    == ["Full Tides.", "Tides (n 1).", "Full Waves, 1.", "Id.", "Waves (n 3) 2."]
  expect warnings(house, source) == []
}

test "an entry's number is its place in the sorted bibliography" {
  templates = "first = entry-number\n"
  expect notes_of(with_bibliography(templates), "[@waves] [@tides; @waves]") == [`1\.`, "2; 1."]
  expect notes_of(with_bibliography(templates + "sort = title"), "[@waves] [@tides; @waves]")
    == [`2\.`, "1; 2."]
}

const lettered = `
  first = publisher " n.d." ["-" letter]
  tell-apart = year-letters
  bibliography = title
  `

test "letters follow the bibliography, and not the order of citation" {
  expect notes_of("{lettered}\nsort = title", "[@waves] [@tides]")
    == ["SEA PRESS n.d.-b.", "Sea Press n.d.-a."]
}

test "a work can be cited by the style's fallbacks alone" {
  templates =
    "first = (author | \"Anon.\") \" \" (year | \"n.d.\" [\"-\" letter])\ntell-apart = year-letters"
  expect notes_of(with_bibliography(templates), "[@tides2] [@twin]")
    == ["Anon. n.d.-a.", "Anon. n.d.-b."]
}

test "a field with nothing to see leaves no punctuation" {
  blank = each("<i> </i>", "<i></i>", `<b><sup>\u00a0</sup></b>\u200b`, `\u0001`, " ")
  source = each(
    `title [" (" publisher ")"]`,
    `title [" (" year ")"]`,
    `join(", ", title, publisher, year)`,
    `title quoted(publisher)`,
    `publisher ": " | title`,
  )

  works =
    "[\{\"id\": \"u\", \"title\": \"U\", \"publisher\": \"{blank}\", \"issued\": \"{blank}\"}]"
  finished = finish("first = {source}\nbibliography = {source}", "[@u]", works)
  expect finished.markdown == "[^1]\n\n[^1]: U.\n\n# Bibliography\n\nU\n"
}

test "a locator with nothing to see is no locator" {
  blank = each("\u{a0}", "\u{ad}", "\u{200b} \u{2003}")
  templates = "first = title [\" (\" locator \")\"]\nsame = \"ibid.\" [\", \" locator]"
  expect notes_of(with_bibliography(templates), "[@tides, 3] [@tides,{blank}]")
    == ["Tides (3).", "Tides."]
}

test "capital reaches the first word inside quotes" {
  expect notes_of(with_bibliography("first = capital(quoted(title))"), "[@twin]") == ["“Tides.”"]
}
