import server/scenarios { CommandResult }
import ./helpers { author_date_style, cite }

const trio: List<Name> = [
  Name { family: "Okafor", given: "Ada" },
  Name { family: "Berg", given: "Nils" },
  Name { family: "WHO" },
]

fn show(names: [Name], format: Format, detail: Detail = Detail {}) -> Text {
  rich_text.plain(render(names, format, detail))
}

test "names are joined as the format says" {
  expect show([], Format {}) == ""
  expect show(trio, Format {}) == "Ada Okafor, Nils Berg and WHO"
  expect show(trio, Format { inverted: :leading_name, last: ", and " })
    == "Okafor, Ada, Nils Berg, and WHO"
  expect show(trio, Format { inverted: :all_names, form: :initials })
    == "Okafor, A., Berg, N. and WHO"
  expect show(trio[..2], Format { form: :family, last: ", & ", pair: " & " }) == "Okafor & Berg"
}

test "a list is cut only if it's longer than max" {
  expect show(trio, Format { form: :family, max: 3 }) == "Okafor, Berg and WHO"
  expect show(trio, Format { form: :family, max: 2 }) == "Okafor et al."
  expect show(trio, Format { form: :family, max: 2, keep: 2 }) == "Okafor, Berg et al."
  expect show(trio, Format { form: :family, max: 1, keep: 9 }) == "Okafor, Berg and WHO"
}

test "detail adds to a format, and never takes away" {
  detail = Detail { shown: 2, forms: Map.of_pairs([(1, Form.initials)]) }
  expect show(trio, Format { form: :family, max: 1 }, detail) == "Okafor, N. Berg et al."
  expect show(trio, Format {}, detail) == "Ada Okafor, Nils Berg and WHO"
}

test "initials" {
  expect Format {}.initials("Jean-Paul Charles") == "J.-P. C."
  expect Format {}.initials("J.-P.") == "J.-P."
  expect Format {}.initials("J.R.R.") == "J. R. R."
  expect Format {}.initials("E\u{301}mile (Bob) -") == "E\u{301}. B."
  expect Format { initial: "" }.initials("Mary Ann") == "MA"
}

test "particles and suffixes go with the given name" {
  names = [Name { family: "Berg", given: "Nils", particle: "van", suffix: "Jr." }]
  expect show(names, Format { form: :family }) == "Berg"
  expect show(names, Format { form: :initials }) == "N. van Berg Jr."
  expect show(names, Format { inverted: :all_names }) == "Berg, Nils van, Jr."
}

test "a typographic hyphen joins two given names" {
  expect Format {}.initials("Jean\u{2010}Paul") == "J.-P."
}

test "a particle with an apostrophe is joined to the family name" {
  expect show([Name { family: "Alembert", given: "Jean", particle: "d'" }], Format {})
    == "Jean d'Alembert"
}

test "each part of a given name has an initial, and any particle is joined as it's written" {
  hyphen = each("-", "\u{2010}", "\u{2011}", "–")
  given = each("Jean{hyphen}Paul", "J.{hyphen}P.")
  (particle, joined) = each(("de", "de Roe"), ("d'", "d'Roe"), ("d’", "d’Roe"), ("al-", "al-Roe"))
  names = [Name { family: "Roe", given, particle }]
  expect show(names, Format {}) == "{given} {joined}"
  expect show(names, Format { form: :initials }) == "J.-P. {joined}"
  expect show(names, Format { form: :initials, inverted: :all_names }) == "Roe, J.-P. {particle}"
}

table Capital | text: Str {
  plain       | "J"
  accented    | "É"
  combining   | "E\u{301}"
  cyrillic    | "Ж"
}

table Family | text: Str | is_all_capitals: Bool {
  ordinary   | "Smith"   | false
  mixed      | "McKAY"   | false
  caseless   | "李"      | false
  capitals   | "WEBB"    | true
  marked     | "O'NÉILL" | true
}

type Capitals = List<Capital> where 1 <= it.size <= 5

test "no initial is lost and none is made up, however they're written" (
  capitals: Capitals,
  family: Family,
) {
  letters = capitals.map(capital => capital.text)
  between = each("", ".", ". ", " ", "o ")
  given = letters.join(between)
  is_one_name = between.is_empty() and (letters.size > 3 or family.is_all_capitals)
  initials = if is_one_name { "{letters[0]}." } else { letters.join(". ") + "." }

  names = [Name { family: family.text, given }]
  expect show(names, Format { form: :initials }) == "{initials} {family.text}"
  expect show(names, Format { form: :initials, inverted: :all_names })
    == "{family.text}, {initials}"
  expect show(names, Format {}) == "{given} {family.text}"
}

test "a given name that has more than capitals in it isn't split" {
  given = each("Jo", "JRr", "JR.", "J2", "J'R")
  expect show([Name { family: "Smith", given }], Format { form: :initials }) == "J. Smith"
}

test "a given name of two or three capitals is that many initials" with scenarios {
  works = `
    [{"id": "a", "title": "Kelp", "author": [{"family": "Smith", "given": "JR"}], "issued": {"date-parts": [[2001]]}},
     {"id": "b", "title": "Tides", "author": [{"family": "Smith", "given": "JA"}], "issued": {"date-parts": [[2001]]}},
     {"id": "c", "title": "Reefs", "author": [{"family": "WEBB", "given": "IAN"}], "issued": {"date-parts": [[1999]]}}]
    `
  expect cite(author_date_style, "One [@a]. Two [@b]. Three [@c].\n", works) == CommandResult {
    stdout: "One (J. R. Smith, 2001). Two (J. A. Smith, 2001). Three (WEBB, 1999).\n\n# Bibliography\n\n"
      + "Smith, J. A. (2001). Tides.\n\nSmith, J. R. (2001). Kelp.\n\nWEBB, I. (1999). Reefs.\n",
  }
}
