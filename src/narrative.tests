// Tests narrative citations and -@key, from the manuscript to the finished text.
import ./references
import ./style
import ./typeset { Finished, Refusal }

const library = `
  [{"id": "a", "title": "Kelp", "author": [{"family": "Berg", "given": "Ann"}], "issued": 2001},
   {"id": "b", "title": "Tides", "author": [{"family": "Roe", "given": "Bo"}], "issued": 1999},
   {"id": "undated", "title": "Fog", "author": [{"family": "Ng", "given": "Li"}]}]
  `

const in_text = `
  citations = in-text
  first = join(", ", author | title, year, locator)
  later = join(", ", names(author, form: family, max: 1) | title, year, locator)
  same = "ibid." [", " locator]
  narrative = names(author, form: family, max: 1)
  remainder = join(", ", year, locator)
  bibliography = title [" " year]
  `

const in_notes = in_text.replace("citations = in-text", "before = \"«\"\nafter = \"»\"")

// Gives one of a style's statements another value.
fn setting(house: Str, name: Str, value: Str) -> Text {
  house.lines().filter(line => not line.starts_with("{name} =")).join("\n") + "\n{name} = {value}"
}

fn finish(house: Str, source: Str) -> Finished {
  typeset.run(style.parse(house), references.read(library), source)
}

// Returns the text and its notes.
fn show(house: Str, source: Str) -> Text {
  finish(house, source).markdown.cut_text("\n\n# Bibliography").0
}

fn warnings(house: Str, source: Str) -> List<Text> {
  finish(house, source).warnings.map(warning => "{warning.line}: {warning.message}")
}

test "-@key prints the remainder, or the short citation if that's empty" {
  expect show(in_text, "Berg [see -@a, 3; @b] and Ng [-@undated], [-@undated] [-@undated, 4]")
    == "Berg (see 2001, 3; Bo Roe, 1999) and Ng (Ng), (Ng) (4)"
  expect show(setting(in_text, "remainder", `year " " locator`), "[-@undated]") == "(Ng)"
}

test "-@key is never the same as above, but what follows it may be" {
  expect show(in_text, "[@a] [-@a] [@a] [-@b] [@a] [@b]")
    == "(Ann Berg, 2001) (2001) (ibid.) (1999) (Berg, 2001) (Roe, 1999)"
}

test "the - is ignored in a citation that makes a note" {
  source = "Berg [-@a] and [-@a, 3], Roe [see -@b; -@a]."
  expect finish(in_notes, source) == finish(in_notes, source.replace("-@", "@"))
}

test "in the author's note, -@key prints the first form and then the remainder" {
  expect show(in_notes, "^[[see -@a] and Berg [-@a, 3]]")
    == "[^1]\n\n[^1]: See Ann Berg, 2001 and Berg 2001, 3»"
}

test "a -@key that's unknown or isn't closed is refused" {
  expect finish(in_text, each("[-@x]", "[-@a", "[-@a [sic]]")) fails Refusal { .. }
}

test "a locator that the remainder doesn't print gets a warning" {
  expect warnings(setting(in_text, "remainder", "year"), "[-@a, 3]")
    == ["1: the style doesn't print the locator of @a"]
}
