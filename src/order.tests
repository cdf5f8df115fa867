import server/scenarios { CommandResult }
import ./helpers { cite }
import ./references
import ./style

// Sorts works that have these JSON members, and returns their positions in the list as it was.
fn sort(keys: Str, members: [Text]) -> Text {
  entries = List.filled_by(members.size, at => {
    works = references.read("[\{\"id\": \"{at}\", {members[at]}}]")
    Entry { work: works["{at}"], line: 1 }
  })

  parsed = style.parse("first = title\nbibliography = title\nsort = {keys}")
  sorted(entries, parsed.sort).map(cited => cited.work.id).join("")
}

fn by(people: [Str]) -> Text {
  objects = people.map(person => {
    (family, given) = person.cut('/')
    "\{\"family\": \"{family}\", \"given\": \"{given else ""}\"}"
  })

  "\"author\": [{objects.join(", ")}]"
}

fn dated(parts: Str) -> Text { "\"issued\": \{\"date-parts\": [[{parts}]]}" }

fn titled(title: Str) -> Text { "\"title\": \"{title}\"" }

test "names sort by family name, then given name, then coauthors, whatever their format" {
  members = [
    by(["Berg Olsen/Ann"]),
    by(["Berg/Ulla K."]),
    by(["Berg/Ulla", "Zorn/Al"]),
    by(["Berg/Ulla", "Lund/Bo"]),
    by(["Berg/Ulla"]),
    by(["Berg/Nils", "Zorn/Al"]),
  ]
  expect sort(each("author", "names(author, form: family, max: 1)"), members) == "543210"
}

test "case, accents and punctuation don't count, and numbers go by their value" {
  titles = ["Zoo", "Øst", "O'Neill", "Oak", "Łódź", "“émile”", "Eel", "Book 10", "book 9", "007"]
  expect sort("title", titles.map(title => titled(title))) == "9876543210"
}

test "dates go in the order of time, and a missing one goes last either way" {
  members = [
    titled("x"),
    dated("2001, 4"),
    dated("2001, 1"),
    dated("987"),
    dated("-44"),
    dated("-380"),
  ]
  expect sort("year, month", members) == "543210"
  expect sort("descending year, descending month", members) == "123450"
}

test "a fallback sorts in place of what's missing" {
  members = [by(["Berg"]), titled("Atlas"), dated("2001"), titled("Coast")]
  expect sort(`author | title | "Anonymous"`, members) == "2103"
}

test "ties keep their order" {
  expect sort("title", [titled("a"), titled("A"), titled("á")]) == "012"

  // A short list and a long one may be sorted in different ways.
  members = List.filled_by(60, at => titled(if at % 2 == 0 { "b" } else { "a" }))
  evens = List.filled_by(30, at => "{2 * at}").join("")
  odds = List.filled_by(30, at => "{2 * at + 1}").join("")
  expect sort("title", members) == odds + evens
  expect sort("descending title", members) == evens + odds
}

test "tags don't count" {
  expect sort("title", [titled("<i>Ab</i>c"), titled("Ab z"), titled("B")]) == "102"
}

test "a number goes by its value inside a word, or with commas" {
  expect sort("title", [titled("H10N8"), titled("H5N1")]) == "10"
  expect sort("title", [titled("10,000 Years"), titled("20 Years")]) == "10"
}

test "a half ring doesn't put a name after Z" {
  expect sort("author", [by(["Zorn"]), by(["ʿAli"])]) == "10"
}

test "a date in words goes by its year, and seasons by their order" {
  expect sort("year", [dated("2001"), `"issued": {"raw": "May 1999"}`]) == "10"
  expect sort("month", [dated("2001, 14"), dated("2001, 21")]) == "10"
}

fn expected_order(a: Int, b: Int) -> Text {
  if b < a { "10" } else { "01" }
}

test "numbers go by their values, however and wherever they're written" (a: u32, b: u32) {
  place = each("N", "Book N", "HNx1", "COVID-N", "(N)")
  (first, second) = each(
    ("{a}", "{b}"),
    (Int(a).with_commas(), "{b}"),
    (Int(a).with_commas(), Int(b).with_commas()),
  )
  expect sort("title", [titled(place.replace("N", first)), titled(place.replace("N", second))])
    == expected_order(a, b)
}

type Year = Int where 1000 <= it <= 2100
type Season = Int where 0 <= it < 4

test "years go by their values, whatever words are around them" (a: Year, b: Year) {
  if a == b { return }

  written = each("{a}", "c. {a}", "17 May {a}", "[{a}?]", "{a}/12")
  expect sort("year", ["\"issued\": \"{written}\"", dated("{b}")]) == expected_order(a, b)
}

test "seasons go in order, whichever way they're numbered" (a: Season, b: Season) {
  members = [dated("2001, {a + each(13, 21)}"), dated("2001, {b + each(13, 21)}")]
  expect sort("month", members) == expected_order(a, b)
}

test "no kind of apostrophe counts" {
  mark = each("'ʼ’‘ʻʿʾ`´".char_list())
  expect sort("title", [titled("Oz"), titled("O{mark}b"), titled("Oa"), titled("{mark}A")])
    == "3210"
}

test "entries are numbered by descending dates of any kind" with scenarios {
  house = `
    citations = in-text
    heading = "## Sources"
    sort = descending year, descending month, title
    first = entry-number
    bibliography = "(" entry-number ") " title [" (" join(" ", day, month, year) ")"] "."
    `
  works = `
    [{"id": "none", "type": "book", "title": "Drafts"},
     {"id": "plato", "type": "book", "title": "Republic", "issued": {"date-parts": [[-380]]}},
     {"id": "ten", "type": "book", "title": "Report 10", "issued": {"date-parts": [[2001, 4]]}},
     {"id": "nine", "type": "book", "title": "Report 9", "issued": {"date-parts": [[2001, 4]]}},
     {"id": "dec", "type": "book", "title": "Survey", "issued": {"date-parts": [[2001, 12, 3]]}},
     {"id": "about", "type": "book", "title": "Almanac", "issued": {"literal": "c. 1850"}}]
    `
  source = "One [@none; @plato; @ten]. Two [@nine; @dec; @about].\n"
  expect cite(house, source, works) == CommandResult {
    stdout: "One (6; 5; 3). Two (2; 1; 4).\n\n## Sources\n\n(1) Survey (3 December 2001).\n\n"
      + "(2) Report 9 (April 2001).\n\n(3) Report 10 (April 2001).\n\n"
      + "(4) Almanac (c. 1850).\n\n(5) Republic (380 BCE).\n\n(6) Drafts.\n",
  }
}
