import server/scenarios { CommandResult }
import ./helpers { cite }

fn read_one(members: Str) -> Work {
  works = read(`[{"id": "a", ` + members + `}]`)
  works.get("a") else panic("the work is missing")
}

fn date_of(issued: Str) -> Text {
  found = read_one(`"issued": ` + issued)
  ["year", "month", "day"].filter_map(field => found.values.get(field)?.text).join("/")
}

test "texts are put on one line, and blank ones are left out" {
  found = read_one(`
    "type": "book", "title": " A\n  Title ", "volume": 3, "page": "1-9", "issue": "\u00a0\u200b",
    "edition": null, "unheard-of": [1]
    `)
  expect found.kind == "book"
  expect found.values.map((field, value) => "{field}={value.text}")
    == ["title=A Title", "volume=3", "page=1–9"]
}

test "names keep their particles, and may be a single word" {
  found = read_one(`
    "editor": [],
    "author": [{"family": "Gogh", "given": "Vincent", "non-dropping-particle": "van"},
    {"family": "Alembert", "non-dropping-particle": "d'"}, {"literal": "WHO"}, {"given": "Plato"}]
    `)
  expect found.names.keys() == ["author"]
  expect found.names["author"].map(name => name.family)
    == ["van Gogh", "d'Alembert", "WHO", "Plato"]
}

test "dates come in parts, as ranges or as text" {
  expect date_of(`{"date-parts": [[2001, "5", 17]]}`) == "2001/May/17"
  expect date_of(`{"date-parts": [[2001, 21]]}`) == "2001/Spring"
  expect date_of(`{"date-parts": [[1990], [1994]]}`) == "1990–1994"
  expect date_of(`{"date-parts": [[1990], [0]]}`) == "1990–"
  expect date_of(`{"date-parts": [[-380]]}`) == "380 BCE"
  expect date_of(`{"date-parts": [[]]}`) == ""
  expect date_of(`{"literal": "forthcoming"}`) == "forthcoming"
  expect date_of(`{"raw": "2001-05-17"}`) == "2001/May/17"
  expect date_of(`"1990-94"`) == "1990-94"
  expect date_of("2001") == "2001"
}

test "a damaged reference is refused" {
  expect read(`[{"id": "a"}, {"id": "a"}]`) fails DuplicateId { id: "a" }
  expect read(each(`{}`, `[{}]`, `[1]`, `[`)) fails json.Error { .. }
  expect read_one(
    each(
      `"title": ["A"]`,
      `"author": "Smith"`,
      `"author": [{}]`,
      `"issued": [2001]`,
      `"issued": {"date-parts": [2001]}`,
      `"issued": {"date-parts": "2001"}`,
      `"issued": {"date-parts": [["soon"]]}`,
      `"issued": {"date-parts": [[2001, 17]]}`,
      `"issued": {"date-parts": [[2001, 1, 32]]}`,
      `"issued": {"date-parts": [[-9223372036854775808]]}`,
    )
  ) fails json.Error { .. }
}

// One piece of a text, as a reference manager may write it and as a reader should see it.
table Spelling | json: Str              | seen: Str {
  letter       | "a"                    | "a"
  ampersand    | "& "                   | "& "
  named        | "&amp; "               | "& "
  twice        | "&amp;amp; "           | "& "
  decimal      | "&#233;"               | "é"
  hexadecimal  | "&#xE9;"               | "é"
  query        | "&copy=2"              | "&copy=2"
  unknown      | "&nosuch;"             | "&nosuch;"
  tag          | "<i>b</i>"             | "b"
  escaped_tag  | "&lt;b&gt;c&lt;/b&gt;" | "c"
}

test "every field and every part of a name reads as it's meant to be seen" (
  spellings: List<Spelling>,
) {
  written = "\"x{spellings.map(spelling => spelling.json).join("")}x\""
  seen = "x{spellings.map(spelling => spelling.seen).join("")}x"
  parts = ["family", "given", "dropping-particle", "suffix"].map(part => "\"{part}\": {written}")
  found =
    read_one("\"title\": {written}, \"author\": [\{{parts.join(",")}}, \{\"literal\": {written}}]")
  expect rich_text.plain(tags.from_field(found.values["title"].text)) == seen
  expect found.names["author"]
    == [Name { family: seen, given: seen, particle: seen, suffix: seen }, Name { family: seen }]
}

test "an id is kept as it's written, and an entity with nothing to see is empty" {
  expect read(`[{"id": "a&amp;b"}]`).keys() == ["a&amp;b"]
  expect read_one(`"publisher": "&nbsp;"`).values.is_empty()
}

test "a season may be given beside the date's parts" {
  expect date_of(`{"date-parts": [[2001]], "season": 1}`) == "2001/Spring"
}

test "a season reads the same however it's written, and never replaces a month" {
  at = each(0..4)
  name = ["Spring", "Summer", "Autumn", "Winter"][at]
  season = each("{at + 1}", "\"{at + 1}\"", "\"{name}\"", "\"{name.lower_ascii()}\"")
  expect read_one("\"issued\": \{\"date-parts\": [[2001]], \"season\": {season}}").values
    == read_one("\"issued\": \{\"date-parts\": [[2001, {at + each(13, 21)}]]}").values
  expect date_of("\{\"date-parts\": [[2001, 5]], \"season\": {season}}") == "2001/May"
  expect date_of(`{"date-parts": [[2001]], "season": "Michaelmas"}`) == "2001/Michaelmas"
}

test "particles, suffixes, tags and entities reach the finished text" with scenarios {
  house = `
    citations = in-text
    sort = author
    first = join(" ", names(author, form: family), year)
    bibliography = join(". ", names(author, inverted: first), italic(title) [" (" publisher ")"], year) "."
    `
  works = `
    [{"id": "dam", "type": "book", "title": "Salt &amp; <i>Fucus</i> Beds", "issued": {"date-parts": [[1990]]}, "author": [{"given": "Els", "family": "Dam", "non-dropping-particle": "van"}], "publisher": "<i> </i>"},
     {"id": "roe", "type": "book", "title": "CO<sub>2</sub> Levels", "issued": {"date-parts": [[1991]]}, "author": [{"given": "Jo", "family": "Roe", "suffix": "Jr."}], "publisher": "Delta"}]
    `
  source = "One [@dam; @roe].\n"
  expect cite(house, source, works) == CommandResult {
    stdout: "One (van Dam 1990; Roe 1991).\n\n# Bibliography\n\n"
      + "Roe, Jo, Jr. *CO<sub>2</sub> Levels* (Delta). 1991.\n\n"
      + "van Dam, Els. *Salt &* Fucus *Beds*. 1990.\n",
  }
}
