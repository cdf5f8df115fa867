// Tests runs, from the manuscript to the finished text.
import ./references
import ./style as styles
import ./typeset { Finished }

const library = `
  [{"id": "early", "title": "Early", "author": [ANN], "issued": 1999},
   {"id": "tides", "title": "Tides", "author": [ANN], "issued": 2001},
   {"id": "late", "title": "Late", "author": [ANN], "editor": [JO], "issued": 2005},
   {"id": "undated", "title": "Drafts", "author": [ANN]},
   {"id": "ulla", "title": "Dunes", "author": [{"family": "Berg", "given": "Ulla"}], "issued": 2001},
   {"id": "roe", "title": "Reefs", "author": [JO], "issued": 2001},
   {"id": "pair", "title": "Salt", "author": [ANN, JO], "issued": 2006},
   {"id": "swapped", "title": "Silt", "author": [JO, ANN], "issued": 2007},
   {"id": "coasts", "title": "Coasts", "editor": [JO], "issued": 2010},
   {"id": "capes", "title": "Capes", "author": [], "editor": [JO], "issued": 2012},
   {"id": "log", "title": "Log", "translator": [JO], "issued": 1901}]
  `
  .replace("ANN", `{"family": "Berg", "given": "Ann"}`)
  .replace("JO", `{"family": "Roe", "given": "Jo"}`)

const usual = `
  citations = in-text
  let who = names(author, form: family, max: 2) | names(editor, form: family) | title
  let place = [locator-label " "] locator
  first = join(", ", who, year, place)
  narrative = who
  remainder = join(", ", year, place)
  collapse = ", "
  bibliography = title [" " year]
  `

// `changes` has statements that are added to the usual style, or replace its own.
fn finish(source: Str, changes: [Str] = []) -> Finished {
  kept = usual.lines().filter(line => changes.all(change => change.cut('=').0 != line.cut('=').0))
  house = styles.parse("{kept.join("\n")}\n{changes.join("\n")}")
  typeset.run(house, references.read(library), source)
}

// Returns the text and its notes.
fn show(source: Str, changes: [Str] = []) -> Text {
  finish(source, changes).markdown.cut_text("\n\n# Bibliography").0
}

fn warnings(source: Str, changes: [Str] = []) -> List<Text> {
  finish(source, changes).warnings.map(warning => "{warning.line}: {warning.message}")
}

test "a run gives its name once, in the text and in the author's notes" {
  expect show("[@tides; @early; @late; @roe; @early] [@late]^[So [@early; @early].]")
    == "(Berg, 2001, 1999, 2005; Roe, 2001; Berg, 1999) (Berg, 2005)[^1]\n\n"
      + "[^1]: So (Berg, 1999, 1999)."
}

test "a run needs the same authors in the same order, or else the same editors" {
  expect show("[@coasts; @capes]") == "(Roe, 2010, 2012)"

  (a, b) = each(
    ("early", "ulla"),
    ("early", "pair"),
    ("pair", "swapped"),
    ("roe", "coasts"),
    ("late", "coasts"),
    ("log", "log"),
  )
  source = each("[@{a}; @{b}]", "[@{b}; @{a}]")
  expect show(source) == show(source.replace("; ", "] [")).replace(") (", "; ")
}

test "'between' stays after a locator" {
  expect show("[@early, 3; @tides; @late, ch. 2; @early]", [`collapse = " & "`, `between = " / "`])
    == "(Berg, 1999, p. 3 / 2001 & 2005, ch. 2 / 1999)"
}

test "a prefix begins a new run, and a work with no remainder is in none" {
  expect show("[see @early; but @tides; @late]") == "(see Berg, 1999; but Berg, 2001, 2005)"
  expect show("[@early; @undated, 3; @late]") == "(Berg, 1999; Berg, p. 3; Berg, 2005)"
  expect show("[@early; @undated]", [`remainder = year " " place`]) == "(Berg, 1999; Berg)"
  expect show("[@early; @undated; @late]", [`remainder = year | "n.d."`])
    == "(Berg, 1999, n.d., 2005)"
}

test "a -@key is in a run like any other work" {
  expect show("[-@early; @tides] [@early; -@tides; @late] [@roe; -@early; -@tides]")
    == "(1999, 2001) (Berg, 1999, 2001, 2005) (Roe, 2001; 1999, 2001)"
}

test "a work in a run has had its first mention" {
  expect show("[@early; @tides] [@tides]", [`first = author " " year`, `later = who " " year`])
    == "(Ann Berg 1999, 2001) (Berg 2001)"
}

test "the same as above neither opens a run nor follows a run of two works" {
  same = `same = "ibid." [", " locator]`
  expect show("[@early] [@early; @tides] [@tides] [@tides; @roe]", [same])
    == "(Berg, 1999) (Berg, 1999, 2001) (Berg, 2001) (ibid.; Roe, 2001)"
  expect show("[@early, 3] [@early, 3; @tides]", [same])
    == "(Berg, 1999, p. 3) (Berg, 1999, p. 3; 2001)"
  expect show("[@early] [@early; but @tides]", [same]) == "(Berg, 1999) (ibid.; but Berg, 2001)"
}

test "a work begins a new run if that's the only way to print its locator" {
  source = "[@early; @tides, 3; @late]"
  expect show(source, ["remainder = year"]) == "(Berg, 1999; Berg, 2001, p. 3; 2005)"
  expect warnings(source, ["remainder = year"]) == []

  without_locators = ["remainder = year", `first = who " " year`]
  expect show(source, without_locators) == "(Berg 1999, 2001; 2005)"
  expect warnings(source, without_locators) == ["1: the style doesn't print the locator of @tides"]
}

test "a work with no remainder opens no run, where it would read as the next work" {
  source = "[{each("", "-")}@undated; @early; @late]"
  expect show(source) == "(Berg; Berg, 1999, 2005)"
  expect warnings(source) == []
  expect warnings(source, [`remainder = year | "n.d."`, `first = who " " (year | "n.d.")`]) == []
  expect warnings("[@undated, 3; @early] [@undated; and @early] [@early; @undated]") == []
}

const initials = "tell-apart = initials"
const tides_and_ulla = "2: @tides and @ulla can't be told apart: each is cited as \"Berg … 2001\""

test "a run ends where 'narrative' prints another name, with each work's own detail" {
  source = "[@ulla] [@early; @late; @tides; @early]"
  expect show(source, [initials]) == "(U. Berg, 2001) (Berg, 1999, 2005; A. Berg, 2001; Berg, 1999)"
  expect warnings(each(source, "[@ulla]\n[-@early; @tides]"), [initials]) == []
  expect show("[@early; @late]", ["narrative = if editor \{ italic(who) } else \{ who }"])
    == "(Berg, 1999; Berg, 2005)"
}

// No initial changes this name, so it ends no run.
const full_name = "narrative = author"

test "a remainder gets a warning if its run's name lacks the detail that it needs" {
  source = "[@ulla]\n[@early; @late; {each("", "-")}@tides, 3]"
  expect show(source, [initials, full_name]) == "(U. Berg, 2001)\n(Berg, 1999, 2005, 2001, p. 3)"

  change = each("", `first = who ", " (year | "n.d.") [", " place]`)
  expect warnings(source, [initials, full_name, change]) == [tides_and_ulla]
}

test "it gets none if the name has that detail, unless the author typed the name" {
  expect warnings("[@ulla]\n[@tides; @early; @tides] [@roe]", [initials, full_name]) == []
  expect warnings("[@ulla]\n[-@early; @tides]", [`first = author " " year`]) == [tides_and_ulla]
}

test "a run's name is compared as its own template prints it" {
  forms = [initials, full_name, `first = author " " year`, `later = who " " year`]
  expect warnings("[@ulla]\n[@early; @tides]", forms) == []
  expect warnings("[@ulla; @early]\n[@early; @tides]", forms) == [tides_and_ulla]
}

test "a remainder gets a warning if it lacks what tells the short citations apart" {
  first = each(`first = who " " title`, `first = who " " year extra(" " title)`)
  expect warnings("[@ulla]\n[@early; @tides]", [first, "tell-apart = extras"]) == [tides_and_ulla]
  expect warnings("[@ulla]\n[@tides; @early]", [first, "tell-apart = extras"]) == []
}

test "a run's name fits a work that goes by it in any role, whoever else that work names" {
  forms = [`first = (author | editor | translator) " " title [" " editor]`, `remainder = "too"`]
  expect warnings("[@early; @early] [@late]", forms)
    == ["1: @early and @late can't be told apart: each is cited as \"Ann Berg … too\""]
  expect warnings("[@roe; @roe] [@log]", forms)
    == ["1: @log and @roe can't be told apart: each is cited as \"Jo Roe … too\""]
}

test "works that look alike both in a run and outside one get one warning" {
  expect warnings("[@ulla]\n[@early; @tides]") == [tides_and_ulla.replace(" …", ",")]
}

test "the same as above stays out of a run if the short citation would drop its locator" {
  forms = [`same = "ibid." [", " locator]`, `later = who " " year`]
  expect show("[@early] [@early, 3; @tides; @late]", forms)
    == "(Berg, 1999) (ibid., 3; Berg, 2001, 2005)"
}

table Byline | json: Str {
  ann        | `"author": [{"family": "Berg", "given": "Ann"}]`
  ulla       | `"author": [{"family": "Berg", "given": "Ulla"}]`
  team       | `"author": [{"family": "Berg", "given": "Ann"}, {"family": "Roe"}]`
  editor     | `"editor": [{"family": "Berg", "given": "Ann"}]`
  director   | `"director": [{"family": "Roe"}]`
  publisher  | `"publisher": "Berg"`
}

type Kind = book | legislation
type Title = berg | atlas
type Year = Int where 2001 <= it <= 2002
type Reference { byline: Byline, kind: Kind, title: Title, year: Year? }

table Who      | source: Str {
  or_title     | `names(author, form: family, max: 1) | title`
  or_publisher | `names(author, form: family) | names(editor, form: family) | publisher | title`
  or_editor    | `author | editor if several editor { " eds" } else { " ed" } | title`
  or_words     | `names(author, form: family, max: 1) | "Berg"`
  by_type      | `if type is legislation { title } else { names(author, form: family) | title }`
}

table When  | source: Str {
  or_words  | `year | "nd"`
  or_title  | `year | title`
  by_type   | `year | if type is book { "nd" } else { "pending" }`
  by_choice | `if year { year } else if type is book { "nd" } else { "pending" }`
}

// Each has the name between slashes, and the work's number, so that no two citations look alike.
table Frame    | source: Str {
  name_first   | `"/" who "/" date "/" number`
  number_first | `number "/" who "/" date`
  by_type      | `"/" who "/" date "/" number if type is book { " book" }`
}

fn Reference.json(self, number: Int) -> Text {
  issued = if @year is some(year) { "{year}" } else { "null" }
  "\{\"id\": \"w{number}\", \"number\": {number}, \"type\": \"{@kind.name}\", "
    + "\"title\": \"{@title.name}\", \"issued\": {issued}, {@byline.json}}"
}

// This reads names and dates from the finished text, as a reader would.
test "a remainder is warned of just when it fits two works, however the style names and dates them" (
  drawn: [Reference; 4],
  frame: Frame,
  narrative: Who,
) {
  house = styles.parse(
    "citations = in-text\ncollapse = \"+\"\nbibliography = number\n"
      + "let who = {each(Who.all).source}\nlet date = {each(When.all).source}\n"
      + "first = {frame.source}\nnarrative = {narrative.source}\nremainder = date"
  )
  works = references.read("[{List.filled_by(4, at => drawn[at].json(at)).join(",")}]")
  opener = each(0, 1)
  finished = typeset.run(house, works, "[@w0][@w1][@w2][@w3][@w{opener}; @w1]")

  citations = finished.markdown.split('(').list()[1..].map(rest => rest.cut(')').0.lower_ascii())
  (opening, remainder) = citations[4].cut('+')
  reading = "/{opening.split('/').list()[1]}/{remainder else "none"}/"
  rivals = [0, 2, 3].filter(at => "{citations[at]}/".contains(reading))
  for at in 0..4 {
    expect finished.warnings.any(warning => warning.message.contains("@w{at}"))
      == (rivals.has(at) or (at == 1 and not rivals.is_empty()))
  }
}

test "a work goes by its title where the style prints none of its people" {
  by_title = [`first = title " " year`, `remainder = "too"`]
  expect warnings("[@coasts; @coasts] [@capes] [@log]", by_title) == []
}

test "a remainder is read under the name that its run printed, even if that isn't its own" {
  expect warnings("[@coasts; @capes]", [`first = title " " year`, `remainder = "too"`])
    == ["1: @capes and @coasts can't be told apart: each is cited as \"Coasts … too\""]
}
