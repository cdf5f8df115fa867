// Tests the warnings for works that can't be told apart.
import server/scenarios { CommandResult }
import ./helpers {
  amended, cite, finish, in_notes, in_text, notes_of, show, warnings, with_bibliography, with_runs,
}

test "works that share a short citation get one warning, even if it's never printed" {
  expect warnings(
    with_bibliography("first = title [\", \" locator]\nlater = publisher [\", \" locator]"),
    each("[@tides]\n[@waves]", "[@tides]\n[@waves] [@tides, 1] [@waves, 1]"),
  ) == ["2: @tides and @waves can't be told apart: each is cited as \"Sea Press\""]
}

test "a work that's never cited is in nobody's way" {
  expect warnings(with_bibliography("first = publisher"), "[@tides] [@tides]") == []
}

test "a locator or a first mention that makes two works look alike gets a warning" {
  expect warnings(with_bibliography("first = title [\" \" locator]"), "[@tides, 2] [@tides2]")
    == ["1: @tides and @tides2 can't be told apart: each is cited as \"Tides 2\""]
  expect warnings(with_bibliography("first = publisher\nlater = title"), "[@tides] [@waves]").size
    == 1
}

test "the same as above isn't a look that works share" {
  expect warnings(
    with_bibliography("first = title\nsame = \"ibid.\""),
    "[@tides] [@tides] [@waves] [@waves]",
  ) == []
}

test "a reference that seems to be entered twice gets a warning" {
  expect warnings(with_bibliography("first = entry-number"), "[@tides]\n[@twin]")
    == ["2: @tides and @twin may be one work: each is listed as \"Tides\""]
}

test "works that look alike once their periods are tidied get a warning" {
  works = `
    [{"id": "a", "title": "U", "volume": "1.", "issue": 2}, {"id": "b", "title": "V", "volume": 1, "issue": 2}]
    `
  house = with_bibliography(`first = volume "." issue`)
  expect notes_of(house, "[@a] [@b]", works) == ["1.2.", "1.2."]
  expect warnings(house, "[@a] [@b]", works)
    == ["1: @a and @b can't be told apart: each is cited as \"1.2\""]
}

test "an entity or a tag in a name doesn't hide a look-alike" {
  written = each("Ernst &amp; Young", "<span class=\\\"nocase\\\">Ernst</span> & Young")
  works = `
    [{"id": "a", "title": "A", "author": [{"literal": "%"}]},
     {"id": "b", "title": "B", "author": [{"literal": "Ernst & Young"}]}]
    `.replace("%", written)
  house = with_bibliography("first = author")
  expect notes_of(house, "[@a] [@b]", works) == ["Ernst & Young.", "Ernst & Young."]
  expect warnings(house, "[@a] [@b]", works).size == 1
}

// Makes a style's short citations differ by their titles, which its remainders lack.
fn cited_by_title(house: Str) -> Text {
  amended(house, [`first = title [" " locator]`, `later = title [" " locator]`])
}

const tides_and_waves = "2: @tides and @waves can't be told apart: each is cited as \"Berg (2001)\""

test "a name and remainder are compared with every cited work's, without a locator" {
  cited = each("@tides", "@tides's [3]", "[-@tides]", "[@roe; see -@tides, 3]")
  house = cited_by_title(each(in_text, in_notes))
  expect warnings(house, "[@tides; @waves, 4]\n^[{cited}]") == [tides_and_waves]
  expect warnings(house, "[@tides; @dam]\n^[{cited}]") == []
  expect warnings(cited_by_title(in_text), "[@waves]\n{cited}") == [tides_and_waves]
}

test "a name and remainder aren't compared unless they stand for one of the works" {
  expect warnings(cited_by_title(in_text), "[@tides; @waves] @roe [-@roe]") == []
  expect warnings(
    cited_by_title(in_notes),
    each("@tides @waves @tides [-@waves]", "^[@tides and [-@waves]]"),
  ) == []
  expect warnings(amended(cited_by_title(in_text), ["remainder = locator"]), "[-@tides] [-@waves]")
    == []
}

test "a first mention that takes the remainder's place is compared without its locator too" {
  house = amended(in_notes, ["later = title"])
  expect warnings(house, "^[@tides and [-@waves]]")
    == ["1: @tides and @waves can't be told apart: each is cited as \"Ann Berg, 2001\""]
  expect warnings(house, each("^[@tides [3]] [@waves, 4]", "^[[-@tides, 3]] [@waves]"))
    == ["1: @tides and @waves can't be told apart: each is cited as \"Berg (Ann Berg, 2001)\""]
}

test "works that look alike in every wording get one warning" {
  expect warnings(in_text, "@tides @waves [-@tides] [@waves]").size == 1
}

test "two authors may share a remainder" {
  expect warnings(in_text, "@tides @dam [-@tides] [-@dam]") == []
}

test "detail tells typed names apart only if it's in the remainder" {
  house = "{in_text}\ntell-apart = initials, year-letters"
  expect show(house, "@tides @ulla [-@waves]") == "A. Berg (2001a) U. Berg (2001) (2001b)"
  expect warnings(house, each("@tides @ulla", "[-@tides] [-@waves]")) == []
  expect warnings(house, "@ulla\n[-@tides]") == [tides_and_waves.replace("@waves", "@ulla")]

  named = `names(author, form: family) extra(" " title)`
  with_extras = amended(cited_by_title(in_text), [
    "later = {named}",
    "narrative = {named}",
    "tell-apart = extras",
  ])
  expect warnings(with_extras, "@waves\n@tides") == []
  expect warnings(with_extras, "@waves\n[-@tides]") == [tides_and_waves]
}

const initials = "tell-apart = initials"
const tides_and_ulla = "2: @tides and @ulla can't be told apart: each is cited as \"Berg … 2001\""

// No initial changes this name, so it ends no run.
const full_name = "narrative = author"

test "a remainder gets a warning if its run's name lacks the detail that it needs" {
  source = "[@ulla]\n[@early; @late; {each("", "-")}@tides, 3]"
  expect show(amended(with_runs, [initials, full_name]), source)
    == "(U. Berg, 2001)\n(Berg, 1999, 2005, 2001, p. 3)"

  change = each("", `first = who ", " (year | "n.d.") [", " place]`)
  expect warnings(amended(with_runs, [initials, full_name, change]), source) == [tides_and_ulla]
}

test "it gets none if the name has that detail, unless the author typed the name" {
  expect warnings(
    amended(with_runs, [initials, full_name]),
    "[@ulla]\n[@tides; @early; @tides] [@dam]",
  ) == []
  expect warnings(amended(with_runs, [`first = author " " year`]), "[@ulla]\n[-@early; @tides]")
    == [tides_and_ulla]
}

test "a run's name is compared as its own template prints it" {
  templates = [initials, full_name, `first = author " " year`, `later = who " " year`]
  expect warnings(amended(with_runs, templates), "[@ulla]\n[@early; @tides]") == []
  expect warnings(amended(with_runs, templates), "[@ulla; @early]\n[@early; @tides]")
    == [tides_and_ulla]
}

test "a remainder gets a warning if it lacks what tells the short citations apart" {
  first = each(`first = who " " title`, `first = who " " year extra(" " title)`)
  expect warnings(amended(with_runs, [first, "tell-apart = extras"]), "[@ulla]\n[@early; @tides]")
    == [tides_and_ulla]
  expect warnings(amended(with_runs, [first, "tell-apart = extras"]), "[@ulla]\n[@tides; @early]")
    == []
}

test "a run's name fits a work that goes by it in any role, whoever else that work names" {
  templates = [`first = (author | editor | translator) " " title [" " editor]`, `remainder = "too"`]
  expect warnings(amended(with_runs, templates), "[@early; @early] [@late]")
    == ["1: @early and @late can't be told apart: each is cited as \"Ann Berg … too\""]
  expect warnings(amended(with_runs, templates), "[@roe; @roe] [@log]")
    == ["1: @log and @roe can't be told apart: each is cited as \"Jo Roe … too\""]
}

test "works that look alike both in a run and outside one get one warning" {
  expect warnings(with_runs, "[@ulla]\n[@early; @tides]") == [tides_and_ulla.replace(" …", ",")]
}

test "a work goes by its title where the style prints none of its people" {
  by_title = [`first = title " " year`, `remainder = "too"`]
  expect warnings(amended(with_runs, by_title), "[@coasts; @coasts] [@capes] [@log]") == []
}

test "a remainder is read under the name that its run printed, even if that isn't its own" {
  expect warnings(
    amended(with_runs, [`first = title " " year`, `remainder = "too"`]),
    "[@coasts; @capes]",
  ) == ["1: @capes and @coasts can't be told apart: each is cited as \"Coasts … too\""]
}

table Byline | json: Str {
  ann        | `"author": [{"family": "Berg", "given": "Ann"}]`
  ulla       | `"author": [{"family": "Berg", "given": "Ulla"}]`
  team       | `"author": [{"family": "Berg", "given": "Ann"}, {"family": "Roe"}]`
  editor     | `"editor": [{"family": "Berg", "given": "Ann"}]`
  director   | `"director": [{"family": "Roe"}]`
  publisher  | `"publisher": "Berg"`
}

type Kind = book | legislation
type Title = berg | atlas
type Year = Int where 2001 <= it <= 2002
type Reference { byline: Byline, kind: Kind, title: Title, year: Year? }

table Who      | source: Str {
  or_title     | `names(author, form: family, max: 1) | title`
  or_publisher | `names(author, form: family) | names(editor, form: family) | publisher | title`
  or_editor    | `author | editor if several editor { " eds" } else { " ed" } | title`
  or_words     | `names(author, form: family, max: 1) | "Berg"`
  by_type      | `if type is legislation { title } else { names(author, form: family) | title }`
}

table When  | source: Str {
  or_words  | `year | "nd"`
  or_title  | `year | title`
  by_type   | `year | if type is book { "nd" } else { "pending" }`
  by_choice | `if year { year } else if type is book { "nd" } else { "pending" }`
}

// Each has the name between slashes, and the work's number, so that no two citations look alike.
table Frame    | source: Str {
  name_first   | `"/" who "/" date "/" number`
  number_first | `number "/" who "/" date`
  by_type      | `"/" who "/" date "/" number if type is book { " book" }`
}

fn Reference.json(self, number: Int) -> Text {
  issued = if @year is some(year) { "{year}" } else { "null" }
  "\{\"id\": \"w{number}\", \"number\": {number}, \"type\": \"{@kind.name}\", "
    + "\"title\": \"{@title.name}\", \"issued\": {issued}, {@byline.json}}"
}

// This reads names and dates from the finished text, as a reader would.
test "a remainder is warned of just when it fits two works, however the style names and dates them" (
  drawn: [Reference; 4],
  frame: Frame,
  narrative: Who,
) {
  house = "citations = in-text\ncollapse = \"+\"\nbibliography = number\n"
    + "let who = {each(Who.all).source}\nlet date = {each(When.all).source}\n"
    + "first = {frame.source}\nnarrative = {narrative.source}\nremainder = date"
  works = "[{List.filled_by(4, at => drawn[at].json(at)).join(",")}]"
  opener = each(0, 1)
  finished = finish(house, "[@w0][@w1][@w2][@w3][@w{opener}; @w1]", works)

  citations = finished.markdown.split('(').list()[1..].map(rest => rest.cut(')').0.lower_ascii())
  (opening, remainder) = citations[4].cut('+')
  reading = "/{opening.split('/').list()[1]}/{remainder else "none"}/"
  rivals = [0, 2, 3].filter(at => "{citations[at]}/".contains(reading))
  for at in 0..4 {
    expect finished.warnings.any(warning => warning.message.contains("@w{at}"))
      == (rivals.has(at) or (at == 1 and not rivals.is_empty()))
  }
}

test "a work that seems to be entered twice is warned of, though it gets letters" with scenarios {
  house = `
    citations = in-text
    sort = author, year
    tell-apart = year-letters
    first = join(", ", names(author, form: family), year)
    bibliography = join(". ", author, year, title) "."
    `
  works = `
    [{"id": "berg", "type": "book", "title": "Tides", "author": [{"given": "Ann", "family": "Berg"}], "issued": {"date-parts": [[2001]]}},
     {"id": "again", "type": "book", "title": "TIDES", "author": [{"given": "Ann", "family": "Berg"}], "issued": {"date-parts": [[2001]]}}]
    `
  source = "One [@again]. Two [@berg].\n"
  expect cite(house, source, works) == CommandResult {
    stdout: "One (Berg, 2001a). Two (Berg, 2001b).\n\n# Bibliography\n\n"
      + "Ann Berg. 2001a. TIDES.\n\nAnn Berg. 2001b. Tides.\n",
    stderr: "m:1: warning: @again and @berg may be one work: each is listed as \"Ann Berg. 2001. TIDES.\"\n",
  }
}

test "a first mention that prints just what the short citation would is compared as that" {
  by_title = `first = if type is book { who } else { title } " " year`
  house = amended(with_runs, [initials, full_name, by_title, `later = who " " year`])
  source = "[@ulla]\n[@early; @tides]"
  expect warnings(house, source) == [tides_and_ulla]
  expect warnings(amended(house, [`later = who ", " year`]), source) == []
}

test "a warning quotes the name of the work that's listed first, but a run as it was printed" {
  house = amended(with_runs, [`first = who " " title`, "remainder = publisher", "sort = title"])
  expect warnings(house, "@waves [@tides]")[0].ends_with(`"Berg (Sea Press)"`)
  expect warnings(house, "[@waves; @waves] [@tides]")[0].ends_with(`"Berg … SEA PRESS"`)
}
