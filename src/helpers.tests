// What the tests share. A whole style comes before the manuscript, as on the command line.
import server/scenarios { CommandResult, run_command }
import ./citation { Citation }
import ./layout { Rendered }
import ./main
import ./manuscript { Part, Placement }
import ./references
import ./rich_text { Piece }
import ./style
import ./typeset { Finished, Refusal }

// Only cited works are compared, so adding one here changes no other test.
pub const library = `
  [{"id": "early", "type": "book", "title": "Early", "author": [ANN], "issued": 1999},
   {"id": "tides", "type": "book", "title": "Tides", "author": [ANN], "issued": {"date-parts": [[2001]]}, "publisher": "Sea Press"},
   {"id": "waves", "type": "interview", "title": "Waves", "author": [ANN], "issued": 2001, "publisher": "SEA PRESS"},
   {"id": "late", "type": "book", "title": "Late", "author": [ANN], "editor": [JO], "issued": 2005},
   {"id": "undated", "type": "book", "title": "Drafts", "author": [ANN]},
   {"id": "ulla", "type": "article-journal", "title": "Kelp", "author": [{"family": "Berg", "given": "Ulla"}], "issued": 2001},
   {"id": "bo", "title": "Kelp", "author": [{"family": "Berg", "given": "Bo"}], "issued": 2003},
   {"id": "berg", "title": "Tides", "author": [{"family": "Berg", "given": "N."}]},
   {"id": "cyrillic", "title": "Waves", "author": [{"family": "\u0412erg", "given": "Ann"}], "issued": 2001},

   {"id": "roe", "type": "book", "title": "Reefs", "author": [JO], "issued": {"date-parts": [[2004]]}},
   {"id": "roe2", "title": "Shoals", "author": [JO], "issued": 2006},
   {"id": "chapter", "title": "Bays", "author": [JO], "editor": [WU], "issued": 2014},
   {"id": "jo", "title": "Dunes", "author": [{"family": "Smith", "given": "Jo"}], "issued": 2001},
   {"id": "al", "title": "Cliffs", "author": [{"family": "Smith", "given": "Al"}], "issued": 2001},
   {"id": "water", "type": "legislation", "title": "Water Act", "author": [{"literal": "Parliament"}], "issued": 1999},
   {"id": "fish", "type": "legislation", "title": "Fisheries Act", "author": [{"literal": "Parliament"}], "issued": 2001},
   {"id": "dam", "title": "Dikes", "author": [ELS], "issued": 2001},
   {"id": "fog", "title": "Fog", "author": [LI]},

   {"id": "pair", "title": "Salt", "author": [ANN, JO], "issued": 2005},
   {"id": "swapped", "title": "Brine", "author": [JO, ANN], "issued": 2007},
   {"id": "team", "title": "Sand", "author": [ANN, JO, WU], "issued": 2007},
   {"id": "team2", "title": "Silt", "author": [ANN, JO, WU], "issued": 2008},
   {"id": "other", "title": "Mud", "author": [ANN, WU, JO], "issued": 2009},
   {"id": "lund", "title": "Salt", "author": [EVA, LI], "issued": 2005},
   {"id": "okafor", "title": "Silt", "author": [{"family": "Okafor", "given": "Ada"}, EVA, LI], "issued": 2015},
   {"id": "many", "title": "Mist", "author": [{"family": "Lund"}, {"family": "Ng"}]},

   {"id": "coasts", "title": "Coasts", "editor": [JO], "issued": 2010},
   {"id": "capes", "title": "Capes", "author": [], "editor": [JO], "issued": 2012},
   {"id": "atlas", "type": "book", "title": "Atlas", "editor": [ELS], "issued": 1999},
   {"id": "atlas2", "type": "book", "title": "Atlas", "editor": [ELS], "issued": 2005},
   {"id": "handbook", "type": "book", "title": "Handbook", "editor": [ELS], "issued": 2001},
   {"id": "log", "title": "Harbour Log", "translator": [JO], "issued": 1901},
   {"id": "log2", "title": "Harbour Log", "issued": 1902},
   {"id": "anon", "title": "Why?"},
   {"id": "tides2", "title": "Tides 2"},
   {"id": "twin", "title": "tides."},
   {"id": "bare"},

   {"id": "letters", "type": "book", "title": "Letters", "author": [AL], "editor": [ELS], "issued": 2004},
   {"id": "report", "type": "report", "title": "Dikes", "author": [AL], "page": "1-40", "issued": 2005},
   {"id": "article", "type": "article-journal", "title": "Salt", "author": [AL], "issued": 2006}]
  `
  .replace("AL", `{"family": "Ng", "given": "Al"}`)
  .replace("ANN", `{"family": "Berg", "given": "Ann"}`)
  .replace("ELS", `{"family": "Dam", "given": "Els"}`)
  .replace("EVA", `{"family": "Lund", "given": "Eva"}`)
  .replace("JO", `{"family": "Roe", "given": "Jo"}`)
  .replace("LI", `{"family": "Ng", "given": "Li"}`)
  .replace("WU", `{"family": "Wu", "given": "Li"}`)

pub const notes_style = `
  sort = author
  first = join(", ", author, title, locator)
  later = join(", ", names(author, form: family), locator)
  bibliography = author ". " title "."
  `

pub const author_date_style = `
  citations = in-text
  sort = author, year, title
  tell-apart = initials, year-letters
  first = join(", ", names(author, form: family), year, [[locator-label " "] locator])
  bibliography = names(author, form: initials, inverted: all) " (" year "). " title "."
  `

pub const by_title_style = `
  citations = in-text
  sort = title, year
  tell-apart = initials, authors, year-letters
  let who = if type is legislation { title } else { names(author, form: family, max: 2) | italic(title) }
  let date = year
  let place = [[locator-label " "] locator]
  first = join(", ", who, date, place)
  bibliography = join(". ", title, year) "."
  narrative = who
  remainder = join(", ", date, place)
  collapse = ", "
  `

pub const in_text = `
  citations = in-text
  first = join(", ", author | title, year, locator)
  later = join(", ", names(author, form: family, max: 1) | title, year, locator)
  same = "ibid." [", " locator]
  narrative = names(author, form: family, max: 1)
  remainder = join(", ", year, locator)
  bibliography = title [" " year]
  `

pub const in_notes = in_text.replace("citations = in-text", "before = \"«\"\nafter = \"»\"")

pub const with_memory = `
  first = "Full " title [", " locator]
  later = title " (n " first-note ")" [" " locator]
  bibliography = title
  `

pub const with_runs = `
  citations = in-text
  let who = names(author, form: family, max: 2) | names(editor, form: family) | title
  let place = [locator-label " "] locator
  first = join(", ", who, year, place)
  narrative = who
  remainder = join(", ", year, place)
  collapse = ", "
  bibliography = title [" " year]
  `

pub const ibid_style = `
  sort = author
  first = join(", ", author, title, locator)
  later = join(", ", names(author, form: family) [" (n " first-note ")"], locator)
  same = "ibid." [", " locator]
  bibliography = join(". ", author, title) "."
  `

// Makes a whole style of these statements.
pub fn with_bibliography(statements: Str) -> Text { "bibliography = title\n{statements}" }

// Adds these statements to a style, in place of any that set the same things.
pub fn amended(house: Str, changes: [Str]) -> Text {
  kept = house.lines().filter(line => changes.all(change => change.cut('=').0 != line.cut('=').0))
  "{kept.join("\n")}\n{changes.join("\n")}"
}

pub fn finish(house: Str, source: Str, works: Str = library) -> Finished {
  typeset.run(style.parse(house), references.read(works), source)
}

// Returns the text and its notes.
pub fn show(house: Str, source: Str) -> Text {
  finish(house, source).markdown.cut_text("\n\n# Bibliography").0
}

// Returns the first line of each note.
pub fn notes_of(house: Str, source: Str, works: Str = library) -> List<Text> {
  finished = finish(house, source, works)
  finished.markdown.lines().filter_map(line => line.cut_text("]: ").1.map(note => "{note}"))
}

pub fn warnings(house: Str, source: Str, works: Str = library) -> List<Text> {
  finish(house, source, works).warnings.map(warning => "{warning.line}: {warning.message}")
}

// Runs the real main on a simulated machine.
pub fn cite(house: Str, source: Str, works: Str = library) -> CommandResult {
  var result = CommandResult {}
  files = [("s", house), ("r", works), ("m", source)]
  scenarios.run(main.main, autostart: false, files: files.map(x => (x.0, x.1.bytes)), () => {
    result = run_command("s r m")
  })

  result
}

pub fn refusal(stderr: Str) -> CommandResult { CommandResult { exit_code: 1, stderr } }

// Returns the finished text and the warnings, or else the errors, in a style that cites by title.
pub fn outcome(source: Str, works: Str = library) -> List<Text> {
  house = `
    let place = [[locator-label " "] locator]
    first = join(", ", title, place)
    same = "ibid." [", " place]
    narrative = title
    remainder = place
    bibliography = title
    `
  finished = finish(house, source, works) catch Refusal(refused) {
    return refused.errors.map(error => error.message)
  }

  [finished.markdown] + finished.warnings.map(warning => warning.message)
}

// Shows each citation as <its keys@its note>, and each of the author's notes as (number: text).
pub fn outline(source: Str, placement: Placement = :notes) -> Text {
  parsed = manuscript.parse(source, placement)
  outline_parts(parsed.parts, parsed.citations)
}

fn outline_parts(parts: [Part], citations: [Citation]) -> Text {
  var text = ""
  for part in parts {
    match part {
      :text(words) | :code(words) => text.add(words)
      :boundary => {}
      :citation(at, _) | :narrative(at, _, _) => {
        keys = citations[at].mentions.map(mention => mention.key).join("+")
        text.add(if citations[at].note is some(note) { "<{keys}@{note}>" } else { "<{keys}>" })
      }
      :note(number, inner, _) => text.add("({number}: {outline_parts(inner, citations)})")
    }
  }

  text
}

// Lays out a manuscript in which every citation prints as "ibid.".
pub fn with_ibids(source: Str, settings: Str = "", bibliography: [Str] = []) -> Text {
  house = style.parse("first = title\nbibliography = title\n{settings}")
  document = manuscript.parse(source, house.layout.placement)
  citations = document.citations.map(_ => Rendered { pieces: as_pieces("ibid.") })
  layout.assemble(house.layout, document, citations, bibliography.map(entry => as_pieces(entry)))
}

fn as_pieces(text: Str) -> List<Piece> { [Piece { text, origin: :style }] }

// Leaves out the notes of that.
pub fn body_of(source: Str) -> Text { with_ibids(source).cut_text("\n\n[^1]: ").0 }
