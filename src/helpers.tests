// What the tests share. Each helper takes the style first, and then the manuscript.
import ./references
import ./style
import ./typeset { Finished }

// Only cited works are compared, so adding one here changes no other test.
pub const library = `
  [{"id": "early", "type": "book", "title": "Early", "author": [ANN], "issued": 1999},
   {"id": "tides", "type": "book", "title": "Tides", "author": [ANN], "issued": {"date-parts": [[2001]]}, "publisher": "Sea Press"},
   {"id": "waves", "type": "interview", "title": "Waves", "author": [ANN], "issued": 2001, "publisher": "SEA PRESS"},
   {"id": "late", "type": "book", "title": "Late", "author": [ANN], "editor": [JO], "issued": 2005},
   {"id": "undated", "type": "book", "title": "Drafts", "author": [ANN]},
   {"id": "ulla", "type": "article-journal", "title": "Kelp", "author": [{"family": "Berg", "given": "Ulla"}], "issued": 2001},
   {"id": "roe", "type": "book", "title": "Reefs", "author": [JO], "issued": {"date-parts": [[2004]]}},
   {"id": "dam", "title": "Dikes", "author": [ELS], "issued": 2001},
   {"id": "fog", "title": "Fog", "author": [LI]},

   {"id": "pair", "title": "Salt", "author": [ANN, JO], "issued": 2005},
   {"id": "swapped", "title": "Brine", "author": [JO, ANN], "issued": 2007},
   {"id": "many", "title": "Mist", "author": [{"family": "Lund"}, {"family": "Ng"}]},

   {"id": "coasts", "title": "Coasts", "editor": [JO], "issued": 2010},
   {"id": "capes", "title": "Capes", "author": [], "editor": [JO], "issued": 2012},
   {"id": "log", "title": "Harbour Log", "translator": [JO], "issued": 1901},
   {"id": "tides2", "title": "Tides 2"},
   {"id": "twin", "title": "tides."}]
  `
  .replace("ANN", `{"family": "Berg", "given": "Ann"}`)
  .replace("ELS", `{"family": "Dam", "given": "Els"}`)
  .replace("JO", `{"family": "Roe", "given": "Jo"}`)
  .replace("LI", `{"family": "Ng", "given": "Li"}`)

// Makes a whole style of these statements.
pub fn with_bibliography(statements: Str) -> Text { "bibliography = title\n{statements}" }

// Adds these statements to a style, in place of any that set the same things.
pub fn amended(house: Str, changes: [Str]) -> Text {
  kept = house.lines().filter(line => changes.all(change => change.cut('=').0 != line.cut('=').0))
  "{kept.join("\n")}\n{changes.join("\n")}"
}

pub fn finish(house: Str, source: Str, works: Str = library) -> Finished {
  typeset.run(style.parse(house), references.read(works), source)
}

// Returns the text and its notes.
pub fn show(house: Str, source: Str) -> Text {
  finish(house, source).markdown.cut_text("\n\n# Bibliography").0
}

// Returns the first line of each note.
pub fn notes_of(house: Str, source: Str, works: Str = library) -> List<Text> {
  finished = finish(house, source, works)
  finished.markdown.lines().filter_map(line => line.cut_text("]: ").1.map(note => "{note}"))
}

pub fn warnings(house: Str, source: Str, works: Str = library) -> List<Text> {
  finish(house, source, works).warnings.map(warning => "{warning.line}: {warning.message}")
}
