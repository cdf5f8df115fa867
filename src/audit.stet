// Looks over what was printed, for anything that an editor should be warned of.
import ./citation { Locator, Mention }
import ./clash { Sighting }
import ./entry { Entry }
import ./manuscript { LooseKey }
import ./prose { Piece }
import ./template { Template }
import ./work { Work }

// Something to tell the editor about a line of the manuscript.
pub data Remark { line: Int, message: Text }

// What the style printed for one mention.
pub data Printed { mention: Mention, line: Int, pieces: List<Piece>, is_same_as_above: Bool }

// A text that stands for the work with this key.
type Sample { key: Text, line: Int, pieces: List<Piece> }

// Compares every work's short citation, and every mention as it was printed, with all the others.
// A short citation counts even if it's never used, since a reader may take another's to mean it.
pub fn look_alikes(entries: [Entry], short: Template, citations: [List<Printed>]) -> List<Remark> {
  var samples = entries.map(cited => Sample {
    key: cited.work.id,
    line: cited.line,
    pieces: cited.print(short),
  })

  for mentions in citations {
    for printed in mentions {
      if printed.is_same_as_above { continue }
      samples.push(Sample { key: printed.mention.key, line: printed.line, pieces: printed.pieces })
    }
  }

  report_clashes(samples, "can't be told apart: each is cited as")
}

// Finds works whose entries differ only in what the program has added, such as their numbers.
pub fn duplicates(entries: [Entry], bibliography: Template) -> List<Remark> {
  samples = entries.map(cited => {
    pieces = template.render(bibliography, template.Context { work: cited.work })
    Sample { key: cited.work.id, line: cited.line, pieces }
  })

  report_clashes(samples, "may be one work: each is listed as")
}

// Makes one remark for each set of works, however many looks they share. It's on the line where
// the last of them takes that look.
fn report_clashes(samples: [Sample], complaint: Str) -> List<Remark> {
  sightings = samples.map(sample => Sighting { key: sample.key, look: prose.look(sample.pieces) })
  positions = List.filled_by(samples.size, at => at).group_by(at => sightings[at].look)

  var remarks = List<Remark>(), reported = Set<List<Text>>()
  for look, keys in clash.find(sightings) {
    sorted_keys = keys.keys().sorted()
    if not reported.add(sorted_keys) { continue }

    var line = 0, seen = Set<Text>()
    for at in positions[look] {
      if seen.add(samples[at].key) { line = max(line, samples[at].line) }
    }

    text = prose.plain(prose.tidy(samples[positions[look][0]].pieces, false))
    remarks.push(Remark { line, message: "{list_keys(sorted_keys)} {complaint} \"{text}\"" })
  }

  remarks
}

fn list_keys(keys: [Text]) -> Text {
  require keys.size > 1

  "@{keys[..keys.size - 1].join(", @")} and @{keys[keys.size - 1]}"
}

// A reader who meets "2001b" has to be able to find it in the bibliography.
pub fn unlisted_letters(entries: [Entry], bibliography: Template) -> List<Remark> {
  entries.filter_map(cited => {
    if cited.detail.letter.is_empty() { return none }
    if cited.print(bibliography) != cited.print_with_letter(bibliography, "") { return none }

    Remark {
      line: cited.line,
      message: "the bibliography doesn't print the year letter of @{cited.work.id}",
    }
  })
}

pub fn loses_locator(pieces: [Piece], locator: Locator) -> Bool {
  not locator.text.is_empty() and not pieces.any(piece => piece.origin == :manuscript)
}

pub fn lost_locators(citations: [List<Printed>]) -> List<Remark> {
  citations.flat_map(mentions => mentions.filter_map(printed => {
    if printed.is_same_as_above or not loses_locator(printed.pieces, printed.mention.locator) {
      return none
    }

    Remark {
      line: printed.line,
      message: "the style doesn't print the locator of @{printed.mention.key}",
    }
  }))
}

pub fn loose_keys(found: [LooseKey], works: Map<Text, Work>) -> List<Remark> {
  found.filter(loose => works.has(loose.key)).map(loose => Remark {
    line: loose.line,
    message: "@{loose.key} isn't in a citation, so it's left as it is",
  })
}
