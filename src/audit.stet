// Warns of works that a reader couldn't tell apart.
import ./citation { Naming }
import ./clash { Sighting }
import ./entry { Entry }
import ./printing { Printed, Wording }
import ./prose { Piece }
import ./remark { Remark }
import ./spelling { Spelling }
import ./style { Style }
import ./template { Template }

// What a reader takes a collapsed mention for: the name that its run's first work printed, in that
// `spelling`, and its own remainder without a locator.
pub data Reading { spelling: Spelling, name: List<Piece>, remainder: List<Piece> }

// A text that stands for the work with this key. A warning quotes the `excerpt`, if it has one.
type Sample { key: Text, line: Int, pieces: List<Piece>, excerpt: List<Piece>? = none }

// Compares every work's short citation, and every mention as it was printed, with all the others.
// A short citation counts even if it's never used, since a reader may take another's to mean it.
// A remainder is compared only together with its name.
pub fn look_alikes(entries: [Entry], style: Style, citations: [List<Printed>]) -> List<Remark> {
  claim warns_of_look_alikes(result, entries, style.later, citations)
  claim warns_of_shared_names(result, entries, style, citations)
  claim warns_of_shared_runs(result, entries, style, citations)

  shorts = entries.map(cited => Sample {
    key: cited.work.id,
    line: cited.line,
    pieces: cited.print(style.later),
  })

  named = citations.flat_map(mentions => mentions.filter_map(printed => {
    if not printed.wording.stands_alone { return none }
    Sample { key: printed.mention.key, line: printed.line, pieces: printed.pieces }
  }))

  after_names = Naming.all.flat_map(
    naming => name_samples(entries, style, citations, naming, :remainder)
      + name_samples(entries, style, citations, naming, :introduction)
  )
  samples = shorts + named + after_names + run_samples(entries, style, citations)

  prove every mentions in citations {
    every printed in mentions {
      not printed.wording.stands_alone or any sample in samples {
        sample.key == printed.mention.key and sample.pieces == printed.pieces
      }
    }
  }

  report_clashes(samples, "can't be told apart: each is cited as")
}

// Returns the name and remainder of each work that's cited by them in this way, and of each other
// work whose own would look like one of those.
fn name_samples(
  entries: [Entry],
  style: Style,
  citations: [List<Printed>],
  naming: Naming,
  wording: Wording,
) -> List<Sample> {
  claim every a in entries {
    every b in entries {
      if is_cited_as(a.work.id, naming, wording, citations)
          and read_alike(a, b, style, naming, wording) {
        any sample in result {
          sample.key == b.work.id and sample.pieces == name_and_remainder(b, style, naming, wording)
        }
      }
    }
  }

  lines = first_lines(citations, naming, wording)
  if lines.is_empty() { return [] }

  samples = entries.map(cited => Sample {
    key: cited.work.id,
    line: lines.get(cited.work.id) else cited.line,
    pieces: name_and_remainder(cited, style, naming, wording),
  })

  in_use =
    Set.of(samples.filter(sample => lines.has(sample.key)).map(sample => prose.look(sample.pieces)))
  samples.filter(sample => in_use.has(prose.look(sample.pieces)))
}

// Does the same for each collapsed mention, with the others' names spelled as its run's is.
fn run_samples(entries: [Entry], style: Style, citations: [List<Printed>]) -> List<Sample> {
  claim every mentions in citations {
    every printed in mentions { covers_reading(result, printed, entries, style) }
  }

  collapsed = citations.flat_map(mentions => mentions.filter(each => each.reading is not none))
  var samples = List<Sample>(), spellings = Set<Spelling>()
  for at, printed in collapsed {
    invariant every done in collapsed[..at] {
      done.reading is some(seen) and spellings.has(seen.spelling)
    }

    invariant every each in collapsed {
      if each.reading is some(seen) and spellings.has(seen.spelling) {
        covers_reading(samples, each, entries, style)
      }
    }

    reading = printed.reading else panic("the others were filtered out")
    if spellings.add(reading.spelling) {
      samples.append(spelled_samples(entries, style, reading.spelling, collapsed))
    }
  }

  samples
}

fn spelled_samples(
  entries: [Entry],
  style: Style,
  spelling: Spelling,
  collapsed: [Printed],
) -> List<Sample> {
  claim every printed in collapsed {
    if printed.reading?.spelling == spelling { covers_reading(result, printed, entries, style) }
  }

  readings = collapsed.filter_map(printed => {
    reading = try printed.reading
    if reading.spelling != spelling { return none }
    run_sample(printed.mention.key, printed.line, reading, style)
  })

  in_use = Set.of(readings.map(sample => prose.look(sample.pieces)))
  others = entries.map(
    cited => run_sample(cited.work.id, cited.line, reading_of(cited, style, spelling), style)
  )
  readings + others.filter(sample => in_use.has(prose.look(sample.pieces)))
}

fn reading_of(cited: Entry, style: Style, spelling: Spelling) -> Reading {
  remainder = style.remainder_of(cited)
  Reading { spelling, name: spelling.name(cited.work, style), remainder }
}

fn run_sample(key: Str, line: Int, reading: Reading, style: Style) -> Sample {
  Sample {
    key,
    line,
    pieces: style.layout.with_remainder(reading.name, reading.remainder),
    excerpt: run_excerpt(reading.name, reading.remainder),
  }
}

// Whether there's a sample for this mention, if it's collapsed, and for each work that it fits.
spec fn covers_reading(
  samples: [Sample],
  printed: Printed,
  entries: [Entry],
  style: Style,
) -> Bool {
  reading = printed.reading else return true
  has_sample(samples, printed.mention.key, look_in_run(reading, style)) and every other in entries {
    if fits(reading, other, style) {
      has_sample(samples, other.work.id, look_in_run(reading, style))
    }
  }
}

// Gives "Berg … 2001", without the words that the style has after the name.
fn run_excerpt(name: [Piece], remainder: [Piece]) -> List<Piece> {
  last = name.find_last_where(piece => piece.origin == :field) else return remainder
  name[..=last] + [Piece { text: " … ", origin: :style }] + remainder
}

// Returns the line on which each work is first cited in this way.
fn first_lines(citations: [List<Printed>], naming: Naming, wording: Wording) -> Map<Text, Int> {
  claim every key: Text {
    result.has(key) == is_cited_as(key, naming, wording, citations)
  }

  var lines = Map<Text, Int>()
  for mentions in citations {
    for printed in mentions {
      if printed.wording == wording and printed.mention.naming == naming {
        _ = lines.get_or_insert(printed.mention.key, printed.line)
      }
    }
  }

  lines
}

// A name that the author typed has none of the detail that was added to tell works apart.
fn name_and_remainder(cited: Entry, style: Style, naming: Naming, wording: Wording) -> List<Piece> {
  forms = style.narrative_templates()
  name = if naming == :typed {
    Entry { ..cited, detail: template.Detail {} }.print(forms.name)
  } else {
    cited.print(forms.name)
  }

  rest = if wording == :introduction {
    cited.print(style.first)
  } else {
    cited.print(forms.remainder)
  }

  style.layout.with_remainder(name, rest)
}

// Whether each work that a name and remainder stand for is named in a warning with any other that
// they fit, however that one is cited.
pub spec fn warns_of_shared_names(
  warnings: [Remark],
  entries: [Entry],
  style: Style,
  citations: [List<Printed>],
) -> Bool {
  every naming: Naming {
    every wording: Wording {
      every a in entries {
        every b in entries {
          if a.work.id != b.work.id
              and wording is :remainder | :introduction
              and is_cited_as(a.work.id, naming, wording, citations)
              and read_alike(a, b, style, naming, wording) {
            names_both(warnings, a.work.id, b.work.id)
          }
        }
      }
    }
  }
}

spec fn read_alike(a: Entry, b: Entry, style: Style, naming: Naming, wording: Wording) -> Bool {
  prose.look(name_and_remainder(a, style, naming, wording))
    == prose.look(name_and_remainder(b, style, naming, wording))
}

spec fn is_cited_as(
  key: Text,
  naming: Naming,
  wording: Wording,
  citations: [List<Printed>],
) -> Bool {
  any mentions in citations {
    any printed in mentions {
      printed.wording == wording and printed.mention.naming == naming and printed.mention.key == key
    }
  }
}

// Whether each collapsed work is named in a warning with any other that its run's name and its
// remainder fit.
pub spec fn warns_of_shared_runs(
  warnings: [Remark],
  entries: [Entry],
  style: Style,
  citations: [List<Printed>],
) -> Bool {
  every mentions in citations {
    every printed in mentions {
      every other in entries {
        if other.work.id != printed.mention.key
            and printed.reading is some(reading)
            and fits(reading, other, style) {
          names_both(warnings, printed.mention.key, other.work.id)
        }
      }
    }
  }
}

spec fn fits(reading: Reading, cited: Entry, style: Style) -> Bool {
  look_in_run(reading_of(cited, style, reading.spelling), style) == look_in_run(reading, style)
}

spec fn look_in_run(reading: Reading, style: Style) -> Text {
  prose.look(style.layout.with_remainder(reading.name, reading.remainder))
}

spec fn has_sample(samples: [Sample], key: Text, look: Text) -> Bool {
  any sample in samples { sample.key == key and prose.look(sample.pieces) == look }
}

// Whether any two different works that appear the same are named together in a warning.
pub spec fn warns_of_look_alikes(
  warnings: [Remark],
  entries: [Entry],
  short: Template,
  citations: [List<Printed>],
) -> Bool {
  every a: Sighting {
    every b: Sighting {
      if a.key != b.key
          and a.look == b.look
          and appears_as(a.key, a.look, entries, short, citations)
          and appears_as(b.key, b.look, entries, short, citations) {
        names_both(warnings, a.key, b.key)
      }
    }
  }
}

// Whether the work's short citation has this look, or any mention that names the work does.
spec fn appears_as(
  key: Text,
  look: Text,
  entries: [Entry],
  short: Template,
  citations: [List<Printed>],
) -> Bool {
  (any cited in entries {
    cited.work.id == key and prose.look(cited.print(short)) == look
  })
    or any mentions in citations {
      any printed in mentions {
        printed.wording.stands_alone
          and printed.mention.key == key
          and prose.look(printed.pieces) == look
      }
    }
}

spec fn names_both(warnings: [Remark], a: Text, b: Text) -> Bool {
  any warning in warnings {
    names_key(warning.message, a) and names_key(warning.message, b)
  }
}

spec fn names_key(message: [u8], key: [u8]) -> Bool {
  opaque

  message.contains(['@'] + key + [',']) or message.contains(['@'] + key + [' '])
}

// Finds works whose entries differ only in what the program has added, such as their numbers.
pub fn duplicates(entries: [Entry], bibliography: Template) -> List<Remark> {
  samples = entries.map(cited => {
    pieces = template.render(bibliography, template.Context { work: cited.work })
    Sample { key: cited.work.id, line: cited.line, pieces }
  })

  report_clashes(samples, "may be one work: each is listed as")
}

// Makes one remark for each set of works, however many looks they share. It's on the line where
// the last of them takes that look.
fn report_clashes(samples: [Sample], complaint: Str) -> List<Remark> {
  claim every a in samples {
    every b in samples {
      if a.key != b.key and prose.look(a.pieces) == prose.look(b.pieces) {
        names_both(result, a.key, b.key)
      }
    }
  }

  // There's no warning unless there's a clash.
  claim result.is_empty() or any a in samples {
    any b in samples {
      a.key != b.key and prose.look(a.pieces) == prose.look(b.pieces)
    }
  }

  sightings = samples.map(sample => Sighting { key: sample.key, look: prose.look(sample.pieces) })
  positions = List.filled_by(samples.size, at => at).group_by(at => sightings[at].look)

  var remarks = List<Remark>(), reported = Set<List<Text>>()
  clashes = clash.find(sightings)
  prove every look, keys in clashes {
    keys.keys()[0] != keys.keys()[1]
      and sightings.has(Sighting { key: keys.keys()[0], look })
      and sightings.has(Sighting { key: keys.keys()[1], look })
  }

  for look, keys in clashes {
    invariant every listed in reported {
      any remark in remarks {
        every key in listed { names_key(remark.message, key) }
      }
    }

    invariant every done, shared_by in clashes {
      _rest.has(done) or any remark in remarks {
        every key in shared_by { names_key(remark.message, key) }
      }
    }

    invariant remarks.is_empty() or not clashes.is_empty()

    sorted_keys = keys.keys().sorted()
    prove every key in keys { sorted_keys.has(key) }
    prove if reported.has(sorted_keys) {
      any remark in remarks {
        every key in keys { names_key(remark.message, key) }
      }
    }

    if not reported.add(sorted_keys) { continue }

    var line = 0, seen = Set<Text>()
    for at in positions[look] {
      if seen.add(samples[at].key) { line = max(line, samples[at].line) }
    }

    first = samples[positions[look][0]]
    text = prose.plain(prose.tidy(first.excerpt else first.pieces, false))
    message = about_keys(sorted_keys, "{complaint} \"{text}\"")
    remarks.push(Remark { line, message })
    prove every key in keys { names_key(remarks[remarks.size - 1].message, key) }
  }

  remarks
}

// Returns a sentence such as "@a, @b and @c may be one work".
fn about_keys(keys: [Text], predicate: Str) -> Text {
  claim every key in keys { names_key(result, key) }

  var sentence = ""
  for at, key in keys {
    after = match keys.size - at {
      1 => " {predicate}"
      2 => " and "
      else => ", "
    }

    sentence.add("@{key}{after}")
  }

  sentence
}
