// Warns of works that a reader couldn't tell apart.
import ./clash { Sighting }
import ./entry { Entry }
import ./likeness
import ./printing { Printed }
import ./punctuation
import ./reading { Pattern, Reading, reading_of }
import ./remark { Remark }
import ./rich_text { Piece }
import ./style { Style }
import ./template { Template }

// A text that stands for the work with this key. A warning quotes the `excerpt`, if it has one.
// The samples of a pattern are sorted by their works' `position` in the bibliography.
type Sample {
  key: Text,
  line: Int,
  pieces: List<Piece>,
  excerpt: List<Piece>? = none,
  position: Size = 0,
}

// Compares every work's short citation, and every mention as it was printed, with all the others.
// A short citation counts even if it's never used, since a reader may take another's to mean it.
// A remainder is compared only together with its name.
pub fn look_alikes(entries: [Entry], style: Style, citations: [List<Printed>]) -> List<Remark> {
  claim warns_of_look_alikes(result, entries, style.later, citations)
  claim warns_of_shared_readings(result, entries, style, citations)

  shorts = entries.map(cited => Sample {
    key: cited.work.id,
    line: cited.line,
    pieces: cited.print(style.later),
  })

  named = citations.flat_map(mentions => mentions.filter_map(printed => {
    if not printed.wording.stands_alone() { return none }
    Sample { key: printed.mention.key, line: printed.line, pieces: printed.pieces }
  }))

  samples = shorts + named + reading_samples(entries, style, citations)

  prove every mentions in citations {
    every printed in mentions {
      not printed.wording.stands_alone() or any sample in samples {
        sample.key == printed.mention.key and sample.pieces == printed.pieces
      }
    }
  }

  report_clashes(samples, "can't be told apart: each is cited as")
}

// Returns each name and remainder that stands for a work, and those of the other works that it
// fits.
fn reading_samples(entries: [Entry], style: Style, citations: [List<Printed>]) -> List<Sample> {
  claim every seen: Reading {
    if is_read_as(seen, citations) { covers(result, seen, entries, style) }
  }

  lines = first_lines(citations)
  var patterns = Set.of(lines.map((seen, _) => seen.pattern)).keys()
  patterns.sort_by(pattern => precedence(pattern))
  prove every seen, _ in lines { patterns.has(seen.pattern) }

  var samples = List<Sample>()
  for at, pattern in patterns {
    invariant every seen, _ in lines {
      if patterns[..at].has(seen.pattern) { covers(samples, seen, entries, style) }
    }

    samples.append(pattern_samples(entries, style, pattern, lines))
  }

  samples
}

// A warning quotes the first sample that it's about, so a name in a sentence goes before a run's.
fn precedence(pattern: Pattern) -> (Bool, Bool, Bool) {
  is_run = pattern.sequel == :remainder_in_run
  (is_run, pattern.spelling == :narrative, pattern.sequel == :introduction)
}

fn pattern_samples(
  entries: [Entry],
  style: Style,
  pattern: Pattern,
  lines: Map<Reading, Int>,
) -> List<Sample> {
  claim every seen: Reading {
    if lines.has(seen) and seen.pattern == pattern { covers(result, seen, entries, style) }
  }

  var samples = lines.filter_map((seen, line) => {
    if seen.pattern == pattern { sample_of(seen, line, entries, style) } else { none }
  })

  in_use = Set.of(samples.map(sample => likeness.look(sample.pieces)))
  for at, other in entries {
    invariant every seen, _ in lines {
      if seen.pattern == pattern { has_own_sample(samples, seen, entries, style) }
    }

    invariant every done in entries[..at] {
      if in_use.has(look_in(pattern, done, done, style)) {
        has_sample(samples, done.work.id, look_in(pattern, done, done, style))
      }
    }

    own = Reading { pattern: copy pattern, named: at, cited: at }
    if lines.has(own) { continue }

    sample = sample_of(own, other.line, entries, style)
    if in_use.has(likeness.look(sample.pieces)) { samples.push(sample) }
  }

  // A warning quotes a run as it was printed, and any other name as the first work listed has it.
  if pattern.sequel != :remainder_in_run { samples.sort_by_int(sample => sample.position) }

  samples
}

fn sample_of(seen: Reading, line: Int, entries: [Entry], style: Style) -> Sample {
  claim entries.get(seen.named) is some(named)
    and entries.get(seen.cited) is some(cited)
    and result.key == cited.work.id
    and likeness.look(result.pieces) == look_in(seen.pattern, named, cited, style)

  name = seen.pattern.print_name(entries[seen.named], style)
  sequel = seen.pattern.print_sequel(entries[seen.cited], style)
  is_run = seen.pattern.sequel == :remainder_in_run
  Sample {
    key: entries[seen.cited].work.id,
    position: seen.cited,
    line,
    excerpt: if is_run { run_excerpt(name, sequel) } else { none },
    pieces: style.layout.with_remainder(name, sequel),
  }
}

// Gives "Berg … 2001", without the words that the style has after the name.
fn run_excerpt(name: [Piece], remainder: [Piece]) -> List<Piece> {
  last = name.find_last_where(piece => piece.origin == :field) else return remainder
  name[..=last] + [Piece { text: " … ", origin: :style }] + remainder
}

// Returns the line on which each reading first appears.
fn first_lines(citations: [List<Printed>]) -> Map<Reading, Int> {
  claim every seen: Reading { result.has(seen) == is_read_as(seen, citations) }

  var lines = Map<Reading, Int>()
  for mentions in citations {
    for printed in mentions {
      if reading_of(printed) is some(seen) { _ = lines.get_or_insert(seen, printed.line) }
    }
  }

  lines
}

// Whether each work that a name and remainder stand for is named in a warning with any other that
// they fit, however that one is cited.
pub spec fn warns_of_shared_readings(
  warnings: [Remark],
  entries: [Entry],
  style: Style,
  citations: [List<Printed>],
) -> Bool {
  every seen: Reading {
    every other in entries {
      if is_read_as(seen, citations)
          and entries.get(seen.cited) is some(cited)
          and cited.work.id != other.work.id
          and fits(seen, other, entries, style) {
        names_both(warnings, cited.work.id, other.work.id)
      }
    }
  }
}

spec fn is_read_as(seen: Reading, citations: [List<Printed>]) -> Bool {
  any mentions in citations {
    any printed in mentions { reading_of(printed) == seen }
  }
}

spec fn fits(seen: Reading, other: Entry, entries: [Entry], style: Style) -> Bool {
  entries.get(seen.named) is some(named)
    and entries.get(seen.cited) is some(cited)
    and look_in(seen.pattern, named, cited, style) == look_in(seen.pattern, other, other, style)
}

spec fn look_in(pattern: Pattern, named: Entry, cited: Entry, style: Style) -> Text {
  opaque

  likeness.look(
    style.layout.with_remainder(
      pattern.print_name(named, style),
      pattern.print_sequel(cited, style),
    )
  )
}

// Whether the reading's own work and each work that it fits have a sample with its look.
spec fn covers(samples: [Sample], seen: Reading, entries: [Entry], style: Style) -> Bool {
  every other in entries {
    if entries.get(seen.cited) is some(cited) and fits(seen, other, entries, style) {
      has_sample(samples, cited.work.id, look_in(seen.pattern, other, other, style))
        and has_sample(samples, other.work.id, look_in(seen.pattern, other, other, style))
    }
  }
}

spec fn has_own_sample(samples: [Sample], seen: Reading, entries: [Entry], style: Style) -> Bool {
  entries.get(seen.named) is some(named)
    and entries.get(seen.cited) is some(cited)
    and has_sample(samples, cited.work.id, look_in(seen.pattern, named, cited, style))
}

spec fn has_sample(samples: [Sample], key: Text, look: Text) -> Bool {
  any sample in samples { sample.key == key and likeness.look(sample.pieces) == look }
}

// Whether any two different works that appear the same are named together in a warning.
pub spec fn warns_of_look_alikes(
  warnings: [Remark],
  entries: [Entry],
  short: Template,
  citations: [List<Printed>],
) -> Bool {
  every a: Sighting {
    every b: Sighting {
      if a.key != b.key
          and a.look == b.look
          and appears_as(a.key, a.look, entries, short, citations)
          and appears_as(b.key, b.look, entries, short, citations) {
        names_both(warnings, a.key, b.key)
      }
    }
  }
}

// Whether the work's short citation has this look, or any mention that names the work does.
spec fn appears_as(
  key: Text,
  look: Text,
  entries: [Entry],
  short: Template,
  citations: [List<Printed>],
) -> Bool {
  (any cited in entries {
    cited.work.id == key and likeness.look(cited.print(short)) == look
  })
    or any mentions in citations {
      any printed in mentions {
        printed.wording.stands_alone()
          and printed.mention.key == key
          and likeness.look(printed.pieces) == look
      }
    }
}

spec fn names_both(warnings: [Remark], a: Text, b: Text) -> Bool {
  any warning in warnings {
    names_key(warning.message, a) and names_key(warning.message, b)
  }
}

spec fn names_key(message: [u8], key: [u8]) -> Bool {
  opaque

  message.contains(['@'] + key + [',']) or message.contains(['@'] + key + [' '])
}

// Finds works whose entries differ only in what the program has added, such as their numbers.
pub fn duplicates(entries: [Entry], bibliography: Template) -> List<Remark> {
  samples = entries.map(cited => {
    pieces = template.render(bibliography, template.Context { work: cited.work })
    Sample { key: cited.work.id, line: cited.line, pieces }
  })

  report_clashes(samples, "may be one work: each is listed as")
}

// Makes one remark for each set of works, however many looks they share. It's on the line where
// the last of them takes that look.
fn report_clashes(samples: [Sample], complaint: Str) -> List<Remark> {
  claim every a in samples {
    every b in samples {
      if a.key != b.key and likeness.look(a.pieces) == likeness.look(b.pieces) {
        names_both(result, a.key, b.key)
      }
    }
  }

  // There's no warning unless there's a clash.
  claim result.is_empty() or any a in samples {
    any b in samples {
      a.key != b.key and likeness.look(a.pieces) == likeness.look(b.pieces)
    }
  }

  sightings =
    samples.map(sample => Sighting { key: sample.key, look: likeness.look(sample.pieces) })
  positions = List.filled_by(samples.size, at => at).group_by(at => sightings[at].look)

  var remarks = List<Remark>(), reported = Set<List<Text>>()
  clashes = clash.find(sightings)
  prove every look, keys in clashes {
    keys.keys()[0] != keys.keys()[1]
      and sightings.has(Sighting { key: keys.keys()[0], look })
      and sightings.has(Sighting { key: keys.keys()[1], look })
  }

  for look, keys in clashes {
    invariant every listed in reported {
      any remark in remarks {
        every key in listed { names_key(remark.message, key) }
      }
    }

    invariant every done, shared_by in clashes {
      _rest.has(done) or any remark in remarks {
        every key in shared_by { names_key(remark.message, key) }
      }
    }

    invariant remarks.is_empty() or not clashes.is_empty()

    sorted_keys = keys.keys().sorted()
    prove every key in keys { sorted_keys.has(key) }
    prove if reported.has(sorted_keys) {
      any remark in remarks {
        every key in keys { names_key(remark.message, key) }
      }
    }

    if not reported.add(sorted_keys) { continue }

    var line = 0, seen = Set<Text>()
    for at in positions[look] {
      if seen.add(samples[at].key) { line = max(line, samples[at].line) }
    }

    first = samples[positions[look][0]]
    text = rich_text.plain(punctuation.tidy(first.excerpt else first.pieces, false))
    message = about_keys(sorted_keys, "{complaint} \"{text}\"")
    remarks.push(Remark { line, message })
    prove every key in keys { names_key(remarks[remarks.size - 1].message, key) }
  }

  remarks
}

// Returns a sentence such as "@a, @b and @c may be one work".
fn about_keys(keys: [Text], predicate: Str) -> Text {
  claim every key in keys { names_key(result, key) }

  var sentence = ""
  for at, key in keys {
    after = match keys.size - at {
      1 => " {predicate}"
      2 => " and "
      else => ", "
    }

    sentence.add("@{key}{after}")
  }

  sentence
}
