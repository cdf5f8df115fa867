// Runs a style over a manuscript's citations.
import unicode
import ./audit
import ./citation { Citation, Locator, Mention }
import ./collapse
import ./distinguish
import ./entry { Entry }
import ./history { Occurrence }
import ./layout { Layout, Rendered }
import ./manuscript { Manuscript }
import ./omissions
import ./order
import ./printing { Printed, Wording }
import ./remark { Remark }
import ./rich_text { Piece }
import ./style { Style }
import ./template { Template }
import ./work { Work }

pub data Finished { markdown: Text, warnings: List<Remark> }

// The manuscript can't be finished until these are put right.
pub data Refusal { errors: List<Remark> }

pub fn run(style: Style, works: Map<Text, Work>, source: Str) -> Finished {
  proved require work.is_keyed_by_id(works)

  spec parsed = manuscript.parse(source, style.layout.placement, narrative_keys(style, works))
  spec listed = list_entries(style, works, parsed.citations)
  spec mentioned = collapse.runs(style, print_citations(style, parsed.citations, listed), listed)

  // Two different works never share a short citation, or a printed one, without a warning.
  claim if succeeds {
    audit.warns_of_look_alikes(result.warnings, listed, style.later, mentioned)
  }

  // Nor does a name with its remainder, in a sentence or in a run, fit two cited works without one.
  claim if succeeds {
    audit.warns_of_shared_readings(result.warnings, listed, style, mentioned)
  }

  // The work that a mention is compared and printed as is the one that the author cited.
  claim if succeeds {
    every row in mentioned {
      every each in row { listed.get(each.entry)?.work.id == each.mention.key }
    }
  }

  // What's laid out is just what the claims of those four functions are about.
  claim if succeeds { result.markdown == lay_out(style, parsed, mentioned, listed) }

  document = manuscript.parse(
    source,
    style.layout.placement,
    narrative_keys(style, works),
  ) catch e {
    fail Refusal { errors: [Remark { line: e.line, message: e.message }] }
  }

  entries = list_entries(style, works, document.citations)
  printed = collapse.runs(style, print_citations(style, document.citations, entries), entries)
  refuse_blank_names(style, printed, entries)

  var warnings = audit.look_alikes(entries, style, printed)
  warnings.append(audit.duplicates(entries, style.bibliography))
  warnings.append(omissions.unlisted_letters(entries, style.bibliography))
  warnings.append(omissions.lost_locators(printed))
  warnings.append(omissions.loose_keys(document.loose_keys, works))
  warnings.sort_by(warning => warning.line)
  Finished { markdown: lay_out(style, document, printed, entries), warnings }
}

fn narrative_keys(style: Style, works: Map<Text, Work>) -> Set<Text>? {
  if style.narrative is none { none } else { Set.of(works.keys()) }
}

fn lay_out(style: Style, document: Manuscript, printed: [List<Printed>], entries: [Entry]) -> Text {
  claim if not entries.is_empty() {
    result.bytes.ends_with(
      style.layout.list(entries.map(cited => cited.print(style.bibliography))).bytes + ['\n']
    )
  }

  citations = printed.map(mentions => Rendered {
    name: mentions.flat_map(each => name_in_sentence(style, each, entries)),
    pieces: join_mentions(mentions, style.layout),
  })

  bibliography = entries.map(cited => cited.print(style.bibliography))
  layout.assemble(style.layout, document, citations, bibliography)
}

// Only a narrative citation prints a name apart from the rest.
fn name_in_sentence(style: Style, printed: Printed, entries: [Entry]) -> List<Piece> {
  // It has the name of the work that it cites, with that work's detail.
  claim if printed.mention.naming == :narrative {
    entries.get(printed.entry) is some(cited)
      and style.narrative is some(templates)
      and result == cited.print(templates.name)
  }

  if printed.mention.naming == :narrative { style.name_of(entries[printed.entry]) } else { [] }
}

// Returns the bibliography's entries, with the detail that tells them apart.
fn list_entries(style: Style, works: Map<Text, Work>, citations: [Citation]) -> List<Entry> {
  proved require work.is_keyed_by_id(works)
  claim if succeeds {
    lists_what_is_cited(result.map(cited => cited.work), works, citations)
  }

  claim if succeeds { order.is_in_order(result, style.sort) }
  claim if succeeds and distinguish.ends_with_letters(style.steps) {
    distinguish.letters_follow_order(result, style.later)
  }

  unsorted = cited_works(citations, works)
  spec by_first_mention = unsorted.map(cited => cited.work)
  var entries = order.sorted(unsorted, style.sort)
  spec listed = entries.map(cited => cited.work)
  proof any_order_lists_the_same(listed, by_first_mention, works, citations)

  refuse_blanks(style, entries)
  distinguish.tell_apart(edit entries, style.later, style.steps)
  entries
}

// Whether each cited work is listed exactly once, just as the references have it, and no other is.
spec fn lists_what_is_cited(listed: [Work], works: Map<Text, Work>, citations: [Citation]) -> Bool {
  (every key: Text {
    listed.count(each => each.id == key) == if is_cited(key, citations) { 1 } else { 0 }
  }) and every each in listed { works.has(each.id) and identical(works[each.id], each) }
}

spec fn is_cited(key: Text, citations: [Citation]) -> Bool {
  any found in citations {
    any mention in found.mentions { mention.key == key }
  }
}

proof fn any_order_lists_the_same(
  a: [Work],
  b: [Work],
  works: Map<Text, Work>,
  citations: [Citation],
) {
  require is_permutation(a, b), lists_what_is_cited(b, works, citations)
  claim lists_what_is_cited(a, works, citations)
}

// Returns each cited work once, in the order that they're first cited.
fn cited_works(citations: [Citation], works: Map<Text, Work>) -> List<Entry> {
  proved require work.is_keyed_by_id(works)
  claim if succeeds {
    lists_what_is_cited(result.map(cited => cited.work), works, citations)
  }

  // Only an unknown key is refused.
  spec are_all_known = every found in citations {
    every mention in found.mentions { works.has(mention.key) }
  }

  claim if are_all_known { succeeds }

  var entries = List<Entry>(), errors = List<Remark>(), seen = Set<Text>()
  for at, found in citations {
    invariant every key: Text { seen.has(key) == is_cited(key, citations[..at]) }
    invariant if errors.is_empty() {
      every key: Text {
        entries.count(cited => cited.work.id == key) == if seen.has(key) { 1 } else { 0 }
      }
    }

    invariant every cited in entries {
      works.has(cited.work.id) and identical(works[cited.work.id], cited.work)
    }

    invariant if are_all_known { errors.is_empty() }

    for index, mention in found.mentions {
      invariant every key: Text {
        seen.has(key)
          == (is_cited(key, citations[..at])
            or any done in found.mentions[..index] { done.key == key })
      }

      invariant if errors.is_empty() {
        every key: Text {
          entries.count(cited => cited.work.id == key) == if seen.has(key) { 1 } else { 0 }
        }
      }

      invariant every cited in entries {
        works.has(cited.work.id) and identical(works[cited.work.id], cited.work)
      }

      invariant if are_all_known { errors.is_empty() }

      if not seen.add(mention.key) { continue }

      if works.get(mention.key) is some(cited) {
        entries.push(Entry { work: cited, line: found.line, first_note: found.note })
      } else {
        errors.push(Remark { line: found.line, message: "@{mention.key} isn't in the references" })
      }
    }
  }

  if not errors.is_empty() { fail Refusal { errors } }

  entries
}

// A work for which a template prints only punctuation would be a gap in the finished text.
fn refuse_blanks(style: Style, entries: [Entry]) {
  var errors = blanks("first", style.first, entries)
  if style.later != style.first { errors.append(blanks("later", style.later, entries)) }
  errors.append(blanks("bibliography", style.bibliography, entries))
  if not errors.is_empty() { fail Refusal { errors } }
}

fn blanks(name: Str, checked: Template, entries: [Entry]) -> List<Remark> {
  entries.filter_map(cited => {
    if is_blank(cited.print(checked)) { blank_error(name, cited.work.id, cited.line) } else { none }
  })
}

// A work needs a name only if it's in a narrative citation.
fn refuse_blank_names(style: Style, citations: [List<Printed>], entries: [Entry]) {
  var errors = List<Remark>(), seen = Set<Text>()
  for mentions in citations {
    for printed in mentions {
      key = printed.mention.key
      if printed.mention.naming == :narrative
          and seen.add(key)
          and is_blank(name_in_sentence(style, printed, entries)) {
        errors.push(blank_error("narrative", key, printed.line))
      }
    }
  }

  if not errors.is_empty() { fail Refusal { errors } }
}

fn is_blank(pieces: [Piece]) -> Bool {
  has_words = rich_text.plain(pieces).chars.any(char => unicode.is_letter(char))
  not (has_words or template.shows_field(pieces))
}

fn blank_error(name: Str, key: Str, line: Int) -> Remark {
  Remark { line, message: "the template '{name}' prints nothing for @{key}" }
}

fn print_citations(style: Style, citations: [Citation], entries: [Entry]) -> List<List<Printed>> {
  claim result.size == citations.size
  claim every at, row in result {
    row.size == citations[at].mentions.size and every index, printed in row {
      printed.mention == citations[at].mentions[index]
        and entries.get(printed.entry) is some(cited)
        and cited.work.id == printed.mention.key
        and match printed.wording {
          :same_as_above => index == 0
            and not follows_name(printed.mention, citations[at])
            and leads_to_what_was_cited(printed, citations, at)
          :first | :later =>
            is_worded_as(printed.wording, printed.pieces, printed.mention, cited, style)
          :remainder | :introduction => follows_name(printed.mention, citations[at])
            and is_worded_as(printed.wording, printed.pieces, printed.mention, cited, style)
          :collapsed(_, _) => false
        }
    }
  }

  var positions = Map<Text, Size>()
  for at, cited in entries {
    invariant every id, position in positions {
      position < entries.size and entries[position].work.id == id
    }

    positions[cited.work.id] = at
  }

  occurrences = history.occurrences(citations)
  var printed = List<List<Printed>>()
  for at, found in citations {
    var row = List<Printed>()
    for index, mention in found.mentions {
      entry = positions[mention.key]
      (wording, pieces) = if follows_name(mention, found) {
        print_after_name(style, entries[entry], occurrences[at][index], mention)
      } else {
        print_mention(style, entries[entry], occurrences[at][index], mention)
      }

      row.push(Printed { mention, entry, line: found.line, pieces, wording })
    }

    printed.push(row)
  }

  printed
}

// Whether a reader who looks above finds the work that the author cited, and either the same page
// there or a locator here. That has to name a place, if the one above has a locator at all.
spec fn leads_to_what_was_cited(same: Printed, citations: [Citation], at: Int) -> Bool {
  if not history.above_names_only(citations, at, same.mention.key) { return false }

  above = citations[at - 1].mentions
  locator = same.mention.locator
  (every each in above { each.locator.is_same_as(locator) })
    or (printing.shows_locator(same.pieces)
      and (locator.names_a_place() or every each in above { each.locator.text.is_empty() }))
}

// Whether the pieces are what that wording's template prints for the work, with the mention's
// locator.
spec fn is_worded_as(
  wording: Wording,
  pieces: [Piece],
  mention: Mention,
  cited: Entry,
  style: Style,
) -> Bool {
  match wording {
    :first | :introduction => pieces == cited.print(style.first, mention.locator)
    :later => pieces == cited.print(style.later, mention.locator)
    :remainder => style.narrative is some(templates)
      and pieces == cited.print(templates.remainder, mention.locator)
    :same_as_above | :collapsed(_, _) => false
  }
}

// Whether the mention is printed in a sentence that has the work's name already.
fn follows_name(mention: Mention, found: Citation) -> Bool {
  mention.naming != :bracketed and not found.makes_note
}

fn print_after_name(
  style: Style,
  cited: Entry,
  occurrence: Occurrence,
  mention: Mention,
) -> (Wording, List<Piece>) {
  claim is_worded_as(result.0, result.1, mention, cited, style)

  if occurrence == :first and style.layout.placement == :notes {
    return (:introduction, cited.print(style.first, mention.locator))
  }

  pieces = style.remainder_of(cited, mention.locator)
  if mention.naming == :typed and rich_text.shows_nothing(pieces) {
    return print_mention(style, cited, :later, mention)
  }

  (:remainder, pieces)
}

fn print_mention(
  style: Style,
  cited: Entry,
  occurrence: Occurrence,
  mention: Mention,
) -> (Wording, List<Piece>) {
  claim result.0 is :first | :later | :same_as_above
  claim if result.0 == :same_as_above { occurrence is :same_work | :same_place }
  claim if result.0 != :same_as_above { is_worded_as(result.0, result.1, mention, cited, style) }
  claim if result.0 == :same_as_above
      and occurrence == :same_work
      and not mention.locator.text.is_empty() {
    printing.shows_locator(result.1)
  }

  // The only locator that "same as above" can print is this mention's own.
  claim if result.0 == :same_as_above {
    style.same is some(same)
      and result.1
        == cited.print(same, if occurrence == :same_work { mention.locator } else { Locator {} })
  }

  same = match occurrence {
    :first => return (:first, cited.print(style.first, mention.locator))
    :later => none
    :same_work => print_same(style, cited, mention.locator)
    :same_place => print_same(style, cited, Locator {})
  }

  if take same is some(pieces) { return (:same_as_above, pieces) }
  (:later, cited.print(style.later, mention.locator))
}

// Returns none if the style has no `same` for this work, or has one that would lose the locator
// and so point to the page above.
fn print_same(style: Style, cited: Entry, locator: Locator) -> List<Piece>? {
  pieces = cited.print(try style.same, locator)
  if pieces.is_empty() or printing.loses_locator(pieces, locator) { none } else { pieces }
}

fn join_mentions(mentions: [Printed], settings: Layout) -> List<Piece> {
  var pieces = List<Piece>()
  for at, printed in mentions {
    prefix = printed.mention.prefix
    if at > 0 {
      pieces.push(Piece { text: separator(mentions[at - 1], printed, settings), origin: :style })
    }

    if not prefix.is_empty() {
      pieces.push(Piece { text: "{prefix} ", origin: :manuscript })
    }

    pieces.extend(printed.pieces)
  }

  pieces
}

// After a locator, the next remainder could be taken for one more page.
fn separator(previous: Printed, next: Printed, settings: Layout) -> Text {
  if next.wording is :collapsed(_, _) and previous.mention.locator.text.is_empty() {
    settings.collapse else panic("only a style with 'collapse' has runs")
  } else {
    settings.between
  }
}
