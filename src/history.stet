// The memory of earlier citations, which says how each mention stands to those before it.
import ./citation { Citation }

pub type Occurrence =
  | first
  | later
  | same_work   // "same as above", with a new locator
  | same_place  // "same as above", with nothing to add

// Returns an occurrence for each mention of each citation.
pub fn occurrences(citations: [Citation]) -> List<List<Occurrence>> {
  claim result.size == citations.size
  claim every at in 0..citations.size { result[at].size == citations[at].mentions.size }

  // "Same as above" appears only when the preceding citation names that one work.
  claim every at in 0..citations.size {
    every index in 0..result[at].size {
      if result[at][index] is :same_work | :same_place {
        index == 0 and above_names_only(citations, at, citations[at].mentions[0].key)
      }
    }
  }

  // It leaves out the locator only when that's the same as above too.
  claim every at in 1..citations.size {
    if result[at].first() is some(:same_place) {
      every above in citations[at - 1].mentions {
        above.locator.is_same_as(citations[at].mentions[0].locator)
      }
    }
  }

  // Otherwise it has a locator of its own.
  claim every at in 0..citations.size {
    if result[at].first() is some(:same_work) {
      not citations[at].mentions[0].locator.text.is_empty()
    }
  }

  // That locator has to name a place, if the reader could otherwise carry one down from above.
  claim every at in 1..citations.size {
    if result[at].first() is some(:same_work) {
      citations[at].mentions[0].locator.names_a_place()
        or every above in citations[at - 1].mentions { above.locator.text.is_empty() }
    }
  }

  var seen = Set<Text>(), rows = List<List<Occurrence>>()
  for at, found in citations {
    var row = List<Occurrence>()
    for index, mention in found.mentions {
      is_new = seen.add(mention.key)
      row.push(
        if is_new { :first } else if index == 0 { recurrence(citations, at) } else { :later }
      )
    }

    rows.push(row)
  }

  rows
}

// Whether the citation before this one names just that work. If it's not in the same note, or in
// the text with this one, it has to be in the note just before, all of which has to name just that
// work.
pub spec fn above_names_only(citations: [Citation], at: Int, key: Text) -> Bool {
  if not 0 < at < citations.size { return false }

  above = citations[at - 1]
  if not names_only(above, key) { return false }
  if above.note == citations[at].note { return true }

  above.note is some(number)
    and citations[at].note is some(next)
    and next == number + 1
    and every start in 0..at {
      if every between in start..at { citations[between].note == above.note } {
        names_only(citations[start], key)
      }
    }
}

spec fn names_only(found: Citation, key: Text) -> Bool {
  found.mentions.size > 0 and every mention in found.mentions { mention.key == key }
}

// Classes the opening mention of a citation, when its work has been cited before.
fn recurrence(citations: [Citation], at: Size) -> Occurrence {
  require at < citations.size and citations[at].mentions.size > 0

  spec opening = citations[at].mentions[0]
  claim if result is :same_work | :same_place { above_names_only(citations, at, opening.key) }

  // A reader who carries the page down from above gets the page that the author cited.
  claim if result == :same_place {
    every above in citations[at - 1].mentions { above.locator.is_same_as(opening.locator) }
  }

  claim if result == :same_work { not opening.locator.text.is_empty() }

  // Repeating a note's one citation in the next note does give "same as above".
  claim if at > 0
      and citations[at - 1].mentions == [opening]
      and citations[at - 1].note is some(above)
      and citations[at].note is some(here)
      and here == above + 1
      and (at == 1 or citations[at - 2].note != citations[at - 1].note) {
    result == :same_place
  }

  mention = citations[at].mentions[0]
  above = visible_above(citations, at)
  is_one_work = above.all(
    found => not found.mentions.is_empty() and found.mentions.all(each => each.key == mention.key)
  )
  if above.is_empty() or not is_one_work { return :later }

  if citations[at - 1].mentions.all(each => each.locator.is_same_as(mention.locator)) {
    return :same_place
  }

  // With no place of its own, "same as above" would seem to repeat the one above.
  would_mislead = not mention.locator.names_a_place()
    and citations[at - 1].mentions.any(each => not each.locator.text.is_empty())
  if mention.locator.text.is_empty() or would_mislead { :later } else { :same_work }
}

// Returns the citations that a reader would take "above" to mean. That's the one before, in the
// same note or in the running text. At the start of a note, it's all of those in the note before.
fn visible_above(citations: [Citation], at: Size) -> [Citation] {
  require at < citations.size

  if at == 0 { return citations[..0] }
  if citations[at - 1].note == citations[at].note { return citations[at - 1..at] }

  (some(above), some(here)) =
    (citations[at - 1].note, citations[at].note) else return citations[..0]
  if here != above + 1 { return citations[..0] }

  outside = citations[..at].find_last_where(found => found.note != citations[at - 1].note)
  citations[(if outside is some(last) { last + 1 } else { 0 })..at]
}
