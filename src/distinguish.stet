// Reruns a style's short citation with more and more detail, until different works look different.
import ./entry { Entry }
import ./letters
import ./likeness
import ./names
import ./template { Detail, Template }
import ./work { Work }

pub table Step | word: Str {
  initials     | "initials"
  given_names  | "given-names"
  authors      | "authors"
  extras       | "extras"
  year_letters | "year-letters"
}

// One piece of detail to try. A position counts from the start of a list of names.
type Move =
  | spell_out(position: Size, form: names.Form)
  | show_through(position: Size, form: names.Form)  // and spell out that name
  | show_extras

// The positions of some entries that look the same.
type Group = List<Size>

// The entries have to be in bibliography order, which their year letters follow.
pub fn tell_apart(edit entries: List<Entry>, short: Template, steps: [Step]) {
  claim differ_only_in_detail(entries, old entries)
  claim if not steps.has(:year_letters) { differ_only_in_names_and_extras(entries, old entries) }
  claim if ends_with_letters(steps) { letters_follow_order(entries, short) }

  // Wherever the letters come among the steps, they're given to the entries in this order.
  claim if steps.has(:year_letters) { add_letters called }
  claim before add_letters(given, compared) {
    differ_only_in_detail(given, old entries) and identical(compared, short)
  }

  letters_at = steps.find(:year_letters) else steps.size
  add_names_and_extras(edit entries, short, steps[..letters_at], from: 0)
  if letters_at == steps.size { return }

  if steps[..letters_at].has(:extras) { show_years(edit entries, short) }
  add_letters(edit entries, short)
  add_names_and_extras(edit entries, short, steps, from: letters_at + 1)
}

pub spec fn ends_with_letters(steps: [Step]) -> Bool {
  steps.find(:year_letters) is some(at) and at == steps.size - 1
}

// Of two works that only their letters tell apart, the one that's listed first has the earlier.
pub spec fn letters_follow_order(entries: [Entry], short: Template) -> Bool {
  every at, late in entries {
    every early in entries[..at] {
      if not late.detail.letter.is_empty()
          and look_with(early, "", short) == look_with(late, "", short) {
        letters.place_in_alphabet(early.detail.letter)
          < letters.place_in_alphabet(late.detail.letter)
      }
    }
  }
}

spec fn differ_only_in_detail(now: [Entry], was: [Entry]) -> Bool {
  now.size == was.size and every at in 0..now.size {
    identical(now[at].work, was[at].work)
      and now[at].first_note == was[at].first_note
      and now[at].number == was[at].number
  }
}

spec fn differ_only_in_names_and_extras(now: [Entry], was: [Entry]) -> Bool {
  differ_only_in_detail(now, was)
    and every at in 0..now.size { now[at].detail.letter == was[at].detail.letter }
}

// Takes the steps from position `from` on.
fn add_names_and_extras(edit entries: List<Entry>, short: Template, steps: [Step], from: Size) {
  claim differ_only_in_names_and_extras(entries, old entries)
  claim if from >= steps.size { identical(entries, old entries) }

  for at in from..steps.size {
    // Each step starts from all the works, in case the last one made a new pair look alike.
    for group in look_alikes(entries, short) {
      name_count = group.map(position => longest_list(entries[position])).max() else 0
      refine(edit entries, group, moves(steps[at], steps[..at], name_count), short)
    }
  }
}

// A year that's an extra doesn't help works of the same year until it has a letter. This shows the
// extras of those that still look alike, if that's the only way for a letter to be seen.
fn show_years(edit entries: List<Entry>, short: Template) {
  claim differ_only_in_names_and_extras(entries, old entries)

  for group in look_alikes(entries, short) {
    for position in group {
      if entries[position].detail.has_extras or can_show_letter(entries[position], short) {
        continue
      }

      entries[position].detail.has_extras = true
      if not can_show_letter(entries[position], short) {
        entries[position].detail.has_extras = false
      }
    }
  }
}

fn can_show_letter(cited: Entry, short: Template) -> Bool {
  look_with(cited, "a", short) != look_with(cited, "", short)
}

fn add_letters(edit entries: List<Entry>, short: Template) {
  claim differ_only_in_detail(entries, old entries)
  claim letters_follow_order(entries, short)

  // Works that look alike get a, b, c as they're listed, except for a letter that wouldn't be seen.
  spec unlettered = (old entries).map(cited => look_with(cited, "", short))
  claim every at, rank in letters.ranks(unlettered) {
    if rank > 0 and look_with((old entries)[at], letters.spell(rank), short) != unlettered[at] {
      letters.place_in_alphabet(entries[at].detail.letter) == rank
    } else {
      entries[at].detail.letter.is_empty()
    }
  }

  looks = entries.map(cited => look_with(cited, "", short))
  ranks = letters.ranks(looks)
  for at, rank in ranks {
    invariant every done in 0..at {
      if ranks[done] > 0
          and look_with((old entries)[done], letters.spell(ranks[done]), short) != looks[done] {
        letters.place_in_alphabet(entries[done].detail.letter) == ranks[done]
      } else {
        entries[done].detail.letter.is_empty()
      }
    }

    // A letter that the short citation has no place for would only clutter the bibliography.
    letter = letters.spell(rank)
    is_shown = rank > 0 and look_with(entries[at], letter, short) != looks[at]
    entries[at].detail.letter = if is_shown { letter } else { "" }
  }
}

// Returns how the entry's short citation would look if it had this letter.
fn look_with(cited: Entry, letter: Str, short: Template) -> Text {
  likeness.look(cited.print_with_letter(short, letter))
}

fn longest_list(cited: Entry) -> Size {
  cited.work.names.map((_, people) => people.size).max() else 0
}

// Returns what a step may try, least first. Once the style has allowed both more authors and fuller
// names, a hidden name can be shown and spelled out in one move, since neither might help alone.
fn moves(step: Step, earlier: [Step], name_count: Size) -> List<Move> {
  var found = List<Move>()
  match step {
    :year_letters => panic("letters are given out in order, and aren't tried as moves")
    :extras => found.push(:show_extras)
    :initials | :given_names => {
      form: names.Form = if step == :initials { :initials } else { :full }
      for position in 0..name_count {
        found.push(
          if earlier.has(:authors) {
            :show_through(position, form)
          } else {
            :spell_out(position, form)
          }
        )
      }
    }
    :authors => for position in 0..name_count {
      found.push(:show_through(position, :family))
      if earlier.has(:initials) { found.push(:show_through(position, :initials)) }
      if earlier.has(:given_names) { found.push(:show_through(position, :full)) }
    }
  }

  found
}

// Tries each move on the works that still look alike.
fn refine(edit entries: List<Entry>, group: Group, moves_to_try: [Move], short: Template) {
  claim differ_only_in_names_and_extras(entries, old entries)

  var unresolved: List<Group> = [group]
  for move in moves_to_try {
    unresolved = unresolved.flat_map(alike => try_move(edit entries, alike, move, short))
  }
}

// Keeps the move only if it splits the group. Returns the groups that are left.
fn try_move(edit entries: List<Entry>, group: Group, move: Move, short: Template) -> List<Group> {
  claim differ_only_in_names_and_extras(entries, old entries)

  if not could_help(entries, group, move) { return [group] }

  before = group.map(position => entries[position].detail)
  for position in group { apply(move, edit entries[position].detail) }

  parts = split(entries, group, short)
  if parts.size == 1 {
    for at, position in group { entries[position].detail = before[at] }
  }

  parts.filter(part => part.size > 1)
}

// Passes over the names that the works have in common, of which a large collaboration has
// thousands.
fn could_help(entries: [Entry], group: Group, move: Move) -> Bool {
  at = match move {
    :spell_out(position, _) | :show_through(position, _) => position
    :show_extras => return true
  }

  leader = entries[group[0]].work
  group.any(
    position => differs_at(leader, entries[position].work, at)
      or differs_at(entries[position].work, leader, at)
  )
}

fn differs_at(a: Work, b: Work, at: Size) -> Bool {
  a.names.any((role, people) => {
    name = people.get(at) else return false
    others = b.names.get(role) else return true
    at >= others.size or others[at] != name
  })
}

fn apply(move: Move, edit detail: Detail) {
  match move {
    :spell_out(position, form) => detail.names.spell_out(position, form)
    :show_through(position, form) => {
      detail.names.shown = max(detail.names.shown, position + 1)
      detail.names.spell_out(position, form)
    }
    :show_extras => detail.has_extras = true
  }
}

fn look_alikes(entries: [Entry], short: Template) -> List<Group> {
  everything: Group = List.filled_by(entries.size, position => position)
  split(entries, everything, short).filter(group => group.size > 1)
}

fn split(entries: [Entry], group: Group, short: Template) -> List<Group> {
  group.group_by(position => likeness.look(entries[position].print(short))).values()
}
