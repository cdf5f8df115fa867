// Gives a name once for a run of works by the same people, as in "Berg, 1999, 2001".
import ./entry { Entry }
import ./printing { Printed, Wording }
import ./reading { FixedDetail, reading_of }
import ./rich_text { Piece }
import ./style { Style }
import ./work

// `citations` has each mention as it's printed outside a run.
pub fn runs(
  style: Style,
  take citations: List<List<Printed>>,
  entries: [Entry],
) -> List<List<Printed>> {
  claim if style.layout.collapse is none { result == old citations }
  claim result.size == (old citations).size
  claim every at, row in result { keeps_every_work(row, (old citations)[at]) }

  if style.layout.collapse is none { return citations }

  citations.map(mentions => in_citation(style, mentions, entries))
}

// Whether each mention has its place, its prefix and any locator that it printed alone. Only one
// that's collapsed or was "same as above" may have changed, and none becomes "same as above".
spec fn keeps_every_work(row: [Printed], alone: [Printed]) -> Bool {
  row.size == alone.size and every at, printed in row {
    printed.mention == alone[at].mention
      and printed.entry == alone[at].entry
      and (printing.shows_locator(printed.pieces)
        or not printing.shows_locator(alone[at].pieces)
        or printed.mention.locator.text.is_empty())
      and (printed == alone[at]
        or printed.wording is :collapsed(_, _)
        or (printed.wording == :later and alone[at].wording == :same_as_above))
  }
}

fn in_citation(style: Style, mentions: [Printed], entries: [Entry]) -> List<Printed> {
  claim keeps_every_work(result, mentions)

  // A mention that changes prints its own work's remainder or short citation, with its own locator.
  claim every at, printed in result {
    printed == mentions[at]
      or (entries.get(printed.entry) is some(cited)
        and printed.pieces
          == if printed.wording is :collapsed(_, _) {
            style.remainder_of(cited, printed.mention.locator)
          } else {
            cited.print(style.later, printed.mention.locator)
          })
  }

  // No work is put under other people's name, or after a "same as above" that gives no name.
  claim every at, printed in result {
    if printed.wording is :collapsed(_, _) and mentions[at].wording is not :collapsed(_, _) {
      at > 0
        and result[at - 1].wording != :same_as_above
        and printed.mention.prefix.is_empty()
        and entries.get(printed.entry) is some(cited)
        and entries.get(result[at - 1].entry) is some(previous)
        and work.are_by_same_people(previous.work, cited.work)
    }
  }

  // A work's name is left out only if it's the name of the work before, and so of the whole run.
  // Both have a remainder to see, or they would read as one work.
  claim every at, printed in result {
    if printed.wording is :collapsed(_, _) and mentions[at].wording is not :collapsed(_, _) {
      at > 0
        and entries.get(printed.entry) is some(cited)
        and entries.get(result[at - 1].entry) is some(previous)
        and style.layout.finish(style.name_of(cited))
          == style.layout.finish(style.name_of(previous))
        and not rich_text.shows_nothing(style.remainder_of(cited))
        and not rich_text.shows_nothing(style.remainder_of(previous))
    }
  }

  // It goes by the name of the work that opens its run.
  claim every at, printed in result {
    if printed.wording is :collapsed(opener, _) and mentions[at].wording is not :collapsed(_, _) {
      at > 0
        and if result[at - 1].wording is :collapsed(_, _) {
          printed.wording == result[at - 1].wording
        } else {
          opener == result[at - 1].entry
        }
    }
  }

  var row = List<Printed>()
  for at, printed in mentions {
    invariant row.size == at and every index, done in row {
      (done.wording is not :collapsed(_, _)
          or mentions[index].wording is :collapsed(_, _)
          or continues_run(style, mentions, index, entries))
        and (done.wording != :same_as_above
          or not continues_run(style, mentions, index + 1, entries))
    }

    cited = entries[printed.entry]
    if continues_run(style, mentions, at, entries) {
      pieces = style.remainder_of(cited, printed.mention.locator)
      row.push(Printed { ..printed, pieces, wording: collapsed_after(style, row[at - 1], entries) })
    } else if printed.wording == :same_as_above
        and continues_run(style, mentions, at + 1, entries) {
      // "Ibid., 2001" would give no name, and would read as a page of the work above.
      pieces = cited.print(style.later, printed.mention.locator)
      row.push(Printed { ..printed, pieces, wording: :later })
    } else {
      row.push(printed)
    }
  }

  row
}

// Returns the wording of a mention that goes by the same name as the one before it.
fn collapsed_after(style: Style, before: Printed, entries: [Entry]) -> Wording {
  if reading_of(before) is some(seen) { return :collapsed(seen.named, seen.pattern.spelling) }

  // A reader can't see which template was used. So a first mention that prints just what `later`
  // would is taken for a short citation, and is compared with the other works' short names.
  opener = entries[before.entry]
  is_long =
    before.wording == :first and before.pieces != opener.print(style.later, before.mention.locator)
  detail = FixedDetail(opener.detail)
  :collapsed(before.entry, if is_long { :first(detail) } else { :later(detail) })
}

fn continues_run(style: Style, mentions: [Printed], at: Int, entries: [Entry]) -> Bool {
  if not 0 < at < mentions.size { return false }

  mention = mentions[at].mention
  cited = entries[mentions[at].entry]
  previous = entries[mentions[at - 1].entry]
  mention.prefix.is_empty()
    and work.have_same_byline(previous.work, cited.work)
    and have_same_name(style, previous, cited)
    and has_remainder(style, previous)
    and has_remainder(style, cited)
    and keeps_locator(mentions[at], style.remainder_of(cited, mention.locator))
    and can_open_run(style, mentions[at - 1], previous)
}

// Different pieces may print the same, but finishing a long list of names is slow.
fn have_same_name(style: Style, a: Entry, b: Entry) -> Bool {
  name = style.name_of(a)
  other = style.name_of(b)
  name == other or style.layout.finish(name) == style.layout.finish(other)
}

// "Same as above" gives way to the short citation only if that keeps the page.
fn can_open_run(style: Style, printed: Printed, cited: Entry) -> Bool {
  locator = printed.mention.locator
  printed.wording != :same_as_above
    or not printing.loses_locator(cited.print(style.later, locator), locator)
}

fn has_remainder(style: Style, cited: Entry) -> Bool {
  not rich_text.shows_nothing(style.remainder_of(cited))
}

// Whether the remainder has the locator, if the mention does outside a run.
fn keeps_locator(alone: Printed, remainder: [Piece]) -> Bool {
  locator = alone.mention.locator
  printing.loses_locator(alone.pieces, locator) or not printing.loses_locator(remainder, locator)
}
