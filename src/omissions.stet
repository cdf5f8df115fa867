// Warns of year letters and locators that aren't printed, and of keys that aren't read.
import unicode
import ./entry { Entry }
import ./manuscript { LooseKey }
import ./printing { Printed }
import ./remark { Remark }
import ./template { Template }
import ./work { Work }

// A reader who meets "2001b" has to be able to find it in the bibliography.
pub fn unlisted_letters(entries: [Entry], bibliography: Template) -> List<Remark> {
  entries.filter_map(cited => {
    if cited.detail.letter.is_empty() { return none }
    if cited.print(bibliography) != cited.print_with_letter(bibliography, "") { return none }

    Remark {
      line: cited.line,
      message: "the bibliography doesn't print the year letter of @{cited.work.id}",
    }
  })
}

pub fn lost_locators(citations: [List<Printed>]) -> List<Remark> {
  citations.flat_map(mentions => mentions.filter_map(printed => {
    if printed.wording == :same_as_above
        or not printing.loses_locator(printed.pieces, printed.mention.locator) {
      return none
    }

    Remark {
      line: printed.line,
      message: "the style doesn't print the locator of @{printed.mention.key}",
    }
  }))
}

pub fn loose_keys(found: [LooseKey], works: Map<Text, Work>) -> List<Remark> {
  found.filter_map(loose => {
    // A known key such as a&b is longer than what a narrative citation would read of it.
    known = known_start(loose.key, works)
    if loose.unknown is some(key) and not (known is some(longer) and longer.size > key.size) {
      return Remark {
        line: loose.line,
        message: "@{key} isn't in the references, so it's left as it is",
      }
    }

    key = try known
    Remark { line: loose.line, message: "@{key} isn't read as a citation, so it's left as it is" }
  })
}

// Returns the longest known key that the text begins with, if it doesn't end inside a word.
fn known_start(written: Str, works: Map<Text, Work>) -> Text? {
  if works.has(written) { return written }

  for (at, char) in unicode.char_indices(written).list().reversed() {
    is_in_word = unicode.is_letter(char) or char.is_digit()
    if not is_in_word and works.has(written[..at]) { return written[..at] }
  }

  none
}
