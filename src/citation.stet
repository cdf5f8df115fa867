// A citation, as an author writes it: [see @berg2001, pp. 3-5; @roe1999].
import unicode
import ./characters
import ./keys
import ./phrase { Phrase }
import ./punctuation

// `label` is "p." or "pp." if the locator is a page or pages, and is empty otherwise.
pub data Locator { label: Text = "", text: Text = "" }

// Whether it says where to look, as "ch. 2" does, and isn't just a remark such as "my italics".
pub fn Locator.names_a_place(self) -> Bool {
  not @label.is_empty() or Phrase(@text).shape.chars.any(char => char.is_digit())
}

// The kind of space makes no difference.
pub fn Locator.is_same_as(self, other: Locator) -> Bool {
  self == other
    or (@label == other.label
      and phrase.with_plain_spaces(@text) == phrase.with_plain_spaces(other.text))
}

// How a mention gives the work's name.
pub type Naming =
  | bracketed  // [@berg]
  | typed      // Berg [-@berg]
  | narrative  // @berg

// One work's part in a citation.
pub data Mention {
  key: Text,
  prefix: Text = "",
  locator: Locator = Locator {},
  naming: Naming = :bracketed,
}

// `note` is the number of the note that it's printed in, or none if it's printed in the text.
// `makes_note` says that the note is the citation's own, and not the author's.
pub data Citation { mentions: List<Mention>, line: Int, note: Int?, makes_note: Bool }

pub table Mistake | message: Str {
  no_key          | "each part of a citation needs an @key"
  two_keys        | "put a semicolon between the works in a citation"
  author_left_out | "a citation that leaves out the author, as in [-@key], isn't supported"
  joined_hyphen   | "put a space between a prefix and its -@key"
}

const digits = ascii_set("0123456789")
const roman_digits = ascii_set("ivxlcdmIVXLCDM.")

// Returns what may be keys in the prefixes and locators, as in [@berg, p. 3 (@roe)].
pub fn loose_keys(mentions: [Mention]) -> List<Text> {
  var found = List<Text>()
  for mention in mentions {
    words = "{Phrase(mention.prefix).shape} {Phrase(mention.locator.text).shape}".replace(`\@`, "")
    for at in 0..words.size {
      if keys.loose_at(words, at) is some(key) { found.push(key) }
    }
  }

  found
}

// Reads what's between a pair of brackets. Returns none if it isn't meant as a citation.
pub fn parse(inside: Str, allows_typed_names: Bool = false) -> List<Mention>? {
  line = phrase.read(inside)
  if not line.has_key() { return none }
  line.split_mentions().map(part => parse_mention(part.trim(), allows_typed_names))
}

// Reads what's between the brackets of `@berg [p. 3]`. Returns none if it's meant as a citation.
pub fn parse_lone_locator(inside: Str) -> Locator? {
  line = phrase.read(inside)
  if line.has_key() { none } else { parse_locator(line) }
}

// Whether there's any @ between these brackets, outside code and comments. That's looser than
// `parse`, so that neither a mistyped citation nor an address is taken for a link's label.
pub fn may_be_meant(inside: Str) -> Bool { phrase.read(inside).shape.has('@') }

fn parse_mention(written: Phrase, allows_typed_names: Bool) -> Mention {
  (before, key, rest) = written.cut_at_key() else fail Mistake.no_key
  before_hyphen = before.strip_hyphen()
  if before_hyphen is some(prefix) {
    if not allows_typed_names { fail Mistake.author_left_out }
    if characters.last_char(prefix.shape) is not ' ' | ',' { fail Mistake.joined_hyphen }
  }

  if rest.has_key() { fail Mistake.two_keys }

  Mention {
    key,
    naming: if before_hyphen is none { :bracketed } else { :typed },
    prefix: (before_hyphen else before).trim().text,
    locator: parse_locator(without_separator(rest)),
  }
}

// A colon, a period or a comma may set a locator off from its key. Only a comma may follow a space.
fn without_separator(take rest: Phrase) -> Phrase {
  if rest.strip_prefix(punctuation.leading_mark(rest.text) else ":") is some(locator) {
    return locator
  }

  trimmed = rest.trim()
  trimmed.strip_prefix(",") else trimmed
}

// Authors write "p. 3", "page 3" or just "3", and it's for the style to choose among them.
fn parse_locator(take written: Phrase) -> Locator {
  whole = written.trim()
  text = whole.text
  if not characters.is_visible(text) { return Locator {} }

  // An abbreviation such as p.c. or p.m. isn't a page.
  if text.bytes is ['p', '.', 'a'..='z', '.', ..] { return Locator { text } }

  for label in ["pp.", "p.", "pages ", "page "] {
    after_label = whole.strip_prefix(label) else continue
    rest = after_label.trim()
    is_label = if label.ends_with(".") {
      characters.is_visible(rest.text)
    } else {
      page_list_size(rest) > 0
    }

    if is_label { return pages(rest, is_plural: label is "pp." | "pages ") }
  }

  end = text.skip(0, digits)
  if end == 0 or is_ordinal(text) { return Locator { text } }

  // 2:45 is a volume and page, a verse or a time.
  numbers = pages(whole, is_plural: false)
  if text.bytes[end..] is [':', '0'..='9', ..] { Locator { text: numbers.text } } else { numbers }
}

fn is_ordinal(text: Str) -> Bool {
  end = text.skip(0, digits)
  end > 0 and ["st", "nd", "rd", "th"].any(ending => text[end..].starts_with(ending))
}

// Only the pages themselves get dashes. What follows may be a link or a figure's number.
fn pages(written: Phrase, is_plural: Bool) -> Locator {
  text = written.text
  end = page_list_size(written)
  dashed = punctuation.with_range_dashes(text[..end])
  after_first = Phrase(dashed[dashed.skip(0, digits)..]).shape
  has_more = after_first.starts_with("–")
    or (after_first.strip_prefix(", ") is some(next) and next.trim_start().skip(0, digits) > 0)
  Locator { label: if is_plural or has_more { "pp." } else { "p." }, text: dashed + text[end..] }
}

// Returns the size of the pages that the text begins with, such as "xii, 3-5 and 9".
fn page_list_size(written: Phrase) -> Size {
  var rest = written.shape[..], end = 0
  loop {
    (word, after) = unicode.split_prefix_where(
      rest,
      c => c is 'a'..='z' | 'A'..='Z' | '0'..='9' | '.' | ':' | '-' | '–',
    )
    if is_page_or_range(word) {
      end = written.text.size - after.size
    } else if word != "and" {
      return end
    }

    rest = unicode.split_prefix_where(after, c => c.is_space() or c is ',' | '&').1
  }
}

fn is_page_or_range(word: Str) -> Bool {
  hyphenated = word.replace("--", "-").replace("–", "-")
  (first, last) = hyphenated.cut('-')
  is_page = first.find_in(digits) is not none
    or (not first.is_empty() and first.skip(0, roman_digits) == first.size)
  is_page and not is_ordinal(first) and not (last else "").has('-')
}
