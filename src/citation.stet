// A citation, as an author writes it: [see @berg2001, pp. 3-5; @roe1999].
import unicode
import ./phrase
import ./prose

// `label` is "p." or "pp." if the locator is a page or pages, and is empty otherwise.
pub data Locator { label: Text = "", text: Text = "" }

// Whether it says where to look, as "ch. 2" does, and isn't just a remark such as "my italics".
pub fn Locator.names_a_place(self) -> Bool {
  not @label.is_empty() or phrase.shape(@text).chars.any(char => char.is_digit())
}

// The kind of space makes no difference.
pub fn Locator.is_same_as(self, other: Locator) -> Bool {
  self == other
    or (@label == other.label
      and phrase.with_plain_spaces(@text) == phrase.with_plain_spaces(other.text))
}

// How a mention gives the work's name.
pub type Naming =
  | bracketed  // [@berg]
  | typed      // Berg [-@berg]
  | narrative  // @berg

// One work's part in a citation.
pub data Mention {
  key: Text,
  prefix: Text = "",
  locator: Locator = Locator {},
  naming: Naming = :bracketed,
}

// `note` is the number of the note that it's printed in, or none if it's printed in the text.
// `makes_note` says that the note is the citation's own, and not the author's.
pub data Citation { mentions: List<Mention>, line: Int, note: Int?, makes_note: Bool }

pub table Mistake | message: Str {
  no_key          | "each part of a citation needs an @key"
  two_keys        | "put a semicolon between the works in a citation"
  author_left_out | "a citation that leaves out the author, as in [-@key], isn't supported"
  joined_hyphen   | "put a space between a prefix and its -@key"
}

const key_ends = ascii_set(" \t\r\n,;[]")
const trailing_marks = ascii_set(".:!?)-*'\"")
const digits = ascii_set("0123456789")
const roman_digits = ascii_set("ivxlcdmIVXLCDM.")

// Returns the key that `text` begins with, and the rest. An odd key can be written in braces.
fn split_key(text: Str) -> (Str, Str) {
  if text.strip_prefix("\{") is some(braced) and braced.cut('}') is (key, some(rest)) {
    return (key, rest)
  }

  var end = text.find_in(key_ends) else text.size
  while end > 0 and trailing_marks.has(text[end - 1]) { end -= 1 }
  (text[..end], text[end..])
}

// Returns where the first @key is. The @ of an e-mail address doesn't begin one.
fn find_key(text: Str) -> Size? {
  shape = phrase.shape(text)
  for at, byte in shape.bytes {
    if byte != '@' or split_key(shape[at + 1..]).0.is_empty() { continue }
    if at == 0 or shape[at - 1] is ' ' | ';' | ',' | '-' { return at }
  }

  none
}

// Returns what may be a key, if there's an @ here that isn't part of an e-mail address.
pub fn loose_key_at(text: Str, at: Size) -> Text? {
  if text[at] != '@' { return none }
  if at > 0 and (text[at - 1].is_letter() or text[at - 1].is_digit()) { return none }
  split_key(text[at + 1..]).0
}

// Returns what may be keys in the prefixes and locators, as in [@berg, p. 3 (@roe)].
pub fn loose_keys(mentions: [Mention]) -> List<Text> {
  var keys = List<Text>()
  for mention in mentions {
    words = "{phrase.shape(mention.prefix)} {phrase.shape(mention.locator.text)}".replace(`\@`, "")
    for at in 0..words.size {
      if loose_key_at(words, at) is some(key) { keys.push(key) }
    }
  }

  keys
}

// Reads what's between a pair of brackets. Returns none if it isn't meant as a citation.
pub fn parse(inside: Str, allows_typed_names: Bool = false) -> List<Mention>? {
  line = phrase.as_one_line(inside)
  if find_key(line) is none { return none }
  split_mentions(line).map(part => parse_mention(phrase.trim(part), allows_typed_names))
}

// Reads what's between the brackets of `@berg [p. 3]`. Returns none if it's meant as a citation.
pub fn parse_lone_locator(inside: Str) -> Locator? {
  line = phrase.as_one_line(inside)
  if find_key(line) is none { parse_locator(line) } else { none }
}

// Splits at each semicolon that isn't in the braces of a key.
fn split_mentions(line: Str) -> List<Str> {
  shape = phrase.shape(line)
  var parts = List<Str>(), start = 0, at = 0
  while at < line.size {
    rest = shape.bytes[at..]
    if rest.starts_with("@\{") and rest.find('}') is some(end) { at += end }
    if shape[at] == ';' {
      parts.push(line[start..at])
      start = at + 1
    }

    at += 1
  }

  parts.push(line[start..])
  parts
}

fn parse_mention(text: Str, allows_typed_names: Bool) -> Mention {
  at = find_key(text) else fail Mistake.no_key
  shape = phrase.shape(text)
  prefix = text[..at].trim_suffix("-")
  naming: Naming = if prefix.size < at { :typed } else { :bracketed }
  if naming == :typed {
    if not allows_typed_names { fail Mistake.author_left_out }
    if prose.last_char(shape[..prefix.size]) is not ' ' | ',' { fail Mistake.joined_hyphen }
  }

  (key, after_key) = split_key(shape[at + 1..])
  rest = text[text.size - after_key.size..]
  if find_key(rest) is not none { fail Mistake.two_keys }

  is_set_off = rest.starts_with(":") or prose.leading_mark(rest) is not none
  locator = if is_set_off { rest[1..] } else { phrase.trim(rest).trim_prefix(",") }
  Mention {
    key: phrase.with_plain_spaces(key),
    prefix: phrase.trim(prefix),
    locator: parse_locator(locator),
    naming,
  }
}

// Authors write "p. 3", "page 3" or just "3", and it's for the style to choose among them.
fn parse_locator(written: Str) -> Locator {
  text = phrase.trim(written)
  if not prose.is_visible(text) { return Locator {} }

  // An abbreviation such as p.c. or p.m. isn't a page.
  if text.bytes is ['p', '.', 'a'..='z', '.', ..] { return Locator { text } }

  shape = phrase.shape(text)
  for label in ["pp.", "p.", "pages ", "page "] {
    if not shape.starts_with(label) { continue }

    rest = phrase.trim(text.trim_prefix(label.trim_end()))
    is_label = if label.ends_with(".") { prose.is_visible(rest) } else { page_list_size(rest) > 0 }
    if is_label { return pages(rest, is_plural: label is "pp." | "pages ") }
  }

  end = text.skip(0, digits)
  if end == 0 or is_ordinal(text) { return Locator { text } }

  // 2:45 is a volume and page, a verse or a time.
  numbers = pages(text, is_plural: false)
  if text.bytes[end..] is [':', '0'..='9', ..] { Locator { text: numbers.text } } else { numbers }
}

fn is_ordinal(text: Str) -> Bool {
  end = text.skip(0, digits)
  end > 0 and ["st", "nd", "rd", "th"].any(ending => text[end..].starts_with(ending))
}

// Only the pages themselves get dashes. What follows may be a link or a figure's number.
fn pages(text: Str, is_plural: Bool) -> Locator {
  end = page_list_size(text)
  dashed = prose.with_range_dashes(text[..end])
  after_first = phrase.shape(dashed[dashed.skip(0, digits)..])
  has_more = after_first.starts_with("–")
    or (after_first.strip_prefix(", ") is some(next) and next.trim_start().skip(0, digits) > 0)
  Locator { label: if is_plural or has_more { "pp." } else { "p." }, text: dashed + text[end..] }
}

// Returns the size of the pages that the text begins with, such as "xii, 3-5 and 9".
fn page_list_size(text: Str) -> Size {
  shape = phrase.shape(text)
  var rest = shape[..], end = 0
  loop {
    (word, after) = unicode.split_prefix_where(
      rest,
      c => c is 'a'..='z' | 'A'..='Z' | '0'..='9' | '.' | ':' | '-' | '–',
    )
    if is_page_or_range(word) { end = text.size - after.size } else if word != "and" { return end }
    rest = unicode.split_prefix_where(after, c => c.is_space() or c is ',' | '&').1
  }
}

fn is_page_or_range(word: Str) -> Bool {
  hyphenated = word.replace("--", "-").replace("–", "-")
  (first, last) = hyphenated.cut('-')
  is_page = first.find_in(digits) is not none
    or (not first.is_empty() and first.skip(0, roman_digits) == first.size)
  is_page and not is_ordinal(first) and not (last else "").has('-')
}
