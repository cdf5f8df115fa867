// A narrative citation, as an author writes it in a sentence: @berg's [p. 3].
import unicode
import ./blocks { Blocks }
import ./brackets
import ./characters
import ./citation { Locator }
import ./keys
import ./margin
import ./phrase

// Whether an @ after this text may begin a narrative citation.
pub fn may_follow(before: Str) -> Bool {
  last = characters.last_char(before)
  last.is_space() or last is '(' | '*' | '—' or characters.is_quotation_mark(last)
}

// Returns the key after the @ at `at`, and where it ends.
pub fn key_at(source: Str, at: Size, blocks: Blocks) -> (Text, Size)? {
  claim if result is some((_, end)) { at < end <= source.size }

  text = source[at + 1..]
  if keys.braced_size(text, stops_at_bracket: true) is some(size) {
    if not blocks.holds(:braced_key, at, at + 1 + size) { return none }
    key = phrase.with_plain_spaces(margin.unquote_all(text[1..size - 1]))
    return if key.is_empty() { none } else { (key, at + 1 + size) }
  }

  var end = word_size(text)
  if end == 0 { return none }

  while text.get(end) is some('-' | '.' | ':' | '/') {
    size = word_size(text[end + 1..])
    if size == 0 { break }
    end += 1 + size
  }

  (text[..end], at + 1 + end)
}

// Returns the possessive that the text begins with, or else nothing.
pub fn leading_possessive(text: Str) -> Str {
  claim text.starts_with(result)

  for ending in ["'s", "’s"] {
    rest = text.strip_prefix(ending) else continue
    if not (rest.chars.first() is some(next) and is_in_word(next)) { return text[..ending.size] }
  }

  ""
}

// Returns the locator that comes next in the block, and where its brackets end.
pub fn locator_after(source: Str, from: Size, blocks: Blocks) -> (Locator, Size)? {
  claim if result is some((_, end)) { from <= end <= source.size }

  found = try brackets.find(source, skip_space(source, from), blocks, :citation, from)
  is_note_label = found.inside.starts_with("^")
  if is_note_label or found.has_address or is_link_label(source, found.end, blocks) { return none }
  (try citation.parse_lone_locator(found.inside), found.end)
}

// It goes past a line break and the marks of quotes, but only within the paragraph.
fn skip_space(source: Str, from: Size) -> Size {
  end = from + space_size(source[from..])
  below = source[end..].strip_prefix("\n") else return end
  lead = margin.quotes(below)
  if not blocks.goes_on_with_paragraph(source[..end], lead) { return end }
  end + 1 + lead.size + space_size(below[lead.size..])
}

fn space_size(text: Str) -> Size {
  unicode.split_prefix_where(text, char => char.is_space() and char != '\n').0.size
}

// Whether there's a "[label]" here, which makes a link of the brackets before it.
fn is_link_label(source: Str, at: Size, blocks: Blocks) -> Bool {
  label = brackets.find(source, at, blocks, :link_label, from: at) else return false
  not label.has_address and not citation.may_be_meant(label.inside)
}

fn word_size(text: Str) -> Size {
  unicode.split_prefix_where(text, char => char == '_' or is_in_word(char)).0.size
}

// An accent or a vowel sign counts as part of its letter.
fn is_in_word(char: Char) -> Bool {
  unicode.is_letter(char)
    or unicode.is_digit(char)
    or unicode.category(char) is :nonspacing_mark | :spacing_mark
}
