// A narrative citation, as an author writes it in a sentence: @berg's [p. 3].
import unicode
import ./citation { Locator }
import ./margin
import ./phrase
import ./prose

// Whether an @ after this text may begin a narrative citation.
pub fn may_follow(before: Str) -> Bool {
  last = prose.last_char(before)
  last.is_space() or last is '(' | '*' | '—' or prose.is_quotation_mark(last)
}

// Returns the key that the text begins with, and its size as it's written.
pub fn leading_key(text: Str) -> (Text, Size)? {
  claim if result is some((_, size)) { size <= text.size }

  if phrase.braced_size(text) is some(size) {
    if margin.has_blank_line(text[..size]) { return none }
    key = phrase.with_plain_spaces(margin.unquote(text[1..size - 1], depth: size))
    return if key.is_empty() { none } else { (key, size) }
  }

  var end = word_size(text)
  if end == 0 { return none }

  while text.get(end) is some('-' | '.' | ':' | '/') {
    size = word_size(text[end + 1..])
    if size == 0 { break }
    end += 1 + size
  }

  (text[..end], end)
}

// Returns the possessive that the text begins with, or else nothing.
pub fn leading_possessive(text: Str) -> Str {
  claim text.starts_with(result)

  for ending in ["'s", "’s"] {
    rest = text.strip_prefix(ending) else continue
    if not (rest.chars.first() is some(next) and is_in_word(next)) { return text[..ending.size] }
  }

  ""
}

// Returns the locator that comes next in the paragraph, and where its brackets end.
pub fn locator_after(source: Str, from: Size) -> (Locator, Size)? {
  claim if result is some((_, end)) { from <= end <= source.size }

  start = skip_space(source, from)
  inside = try citation.brackets_at(source, start)
  end = start + inside.size + 2
  is_note_label = inside.starts_with("^")
  if is_note_label or completes_link(source, end) { return none }
  (try citation.parse_lone_locator(inside), end)
}

// It goes past a line break and the marks of quotes, but only within the paragraph.
fn skip_space(source: Str, from: Size) -> Size {
  end = from + space_size(source[from..])
  below = source[end..].strip_prefix("\n") else return end
  lead = margin.quotes(below)
  if not margin.goes_on_with_paragraph(source[..end], lead) { return end }
  end + 1 + lead.size + space_size(below[lead.size..])
}

fn space_size(text: Str) -> Size {
  unicode.split_prefix_where(text, char => char.is_space() and char != '\n').0.size
}

// Whether what begins at `at` makes a link of the brackets before it, as "(address)" and "[label]"
// do.
fn completes_link(source: Str, at: Size) -> Bool {
  label = citation.brackets_at(source, at) else return source[at..].starts_with("(")
  not phrase.shape(phrase.as_one_line(label)).has('@')
    and not source[at + label.size + 2..].starts_with("(")
}

fn word_size(text: Str) -> Size {
  unicode.split_prefix_where(text, char => char == '_' or is_in_word(char)).0.size
}

// An accent or a vowel sign counts as part of its letter.
fn is_in_word(char: Char) -> Bool {
  unicode.is_letter(char)
    or unicode.is_digit(char)
    or unicode.category(char) is :nonspacing_mark | :spacing_mark
}
