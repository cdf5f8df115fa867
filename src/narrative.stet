// A narrative citation, as an author writes it in a sentence: @berg's.
import unicode
import ./margin
import ./prose

const brace_ends = ascii_set("}[]")

// Whether an @ after this text may begin a narrative citation.
pub fn may_follow(before: Str) -> Bool {
  last = prose.last_char(before)
  last.is_space() or last is '(' | '*' | '—' or prose.is_quotation_mark(last)
}

// Returns the key that the text begins with, and its size as it's written.
pub fn leading_key(text: Str) -> (Text, Size)? {
  claim if result is some((_, size)) { size <= text.size }

  if text.starts_with("\{") {
    end = try text.find_in(brace_ends)
    if text[end] != '}' or margin.has_blank_line(text[..end]) { return none }
    key = margin.as_one_line(text[1..end])
    return if key.is_empty() { none } else { (key, end + 1) }
  }

  var end = word_size(text)
  if end == 0 { return none }

  while text.get(end) is some('-' | '.' | ':' | '/') {
    size = word_size(text[end + 1..])
    if size == 0 { break }
    end += 1 + size
  }

  (text[..end], end)
}

// Returns the possessive that the text begins with, or else nothing.
pub fn leading_possessive(text: Str) -> Str {
  claim text.starts_with(result)

  for ending in ["'s", "’s"] {
    rest = text.strip_prefix(ending) else continue
    if not (rest.chars.first() is some(next) and is_in_word(next)) { return text[..ending.size] }
  }

  ""
}

fn word_size(text: Str) -> Size {
  unicode.split_prefix_where(text, char => char == '_' or is_in_word(char)).0.size
}

// An accent or a vowel sign counts as part of its letter.
fn is_in_word(char: Char) -> Bool {
  unicode.is_letter(char)
    or unicode.is_digit(char)
    or unicode.category(char) is :nonspacing_mark | :spacing_mark
}
