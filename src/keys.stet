// Finds an @key, and where it ends. A narrative citation's bare key has a stricter rule of its own.

const brace_ends = ascii_set("}[]")
const key_ends = ascii_set(" \t\r\n,;[]")
const trailing_marks = ascii_set(".:!?)-*'\"")

// Returns the size of the key in braces that the text begins with. While a citation's brackets are
// being found, a stray brace mustn't hide one, so a bracket stops the search. After that it
// needn't.
pub fn braced_size(text: [u8], stops_at_bracket: Bool) -> Size? {
  if not text.starts_with("\{") { return none }

  found = if stops_at_bracket { text.find_in(brace_ends) } else { text.find('}') }
  if found is some(end) and text[end] == '}' { end + 1 } else { none }
}

// Returns the key that the text begins with, and its size as it's written.
pub fn leading(text: Str) -> (Str, Size) {
  if braced_size(text, stops_at_bracket: false) is some(size) { return (text[1..size - 1], size) }

  var end = text.find_in(key_ends) else text.size
  while end > 0 and trailing_marks.has(text[end - 1]) { end -= 1 }
  (text[..end], end)
}

// Returns where the first @key is in a phrase's shape. The @ of an e-mail address doesn't begin
// one.
pub fn find(shape: Str) -> Size? {
  for at, byte in shape.bytes {
    if byte != '@' or leading(shape[at + 1..]).0.is_empty() { continue }
    if at == 0 or shape[at - 1] is ' ' | ';' | ',' | '-' { return at }
  }

  none
}

// Returns what may be a key, if there's an @ here that isn't part of an e-mail address.
pub fn loose_at(text: Str, at: Size) -> Text? {
  if text[at] != '@' { return none }
  if at > 0 and (text[at - 1].is_letter() or text[at - 1].is_digit()) { return none }
  leading(text[at + 1..]).0
}
