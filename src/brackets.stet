// A pair of square brackets in the manuscript, which may be a citation, a locator or a link.
import ./blocks { Blocks, Inline, Span }
import ./phrase

// `end` is just past the closing bracket. `has_address` says that a parenthesis comes next, and
// makes them a link.
pub data Brackets { inside: Str, end: Size, has_address: Bool }

// Returns the brackets that open at `at`, if any others inside them are escaped, or are in code or
// comments. One block has to hold them, along with what's before them since `from`.
pub fn find(source: Str, at: Size, blocks: Blocks, kind: Inline, from: Size) -> Brackets? {
  claim if result is some(found) {
    source.bytes[at..].starts_with(['['] + found.inside.bytes + [']'])
      and found.end == at + found.inside.size + 2
  }

  if not source[at..].starts_with("[") { return none }

  var close = at + 1, comments = List<Span>()
  while close < source.size and source[close] is not '[' | ']' {
    (token, size) = phrase.token_at(source, close)
    if token == :fence { return none }
    if token == :comment { comments.push(Span { start: close, end: close + size }) }
    close += size
  }

  after = try source[close..].strip_prefix("]")
  if not blocks.holds(kind, from, close, skipped: comments) { return none }
  Brackets { inside: source[at + 1..close], end: close + 1, has_address: after.starts_with("(") }
}
