// Escapes, comments and code, in which nothing is a citation.
import ./blocks
import ./margin

pub type Token = text | comment | code | fence

// Returns the size of the escape, comment or code that begins at `at`, or 1 for any other byte.
// Nothing inside one of those is a citation. Returns none for a fence that's never closed.
pub fn opaque_size(source: [u8], at: Size) -> Size? {
  claim if result is some(size) { at + size <= source.size }

  (token, size) = token_at(source, at)
  if token != :fence { return size }
  fenced_size(source[at..], source[at..at + size], margin.line_before(source, at))
}

// Returns what begins at `at`, and its size. A fence's is that of its opening marks.
pub fn token_at(source: [u8], at: Size) -> (Token, Size) {
  rest = source[at..]
  match rest[0] {
    '\\' => (:text, min(2, rest.size))
    '<' if comment_size(rest) is some(size) => (:comment, size)
    '`' | '~' => {
      marks = rest[..run_size(rest)]
      if is_fence(source, at, marks) { return (:fence, marks.size) }

      size = if rest[0] == '`' { code_span_size(source, at, marks) } else { marks.size }
      (if size > marks.size { :code } else { :text }, size)
    }
    else => (:text, 1)
  }
}

// Returns the size of the comment that the text begins with.
pub fn comment_size(text: [u8]) -> Size? {
  if text.starts_with("<!--") { (try text.find_bytes("-->")) + 3 } else { none }
}

// Counts the bytes at the start that are the same as the first.
fn run_size(text: [u8]) -> Size { text.find_where(byte => byte != text[0]) else text.size }

fn is_fence(source: [u8], at: Size, marks: [u8]) -> Bool {
  if marks.size < 3 { return false }

  before = margin.line_before(source, at)
  (info, _) = source[at + marks.size..].cut('\n')
  margin.whole(before) == before and not info.has('`')
}

// `opening` is the margin of the fence's first line. The fence has to be closed in the same quote,
// and in any list item that it opens, by a line that isn't indented so far as to be part of the
// code.
fn fenced_size(rest: [u8], marks: [u8], opening: [u8]) -> Size? {
  claim if result is some(size) { size <= rest.size }

  opens_item = margin.opens_item(opening)
  var end = (try rest.find('\n')) + 1
  while end < rest.size {
    (line, _) = rest[end..].cut('\n')
    lead = margin.quotes(line)
    if margin.quote_depth(lead) < margin.quote_depth(opening) { return none }
    if opens_item and not margin.is_blank(line) and margin.width(lead) < margin.width(opening) {
      return none
    }

    fence = line[lead.size..].trim()
    is_closer = fence.starts_with(marks)
      and run_size(fence) == fence.size
      and margin.quote_depth(lead) == margin.quote_depth(opening)
      and margin.width(lead) < margin.width(opening) + 4
    if is_closer { return end + line.size }
    end += line.size + 1
  }

  none
}

// Backticks that aren't matched within their block are ordinary text.
fn code_span_size(source: [u8], start: Size, marks: [u8]) -> Size {
  var at = start + marks.size
  while source[at..].find('`') is some(gap) {
    size = run_size(source[at + gap..])
    at += gap + size
    if size == marks.size {
      return if blocks.holds_code(source, start, at) { at - start } else { marks.size }
    }
  }

  marks.size
}
