// The running text of a manuscript, as the markers of its notes are set into it.

const marks_before_marker = ascii_set(".,;:!?")
const block_marks = ascii_set(" \t-*+>#.)0123456789")

// `markers` wait until the punctuation after their citations has been written. `code_end` is where
// the last indented code in `written` ends.
pub type Body { written: Text, markers: Text, code_end: Size = 0 }
  claim every byte in @markers.bytes { is_in_marker(byte) }

pub spec fn Body.so_far(self) -> [u8] { @written.bytes + @markers.bytes }

// Spaces aside, whether two texts have the same words and markers in order, and the same words and
// punctuation in order. The second takes any digit, hyphen or bracket for part of a marker.
pub spec fn read_the_same(a: [u8], b: [u8]) -> Bool {
  without_punctuation(a) == without_punctuation(b) and without_markers(a) == without_markers(b)
}

spec fn without_punctuation(text: [u8]) -> [u8] {
  text.filter(byte => not byte.is_space() and byte is not '.' | ',' | ';' | ':' | '!' | '?')
}

spec fn without_markers(text: [u8]) -> [u8] {
  text.filter(byte => not byte.is_space() and not is_in_marker(byte))
}

spec fn is_in_marker(byte: u8) -> Bool { byte is '[' | '^' | ']' | '-' | '0'..='9' }

pub fn marker(number: Int) -> Text { "[^{number}]" }

pub fn Body.new() -> Body {
  claim result.so_far().is_empty()

  Body { written: "", markers: "" }
}

pub fn Body.into_text(take self) -> Text {
  claim result.bytes == (old self).so_far()

  @written + @markers
}

pub fn Body.add_text(edit self, text: Str) {
  claim read_the_same(@so_far(), (old self).so_far() + text.bytes)
  claim if (old @markers).is_empty() { @so_far() == (old self).so_far() + text.bytes }

  marks_end = leading_marks_size(text)
  proof can_trade_places(@written, text.bytes[..marks_end], @markers, text.bytes[marks_end..])
  @written.add(text[..marks_end] + replace(edit @markers, "") + text[marks_end..])
}

proof fn can_trade_places(before: [u8], marks: [u8], markers: [u8], after: [u8]) {
  require without_punctuation(marks).is_empty(), without_markers(markers).is_empty()
  claim read_the_same(before + (marks + markers + after), before + markers + (marks + after))
}

pub fn Body.add_code(edit self, code: Str) {
  claim @so_far() == (old self).so_far() + code.bytes

  @written.add(replace(edit @markers, "") + code)
  @code_end = @written.size
}

// Adds the text before a citation. If that's only a space after another one, their markers meet.
pub fn Body.add_text_before_citation(edit self, text: Str) {
  claim read_the_same(@so_far(), (old self).so_far() + text.bytes)

  is_gap = not @markers.is_empty() and text.bytes.all(byte => byte.is_space())
  if is_gap and can_close(@written, text) { return }

  @add_text(text)
}

// Adds a citation that's printed in the text.
pub fn Body.add_citation_text(edit self, text: Str) {
  claim read_the_same(@so_far(), (old self).so_far() + text.bytes)

  if would_link(@written, text) or would_link(@markers, text) {
    @add_text(" " + text)
  } else {
    @add_text(text)
  }
}

// Whether Markdown would read the two as a link if they met, as in "[sic](Berg)".
pub fn would_link(before: Str, after: Str) -> Bool {
  before.ends_with("]") and after.starts_with("(")
}

proof fn spaces_do_not_count(text: [u8], spaces: [u8]) {
  require every byte in spaces { byte.is_space() }
  claim read_the_same(text, text + spaces)
}

// A citation's marker closes up to the word before it.
pub fn Body.add_citation_marker(edit self, number: Int) {
  claim read_the_same(@so_far(), (old self).so_far() + marker(number).bytes)

  kept = @written.trim_end().size
  follows_code = @code_end > 0 and kept <= @code_end
  if not follows_code
      and can_close(@written[..kept], @written[kept..])
      and not needs_its_space(@written[..kept]) {
    proof spaces_do_not_count(@written.bytes[..kept], @written.bytes[kept..])
    @written.truncate(kept)
  }

  prove read_the_same(@written, old @written)
  @markers.add(marker(number))
}

// The marker of the author's own note stays where it is. But at the start of a line it waits, or a
// colon after it would make it a note's definition.
pub fn Body.add_note_marker(edit self, number: Int) {
  claim @so_far() == (old self).so_far() + marker(number).bytes

  @markers.add(marker(number))
  if not is_at_line_start(@written) { @written.add(replace(edit @markers, "")) }
}

// Returns the size of the punctuation that a marker moves after. It stops one short where it would
// split an image's "![", or meet a parenthesis and be read as a link.
fn leading_marks_size(text: Str) -> Size {
  end = text.skip(0, marks_before_marker)
  if end > 0 and text.bytes[end - 1..] is ['!', '[', ..] | [_, '(', ..] { end - 1 } else { end }
}

fn is_at_line_start(body: [u8]) -> Bool {
  last = body.find_last_where(byte => byte is not ' ' | '\t') else return true
  body[last] == '\n'
}

// The space may have a line break in it, if the line before is prose.
fn can_close(before: Str, space: Str) -> Bool {
  breaks = space.count("\n")
  breaks == 0 or (breaks == 1 and ends_in_prose(before))
}

// Whether the text ends in a backslash, or in the marks that open a list item, heading or quote.
fn needs_its_space(text: [u8]) -> Bool {
  last = text.last() else return false
  if last == '\\' { return true }

  before_marks =
    text.find_last_where(byte => not block_marks.has(byte)) else return not last.is_digit()
  text[before_marks] == '\n' and not last.is_digit()
}

fn ends_in_prose(text: Str) -> Bool {
  line_start = if text.find_last('\n') is some(at) { at + 1 } else { 0 }
  line = text[line_start..].trim()
  not ["#", "```", "~~~", "|", "---", "==="].any(start => line.starts_with(start))
}
