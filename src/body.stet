// The running text of a manuscript, as the markers of its notes are set into it.
import ./blocks
import ./manuscript { Part }
import ./margin

const marks_before_marker = ascii_set(".,;:!?")
const block_marks = ascii_set(" \t-*+>#.)0123456789")

// `markers` wait until the punctuation after their citations has been written. No marker closes up
// to what's before `fixed_end` in `written`, which ends in indented code or in another block.
pub type Body { written: Text, markers: Text, fixed_end: Size = 0 }
  claim every byte in @markers.bytes { is_in_marker(byte) }

pub spec fn Body.so_far(self) -> [u8] { @written.bytes + @markers.bytes }

// Spaces aside, whether two texts have the same words and markers in order, and the same words and
// punctuation in order. The second takes any digit, hyphen or bracket for part of a marker. A
// quote's `>` may count as space, so each method below says which of those it keeps.
pub spec fn read_the_same(a: [u8], b: [u8]) -> Bool {
  without_punctuation(a) == without_punctuation(b) and without_markers(a) == without_markers(b)
}

spec fn without_punctuation(text: [u8]) -> [u8] {
  text.filter(byte => not may_be_space(byte) and byte is not '.' | ',' | ';' | ':' | '!' | '?')
}

spec fn without_markers(text: [u8]) -> [u8] {
  text.filter(byte => not may_be_space(byte) and not is_in_marker(byte))
}

spec fn may_be_space(byte: u8) -> Bool { byte.is_space() or byte == '>' }

// Whether the text has only spaces, and the marks of quotes at the start of a line.
spec fn is_all_space(text: [u8]) -> Bool {
  every at, byte in text { byte.is_space() or (byte == '>' and text[..at].has('\n')) }
}

spec fn count_angles(text: [u8]) -> Int { text.count(byte => byte == '>') }

spec fn is_in_marker(byte: u8) -> Bool { byte is '[' | '^' | ']' | '-' | '0'..='9' }

pub fn marker(number: Int) -> Text { "[^{number}]" }

pub fn Body.new() -> Body {
  claim result.so_far().is_empty()

  Body { written: "", markers: "" }
}

pub fn Body.into_text(take self) -> Text {
  claim result.bytes == (old self).so_far()

  @written + @markers
}

pub fn Body.add_text(edit self, text: Str) {
  claim read_the_same(@so_far(), (old self).so_far() + text.bytes)
  claim count_angles(@written) == count_angles(old @written) + count_angles(text)
  claim if (old @markers).is_empty() { @so_far() == (old self).so_far() + text.bytes }

  // Before this colon the marker would define its note, and just after it would make a link.
  if text.starts_with(":(") and @is_marker_first_in_line() {
    proof a_space_between_does_not_count(@so_far() + text.bytes[..1], text.bytes[1..])
    @add_around_markers(text[..1], " " + text[1..])
  } else {
    marks_end = leading_marks_size(text)
    @add_around_markers(text[..marks_end], text[marks_end..])
  }
}

fn Body.add_around_markers(edit self, marks: Str, after: Str) {
  proved require without_punctuation(marks).is_empty()
  claim read_the_same(@so_far(), (old self).so_far() + (marks.bytes + after.bytes))
  claim count_angles(@written)
    == count_angles(old @written) + count_angles(marks) + count_angles(after)
  claim if (old @markers).is_empty() {
    @so_far() == (old self).so_far() + (marks.bytes + after.bytes)
  }

  proof can_trade_places(@written, marks, @markers, after)
  @written.add(marks + replace(edit @markers, "") + after)
}

// Whether one marker is waiting, with nothing before it in its line but the marks of quotes and
// lists. Markdown would take it for its note's definition if a colon came next.
fn Body.is_marker_first_in_line(self) -> Bool {
  claim if result { not @markers.is_empty() }

  if @markers.count("[") != 1 { return false }

  last = @written.bytes.find_last_where(byte => not block_marks.has(byte))
  if last is some(at) and @written[at] != '\n' { return false }

  line = @written.bytes[margin.line_start(@written)..]
  margin.whole(line) == line
}

proof fn can_trade_places(before: [u8], marks: [u8], markers: [u8], after: [u8]) {
  require without_punctuation(marks).is_empty(), without_markers(markers).is_empty()
  claim read_the_same(before + (marks + markers + after), before + markers + (marks + after))
}

pub fn Body.add_code(edit self, code: Str) {
  claim @so_far() == (old self).so_far() + code.bytes

  @written.add(replace(edit @markers, "") + code)
  @end_block()
}

pub fn Body.end_block(edit self) {
  claim @so_far() == (old self).so_far()

  @fixed_end = @written.size
}

// Adds the text before a citation. If that's only a space after another one, their markers meet.
pub fn Body.add_text_before_citation(edit self, text: Str) {
  claim read_the_same(@so_far(), (old self).so_far() + text.bytes)
  claim is_all_space(text)
    or count_angles(@written) == count_angles(old @written) + count_angles(text)

  if not @markers.is_empty() and closes_up(@written, text) { return }

  @add_text(text)
}

// Adds a space first, if the text would make a link of the bracket or marker before it.
pub fn Body.add_text_without_link(edit self, text: Str) {
  claim read_the_same(@so_far(), (old self).so_far() + text.bytes)
  claim count_angles(@written) == count_angles(old @written) + count_angles(text)

  if would_link(@written, text) or would_link(@markers, text) {
    proof a_space_between_does_not_count(@so_far(), text.bytes)
    @add_text(" " + text)
  } else {
    @add_text(text)
  }
}

proof fn a_space_between_does_not_count(before: [u8], after: [u8]) {
  claim read_the_same(before + ([' '] + after), before + after)
}

// Whether Markdown would read the two as a link if they met, as in "[sic](Berg)".
pub fn would_link(before: Str, after: Str) -> Bool {
  before.ends_with("]") and after.starts_with("(")
}

proof fn spaces_do_not_count(text: [u8], spaces: [u8]) {
  require is_all_space(spaces)
  claim read_the_same(text, text + spaces)
}

// A citation's marker closes up to the word before it.
pub fn Body.add_citation_marker(edit self, number: Int) {
  claim read_the_same(@so_far(), (old self).so_far() + marker(number).bytes)
  claim (old @written).starts_with(@written) and is_all_space((old @written).bytes[@written.size..])

  kept = space_start(@written)
  is_fixed = @fixed_end > 0 and kept <= @fixed_end
  if not is_fixed
      and closes_up(@written[..kept], @written[kept..])
      and not needs_its_space(@written[..kept]) {
    proof spaces_do_not_count(@written.bytes[..kept], @written.bytes[kept..])
    @written.truncate(kept)
  }

  prove read_the_same(@written, old @written)
  @markers.add(marker(number))
}

// Adds a narrative citation's name, and the marker of its note.
pub fn Body.add_name(edit self, name: Str, number: Int) {
  claim read_the_same(@so_far(), (old self).so_far() + (name.bytes + marker(number).bytes))

  @add_text(name)
  @add_citation_marker(number)
}

// The marker of the author's own note stays where it is. But at the start of a line it waits, or a
// colon after it would make it a note's definition. After the marks of a quote or a list, it waits
// only if there is a colon.
pub fn Body.add_note_marker(edit self, number: Int, is_before_colon: Bool) {
  claim @so_far() == (old self).so_far() + marker(number).bytes

  @markers.add(marker(number))
  waits = ends_in_indent(@written) or (is_before_colon and @is_marker_first_in_line())
  if not waits { @written.add(replace(edit @markers, "")) }
}

// Returns the size of the punctuation that a marker moves after. It stops one short where it would
// split an image's "![", or meet a parenthesis and be read as a link.
fn leading_marks_size(text: Str) -> Size {
  end = text.skip(0, marks_before_marker)
  if end > 0 and text.bytes[end - 1..] is ['!', '[', ..] | [_, '(', ..] { end - 1 } else { end }
}

// Whether the last line has nothing but spaces, and so no mark of a quote or a list either.
fn ends_in_indent(body: [u8]) -> Bool {
  last = body.find_last_where(byte => byte is not ' ' | '\t') else return true
  body[last] == '\n'
}

// Returns where the space at the end of the text begins. If the last line has nothing but the marks
// of quotes, they count as space.
fn space_start(text: Str) -> Size {
  claim result <= text.size and is_all_space(text.bytes[result..])

  last = text.bytes.find_last_where(byte => byte is not ' ' | '\t' | '>')
  end = if last is some(at) and text[at] == '\n' { at } else { text.size }
  text[..end].trim_end().size
}

// Whether the text is only space, with at most one line break.
fn is_gap(text: Str) -> Bool { space_start(text) == 0 and text.count("\n") <= 1 }

// Returns the text whose punctuation goes before a marker that these parts follow, once the markers
// of any more citations have gathered. A name needs this before it's written, and `closes_up` goes
// by what has been written, so here every gap is taken to close, even one that leaves its block.
pub fn text_before_markers(parts: [Part]) -> Str? {
  for at in 0..parts.size {
    match parts[at..] {
      [:citation(_, _), ..] => {}
      [:text(text), :citation(_, _), ..] if is_gap(text) => {}
      [:text(text), ..] if leading_marks_size(text) > 0 => return text
      else => return none
    }
  }

  none
}

// Whether a marker closes up to `before` over `gap`, which may have a line break in it if that's
// within a paragraph.
fn closes_up(before: Str, gap: Str) -> Bool {
  if not is_gap(gap) { return false }

  (_, some(lead)) = gap.cut('\n') else return true
  blocks.goes_on_with_paragraph(before, lead)
}

// Whether the text ends in a backslash, or in the marks that open a list item, heading or quote.
fn needs_its_space(text: [u8]) -> Bool {
  last = text.last() else return false
  if last == '\\' { return true }

  before_marks =
    text.find_last_where(byte => not block_marks.has(byte)) else return not last.is_digit()
  text[before_marks] == '\n' and not last.is_digit()
}
