// Finds the citations and the author's own notes in a Markdown manuscript.
import scan
import ./blocks { Blocks, Inline, Span }
import ./brackets
import ./citation { Citation, Locator, Mention }
import ./keys
import ./margin
import ./narrative
import ./verbatim

// Within a line, these mean nothing to the reader.
const ordinary = ascii_set_where(byte => byte.is_letter() or byte == ' ')

// Where a style puts a citation that the author wrote in the running text.
pub type Placement = notes | in_text

pub type Part =
  | text(Text)
  | code(Text)  // indented lines, without the last one's line break
  | boundary  // before a [@key] or a note that begins a table's row, or the line below a comment
  | citation(at: Size, inside: ProofOnly<List<u8>>)  // its position in `citations`, and its source
  | narrative(at: Size, possessive: Text, written: ProofOnly<List<u8>>)
  | note(number: Int, parts: List<Part>, quote_depth: Size)  // how many quotes its lines are in

// An @key that's left as it was written, where the author may have forgotten the brackets or a
// semicolon. `key` includes any ending, such as the 's of @berg's. If it's written as a narrative
// citation, `unknown` is the key of that, which isn't in the references.
pub data LooseKey { key: Text, line: Int, unknown: Text? = none }

pub data Manuscript {
  parts: List<Part>,
  citations: List<Citation>,  // in reading order
  loose_keys: List<LooseKey>,
}

pub data Mistake { line: Int, message: Text }

// The links in a stretch of the source that ends at `end`. They're in order, and don't overlap.
type Links { spans: List<Span> = [], end: Size = 0 }

type Reader {
  source: Str,
  placement: Placement,
  narrative_keys: Set<Text>?,
  lines: scan.LineIndex,
  blocks: Blocks,
  at: Size = 0,
  links: Links = Links {},
  note_count: Int = 0,
  citations: List<Citation> = [],
  loose_keys: List<LooseKey> = [],
}

// `narrative_keys` has the keys of the references, or is none if the style has no `narrative`.
pub fn parse(source: Str, placement: Placement, narrative_keys: Set<Text>? = none) -> Manuscript {
  // Every byte that the author wrote is in just one part, and the parts are in order.
  claim if succeeds { as_written(result.parts) == source.bytes }

  var reader = Reader {
    source,
    placement,
    narrative_keys,
    lines: scan.LineIndex.new(source),
    blocks: Blocks(source),
  }

  parts = reader.read_parts(note: none)
  Manuscript { parts, citations: reader.citations, loose_keys: reader.loose_keys }
}

spec fn as_written(parts: [Part]) -> [u8] { parts.flat_map(part => source_of(part)) }

spec fn source_of(part: Part) -> [u8] {
  match part {
    :text(text) | :code(text) => text.bytes
    :boundary => []
    :citation(_, inside) => ['['] + inside + [']']
    :narrative(_, _, written) => written
    :note(_, inner, _) => ['^', '['] + as_written(inner) + [']']
  }
}

// Reads to the end of the manuscript, or else past the bracket that closes the note.
fn Reader.read_parts(edit self, note: Int?) -> List<Part> {
  proved require @at <= @source.size
  claim @source == old @source
  claim if succeeds and note is none { as_written(result) == @source.bytes[old @at..] }
  claim if succeeds and note is not none {
    old @at < @at <= @source.size and as_written(result) + [']'] == @source.bytes[old @at..@at]
  }

  first = @at
  var parts = List<Part>(), text_start = @at, open_brackets = 0
  var citation_spans = List<Span>()  // A comment in one of a note's citations may have blank lines.
  while @at < @source.size {
    invariant @source == old @source and first <= text_start <= @at <= @source.size
    invariant as_written(parts) == @source.bytes[first..text_start]

    start = @at
    if @read_part(note) is some(part) {
      if text_start < start { parts.push(:text(@source[text_start..start])) }
      if part is not :narrative(_, _, _) and @blocks.begins_block(start) { parts.push(:boundary) }
      parts.push(part)
      if note is not none { citation_spans.push(Span { start, end: @at }) }
      text_start = @at
      continue
    }

    match @source[start] {
      '[' => {
        open_brackets += 1
        if @has_narrative() and start >= @links.end { @links = find_links(@source, start) }
      }
      ']' if open_brackets > 0 => open_brackets -= 1
      ']' if note is not none => {
        if not @blocks.holds(:note, first, start, skipped: citation_spans) { break }

        if text_start < start { parts.push(:text(@source[text_start..start])) }
        @at += 1
        return parts
      }
      '@' => @record_loose_key(start, unknown: @narrative_key(note).map(((key, _)) => key))
      else => {}
    }

    size =
      verbatim.opaque_size(@source, start) else fail @mistake(start, "this code fence isn't closed")
    @at += size
    if @source[@at - 1] != '\n' { @at = @source.bytes.skip(@at, ordinary) }
  }

  if note is not none {
    fail @mistake(first, "this note isn't closed in its paragraph")
  }

  if text_start < @source.size { parts.push(:text(@source[text_start..])) }

  parts
}

fn Reader.record_loose_key(edit self, at: Size, unknown: Text? = none) {
  if keys.loose_at(@source, at) is some(key) {
    @loose_keys.push(LooseKey { key, line: @lines.line_at(at), unknown })
  }
}

// Reads a citation, a note or indented code, if one comes next.
fn Reader.read_part(edit self, note: Int?) -> Part? {
  claim @source == old @source
  claim if succeeds { was_read(result, @source, old @at, @at) }

  if @at == 0 or @source[@at - 1] == '\n' {
    if note is none and @read_code() is some(code) { return code }
    @blocks.begin_line(@at, is_in_note: note is not none)
  }

  rest = @source.bytes[@at..]
  if rest.starts_with("^[") {
    if note is not none { fail @mistake(@at, "a note can't have a note of its own") }
    start = @at
    number = @add_note()
    @at += 2
    parts = @read_parts(number)

    // A note on one line has no marks of a quote in it.
    first_line = if @source[start..@at].has('\n') {
      margin.line_before(@source, start)
    } else {
      "".bytes
    }

    return :note(number, parts, margin.quote_depth(margin.whole(first_line)))
  }

  // Such a note's text stands apart from its marker, so its citations would be read out of order.
  if rest.starts_with("[^") {
    fail @mistake(@at, "write this note where it belongs, as ^[its text]")
  }

  if rest.starts_with("@") { return @read_narrative(note) }
  if rest.starts_with("[") { @read_citation(note) } else { none }
}

spec fn was_read(found: Part?, source: [u8], from: Int, to: Int) -> Bool {
  part = found else return to == from
  from < to <= source.size and source_of(part) == source[from..to]
}

// Reads indented code, if this line begins any. Its keys are recorded, since an author may have
// indented a paragraph without meaning it as code.
fn Reader.read_code(edit self) -> Part? {
  claim @source == old @source
  claim was_read(result, @source, old @at, @at)

  size = @blocks.indented_code_size(@at)
  if size == 0 { return none }

  start = @at
  @at += size
  for at in start..@at { @record_loose_key(at) }
  :code(@source[start..@at])
}

fn Reader.read_citation(edit self, note: Int?) -> Part? {
  proved require @source.get(@at) is some('[')
  claim @source == old @source
  claim if succeeds { was_read(result, @source, old @at, @at) }

  // Brackets are only taken out of the text to become the citation that they spell.
  claim if succeeds and result is some(part) {
    part is :citation(at, _)
      and at < @citations.size
      and citation.parse(@source[old @at + 1..@at - 1], @has_narrative()) == @citations[at].mentions
  }

  found = brackets.find(@source, @at, @blocks, :citation, from: @at) else return @unclosed_bracket()
  if found.has_address { return none }

  parsed = citation.parse(found.inside, @has_narrative()) catch e { fail @mistake(@at, e.message) }
  @record_citation(try parsed, note)
  @at = found.end
  :citation(@citations.size - 1, proof_only(found.inside.bytes))
}

// A bracket that isn't closed in its paragraph or row is text, unless it plainly opens a citation.
fn Reader.unclosed_bracket(self) -> Part? {
  var rest = @source[@at + 1..]
  while verbatim.comment_size(rest) is some(size) { rest = rest[size..] }
  if rest.starts_with("@") or (@has_narrative() and rest.starts_with("-@")) {
    fail @mistake(@at, "this citation isn't closed, or has a bracket in it")
  }

  none
}

fn Reader.read_narrative(edit self, note: Int?) -> Part? {
  proved require @at < @source.size
  claim @source == old @source
  claim was_read(result, @source, old @at, @at)

  (key, key_end) = try @narrative_key(note)
  if not (@narrative_keys is some(known) and known.has(key)) { return none }

  start = @at
  possessive = narrative.leading_possessive(@source[key_end..])
  name_end = key_end + possessive.size
  (locator, end) = narrative.locator_after(@source, name_end, @blocks) else (Locator {}, name_end)

  @record_citation([Mention { key, locator, naming: :narrative }], note)
  @at = end
  :narrative(@citations.size - 1, possessive, proof_only(@source.bytes[start..@at]))
}

// Returns the key after the @ that comes next, and its end, if that may be a narrative citation.
fn Reader.narrative_key(self, note: Int?) -> (Text, Size)? {
  if not @has_narrative() or @links.cover(@at) { return none }

  begins_note = note is not none and @source[..@at].ends_with("^[")
  if not (begins_note or narrative.may_follow(@source[..@at])) { return none }

  narrative.key_at(@source, @at, @blocks)
}

// Records the citation that comes next.
fn Reader.record_citation(edit self, take mentions: List<Mention>, note: Int?) {
  line = @lines.line_at(@at)
  @loose_keys.append(citation.loose_keys(mentions).map(key => LooseKey { key, line }))

  makes_note = note is none and @placement == :notes
  number: Int? = if makes_note { @add_note() } else { note }
  @citations.push(Citation { mentions, line, note: number, makes_note })
}

// Returns the number of the note that comes next.
fn Reader.add_note(edit self) -> Int {
  @note_count += 1
  @note_count
}

fn Reader.has_narrative(self) -> Bool { @narrative_keys is not none }

fn Reader.mistake(self, at: Size, message: Str) -> Mistake {
  Mistake { line: @lines.line_at(at), message }
}

// Finds each […](…) from the bracket at `from` on, until all is closed or the paragraph ends. It's
// one pass, since searching from each bracket would be slow where many aren't closed.
fn find_links(source: [u8], from: Size) -> Links {
  // For each mark that's open, these have where its link would start, if it can be part of one.
  var brackets: List<Size?> = [from], parentheses = List<Size?>()
  var spans = List<Span>(), at = from + 1
  while at < source.size and not (brackets.is_empty() and parentheses.is_empty()) {
    match source[at..] {
      ['\n', ..] if Inline.link.stops_at(margin.line_from(source, at + 1)) => break
      ['[', ..] => brackets.push(if source[at - 1] == '^' { none } else { at })
      [']', '(', ..] => {
        parentheses.push(brackets.pop() else none)
        at += 1
      }
      [']', ..] => _ = brackets.pop()
      ['(', ..] => parentheses.push(none)
      [')', ..] => if parentheses.pop() is some(some(start)) {
        spans.truncate(spans.partition_point(earlier => earlier.start < start))
        spans.push(Span { start, end: at + 1 })
      }
      else => {}
    }

    size = verbatim.opaque_size(source, at) else break
    at += size
  }

  Links { spans, end: at }
}

fn Links.cover(self, at: Size) -> Bool {
  @spans.get(@spans.partition_point(span => span.end <= at)) is some(next) and next.start <= at
}
