// Sets finished citations and the bibliography into the manuscript, as Markdown.
import ./body { Body }
import ./manuscript { Manuscript, Part, Placement }
import ./margin
import ./markdown
import ./punctuation
import ./rich_text { Piece }

// How citations and the bibliography are set into the manuscript.
pub data Layout {
  placement: Placement,
  before: Text,
  between: Text,
  collapse: Text?,  // what goes between the works of a run, if the style has runs
  after: Text,
  moves_into_quotes: Bool,
  heading: Text,
}

// What the style printed for one of the manuscript's citations. Only a narrative one has a `name`.
pub data Rendered { name: List<Piece> = [], pieces: List<Piece> }

pub fn assemble(
  layout: Layout,
  document: Manuscript,
  citations: [Rendered],
  bibliography: [List<Piece>],
) -> Text {
  require citations.size == document.citations.size

  // The author's text comes first, and the entries come last, each once and in the order given.
  claim result.starts_with(layout.running_text(document, citations).trim_end())
  claim if not bibliography.is_empty() {
    result.bytes.ends_with(layout.list(bibliography).bytes + ['\n'])
  }

  text = layout.running_text(document, citations)
  var back_matter = ""
  for part in document.parts {
    if layout.note_for(part, document, citations) is some(note) { back_matter.add("\n\n{note}") }
  }

  if bibliography.is_empty() and back_matter.is_empty() { return text }
  if not (bibliography.is_empty() or layout.heading.is_empty()) {
    back_matter.add("\n\n{layout.heading}")
  }

  "{text.trim_end()}{spaces_of_last_code(document.parts)}{back_matter}{layout.list(bibliography)}\n"
}

// If the manuscript ends in code, the spaces at the end of that are part of it.
fn spaces_of_last_code(parts: [Part]) -> Text {
  some(:code(code)) = parts.last_where(part => not is_gap(part, 0)) else return ""
  code[code.trim_end().size..]
}

fn Layout.running_text(self, document: Manuscript, citations: [Rendered]) -> Text {
  // Nothing but a space is lost, and nothing is added but a marker or a citation in its place.
  claim body.read_the_same(
    result,
    range_list(0, document.parts.size).flat_map(at => @in_place(at, document, citations).bytes),
  )

  var running = Body.new()
  for position, part in document.parts {
    invariant body.read_the_same(
      running.so_far(),
      range_list(0, position).flat_map(at => @in_place(at, document, citations).bytes),
    )

    text = @in_place(position, document, citations)
    next = document.parts.get(position + 1)
    follows_name = document.parts.get(position - 1) is some(:narrative(_, _, _))

    // This step spares the prover a long search.
    spec before = running.so_far()
    prove body.read_the_same(
      before + text.bytes,
      range_list(0, position + 1).flat_map(at => @in_place(at, document, citations).bytes),
    )

    match part {
      :note(number, _, _) => running.add_note_marker(
        number,
        is_before_colon: next is some(:text(after)) and after.starts_with(":"),
      )
      :citation(at, _) if document.citations[at].note is some(number) =>
        running.add_citation_marker(number)
      :citation(_, _) => running.add_text_without_link(text)
      :narrative(at, _, _) if document.citations[at].note is some(number) =>
        running.add_name(@in_running_sentence(document, position, citations), number)
      :narrative(_, _, _) => running.add_text(text)
      :text(_) if @placement == :notes and follows_name and text.starts_with("(") =>
        running.add_text_without_link(text)
      :text(_) if @placement == :notes and next is some(:citation(_, _)) =>
        running.add_text_before_citation(text)
      :text(_) => running.add_text(text)
      :code(_) => running.add_code(text)
      :boundary => running.end_block()
    }

    prove body.read_the_same(running.so_far(), before + text.bytes)
  }

  running.into_text()
}

// Returns what stands for a part in the running text.
fn Layout.in_place(self, position: Int, document: Manuscript, citations: [Rendered]) -> Text {
  claim if document.parts[position] is :text(text) | :code(text) { result == text }

  match document.parts[position] {
    :text(text) | :code(text) => text
    :boundary => ""
    :note(number, _, _) => body.marker(number)
    :citation(at, _) => match document.citations[at].note {
      some(number) => body.marker(number)
      none => @finish(@wrap(citations[at].pieces))
    }
    :narrative(at, _, _) => {
      words = @in_running_sentence(document, position, citations)
      if document.citations[at].note is some(number) { words + body.marker(number) } else { words }
    }
  }
}

fn Layout.in_running_sentence(
  self,
  document: Manuscript,
  position: Size,
  citations: [Rendered],
) -> Text {
  @finish(@in_sentence(document.parts, position, citations, is_in_note: false))
}

// Returns what a narrative citation puts in the author's sentence, apart from any marker.
fn Layout.in_sentence(
  self,
  parts: [Part],
  position: Size,
  citations: [Rendered],
  is_in_note: Bool,
) -> List<Piece> {
  :narrative(at, possessive, _) = parts[position] else panic("this part isn't a narrative citation")
  has_marker = @placement == :notes and not is_in_note
  remainder: [Piece] = if has_marker { [] } else { citations[at].pieces }

  var name = punctuation.tidy(citations[at].name, @moves_into_quotes)
  if not possessive.is_empty() { name.push(Piece { text: possessive, origin: :manuscript }) }
  if rich_text.shows_nothing(remainder) and is_period_next(parts[position + 1..], has_marker) {
    punctuation.drop_last_period(edit name)
  }

  words = @with_remainder(name, remainder)
  if not ends_in_margin(parts[..position]) { return words }

  unescaped = @finish(words)
  escaped = markdown.as_paragraph(unescaped)
  if escaped == unescaped { words } else { [Piece { text: escaped, origin: :manuscript }] }
}

// Whether the last line of these parts has nothing but the marks of quotes and lists.
fn ends_in_margin(parts: [Part]) -> Bool {
  some(:text(text)) = parts.last() else return parts.is_empty()
  start = margin.line_start(text)
  line = text.bytes[start..]
  (start > 0 or parts.size == 1) and margin.whole(line) == line
}

// Whether the author's period is the first thing to be printed of these parts.
fn is_period_next(parts: [Part], is_after_marker: Bool) -> Bool {
  next = if is_after_marker { body.text_before_markers(parts) } else { first_text(parts) }
  next is some(text) and punctuation.leading_mark(text) is some(".")
}

fn first_text(parts: [Part]) -> Str? {
  if parts is [:text(text), ..] { text } else { none }
}

pub fn Layout.with_remainder(self, take name: List<Piece>, remainder: [Piece]) -> List<Piece> {
  if rich_text.shows_nothing(remainder) { return name }

  (before, after): (Str, Str) = if @placement == :notes { ("(", ")") } else { (@before, @after) }
  name.push(Piece { text: " {before}", origin: :style })
  name.extend(remainder)
  name.push(Piece { text: after, origin: :style })
  name
}

fn Layout.note_for(self, part: Part, document: Manuscript, citations: [Rendered]) -> Text? {
  (number, text) = match part {
    :text(_) | :code(_) | :boundary => return none
    :note(number, parts, quote_depth) => (number, @authors_note(parts, quote_depth, citations))
    :citation(at, _) | :narrative(at, _, _) =>
      (try document.citations[at].note, @paragraph(as_sentence(@wrap(citations[at].pieces))))
  }

  "{body.marker(number)}: {text}"
}

// Returns a paragraph for each entry, with a blank line before it.
pub fn Layout.list(self, bibliography: [List<Piece>]) -> Text {
  claim result.bytes == bibliography.flat_map(entry => ['\n', '\n'] + @paragraph(entry).bytes)

  var text = ""
  for entry in bibliography { text.add("\n\n{@paragraph(entry)}") }
  text
}

fn Layout.paragraph(self, pieces: [Piece]) -> Text { markdown.as_paragraph(@finish(pieces).trim()) }

fn Layout.authors_note(self, parts: [Part], quote_depth: Size, citations: [Rendered]) -> Text {
  // The note is trimmed first, since a citation that opens or ends it is printed as a sentence.
  start = if parts.first() is some(first) and is_gap(first, quote_depth) { 1 } else { 0 }
  end = if parts[start..].last() is some(last) and is_gap(last, quote_depth) {
    parts.size - 1
  } else {
    parts.size
  }

  trimmed = parts[start..end]

  var pieces = List<Piece>()
  for at, part in trimmed {
    match part {
      // The first mark is offered to `tidy`, so that "see ibid." doesn't get a second period.
      :text(text) => {
        mark = if at > 0 { punctuation.leading_mark(text) else "" } else { "" }
        pieces.push(Piece { text: mark, origin: :style })
        pieces.push(Piece { text: text[mark.size..], origin: :manuscript })
      }
      // In a style with notes, the author's own sentence takes the place of the wrapping.
      :citation(index, _) => match @placement {
        :in_text => {
          if pieces.last() is some(last) and body.would_link(last.text, @before) {
            pieces.push(Piece { text: " ", origin: :style })
          }

          pieces.append(@wrap(citations[index].pieces))
        }
        :notes => pieces.append(
          if at == 0 { as_sentence(citations[index].pieces) } else { citations[index].pieces }
        )
      }
      :narrative(_, _, _) => {
        words = @in_sentence(trimmed, at, citations, is_in_note: true)
        pieces.append(if at == 0 { as_sentence(words) } else { words })
      }
      :note(_, _, _) | :code(_) | :boundary => panic("a note has only text and citations")
    }
  }

  if @placement == :notes and trimmed.last() is some(:citation(_, _)) {
    pieces.push(Piece { text: @after, origin: :style })
  }

  margin.unquote(@finish(pieces), quote_depth).trim().replace("\n", "\n    ")
}

fn is_gap(part: Part, quote_depth: Size) -> Bool {
  part is :text(text) and margin.unquote(text, quote_depth).is_blank()
}

fn Layout.wrap(self, pieces: [Piece]) -> List<Piece> {
  var wrapped: List<Piece> = [Piece { text: @before, origin: :style }]
  wrapped.extend(pieces)
  wrapped.push(Piece { text: @after, origin: :style })
  wrapped
}

// A field keeps its own case, since it may be a name such as bell hooks.
fn as_sentence(take pieces: List<Piece>) -> List<Piece> {
  if edit pieces.first_where(piece => punctuation.begins_sentence(piece.text)) is some(first)
      and first.origin != :field {
    first.text = punctuation.capitalize(first.text)
  }

  pieces
}

pub fn Layout.finish(self, pieces: [Piece]) -> Text {
  markdown.write(punctuation.tidy(pieces, @moves_into_quotes))
}
