// Sets finished citations and the bibliography into the manuscript, as Markdown.
import ./manuscript { Manuscript, Part, Placement }
import ./prose { Piece }

// How citations and the bibliography are set into the manuscript.
pub data Layout {
  placement: Placement,
  before: Text,
  between: Text,
  after: Text,
  moves_into_quotes: Bool,
  heading: Text,
}

const marks_before_marker = ascii_set(".,;:!?")
const block_marks = ascii_set(" \t-*+>#.)0123456789")

// `citations` has what the style printed for each of the manuscript's citations.
pub fn assemble(
  layout: Layout,
  document: Manuscript,
  citations: [List<Piece>],
  bibliography: [List<Piece>],
) -> Text {
  require citations.size == document.citations.size

  var body = "", notes = List<Text>()
  var markers = ""  // These wait until the punctuation after their citations has been written.
  for position, part in document.parts {
    match part {
      :text(text) => {
        is_between_markers =
          not markers.is_empty() and document.parts.get(position + 1) is some(:citation(_, _))
        if is_between_markers and text.trim_end().is_empty() and can_close(body, text) { continue }

        marks_end = leading_marks_size(text)
        body.add(text[..marks_end] + replace(edit markers, "") + text[marks_end..])
      }
      :citation(at, _) => {
        pieces = layout.wrap(citations[at])
        if document.citations[at].note is some(number) {
          close_up(edit body)
          markers.add("[^{number}]")
          notes.push("[^{number}]: {layout.finish(as_sentence(pieces))}")
        } else {
          body.add(layout.finish(pieces))
        }
      }
      :note(number, parts) => {
        // At the start of a line it waits too, or a colon after it would make it a note's
        // definition.
        markers.add("[^{number}]")
        if not is_at_line_start(body) { body.add(replace(edit markers, "")) }
        notes.push("[^{number}]: {layout.authors_note(parts, citations)}")
      }
    }
  }

  body.add(markers)

  var paragraphs = notes
  if not (bibliography.is_empty() or layout.heading.is_empty()) { paragraphs.push(layout.heading) }
  for entry in bibliography {
    paragraphs.push(prose.as_paragraph(layout.finish(entry).trim()))
  }

  if paragraphs.is_empty() { body } else { "{body.trim_end()}\n\n{paragraphs.join("\n\n")}\n" }
}

// Returns the size of the punctuation that a marker moves after. An image's "!" isn't punctuation.
fn leading_marks_size(text: Str) -> Size {
  end = text.skip(0, marks_before_marker)
  if end > 0 and text.bytes[end - 1..].starts_with("![") { end - 1 } else { end }
}

fn is_at_line_start(body: [u8]) -> Bool {
  last = body.find_last_where(byte => byte is not ' ' | '\t') else return true
  body[last] == '\n'
}

// Removes the space before a note's marker.
fn close_up(edit body: Text) {
  kept = body.trim_end().size
  if can_close(body[..kept], body[kept..]) and not needs_its_space(body[..kept]) {
    body.truncate(kept)
  }
}

// The space may have a line break in it, if the line before is prose.
fn can_close(before: Str, space: Str) -> Bool {
  breaks = space.count("\n")
  breaks == 0 or (breaks == 1 and ends_in_prose(before))
}

// Whether the text ends in a backslash, or in the marks that open a list item, heading or quote.
fn needs_its_space(text: [u8]) -> Bool {
  last = text.last() else return false
  if last == '\\' { return true }

  before_marks =
    text.find_last_where(byte => not block_marks.has(byte)) else return not last.is_digit()
  text[before_marks] == '\n' and not last.is_digit()
}

fn ends_in_prose(text: Str) -> Bool {
  line_start = if text.find_last('\n') is some(at) { at + 1 } else { 0 }
  line = text[line_start..].trim()
  not ["#", "```", "~~~", "|", "---", "==="].any(start => line.starts_with(start))
}

fn Layout.authors_note(self, parts: [Part], citations: [List<Piece>]) -> Text {
  var pieces = List<Piece>()
  for at, part in parts {
    match part {
      // The first mark is offered to `tidy`, so that "see ibid." doesn't get a second period.
      :text(text) => {
        mark = if at > 0 { prose.leading_mark(text) else "" } else { "" }
        pieces.push(Piece { text: mark, origin: :style })
        pieces.push(Piece { text: text[mark.size..], origin: :manuscript })
      }
      // In a style with notes, the author's own sentence takes the place of the wrapping.
      :citation(index, _) => match @placement {
        :in_text => pieces.append(@wrap(citations[index]))
        :notes => pieces.append(
          if begins_note(parts[..at]) { as_sentence(citations[index]) } else { citations[index] }
        )
      }
      :note(_, _) => panic("the manuscript's reader refuses a note inside a note")
    }
  }

  if @placement == :notes and parts.last() is some(:citation(_, _)) {
    pieces.push(Piece { text: @after, origin: :style })
  }

  @finish(pieces).trim().replace("\n", "\n    ")
}

fn begins_note(before: [Part]) -> Bool {
  before.all(part => part is :text(text) and text.is_blank())
}

fn Layout.wrap(self, pieces: [Piece]) -> List<Piece> {
  var wrapped: List<Piece> = [Piece { text: @before, origin: :style }]
  wrapped.extend(pieces)
  wrapped.push(Piece { text: @after, origin: :style })
  wrapped
}

// A field keeps its own case, since it may be a name such as bell hooks.
fn as_sentence(take pieces: List<Piece>) -> List<Piece> {
  if edit pieces.first_where(piece => not piece.text.is_empty()) is some(first)
      and first.origin != :field {
    first.text = prose.capitalize(first.text)
  }

  pieces
}

fn Layout.finish(self, pieces: [Piece]) -> Text {
  prose.markdown(prose.tidy(pieces, @moves_into_quotes))
}
