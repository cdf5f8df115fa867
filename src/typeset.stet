// Runs a style over a manuscript's citations.
import ./citation { Citation, Mention }
import ./layout
import ./manuscript
import ./prose { Piece }
import ./style { Style }
import ./template { Context, Template }
import ./work { Work }

// Something to tell the editor about a line of the manuscript.
pub data Remark { line: Int, message: Text }

pub data Finished { markdown: Text, warnings: List<Remark> }

// The manuscript can't be finished until these are put right.
pub data Refusal { errors: List<Remark> }

// A cited work, and the line that first cites it.
type Entry { work: Work, line: Int }

pub fn run(style: Style, works: Map<Text, Work>, source: Str) -> Finished {
  document = manuscript.parse(source, style.layout.placement) catch e {
    fail Refusal { errors: [Remark { line: e.line, message: e.message }] }
  }

  entries = cited_works(document.citations, works)
  refuse_blanks(style, entries)

  citations = document.citations.map(found => print_citation(style, found, works))
  bibliography =
    entries.map(entry => template.render(style.bibliography, Context { work: entry.work }))
  Finished {
    markdown: layout.assemble(style.layout, document, citations, bibliography),
    warnings: loose_key_warnings(document, works),
  }
}

// Returns each cited work once, in the order that they're first cited.
fn cited_works(citations: [Citation], works: Map<Text, Work>) -> List<Entry> {
  var entries = List<Entry>(), errors = List<Remark>(), seen = Set<Text>()
  for found in citations {
    for mention in found.mentions {
      if not seen.add(mention.key) { continue }

      if works.get(mention.key) is some(cited) {
        entries.push(Entry { work: cited, line: found.line })
      } else {
        errors.push(Remark { line: found.line, message: "@{mention.key} isn't in the references" })
      }
    }
  }

  if not errors.is_empty() { fail Refusal { errors } }

  entries
}

// A work for which a template prints none of its fields would be a gap in the finished text.
fn refuse_blanks(style: Style, entries: [Entry]) {
  errors =
    blanks("first", style.first, entries) + blanks("bibliography", style.bibliography, entries)
  if not errors.is_empty() { fail Refusal { errors } }
}

fn blanks(name: Str, form: Template, entries: [Entry]) -> List<Remark> {
  entries.filter_map(entry => {
    if template.shows_field(template.render(form, Context { work: entry.work })) { return none }
    Remark {
      line: entry.line,
      message: "the template '{name}' prints no field of @{entry.work.id}",
    }
  })
}

fn print_citation(style: Style, found: Citation, works: Map<Text, Work>) -> List<Piece> {
  var pieces = List<Piece>()
  for at, mention in found.mentions {
    if at > 0 {
      pieces.push(Piece { text: style.layout.between, origin: :style })
    }

    if not mention.prefix.is_empty() {
      pieces.push(Piece { text: "{mention.prefix} ", origin: :manuscript })
    }

    pieces.append(template.render(style.first, Context {
      work: works[mention.key],
      locator: mention.locator,
    }))
  }

  pieces
}

fn loose_key_warnings(document: manuscript.Manuscript, works: Map<Text, Work>) -> List<Remark> {
  document.loose_keys.filter(loose => works.has(loose.key)).map(loose => Remark {
    line: loose.line,
    message: "@{loose.key} isn't in a citation, so it's left as it is",
  })
}
