// Templates, and what they print for a work.
import unicode
import ./characters
import ./citation { Locator }
import ./names
import ./punctuation
import ./rich_text { Piece }
import ./tags
import ./work { Value, Work }

pub type Template =
  | literal(Text)
  | field(Field)
  | sequence(List<Template>)
  | join(separator: Text, parts: List<Template>)
  | group(Template)
  | fallback(preferred: Template, otherwise: Template)
  | choice(condition: Condition, yes: Template, no: Template)
  | styled(Effect, Template)
  | extra(Template)  // prints only for a work that needs it to be told apart

pub type Field = value(Text) | names(role: Text, format: names.Format) | fact(Fact)

// A field that comes from the manuscript, and not from the reference.
pub table Fact  | word: Str {
  locator       | "locator"
  locator_label | "locator-label"
  first_note    | "first-note"
  entry_number  | "entry-number"
  letter        | "letter"
}

pub type Condition = prints(Template) | kind_is(List<Text>) | several(role: Text)

pub type Effect = italic | bold | upper | capital | quoted(open: Text, close: Text)

// What has been added to a work's citations, to tell it from another.
pub data Detail {
  names: names.Detail = names.Detail {},
  has_extras: Bool = false,
  letter: Text = "",
}

// All that a template can see.
pub data Context {
  work: read Work,
  locator: Locator = Locator {},
  first_note: Int? = none,
  entry_number: Int? = none,
  detail: Detail = Detail {},
  is_sorting: Bool = false,  // If it's set, fields are printed as they should be sorted.
}

pub fn render(template: Template, context: Context) -> List<Piece> {
  // Only a field that has something in it can keep a group from vanishing.
  claim if fields_are_empty(template, context) { is_all_style(result) }

  // A group whose fields are all empty prints nothing, not even its punctuation.
  claim if template is :group(inner) and fields_are_empty(inner, context) { result.is_empty() }

  // Whatever the data, a reader never finds a group's punctuation around nothing.
  claim if template is :group(_) { result.is_empty() or rich_text.has_visible_field(result) }

  match template {
    :literal(text) => if text.is_empty() { [] } else { [Piece { text, origin: :style }] }
    :field(field) => render_field(field, context)
    :sequence(parts) => render_all(parts, "", context)
    :join(separator, parts) => render_all(parts, separator, context)
    :group(inner) => {
      pieces = render(inner, context)
      if shows_field(pieces) { pieces } else { [] }
    }
    :fallback(preferred, otherwise) => {
      pieces = render(preferred, context)
      if shows_field(pieces) { return pieces }

      // The last option vanishes like the others, or `author | editor ", ed."` could leave ", ed.".
      last = render(otherwise, context)
      if shows_field(last) or not leans_on_field(otherwise, context) { last } else { [] }
    }
    :choice(condition, yes, no) => if holds(condition, context) {
      render(yes, context)
    } else {
      render(no, context)
    }
    :styled(effect, inner) => apply(effect, render(inner, context))
    :extra(inner) => if context.detail.has_extras { render(inner, context) } else { [] }
  }
}

// Prints just what a citation's template calls the work: its first part that could give a list of
// names, or else its first with any field. Words count only if they go with that one field, as in
// `editor ", ed."`, so a date's fallback is never taken for part of the name.
pub fn render_name(template: Template, context: Context) -> List<Piece> {
  match template {
    :sequence(parts) | :join(_, parts) if count_fields(template, _ => true) > 1 => {
      people = name_among(parts, context, field => field is :names(_, _))
      people else name_among(parts, context, _ => true) else []
    }
    :fallback(preferred, _) if shows_field(render(preferred, context)) =>
      render_name(preferred, context)
    :fallback(_, inner) | :group(inner) | :extra(inner) => if render(template, context).is_empty() {
      []
    } else {
      render_name(inner, context)
    }
    :choice(condition, yes, no) =>
      render_name(if holds(condition, context) { yes } else { no }, context)
    :styled(effect, inner) => apply(effect, render_name(inner, context))
    :literal(_) | :field(_) | :sequence(_) | :join(_, _) => render(template, context)
  }
}

// Returns the name in the earliest part that has a wanted field and prints one.
fn name_among(parts: [Template], context: Context, is_wanted: fn(Field) -> Bool) -> List<Piece>? {
  for part in parts {
    if count_fields(part, is_wanted) == 0 { continue }

    name = render_name(part, context)
    if not name.is_empty() { return name }
  }

  none
}

pub fn has_field(template: Template) -> Bool { count_fields(template, _ => true) > 0 }

// Counts the fields that the template could print, on whichever branch they are.
fn count_fields(template: Template, is_wanted: fn(Field) -> Bool) -> Int {
  match template {
    :literal(_) => 0
    :field(field) => if is_wanted(field) { 1 } else { 0 }
    :sequence(parts) | :join(_, parts) => parts.sum(part => count_fields(part, is_wanted))
    :group(inner) | :styled(_, inner) | :extra(inner) => count_fields(inner, is_wanted)
    :fallback(a, b) | :choice(_, a, b) => count_fields(a, is_wanted) + count_fields(b, is_wanted)
  }
}

// Whether every field that the template could print is empty, on whichever branch it is.
spec fn fields_are_empty(template: Template, context: Context) -> Bool {
  match template {
    :literal(_) => true
    :field(field) => field_is_empty(field, context)
    :sequence(parts) | :join(_, parts) => every part in parts { fields_are_empty(part, context) }
    :group(inner) | :styled(_, inner) | :extra(inner) => fields_are_empty(inner, context)
    :fallback(a, b) | :choice(_, a, b) =>
      fields_are_empty(a, context) and fields_are_empty(b, context)
  }
}

spec fn field_is_empty(field: Field, context: Context) -> Bool {
  match field {
    :value(name) => not context.work.values.has(name)
      or tags.from_field(context.work.values[name].text).is_empty()
    :names(role, _) => not context.work.names.has(role) or context.work.names[role].is_empty()
    :fact(fact) => fact_text(fact, context).is_empty()
  }
}

spec fn is_all_style(pieces: [Piece]) -> Bool {
  every piece in pieces { piece.origin is :style | :closing_quote }
}

pub fn shows_field(pieces: [Piece]) -> Bool {
  pieces.any(piece => piece.origin is :field | :manuscript and characters.is_visible(piece.text))
}

// Whether, for this work, a template has a field that it makes no provision for being empty.
// `"n.d." ["-" letter]` doesn't, since its only field is in a group of its own.
fn leans_on_field(template: Template, context: Context) -> Bool {
  match template {
    :literal(_) | :group(_) => false
    :field(_) => true
    :sequence(parts) | :join(_, parts) => parts.any(part => leans_on_field(part, context))
    :styled(_, inner) => leans_on_field(inner, context)
    :extra(inner) => context.detail.has_extras and leans_on_field(inner, context)
    :fallback(_, otherwise) => otherwise is :group(_) or leans_on_field(otherwise, context)
    :choice(condition, yes, no) => if holds(condition, context) {
      leans_on_field(yes, context)
    } else {
      leans_on_field(no, context)
    }
  }
}

// The separator goes only between parts that print something.
fn render_all(parts: [Template], separator: Str, context: Context) -> List<Piece> {
  claim if every part in parts { fields_are_empty(part, context) } { is_all_style(result) }

  var pieces = List<Piece>()
  for part in parts {
    printed = render(part, context)
    if not (pieces.is_empty() or printed.is_empty() or separator.is_empty()) {
      pieces.push(Piece { text: separator, origin: :style })
    }

    pieces.append(printed)
  }

  pieces
}

fn render_field(field: Field, context: Context) -> List<Piece> {
  claim result.is_empty() == field_is_empty(field, context)

  match field {
    :value(name) => {
      value = context.work.values.get(name) else return []
      render_value(name, value, context)
    }
    :names(role, format) => {
      people = context.work.names.get(role) else return []
      if context.is_sorting {
        return names.render(people, names.Format { inverted: :all_names }, names.Detail {})
      }

      names.render(people, format, context.detail.names)
    }
    :fact(fact) => {
      text = fact_text(fact, context)
      if text.is_empty() {
        []
      } else {
        [Piece { text, origin: if fact == :locator { :manuscript } else { :field } }]
      }
    }
  }
}

fn render_value(name: Str, value: Value, context: Context) -> List<Piece> {
  var pieces = tags.from_field(value.text)
  if pieces.is_empty() { return [] }
  if context.is_sorting {
    return [Piece { text: value.sort_text else rich_text.plain(pieces), origin: :field }]
  }

  letter = context.detail.letter
  if name == "year" and not letter.is_empty() {
    // A letter would run into a year such as "forthcoming".
    ends_in_digit = value.text.bytes.last() is some('0'..='9')
    pieces.push(Piece { text: if ends_in_digit { letter } else { "-{letter}" }, origin: :field })
  }

  pieces
}

fn fact_text(fact: Fact, context: Context) -> Text {
  match fact {
    :locator => context.locator.text
    :locator_label => context.locator.label
    :first_note => number_text(context.first_note)
    :entry_number => number_text(context.entry_number)
    :letter => context.detail.letter
  }
}

fn number_text(number: Int?) -> Text {
  if number is some(known) { "{known}" } else { "" }
}

fn holds(condition: Condition, context: Context) -> Bool {
  match condition {
    :prints(template) => shows_field(render(template, context))
    :kind_is(kinds) => kinds.has(context.work.kind)
    :several(role) => context.work.names.get(role) is some(people) and people.size > 1
  }
}

fn apply(effect: Effect, take pieces: List<Piece>) -> List<Piece> {
  claim if is_all_style(old pieces) { is_all_style(result) }

  if pieces.is_empty() { return [] }

  match effect {
    // Italics within italics are upright.
    :italic => for edit piece in pieces { piece.is_italic = not piece.is_italic }
    :bold => for edit piece in pieces { piece.is_bold = true }
    :upper => for edit piece in pieces { piece.text = unicode.upper(piece.text) }
    :capital => if pieces.find_where(piece => punctuation.begins_sentence(piece.text)) is some(at) {
      pieces[at].text = punctuation.capitalize(pieces[at].text)
    }
    :quoted(open, close) => {
      pieces.insert(0, Piece { text: open, origin: :style })
      pieces.push(Piece { text: close, origin: :closing_quote })
    }
  }

  pieces
}
