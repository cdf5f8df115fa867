// Reads a list of references in CSL-JSON.
import html
import json
import unicode
import ./phrase
import ./punctuation
import ./rich_text
import ./tags
import ./work { DateField, Name, Value, Work }

pub data DuplicateId { id: Text }

type Date { year: Value, month: Value? = none, day: Value? = none }

const month_names: List<Text> = [
  "January", "February", "March", "April", "May", "June", "July", "August", "September", "October",
  "November", "December",
]

const season_names: List<Text> = ["Spring", "Summer", "Autumn", "Winter"]

// Returns the works by their ids.
pub fn read(source: [u8]) -> Map<Text, Work> {
  claim if succeeds { work.is_keyed_by_id(result) }

  document = json.parse(source)
  var works = Map<Text, Work>()
  for entry in document.root().items() {
    found = read_work(entry)
    if works.has(found.id) { fail DuplicateId { id: found.id } }
    works[found.id] = found
  }

  works
}

fn read_work(entry: json.Node) -> Work {
  // An id's spaces are read as a key's are, or it couldn't be cited.
  id = as_line(phrase.with_plain_spaces(read_raw(entry.at("id"))))
  if id.is_empty() { fail entry.error("needs an id") }

  var found = Work { id, kind: read_text(entry.at("type")) }
  for field in work.text_fields {
    text = read_text(entry.at(field))
    if text.is_empty() { continue }
    found.values[field] = Value {
      text: if field == "page" {
        punctuation.with_range_dashes(text.replace("--", "–"))
      } else {
        text
      },
    }
  }

  for role in work.roles {
    if not entry.at(role).has_value() { continue }
    names = entry.at(role).items().map(name => read_name(name))
    if not names.is_empty() { found.names[role] = names }
  }

  for field in DateField.all {
    date = read_date(entry.at(field.key)) else continue
    found.values["{field.prefix}year"] = date.year
    if date.month is some(month) { found.values["{field.prefix}month"] = month }
    if date.day is some(day) { found.values["{field.prefix}day"] = day }
  }

  found
}

// Reads a text or a whole number. One that's missing is empty.
fn read_raw(node: json.Node) -> Text {
  if node.as_int() is some(number) { "{number}" } else { node.opt_text() else "" }
}

// A text that has nothing to see becomes empty.
fn as_line(text: Str) -> Text {
  line = text.words().list().join(" ")
  if tags.from_field(line).is_empty() { "" } else { line }
}

// Markdown would decode any entity that was left, and some publishers encode theirs twice.
fn read_text(node: json.Node) -> Text {
  var text = read_raw(node)
  while text.has('&') {
    decoded = decode_entities(text)
    if decoded == text { break }
    text = decoded
  }

  as_line(text)
}

// An entity needs its semicolon here, unlike in HTML, so that a link's "&copy=2" is left alone.
fn decode_entities(text: Str) -> Text {
  parts = text.split('&').list()
  parts[0]
    + parts[1..]
      .map(part => {
        (name, some(rest)) = part.cut(';') else return "&{part}"
        is_entity = name.starts_with("#") or html.entity(name) is not none
        if is_entity { html.unescape("&{name};") + rest } else { "&{part}" }
      })
      .join("")
}

// A name is printed in parts and initials, which have no place for its tags.
fn read_name_part(node: json.Node) -> Text {
  rich_text.plain(tags.from_field(read_text(node))).trim()
}

fn read_name(node: json.Node) -> Name {
  literal = read_name_part(node.at("literal"))
  if not literal.is_empty() { return Name { family: literal } }

  family = read_name_part(node.at("family"))
  given = read_name_part(node.at("given"))
  if family.is_empty() {
    if given.is_empty() { fail node.error("needs a family, given or literal name") }
    return Name { family: given }
  }

  Name {
    family: work.with_particle(read_name_part(node.at("non-dropping-particle")), family),
    given,
    particle: read_name_part(node.at("dropping-particle")),
    suffix: read_name_part(node.at("suffix")),
  }
}

fn read_date(node: json.Node) -> Date? {
  if node.as_object() is none { return date_from_text(read_text(node)) }

  start = node.at("date-parts").item(0)
  year = read_number(start.item(0)) else {
    return date_from_text(read_text(node.at("literal")))
      else date_from_text(read_text(node.at("raw")))
  }

  end_year = read_number(node.at("date-parts").item(1).item(0))
  var date = Date { year: year_value(year, end_year else year) }
  if read_number(start.item(1)) is some(month) {
    date.month = month_value(month) else fail start.item(1).error("isn't a month")
  } else {
    date.month = season_value(read_text(node.at("season")))
  }

  if read_number(start.item(2)) is some(day) {
    date.day = day_value(day) else fail start.item(2).error("isn't a day of the month")
  }

  date
}

// A text that isn't a date, such as "forthcoming", is printed in place of the year.
fn date_from_text(text: Str) -> Date? {
  if text.is_empty() { return none }
  if parse_iso_date(text) is some(date) { return date }

  // One such as "c. 1850" is sorted by its year.
  year = unicode.split_where(text, c => not c.is_digit()).first_where(number => number.size == 4)
  Date { year: Value { text, sort_text: year.map(found => "{found} {text}") } }
}

// Reads a date such as 2001-05-17 or 2001-05.
fn parse_iso_date(text: Str) -> Date? {
  var numbers = List<i32>()
  for part in text.split('-') { numbers.push(try i32.of(try part.parse_digits(10))) }
  [year, month, ..] = numbers else return none
  if month > 12 or numbers.size > 3 { return none }

  var date = Date { year: year_value(year, year), month: try month_value(month) }
  if numbers.get(2) is some(day) { date.day = try day_value(day) }
  date
}

// Reference managers write the parts of a date as numbers or as text.
fn read_number(node: json.Node) -> i32? {
  text = read_text(node)
  if text.is_empty() { return none }

  number = text.to_int() else fail node.error("isn't a number")
  i32.of(number) else fail node.error("is too large for a date")
}

fn year_value(start: i32, end: i32) -> Value {
  text = if start == end {
    year_text(start)
  } else if end == 0 {
    "{year_text(start)}–"
  } else {
    "{year_text(start)}–{year_text(end)}"
  }

  // Signs don't count in sorting, so the years before 1 are filed under 0, earliest first.
  Value { text, sort_text: if start < 0 { "0 {Int(start) - Int(i32.min_value())}" } else { none } }
}

fn year_text(year: Int) -> Text {
  if year < 0 { "{-year} BCE" } else { "{year}" }
}

// CSL numbers the seasons from 13, or from 21.
fn month_value(month: Int) -> Value? {
  name = match month {
    1..=12 => month_names[month - 1]
    13..=16 => season_names[month - 13]
    21..=24 => return month_value(month - 8)
    else => return none
  }

  Value { text: name, sort_text: "{month}" }
}

// A season is a number from 1 to 4, or else a name, which may be the publisher's own.
fn season_value(text: Str) -> Value? {
  if text.is_empty() { return none }

  for at, name in season_names {
    if text == "{at + 1}" or text.equals_no_case_ascii(name) { return month_value(13 + at) }
  }

  Value { text }
}

fn day_value(day: Int) -> Value? {
  if 1 <= day <= 31 { Value { text: "{day}" } } else { none }
}
