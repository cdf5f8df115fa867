// The marks at the start of a line of Markdown, which put it in quotes and lists.

const quote_marks = ascii_set(" \t>")
const indent_marks = ascii_set(" \t")
const table_rule_marks = ascii_set(" \t|:-")
const digits = ascii_set("0123456789")

// Returns the line's indentation and the marks of its quotes.
pub fn quotes(line: [u8]) -> [u8] { line[..line.skip(0, quote_marks)] }

// Returns all that comes before the line's own text, with the marks that open list items too.
pub fn whole(line: [u8]) -> [u8] {
  var end = line.skip(0, quote_marks)
  while list_mark_size(line[end..]) is some(size) { end = line.skip(end + size, quote_marks) }
  line[..end]
}

fn list_mark_size(text: [u8]) -> Size? {
  if text is ['-' | '*' | '+', ' ' | '\t', ..] { return 1 }

  end = text.skip(0, digits)
  if end > 0 and text[end..] is ['.' | ')', ' ' | '\t', ..] { end + 1 } else { none }
}

// Whether the line opens a list item that isn't in a quote. A rule such as "* * *" doesn't.
pub fn is_item(line: [u8]) -> Bool {
  text = line.trim_start()
  list_mark_size(text) is not none and not is_rule(text)
}

// Whether the text is a rule across the page, or the one below a heading.
fn is_rule(text: [u8]) -> Bool {
  mark = text.first() else return false
  mark is '-' | '*' | '_' | '='
    and text.all(byte => byte == mark or byte.is_space())
    and (mark == '=' or text.count(byte => byte == mark) >= 3)
}

// Whether the line is like ":-- | --:", and so makes a table of those around it.
pub fn is_table_rule(line: [u8]) -> Bool {
  text = line[quotes(line).size..].trim()
  if text.skip(0, table_rule_marks) < text.size or not (text.has('|') or text.has(':')) {
    return false
  }

  text.trim_chars("|").split('|').all(cell => {
    dashes = cell.trim().trim_chars(":")
    not dashes.is_empty() and dashes.all(byte => byte == '-')
  })
}

// Whether the line has text that's indented by four spaces or a tab.
pub fn is_deep(line: [u8]) -> Bool {
  end = line.skip(0, indent_marks)
  width(line[..end]) >= 4 and not line[end..].trim().is_empty()
}

// Whether the line has nothing but the marks of quotes.
pub fn is_blank(line: [u8]) -> Bool { line[quotes(line).size..].trim().is_empty() }

pub fn quote_depth(margin: [u8]) -> Size { margin.count(byte => byte == '>') }

// Whether `margin` opens no quote that the margin above isn't in. One that begins two columns
// further left has come out of a list item, and so is another quote.
fn is_in_quotes_of(margin: [u8], above: [u8]) -> Bool {
  indents = margin.split('>').list()
  indents_above = above.split('>').list()
  if indents.size > indents_above.size { return false }

  for at in 0..indents.size - 1 {
    if width(indents_above[at]) >= width(indents[at]) + 2 { return false }
  }

  true
}

// Whether a line with the margin `lead` would go on with a paragraph that the text ends in. Only a
// paragraph's first line has to have the marks of all its quotes.
pub fn goes_on_with_paragraph(text: Str, lead: [u8]) -> Bool {
  var start = line_start(text), line = text.bytes[start..]
  while is_prose(line) {
    if is_in_quotes_of(lead, whole(line)) { return true }
    if start == 0 or whole(line) != quotes(line) { return false }

    end = start - 1
    start = line_start(text[..end])
    line = text.bytes[start..end]
    if is_blank(line) { return false }
  }

  false
}

pub fn line_start(text: Str) -> Size {
  if text.find_last('\n') is some(at) { at + 1 } else { 0 }
}

// Returns the part of its line that comes before `at`.
pub fn line_before(source: [u8], at: Size) -> [u8] {
  source[(if source[..at].find_last('\n') is some(end) { end + 1 } else { 0 })..at]
}

// Returns the rest of the line.
pub fn line_from(source: [u8], at: Size) -> [u8] { source[at..].cut('\n').0 }

fn is_prose(line: [u8]) -> Bool {
  text = line[quotes(line).size..].trim()
  not ["#", "```", "~~~", "|", "---", "==="].any(start => text.starts_with(start))
    and not is_rule(line[whole(line).size..])
}

// Takes the marks of up to `depth` quotes off each line but the first.
pub fn unquote(text: Str, depth: Size) -> Text {
  var lines = text.split('\n').list()
  for at in 1..lines.size {
    for _ in 0..depth {
      rest = lines[at].trim_start().strip_prefix(">") else break
      lines[at] = rest.trim_prefix(" ")
    }
  }

  lines.join("\n")
}

// The first and last lines don't count, since the text may have only part of them.
pub fn has_blank_line(text: [u8]) -> Bool {
  lines = text.split('\n').list()
  lines.size > 2 and lines[1..lines.size - 1].any(line => is_blank(line))
}

// Whether the text runs over a blank line, or over the rule of a table.
pub fn leaves_paragraph(text: [u8]) -> Bool {
  (_, some(below)) = text.cut('\n') else return false
  has_blank_line(text) or below.split('\n').any(line => is_table_rule(line))
}

pub fn width(margin: [u8]) -> Int { margin.size + 3 * margin.count(byte => byte == '\t') }

expect whole("> 1. - x - y") == "> 1. - ".bytes and quotes("> 1. - x") == "> ".bytes
expect whole("-x").is_empty() and whole("1.5 m").is_empty()
