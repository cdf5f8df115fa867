// The marks at the start of a line of Markdown, which put it in quotes and lists.

const quote_marks = ascii_set(" \t>")
const indent_marks = ascii_set(" \t")
const digits = ascii_set("0123456789")

// Returns the line's indentation and the marks of its quotes.
pub fn quotes(line: [u8]) -> [u8] { line[..line.skip(0, quote_marks)] }

// Returns all that comes before the line's own text, with the marks that open list items too.
pub fn whole(line: [u8]) -> [u8] {
  var end = line.skip(0, quote_marks)
  while list_mark_size(line[end..]) is some(size) { end = line.skip(end + size, quote_marks) }
  line[..end]
}

// Whether the margin has a list item's mark.
pub fn opens_item(line: [u8]) -> Bool { whole(line) != quotes(line) }

pub fn list_mark_size(text: [u8]) -> Size? {
  if text is ['-' | '*' | '+', ' ' | '\t', ..] { return 1 }

  end = text.skip(0, digits)
  if end > 0 and text[end..] is ['.' | ')', ' ' | '\t', ..] { end + 1 } else { none }
}

// Whether the line has text that's indented by four spaces or a tab.
pub fn is_deep(line: [u8]) -> Bool {
  end = line.skip(0, indent_marks)
  width(line[..end]) >= 4 and not line[end..].trim().is_empty()
}

// Whether the line has nothing but the marks of quotes.
pub fn is_blank(line: [u8]) -> Bool { line[quotes(line).size..].trim().is_empty() }

pub fn quote_depth(margin: [u8]) -> Size { margin.count(byte => byte == '>') }

// Whether `margin` opens no quote that the margin above isn't in. One that begins two columns
// further left has come out of a list item, and so is another quote.
pub fn is_in_quotes_of(margin: [u8], above: [u8]) -> Bool {
  indents = margin.split('>').list()
  indents_above = above.split('>').list()
  if indents.size > indents_above.size { return false }

  for at in 0..indents.size - 1 {
    if width(indents_above[at]) >= width(indents[at]) + 2 { return false }
  }

  true
}

pub fn line_start(text: Str) -> Size {
  if text.find_last('\n') is some(at) { at + 1 } else { 0 }
}

// Returns the part of its line that comes before `at`.
pub fn line_before(source: [u8], at: Size) -> [u8] {
  source[(if source[..at].find_last('\n') is some(end) { end + 1 } else { 0 })..at]
}

// Returns the rest of the line.
pub fn line_from(source: [u8], at: Size) -> [u8] { source[at..].cut('\n').0 }

// Takes the marks of up to `depth` quotes off each line but the first.
pub fn unquote(text: Str, depth: Size) -> Text {
  var lines = text.split('\n').list()
  for at in 1..lines.size {
    for _ in 0..depth {
      rest = lines[at].trim_start().strip_prefix(">") else break
      lines[at] = rest.trim_prefix(" ")
    }
  }

  lines.join("\n")
}

// Takes the marks of every quote off each line but the first. No line has more than the text's
// size.
pub fn unquote_all(text: Str) -> Text { unquote(text, depth: text.size) }

pub fn width(margin: [u8]) -> Int { margin.size + 3 * margin.count(byte => byte == '\t') }

expect whole("> 1. - x - y") == "> 1. - ".bytes and quotes("> 1. - x") == "> ".bytes
expect whole("-x").is_empty() and whole("1.5 m").is_empty()
