// Where a block of Markdown ends. Whatever could join two lines asks here first.
import ./margin
import ./verbatim

const spaces_in_line = ascii_set(" \t\r")
const table_rule_marks = ascii_set(" \t|:-")

// What an author may wrap over the lines of one block. A blank line stops them all, and the columns
// say what else does.
// - A stray backtick would hide citations, so code stops at a list item or a one-line block. The
//   others don't, since a wrapped "1990. " or "- " in them is likelier than a stray opening.
// - A note may have a table of its own, so a table's rule doesn't stop it.
// - What's replaced in the output has to keep to its row, or it would join two. Code, links and
//   their labels are printed as they were written.
pub table Inline | stops_at_new_block: Bool | stops_at_table_rule: Bool | keeps_to_row: Bool {
  code           | true                     | true                      | false
  citation       | false                    | true                      | true
  note           | false                    | false                     | true
  braced_key     | false                    | false                     | true
  link           | false                    | false                     | false
  link_label     | false                    | true                      | false
}

// What begins a line that may be no part of a paragraph. A marker that stays put does no harm, so
// any of these holds it back. Ending code would change what's in it, so only the sure ones do that.
// A line such as "#5 rose" thus holds a marker back, and doesn't end code.
table Opening | marks: Str | is_one_line_block: Bool {
  heading     | "# "       | true
  subheading  | "##"       | true
  row         | "|"        | true
  hash        | "#"        | false
  backticks   | "```"      | false
  tildes      | "~~~"      | false
  hyphens     | "---"      | false
  equals      | "==="      | false
}

pub data Span { start: Size, end: Size }

// Follows the lists, tables and comments of the source, as it's read from the top. The last table's
// rule begins at `rule_start`, and its last row ends before `table_end`.
pub type Blocks {
  source: [u8],
  is_in_list: Bool = false,
  rule_start: Size = 0,
  table_end: Size = 0,
  below_comment: Size? = none,  // the line after the last comment that had lines of its own
  block_start: Size? = none,    // the text of the last line that can't join the one above
}

pub fn Blocks.new(source: [u8]) -> Blocks { Blocks { source } }

// Returns the size of any indented code that this line begins, without its last line break.
pub fn Blocks.indented_code_size(self, at: Size) -> Size {
  if @is_in_list or not follows_blank_line(@source, at) { return 0 }

  var size = 0, line_start = 0
  for line in @source[at..].split('\n') {
    if not margin.is_deep(line) { break }
    size = line_start + (line.strip_suffix("\r") else line).size
    line_start += line.size + 1
  }

  size
}

// Call this for each line that doesn't begin in code or a comment. A note's lines are printed
// elsewhere, so they open no list or block in the running text.
pub fn Blocks.begin_line(edit self, at: Size, is_in_note: Bool) {
  line = margin.line_from(@source, at)
  if at >= @table_end and is_table_rule(line) {
    @rule_start = at
    @table_end = next_blank_line(@source, at)
  }

  if not is_in_note {
    @is_in_list = is_item(line) or (@is_in_list and not @ends_list(at))
    if @is_in_body(at) or @is_in_header(at) or @below_comment == at {
      @block_start = at + margin.quotes(line).size
    }
  }

  @below_comment = line_below_comments(@source, at + margin.whole(line).size)
}

// Whether this begins a table's row, or the text below a comment.
pub fn Blocks.begins_block(self, at: Size) -> Bool { @block_start == at }

// Whether one block holds this stretch of the source. The lines of the `skipped` spans, which are
// in order, don't stop it, though they can still take it out of its row.
pub fn Blocks.holds(self, kind: Inline, start: Size, end: Size, skipped: [Span] = []) -> Bool {
  if not @source[start..end].has('\n') { return true }
  if kind.keeps_to_row and (@is_in_body(start) or @is_in_header(end)) { return false }
  if kind.stops_at_new_block and is_one_line_block(margin.line_before(@source, start)) {
    return false
  }

  var from = start
  for span in skipped {
    if kind.stops_in(@source[from..span.start]) { return false }
    from = span.end
  }

  not kind.stops_in(@source[from..end])
}

// Code takes no notice of rows, so this needs nothing from the lines above, and suits any text.
pub fn holds_code(text: [u8], start: Size, end: Size) -> Bool {
  Blocks(text).holds(:code, start, end)
}

pub fn Inline.stops_at(self, line: [u8]) -> Bool {
  margin.is_blank(line)
    or (@stops_at_table_rule and is_table_rule(line))
    or (@stops_at_new_block and (margin.opens_item(line) or is_one_line_block(line)))
}

// The last line goes on after the text, so it isn't blank even if this much of it is.
fn Inline.stops_in(self, text: [u8]) -> Bool {
  var below = text.cut('\n').1 else return false
  while below.cut('\n') is (line, some(rest)) {
    if @stops_at(line) { return true }
    below = rest
  }

  @stops_at(below) and not margin.is_blank(below)
}

// Whether a line with the margin `lead` would go on with a paragraph that the text ends in. Only a
// paragraph's first line has to have the marks of all its quotes.
pub fn goes_on_with_paragraph(text: Str, lead: [u8]) -> Bool {
  var start = margin.line_start(text), line = text.bytes[start..]
  while not may_be_other_block(line) {
    if margin.is_in_quotes_of(lead, margin.whole(line)) { return true }
    if start == 0 or margin.opens_item(line) { return false }

    end = start - 1
    start = margin.line_start(text[..end])
    line = text.bytes[start..end]
    if margin.is_blank(line) { return false }
  }

  false
}

// This looks for an opening only after a quote's marks, so an item such as "- #5" is a paragraph.
fn may_be_other_block(line: [u8]) -> Bool {
  text = line[margin.quotes(line).size..].trim()
  Opening.all.any(opening => text.starts_with(opening.marks))
    or is_rule(line[margin.whole(line).size..])
}

fn is_one_line_block(line: [u8]) -> Bool {
  text = line[margin.whole(line).size..]
  Opening.all.any(opening => opening.is_one_line_block and text.starts_with(opening.marks))
}

// Whether the line opens a list item that isn't in a quote. A rule such as "* * *" doesn't.
fn is_item(line: [u8]) -> Bool {
  text = line.trim_start()
  margin.list_mark_size(text) is not none and not is_rule(text)
}

// Whether the text is a rule across the page, or the one below a heading.
fn is_rule(text: [u8]) -> Bool {
  mark = text.first() else return false
  mark is '-' | '*' | '_' | '='
    and text.all(byte => byte == mark or byte.is_space())
    and (mark == '=' or text.count(byte => byte == mark) >= 3)
}

// Whether the line is like ":-- | --:", and so makes a table of those around it.
fn is_table_rule(line: [u8]) -> Bool {
  text = line[margin.quotes(line).size..].trim()
  if text.skip(0, table_rule_marks) < text.size or not (text.has('|') or text.has(':')) {
    return false
  }

  text.trim_chars("|").split('|').all(cell => {
    dashes = cell.trim().trim_chars(":")
    not dashes.is_empty() and dashes.all(byte => byte == '-')
  })
}

// A list runs on until a blank line is followed by an unindented one.
fn Blocks.ends_list(self, at: Size) -> Bool {
  not @source[at].is_space() and follows_blank_line(@source, at)
}

fn Blocks.is_in_body(self, at: Size) -> Bool { @rule_start <= at < @table_end }

fn Blocks.is_in_header(self, at: Size) -> Bool {
  @source[at..].cut('\n').1 is some(below) and is_table_rule(margin.line_from(below, 0))
}

fn next_blank_line(source: [u8], from: Size) -> Size {
  var at = from
  for line in source[from..].split('\n') {
    if margin.is_blank(line) { break }
    at += line.size + 1
  }

  at
}

// Returns where the next line begins, if there are comments and nothing else from here to there.
fn line_below_comments(source: [u8], from: Size) -> Size? {
  var at = from
  loop {
    at = source.skip(at + (try verbatim.comment_size(source[at..])), spaces_in_line)
    if source.get(at) is some('\n') { return at + 1 }
  }
}

// The first line counts as following one. Here a line with just a quote's `>` isn't blank, since
// indented code is read only outside quotes.
fn follows_blank_line(source: [u8], line_start: Size) -> Bool {
  line_start == 0 or margin.line_before(source, line_start - 1).trim().is_empty()
}
