// Follows a manuscript's tables and comments, to say which lines mustn't be joined.
import ./margin
import ./verbatim

const spaces_in_line = ascii_set(" \t\r")

// These are positions in the source. The last table's rule begins at `rule_start`, and its last row
// ends before `table_end`.
pub type Blocks {
  source: [u8],
  rule_start: Size = 0,
  table_end: Size = 0,
  below_comment: Size? = none,  // the line after the last comment that had lines of its own
  block_start: Size? = none,    // the text of the last line that can't join the one above
}

pub fn Blocks.new(source: [u8]) -> Blocks { Blocks { source } }

// Call this for each line that doesn't begin in code or a comment.
pub fn Blocks.begin_line(edit self, at: Size) {
  line = margin.line_from(@source, at)
  if at >= @table_end and margin.is_table_rule(line) {
    @rule_start = at
    @table_end = next_blank_line(@source, at)
  }

  if @is_in_body(at) or @is_in_header(at) or @below_comment == at {
    @block_start = at + margin.quotes(line).size
  }

  @below_comment = line_below_comments(@source, at + margin.whole(line).size)
}

// Whether this begins a table's row, or the text below a comment.
pub fn Blocks.begins_block(self, at: Size) -> Bool { @block_start == at }

// Whether this stretch of the source runs out of a table's row, or into a table.
pub fn Blocks.crosses_rows(self, start: Size, end: Size) -> Bool {
  @source[start..end].has('\n') and (@is_in_body(start) or @is_in_header(end))
}

fn Blocks.is_in_body(self, at: Size) -> Bool { @rule_start <= at < @table_end }

fn Blocks.is_in_header(self, at: Size) -> Bool {
  @source[at..].cut('\n').1 is some(below) and margin.is_table_rule(margin.line_from(below, 0))
}

fn next_blank_line(source: [u8], from: Size) -> Size {
  var at = from
  for line in source[from..].split('\n') {
    if margin.is_blank(line) { break }
    at += line.size + 1
  }

  at
}

// Returns where the next line begins, if there are comments and nothing else from here to there.
fn line_below_comments(source: [u8], from: Size) -> Size? {
  var at = from
  loop {
    at = source.skip(at + (try verbatim.comment_size(source[at..])), spaces_in_line)
    if source.get(at) is some('\n') { return at + 1 }
  }
}
