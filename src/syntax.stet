// Parses templates, and the words and texts that a style is written in.
import scan
import ./names
import ./template { Condition, Fact, Field, Template, has_field }
import ./work

const word_chars = ascii_set_where(c => c is 'a'..='z' | 'A'..='Z' | '0'..='9' | '-' | '_')

const keywords: List<Text> = [
  "if", "else", "type", "is", "several", "names", "join", "italic", "bold", "upper", "capital",
  "quoted", "extra", "descending",
]

pub type Parser { input: scan.Scanner, definitions: Map<Text, Template> = Map() }

pub fn Parser.new(source: Str) -> Parser {
  Parser { input: scan.new(source, scan.Comments { line: "#" }) }
}

pub fn Parser.is_at_end(edit self) -> Bool { @input.skip_to_token() is none }

// A statement goes on until the next word that begins a line.
pub fn Parser.is_at_statement(edit self) -> Bool {
  next = @input.skip_to_token() else return false
  at = @input.offset()
  word_chars.has(next) and (at == 0 or @input.text[at - 1] == '\n')
}

// Returns where the next token begins, for `error_at`.
pub fn Parser.position(edit self) -> Size {
  _ = @input.skip_to_token()
  @input.offset()
}

pub fn Parser.error_at(self, at: Size, message: Str) -> scan.ParseError {
  @input.error_at(at, message)
}

pub fn Parser.error(edit self, message: Str) -> scan.ParseError {
  at = @position()
  @error_at(at, message)
}

pub fn Parser.eat(edit self, token: Str) -> Bool { @input.eat_token(token) }

pub fn Parser.need(edit self, token: Str) {
  if not @eat(token) { fail @error("expected '{token}'") }
}

pub fn Parser.eat_keyword(edit self, keyword: Str) -> Bool {
  @input.eat_keyword(keyword, word_chars)
}

pub fn Parser.word(edit self) -> Text {
  word = @input.eat_word(word_chars)
  if word.is_empty() { fail @error("expected a word") }
  word
}

// Reads one of `words`, and returns its position among them.
pub fn Parser.one_of(edit self, words: [Str]) -> Size {
  for at, word in words {
    if @eat_keyword(word) { return at }
  }

  fail @error("expected one of: {words.join(", ")}")
}

pub fn Parser.text(edit self) -> Text {
  start = @position()
  if not @eat("\"") { fail @error("expected a text in double quotes") }

  var text = ""
  loop {
    match @input.next() {
      some('"') => return text
      some('\\') => {
        some(escaped) = @input.next() else fail @error_at(start, "this text isn't closed")
        if escaped is not '"' | '\\' { fail @error_at(start, `only \" and \\ can be escaped`) }
        text.push_char(escaped)
      }
      some('\n') | none => fail @error_at(start, "this text isn't closed")
      some(char) => text.push_char(char)
    }
  }
}

// Reads `NAME = TEMPLATE`. A name can only be used after this, so no template can contain itself.
pub fn Parser.define(edit self) {
  start = @position()
  name = @word()
  if keywords.has(name) or field_named(name) is not none or @definitions.has(name) {
    fail @error_at(start, "'{name}' already has a meaning")
  }

  @need("=")
  definition = @template()
  @definitions[name] = definition
}

pub fn Parser.template(edit self) -> Template {
  max_depth 200

  start = @position()
  preferred = @sequence()
  if not @eat("|") { return preferred }
  if not has_field(preferred) {
    fail @error_at(start, "this has no field, so it would never be chosen")
  }

  :fallback(preferred, @template())
}

fn Parser.sequence(edit self) -> Template {
  var parts = List<Template>()
  while @is_at_term() { parts.push(@term()) }
  match parts {
    [] => fail @error("expected a field, a text or a group")
    [only] => only
    else => :sequence(parts)
  }
}

fn Parser.is_at_term(edit self) -> Bool {
  next = @input.skip_to_token() else return false
  next is '"' | '[' | '(' or (word_chars.has(next) and not @is_at_statement())
}

fn Parser.term(edit self) -> Template {
  max_depth 200

  start = @position()
  if @input.peek_byte() is some('"') { return :literal(@text()) }
  if @eat("(") { return @template_until(")") }
  if @eat("[") {
    inner = @template_until("]")
    if not has_field(inner) {
      fail @error_at(start, "this group has no field, so it would never print")
    }

    return :group(inner)
  }

  word = @word()
  match word {
    "if" => @choice()
    "names" => @name_list()
    "join" => @join()
    "italic" => :styled(:italic, @argument())
    "bold" => :styled(:bold, @argument())
    "upper" => :styled(:upper, @argument())
    "capital" => :styled(:capital, @argument())
    "quoted" => @quoted()
    "extra" => :extra(@argument())
    else => {
      if field_named(word) is some(field) { return :field(field) }
      @definitions.get(word)
        else fail @error_at(start, "'{word}' isn't a field or an earlier definition")
    }
  }
}

fn Parser.template_until(edit self, closer: Str) -> Template {
  inner = @template()
  @need(closer)
  inner
}

fn Parser.choice(edit self) -> Template {
  max_depth 200

  condition = @condition()
  @need("\{")
  yes = @template_until("}")
  if not @eat_keyword("else") { return :choice(condition, yes, :literal("")) }
  if @eat_keyword("if") { return :choice(condition, yes, @choice()) }

  @need("\{")
  :choice(condition, yes, @template_until("}"))
}

fn Parser.condition(edit self) -> Condition {
  if @eat_keyword("several") { return :several(@member_of(work.roles, "a list of names")) }
  if @eat_keyword("type") {
    if not @eat_keyword("is") { fail @error("expected 'is'") }
    var kinds = List<Text>()
    loop {
      kinds.push(@member_of(work.kinds, "a type of work"))
      if not @eat(",") { return :kind_is(kinds) }
    }
  }

  start = @position()
  tested = @template()
  if not has_field(tested) {
    fail @error_at(start, "this has no field, so it would never hold")
  }

  :prints(tested)
}

fn Parser.member_of(edit self, words: [Text], description: Str) -> Text {
  start = @position()
  word = @word()
  if not words.has(word) { fail @error_at(start, "'{word}' isn't {description}") }
  word
}

fn Parser.join(edit self) -> Template {
  @need("(")
  separator = @text()
  var parts = List<Template>()
  while @eat(",") { parts.push(@template()) }
  @need(")")
  :join(separator, parts)
}

fn Parser.argument(edit self) -> Template {
  @need("(")
  @template_until(")")
}

fn Parser.quoted(edit self) -> Template {
  @need("(")
  inner = @template()
  var open = "“", close = "”"
  if @eat(",") {
    open = @text()
    @need(",")
    close = @text()
  }

  @need(")")
  :styled(:quoted(open, close), inner)
}

fn Parser.name_list(edit self) -> Template {
  @need("(")
  role = @member_of(work.roles, "a list of names")
  var format = names.Format {}
  while @eat(",") {
    start = @position()
    option = @word()
    @need(":")
    match option {
      "form" => format.form = names.Form.all[@one_of(["family", "initials", "full"])]
      "inverted" => format.inverted = names.Inversion.all[@one_of(["no", "first", "all"])]
      "max" => format.max = @count()
      "keep" => format.keep = @count()
      "between" => format.between = @text()
      "last" => format.last = @text()
      "pair" => format.pair = @text()
      "et-al" => format.et_al = @text()
      "initial" => format.initial = @text()
      "comma" => format.comma = @text()
      else => fail @error_at(start, "'{option}' isn't an option of names")
    }
  }

  @need(")")
  :field(:names(role, format))
}

fn Parser.count(edit self) -> names.Count {
  start = @position()
  number = @input.eat_word(word_chars).to_int() else fail @error_at(start, "expected a number")
  names.Count.of(number) else fail @error_at(start, "expected at least 1")
}

fn field_named(name: Str) -> Field? {
  if work.roles.any(role => role == name) { return :names(name, names.Format {}) }
  if Fact.all.first_where(fact => fact.word == name) is some(fact) { return :fact(fact) }
  if work.is_value_field(name) { :value(name) } else { none }
}
