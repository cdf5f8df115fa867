import ./markdown
import ./work { Name, Value, Work }

const book = Work {
  id: "tides",
  kind: "book",
  values: Map.of_pairs([("title", Value { text: "Tides" }), ("year", Value { text: "2001" })]),
  names: Map.of_pairs([
    ("editor", [Name { family: "Berg", given: "Nils" }, Name { family: "Roe", given: "Ann" }]),
    ("director", [Name { family: "Lund" }, Name { family: "Moe" }, Name { family: "Zorn" }]),
  ]),
}

// Returns what a template prints for the book, or what's wrong with it.
fn show(source: Str) -> Text {
  indented = " {source}"
  var parser = Parser.new(indented)
  parsed = parser.template() catch scan.ParseError(e) { return "{e.column - 1}: {e.message}" }
  expect parser.is_at_end()
  markdown.write(template.render(parsed, template.Context { work: book }))
}

test "sequences, groups, fallbacks and effects" {
  expect show(`italic(title) [" (" year ")"] [", " page] # a comment`) == "*Tides* (2001)"
  expect show(`author ", " | editor ", " | "Anon."`) == "Nils Berg and Ann Roe, "
  expect show(`"(" (page | "n.p.") ")"`) == "(n.p.)"
  expect show(`join(", ", author, quoted(title), quoted(year, "<", "\""))`) == `“Tides”, \<2001"`
  expect show(`bold(title) " " upper(title) " " capital("in " year)`) == "**Tides** TIDES In 2001"
}

test "the last option of a fallback leaves no punctuation for an empty field" {
  expect show(`author | translator ", trans."`) == ""
  expect show(`author | (translator | compiler) ", ed."`) == ""
  expect show(`author | translator | "n.d." ["-" letter]`) == "n.d."
  expect show(`author | "(" (page | "n.p.") ")"`) == "(n.p.)"
  expect show(`author | if page { page } else { "n.p." }`) == "n.p."
}

test "a group of empty fields vanishes along with the fallbacks and choices in it" {
  expect show(`["(" (page | "n.p.") ")"]`) == ""
  expect show(`["(" if title { page } else { year } ")"]`) == ""
  expect show(`["(" (page | year) ")"]`) == "(2001)"
}

test "choices" {
  expect show(`if type is report, book { "a" } else { "b" }`) == "a"
  expect show(`if author { "a" } else if several editor { "b" } else { "c" }`) == "b"
  expect show(`if author | page { "a" }`) == ""
}

test "the options of names" {
  expect show(`names(editor, form: family, max: 1, et-al: " u. a.")`) == "Berg u. a."
  expect show(`names(editor, form: initials, inverted: all, initial: "", comma: " ", pair: ", ")`)
    == "Berg N, Roe A"
  expect show(`names(director, max: 2, keep: 2, between: "; ")`) == "Lund; Moe et al."
}

test "mistakes are reported where they are" {
  expect show(`title titel`) == "7: 'titel' isn't a field or an earlier definition"
  expect show(`[title`) == "7: expected ']'"
  expect show(`title "abc`) == "7: this text isn't closed"
  expect show(`title |`) == "8: expected a field, a text or a group"
  expect show(`["a"]`) == "1: this group has no field, so it would never print"
  expect show(`"a" | title`) == "1: this has no field, so it would never be chosen"
  expect show(`if "a" { title }`) == "4: this has no field, so it would never hold"
  expect show(`if type is novel { "a" }`) == "12: 'novel' isn't a type of work"
  expect show(`names(title)`) == "7: 'title' isn't a list of names"
  expect show(`names(author, max: 0)`) == "20: expected at least 1"
  expect show(`names(author, form: short)`) == "21: expected one of: family, initials, full"
  expect show("(".repeat(1000)) fails TooDeep {}
}

test "a choice in the last option of a fallback leaves no punctuation either" {
  expect show(`author | if type is book { translator ", trans." }`) == ""
}

// Ways to wrap a template, each of which prints it for the book.
table Wrapper | open: Str                   | close: Str {
  italic      | "italic("                   | ")"
  brackets    | `"(" (`                     | `) ")"`
  joined      | `join(", ", `               | ")"
  if_alone    | "if type is book \{"        | "}"
  if_branch   | "if title \{"               | `} else { "none" }`
  else_branch | `if page { "none" } else {` | "}"
  else_field  | "if page \{ page } else \{" | "}"
  fallback    | "(page | "                  | ")"
}

type Wrappers = List<Wrapper> where it.size <= 5

fn wrapped(core: Str, wrappers: [Wrapper]) -> Text {
  var source: Text = core
  for wrapper in wrappers { source = "{wrapper.open}{source}{wrapper.close}" }
  source
}

test "a last option prints just when it can do without its fields, however deep they are" (
  wrappers: Wrappers,
) {
  expect show("author | " + wrapped(`translator ", trans."`, wrappers)) == ""
  expect show("author | " + wrapped(`"n.d." ["-" letter]`, wrappers)).contains("n.d.")
  expect show("author | " + wrapped(`year ", or so"`, wrappers)).contains("2001, or so")
}
