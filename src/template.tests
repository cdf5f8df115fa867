import ./markdown
import ./work { Name }

const book = Work {
  id: "tides",
  kind: "book",
  values: Map.of_pairs([
    ("title", Value { text: "tides" }),
    ("volume", Value { text: "2" }),
    ("note", Value { text: "On <i>Fucus</i>" }),
  ]),
  names: Map.of_pairs([("editor", [Name { family: "Berg" }, Name { family: "Roe" }])]),
}

fn show(template: Template) -> Text { markdown.write(render(template, Context { work: book })) }

fn value(name: Str) -> Template { :field(:value(name)) }

fn bracketed(inner: Template) -> Template {
  :group(:sequence([:literal("("), inner, :literal(")")]))
}

test "a group prints only if one of its fields does" {
  expect show(bracketed(value("volume"))) == "(2)"
  expect show(bracketed(value("issue"))) == ""
  expect show(bracketed(bracketed(value("issue")))) == ""
  expect show(bracketed(:sequence([bracketed(value("issue")), value("volume")]))) == "(2)"
}

test "a separator goes only between parts that print" {
  parts = [value("issue"), value("title"), value("page"), value("volume"), value("DOI")]
  expect show(:join(", ", parts)) == "tides, 2"
}

test "a fallback is used when the preferred template has only punctuation" {
  expect show(:fallback(value("title"), :literal("Untitled"))) == "tides"
  expect show(:fallback(:sequence([:literal("no. "), value("issue")]), :literal("n.p."))) == "n.p."
}

fn answer(condition: Condition) -> Text {
  show(:choice(condition, :literal("yes"), :literal("no")))
}

test "conditions" {
  expect answer(:prints(value("title"))) == "yes" and answer(:prints(value("issue"))) == "no"
  expect answer(:kind_is(["report", "book"])) == "yes" and answer(:kind_is(["report"])) == "no"
  expect answer(:several("editor")) == "yes" and answer(:several("author")) == "no"
}

test "effects change what's printed, and add nothing to what isn't" {
  expect show(:styled(:italic, :styled(:capital, value("title")))) == "*Tides*"
  expect show(:styled(:italic, value("note"))) == "*On* Fucus"
  expect show(:styled(:bold, :styled(:upper, value("title")))) == "**TIDES**"
  expect show(:styled(:quoted("«", "»"), value("title"))) == "«tides»"
  expect show(:styled(:quoted("«", "»"), value("issue"))) == ""
}

test "an extra in the last option of a fallback leaves no punctuation for an empty field" {
  template: Template =
    :fallback(value("page"), :extra(:sequence([value("issue"), :literal(", ed.")])))
  expect render(template, Context { work: book, detail: Detail { has_extras: true } }) == []
}
