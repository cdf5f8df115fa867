import scan

const minimal = "first = title\nbibliography = title\n"

fn mistake_in(source: Str) -> Text {
  _ = parse(source) catch scan.ParseError(e) { return "{e.line}:{e.column}: {e.message}" }
  "none"
}

test "the wrapping of a citation depends on where it goes, unless it's set" {
  in_notes = parse(minimal).layout
  expect in_notes.placement == :notes and in_notes.before == "" and in_notes.after == "."

  in_text = parse(minimal + "citations = in-text\r\nbefore = \"[\"\r\n").layout
  expect in_text.placement == :in_text and in_text.before == "[" and in_text.after == ")"
}

test "a statement goes on over indented lines, and can use earlier definitions" {
  style =
    parse("let name = title\n  # why\n  | year\nfirst = name\nbibliography = (\n  title | year\n)")
  expect style.first == style.bibliography
}

test "mistakes are reported where they are" {
  expect mistake_in("first = title") == "1:14: the style needs a template called 'bibliography'"
  expect mistake_in(minimal + "first = year") == "3:1: 'first' is already set"
  expect mistake_in("frist = title")
    == "1:1: 'frist' isn't a setting; to define it, put 'let' before it"
  expect mistake_in("first = title]") == "1:14: expected a statement at the start of a line"
  expect mistake_in("tell-apart = authors, authors") == "1:23: 'authors' is already listed"
  expect mistake_in("let title = year") == "1:5: 'title' already has a meaning"
  expect mistake_in("let a = a") == "1:9: 'a' isn't a field or an earlier definition"
  expect mistake_in("first =\nbibliography = title") == "2:1: expected a field, a text or a group"
}

test "a style has both 'narrative' and 'remainder', or neither" {
  expect parse(minimal).narrative is none

  style = parse("first = author\nbibliography = year\nremainder = year\nnarrative = author")
  expect style.narrative == Narrative { name: style.first, remainder: style.bibliography }
  expect mistake_in(minimal + "narrative = author")
    == "3:19: a style with 'narrative' needs 'remainder' too"
  expect mistake_in(minimal + "remainder = year")
    == "3:17: a style with 'remainder' needs 'narrative' too"
}

test "'collapse' needs citations in the text, 'narrative' and 'remainder'" {
  needs = [
    each("citations = in-text", "citations = notes", ""),
    each("narrative = author", ""),
    each("remainder = year", ""),
  ]
  source = "collapse = \", \"\n{minimal}{needs.join("\n")}"
  if needs[0] == "citations = in-text" and not needs.has("") {
    expect parse(source).layout.collapse == ", "
  } else {
    expect mistake_in(source).ends_with(
      ": a style with 'collapse' needs 'citations = in-text', 'narrative' and 'remainder'"
    )
  }
}
