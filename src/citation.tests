import server/scenarios { CommandResult }
import ./helpers { author_date_style, cite }

test "a citation has mentions, each with a prefix, a key and a locator" {
  expect parse("see\n  also @berg:2001, ch. 2;@roe.") == [
    Mention { key: "berg:2001", prefix: "see also", locator: Locator { text: "ch. 2" } },
    Mention { key: "roe" },
  ]
  expect parse("@\{a, b.} 4")
    == [Mention { key: "a, b.", locator: Locator { label: "p.", text: "4" } }]
}

test "other things in brackets aren't citations" {
  expect parse(each("sic", "", "ann@example.org", "5 @ 3", `\@berg`)) is none
}

fn locator_of(text: Str) -> Locator { parse_locator(Phrase(text)) }

test "pages are recognized however they're written" {
  expect locator_of(each("3", "p. 3", "p.3", "p.\u{a0}3", "page 3"))
    == Locator { label: "p.", text: "3" }
  expect locator_of(each("3-5", "pp. 3--5", "p. 3–5")) == Locator { label: "pp.", text: "3–5" }
  expect locator_of("3, 9").label == "pp." and locator_of("3, my italics").label == "p."
  expect locator_of("p. xii") == Locator { label: "p.", text: "xii" }
  expect locator_of("2nd ed.") == Locator { text: "2nd ed." }
  expect locator_of("p.m. edition") == Locator { text: "p.m. edition" }
  expect locator_of("para. 3") == Locator { text: "para. 3" }
}

test "a malformed citation is refused" {
  expect parse(each("@a; b", "@a;")) fails Mistake.no_key
  expect parse(each("@a, @b", "@a,@b", "@a,\u{a0}@b", "@a and @b")) fails Mistake.two_keys
  expect parse("-@a") fails Mistake.author_left_out
}

test "the author's dashes and dots in a locator are left alone" {
  text = each("3---a slip", "3 -- or so", "3, on `--force`")
  expect locator_of(text) == Locator { label: "p.", text }
  expect locator_of("pp. xii--xv").text == "xii–xv"
  expect parse("@a... or so") == [Mention { key: "a", locator: Locator { text: "... or so" } }]
}

test "a key in braces may have a semicolon, as some DOIs do" {
  expect parse("@\{10.1002/3.0.CO;2-0}; @b")
    == [Mention { key: "10.1002/3.0.CO;2-0" }, Mention { key: "b" }]
}

test "braces hold any key that doesn't have a closing brace" (codes: List<u8>) {
  characters = `a1;,.:-@{\/<>é `.char_list()
  middle = codes.map(code => "{characters[Int(code) % characters.size]}").join("")
  key = "x{middle}x".words().list().join(" ")
  expect parse("see @\{{key}}, ch. 2; @\{{key}}")
    == [Mention { key, prefix: "see", locator: Locator { text: "ch. 2" } }, Mention { key }]
}

test "what follows the pages isn't taken for more pages" {
  text =
    each("3, https://x.org/2020-01-02/a--b", "3, ISBN 0-19-852663-6", "3, table 2-1", "3, 2nd ed.")
  expect locator_of("p. {text}") == Locator { label: "p.", text }
}

test "the word 'page' is a label only before a page's number" {
  text = each("page proofs", "pages unnumbered")
  expect locator_of(text) == Locator { text }
}

table Pages | written: Str             | label: Str | printed: Str {
  one       | "3"                      | "p."       | "3"
  range     | "page 3-5"               | "pp."      | "3–5"
  roman     | "pages xii--xv"          | "pp."      | "xii–xv"
  several   | "3, 7-9 and 11-12n2"     | "pp."      | "3, 7–9 and 11–12n2"
  spaced    | "pp.\u{a0}3-5,\u{a0}7-9" | "pp."      | "3–5,\u{a0}7–9"
}

table Aside | text: Str {
  link      | "https://x.org/1-2/a--b"
  isbn      | "0-19-852663-6"
  date      | "2020-01-02"
  figure    | "fig. 2-1"
  edition   | "2nd ed."
  code      | "`1-2`"
  words     | "page proofs"
}

test "pages are tidied, and whatever follows them is the author's" (
  cited: Pages,
  asides: List<(Aside, Bool)>,
) {
  rest =
    asides.map(((aside, has_comma)) => "{if has_comma { "," } else { "" }} {aside.text}").join("")
  expect locator_of("{cited.written}{rest}")
    == Locator { label: cited.label, text: "{cited.printed}{rest}" }
}

// What may follow a locator's first number, and the label that it gets if the author wrote none.
table Sequel | written: Str    | label: Str | printed: Str {
  nothing    | ""              | "p."       | ""
  range      | "-99"           | "pp."      | "–99"
  remark     | ": see there"   | "p."       | ": see there"
  letter     | ":a"            | "p."       | ":a"
  then_verse | ", 2:45"        | "pp."      | ", 2:45"
  verse      | ":4"            | ""         | ":4"
  verses     | ":45-47, 3:1-2" | ""         | ":45–47, 3:1–2"
  times      | ":02:10--1:03"  | ""         | ":02:10–1:03"
}

test "a number is called a page only if it could be one, or the author says so" (
  number: u16,
  sequel: Sequel,
  aside: Aside?,
) {
  rest = if aside is some(added) { " {added.text}" } else { "" }
  written = "{number}{sequel.written}{rest}"
  text = "{number}{sequel.printed}{rest}"
  expect locator_of(written) == Locator { label: sequel.label, text }
  expect locator_of(written).names_a_place()
  expect locator_of("pp. {written}") == Locator { label: "pp.", text }
  if sequel.label.is_empty() {
    expect locator_of("{each("p.", "page")} {written}") == Locator { label: "p.", text }
  }
}

test "-@key is a mention whose name the author has typed" {
  expect parse("-@a;-@b; see -@c, ch. 2; @d", allows_typed_names: true) == [
    Mention { key: "a", naming: :typed },
    Mention { key: "b", naming: :typed },
    Mention { key: "c", prefix: "see", locator: Locator { text: "ch. 2" }, naming: :typed },
    Mention { key: "d" },
  ]
}

test "a hyphen that ends a prefix isn't taken from it" {
  expect parse(
    each("anti-@a", "see---@a", `\-@a`),
    allows_typed_names: true,
  ) fails Mistake.joined_hyphen
}

test "backticks in keys in braces aren't code" {
  expect parse("@\{o`a}; @\{o`b}") == [Mention { key: "o`a" }, Mention { key: "o`b" }]
}

test "a volume and page gets no p. unless the author wrote one" with scenarios {
  source = "One [@tides, 2:45]. Two [@roe, 2:45-47]. Three [@tides, p. 2:45]. Four [@roe, 45].\n"
  expect cite(author_date_style, source) == CommandResult {
    stdout: "One (Berg, 2001, 2:45). Two (Roe, 2004, 2:45–47). Three (Berg, 2001, p. 2:45). Four (Roe, 2004, p. 45).\n\n"
      + "# Bibliography\n\nBerg, A. (2001). Tides.\n\nRoe, J. (2004). Reefs.\n",
  }
}

test "within a citation, a key in braces may have an escaped bracket" {
  expect parse(`@{a\];b}; @c`) == [Mention { key: `a\];b` }, Mention { key: "c" }]
}

test "a brace that's opened in a bare key doesn't hide the code after it" {
  expect parse("@a@\{x `y} @b`") == [Mention { key: "a@\{x", locator: Locator { text: "`y} @b`" } }]
}
