import ./helpers { amended, finish, in_text, warnings, with_bibliography, with_memory }
import ./typeset { Refusal }

test "a locator that the style doesn't print gets a warning" {
  expect warnings(with_bibliography("first = title"), "[@tides]\n[@waves, 3]")
    == ["2: the style doesn't print the locator of @waves"]
}

test "a locator that the remainder doesn't print gets a warning" {
  expect warnings(amended(in_text, ["remainder = year"]), "[-@tides, 3]")
    == ["1: the style doesn't print the locator of @tides"]
}

test "a key that's left in a locator, or has an ending, gets a warning" {
  source =
    each("[@tides, p. 3 (@waves)]", "[cf.@waves and @tides]", "As @waves's book says [@tides]")
  expect warnings(with_memory, source).map(message => "{message.first_bytes(10)}") == ["1: @waves "]
}

test "a known key is either cited, refused or warned of, wherever it's written" {
  before = each(" ", "\u{a0}", " (", " “", " *", " _", "/", " cf.", "—")
  after = each("", " ", "'s", "’s", ")", "”", "_", "—so", "/x", "\u{a0}3", ".^[So.]")
  source = each("So X", "So^[see X]", "[see X and @tides]", "[@tides, p. 3 X]", "[see X]")
    .replace(" X", "{before}@waves{after}")
  finished = finish(with_memory, source) catch Refusal(_) { return }
  expect finished.markdown.contains("@waves")
    == finished.warnings.any(warning => warning.message.starts_with("@waves "))
}

test "an escaped key, an address and a longer key get no warning" {
  expect warnings(
    with_memory,
    each(`[@tides, \@waves]`, "[@tides, to ann@waves.org]", "@wavesb and @waves2"),
  ) == []
}

test "a letter that the bibliography doesn't print gets a warning" {
  house =
    with_bibliography(`first = publisher " n.d." ["-" letter]` + "\ntell-apart = year-letters")
  expect warnings(house, "[@waves] [@tides]") == [
    "1: the bibliography doesn't print the year letter of @waves",
    "1: the bibliography doesn't print the year letter of @tides",
  ]
}
