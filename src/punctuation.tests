import ./pieces { field, quoted, style }

test "the style's period isn't added to one that's there" {
  expect rich_text.plain(tidy([field("Smith, J."), style(". "), field("Why?"), style(".")], false))
    == "Smith, J. Why?"
  expect rich_text.plain(tidy([field("Smith, J."), style(", ed."), style(".")], false))
    == "Smith, J., ed."
  expect rich_text.plain(tidy(quoted("Why?") + [style(". ")], each(false, true))) == "“Why?” "
}

test "the punctuation of a field and the dots of an ellipsis are left alone" {
  expect rich_text.plain(tidy([field("Inc."), field(".NET")], false)) == "Inc..NET"
  expect rich_text.plain(tidy([field("Inc."), style("...")], false)) == "Inc...."
}

test "a period or a comma moves inside quotes only if the style says so" {
  expect rich_text.plain(tidy(quoted("Tides") + [style(", in")], true)) == "“Tides,” in"
  expect rich_text.plain(tidy(quoted("Tides") + [style(", in")], false)) == "“Tides”, in"
  expect rich_text.plain(tidy(quoted("Tides") + [style("; in")], true)) == "“Tides”; in"
}

test "tidying touches nothing but periods and commas" (pieces: List<Piece>, moves: Bool) {
  expect rich_text.plain(tidy(pieces, moves)).replace(".", "").replace(",", "")
    == rich_text.plain(pieces).replace(".", "").replace(",", "")
}

expect capitalize("ibid.") == "Ibid." and capitalize("é") == "É" and capitalize("") == ""

expect with_range_dashes("1-5, 7--9, A-3, 4-") == "1–5, 7–9, A-3, 4-"
