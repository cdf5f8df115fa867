import server/scenarios { CommandResult }
import ./helpers { cite, ibid_style }
import ./manuscript { Placement }

fn show(source: Str, placement: Placement = :notes) -> Text {
  rows = occurrences(manuscript.parse(source, placement).citations)
  rows.map(row => row.map(occurrence => occurrence.name).join("+")).join(" ")
}

test "a work is new once, and then it's the same as above or a later mention" {
  expect show("[@a] [@a] [@a] [@b] [@a]", each(Placement.all))
    == "first same_place same_place first later"
}

test "a citation of several works can't be referred to as the same" {
  expect show("[@a; @b] [@b]") == "first+first later"
  expect show("[@a; @b] [@a]") == "first+first later"
  expect show("[@a] [@a; @b; @b]") == "first same_place+first+later"
  expect show("[@a] [@b; @a]") == "first first+later"
}

test "locators" {
  expect show("[@a, 3] [@a, p. 3] [@a, 4] [@a]") == "first same_place same_work later"
  expect show("[@a] [@a, 3]") == "first same_work"
  expect show("[@a, 3; @a, 4] [@a, 4]") == "first+later same_work"
}

test "the whole of the note before has to name the one work" {
  expect show("^[[@a] but [@b]] [@b]") == "first first later"
  expect show("^[[@a] but [@b], and [@b]]") == "first first same_place"
  expect show("^[[@a] and [@a]] [@a]") == "first same_place same_place"
  expect show("[@a] ^[An aside.] [@a]") == "first later"
}

test "the text and the notes don't refer to each other" {
  expect show("[@a] ^[[@a]] [@a]", :in_text) == "first later later"
  expect show("[@a] ^[An aside.] [@a]", :in_text) == "first same_place"
}

test "a remark isn't a new place, so it can't follow 'same as above' and a page" {
  expect show("[@a, 3] [@a, emphasis added]") == "first later"
  expect show("[@a] [@a, emphasis added]") == "first same_work"
  expect show(each("[@a, 3] [@a, ch. 2]", "[@a, 3] [@a, p. xii]")) == "first same_work"
}

test "a remark, an aside or a note of two works brings the short citation back" with scenarios {
  source = "One [@tides, p. 3]. Two [@tides, p. 4]. Three [@tides, my italics]. "
    + "Four.^[An aside.] Five [@tides]. Six.^[See [@roe] and [@tides].] Seven [@tides]. "
    + "Eight [@tides].\n"
  expect cite(ibid_style, source) == CommandResult {
    stdout: "One.[^1] Two.[^2] Three.[^3] Four.[^4] Five.[^5] Six.[^6] Seven.[^7] Eight.[^8]\n\n"
      + "[^1]: Ann Berg, Tides, 3.\n\n[^2]: Ibid., 4.\n\n[^3]: Berg (n 1), my italics.\n\n"
      + "[^4]: An aside.\n\n[^5]: Berg (n 1).\n\n[^6]: See Jo Roe, Reefs and Berg (n 1).\n\n"
      + "[^7]: Berg (n 1).\n\n[^8]: Ibid.\n\n# Bibliography\n\nAnn Berg. Tides.\n\n"
      + "Jo Roe. Reefs.\n",
  }
}
