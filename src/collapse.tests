// Tests runs, from the manuscript to the finished text.
import server/scenarios { CommandResult }
import ./helpers { amended, by_title_style, cite, show, warnings, with_runs }

test "a run gives its name once, in the text and in the author's notes" {
  expect show(with_runs, "[@tides; @early; @late; @roe; @early] [@late]^[So [@early; @early].]")
    == "(Berg, 2001, 1999, 2005; Roe, 2004; Berg, 1999) (Berg, 2005)[^1]\n\n"
      + "[^1]: So (Berg, 1999, 1999)."
}

test "a run needs the same authors in the same order, or else the same editors" {
  expect show(with_runs, "[@coasts; @capes]") == "(Roe, 2010, 2012)"

  (a, b) = each(
    ("early", "ulla"),
    ("early", "pair"),
    ("pair", "swapped"),
    ("roe", "coasts"),
    ("late", "coasts"),
    ("log", "log"),
  )
  source = each("[@{a}; @{b}]", "[@{b}; @{a}]")
  expect show(with_runs, source)
    == show(with_runs, source.replace("; ", "] [")).replace(") (", "; ")
}

test "'between' stays after a locator" {
  expect show(
    amended(with_runs, [`collapse = " & "`, `between = " / "`]),
    "[@early, 3; @tides; @late, ch. 2; @early]",
  ) == "(Berg, 1999, p. 3 / 2001 & 2005, ch. 2 / 1999)"
}

test "a prefix begins a new run, and a work with no remainder is in none" {
  expect show(with_runs, "[see @early; but @tides; @late]")
    == "(see Berg, 1999; but Berg, 2001, 2005)"
  expect show(with_runs, "[@early; @undated, 3; @late]") == "(Berg, 1999; Berg, p. 3; Berg, 2005)"
  expect show(amended(with_runs, [`remainder = year " " place`]), "[@early; @undated]")
    == "(Berg, 1999; Berg)"
  expect show(amended(with_runs, [`remainder = year | "n.d."`]), "[@early; @undated; @late]")
    == "(Berg, 1999, n.d., 2005)"
}

test "a -@key is in a run like any other work" {
  expect show(with_runs, "[-@early; @tides] [@early; -@tides; @late] [@roe; -@early; -@tides]")
    == "(1999, 2001) (Berg, 1999, 2001, 2005) (Roe, 2004; 1999, 2001)"
}

test "a work in a run has had its first mention" {
  expect show(
    amended(with_runs, [`first = author " " year`, `later = who " " year`]),
    "[@early; @tides] [@tides]",
  ) == "(Ann Berg 1999, 2001) (Berg 2001)"
}

test "the same as above neither opens a run nor follows a run of two works" {
  same = `same = "ibid." [", " locator]`
  expect show(amended(with_runs, [same]), "[@early] [@early; @tides] [@tides] [@tides; @roe]")
    == "(Berg, 1999) (Berg, 1999, 2001) (Berg, 2001) (ibid.; Roe, 2004)"
  expect show(amended(with_runs, [same]), "[@early, 3] [@early, 3; @tides]")
    == "(Berg, 1999, p. 3) (Berg, 1999, p. 3; 2001)"
  expect show(amended(with_runs, [same]), "[@early] [@early; but @tides]")
    == "(Berg, 1999) (ibid.; but Berg, 2001)"
}

test "a work begins a new run if that's the only way to print its locator" {
  source = "[@early; @tides, 3; @late]"
  expect show(amended(with_runs, ["remainder = year"]), source)
    == "(Berg, 1999; Berg, 2001, p. 3; 2005)"
  expect warnings(amended(with_runs, ["remainder = year"]), source) == []

  without_locators = ["remainder = year", `first = who " " year`]
  expect show(amended(with_runs, without_locators), source) == "(Berg 1999, 2001; 2005)"
  expect warnings(amended(with_runs, without_locators), source)
    == ["1: the style doesn't print the locator of @tides"]
}

test "a work with no remainder opens no run, where it would read as the next work" {
  source = "[{each("", "-")}@undated; @early; @late]"
  expect show(with_runs, source) == "(Berg; Berg, 1999, 2005)"
  expect warnings(with_runs, source) == []
  expect warnings(
    amended(with_runs, [`remainder = year | "n.d."`, `first = who " " (year | "n.d.")`]),
    source,
  ) == []
  expect warnings(with_runs, "[@undated, 3; @early] [@undated; and @early] [@early; @undated]")
    == []
}

test "a run ends where 'narrative' prints another name, with each work's own detail" {
  house = amended(with_runs, ["tell-apart = initials"])
  source = "[@ulla] [@early; @late; @tides; @early]"
  expect show(house, source) == "(U. Berg, 2001) (Berg, 1999, 2005; A. Berg, 2001; Berg, 1999)"
  expect warnings(house, each(source, "[@ulla]\n[-@early; @tides]")) == []
  expect show(
    amended(with_runs, ["narrative = if editor \{ italic(who) } else \{ who }"]),
    "[@early; @late]",
  ) == "(Berg, 1999; Berg, 2005)"
}

test "the same as above stays out of a run if the short citation would drop its locator" {
  templates = [`same = "ibid." [", " locator]`, `later = who " " year`]
  expect show(amended(with_runs, templates), "[@early] [@early, 3; @tides; @late]")
    == "(Berg, 1999) (ibid., 3; Berg, 2001, 2005)"
}

const collapse_style = `
  citations = in-text
  sort = author | editor | title, year, title
  tell-apart = year-letters
  let who = names(author, form: family, max: 2) | names(editor, form: family, max: 2) | italic(title)
  let place = [[locator-label " "] locator]
  first = join(", ", who, year, place)
  bibliography = join(". ", names(author, inverted: first) | names(editor, inverted: first), year, title) "."
  narrative = who
  remainder = join(", ", year, place)
  collapse = ", "
  `

test "neighbors by one author give the name once" with scenarios {
  source = "Many agree [@early; @tides; @waves; @roe; @roe2]. Some doubt it [@tides; @roe; "
    + "@early]. Others wait [@waves; @early] [@tides].\n"
  expect cite(collapse_style, source) == CommandResult {
    stdout: "Many agree (Berg, 1999, 2001a, 2001b; Roe, 2004, 2006). Some doubt it (Berg, 2001a; "
      + "Roe, 2004; Berg, 1999). Others wait (Berg, 2001b, 1999) (Berg, 2001a).\n\n"
      + "# Bibliography\n\nBerg, Ann. 1999. Early.\n\nBerg, Ann. 2001a. Tides.\n\n"
      + "Berg, Ann. 2001b. Waves.\n\nRoe, Jo. 2004. Reefs.\n\nRoe, Jo. 2006. Shoals.\n",
  }
}

test "a locator keeps 'between', and a prefix brings the name back" with scenarios {
  source =
    "One [@early, p. 3; @tides; @waves, pp. 7-9]. Two [see @early; but see @tides; " + "@waves].\n"
  expect cite(collapse_style, source) == CommandResult {
    stdout: "One (Berg, 1999, p. 3; 2001a, 2001b, pp. 7–9). Two (see Berg, 1999; but see Berg, "
      + "2001a, 2001b).\n\n"
      + "# Bibliography\n\nBerg, Ann. 1999. Early.\n\nBerg, Ann. 2001a. Tides.\n\n"
      + "Berg, Ann. 2001b. Waves.\n",
  }
}

test "only the very same authors make a run" with scenarios {
  source = "One [@bo; @early; @pair]. Two [@team; @team2; @other].\n"
  expect cite(collapse_style, source) == CommandResult {
    stdout: "One (Berg, 2003; Berg, 1999; Berg and Roe, 2005). Two (Berg et al., 2007, 2008; "
      + "Berg et al., 2009).\n\n"
      + "# Bibliography\n\nBerg, Ann. 1999. Early.\n\n"
      + "Berg, Ann and Jo Roe. 2005. Salt.\n\nBerg, Ann, Jo Roe and Li Wu. 2007. Sand.\n\n"
      + "Berg, Ann, Jo Roe and Li Wu. 2008. Silt.\n\n"
      + "Berg, Ann, Li Wu and Jo Roe. 2009. Mud.\n\nBerg, Bo. 2003. Kelp.\n",
  }
}

test "edited works make runs among themselves" with scenarios {
  source = "One [@coasts; @capes; @roe; @chapter]. Two [@log; @log2].\n"
  expect cite(collapse_style, source) == CommandResult {
    stdout: "One (Roe, 2010, 2012; Roe, 2004, 2014). Two (*Harbour Log*, 1901; *Harbour Log*, "
      + "1902).\n\n"
      + "# Bibliography\n\n1901\\. Harbour Log.\n\n1902\\. Harbour Log.\n\n"
      + "Roe, Jo. 2004. Reefs.\n\nRoe, Jo. 2010. Coasts.\n\nRoe, Jo. 2012. Capes.\n\n"
      + "Roe, Jo. 2014. Bays.\n",
  }
}

test "a typed name and an author's note have runs too" with scenarios {
  house = collapse_style.replace(`collapse = ", "`, `collapse = " and "`)
  source = "Berg [-@early; @tides] says so, and so does Roe [-@roe; -@roe2].^[It is disputed "
    + "[see @roe; @roe2, p. 5].]\n"
  expect cite(house, source) == CommandResult {
    stdout: "Berg (1999 and 2001) says so, and so does Roe (2004 and 2006).[^1]\n\n[^1]: It is "
      + "disputed (see Roe, 2004 and 2006, p. 5).\n\n"
      + "# Bibliography\n\nBerg, Ann. 1999. Early.\n\nBerg, Ann. 2001. Tides.\n\n"
      + "Roe, Jo. 2004. Reefs.\n\nRoe, Jo. 2006. Shoals.\n",
  }
}

test "an undated work keeps its name" with scenarios {
  source = "It was known [@early; @tides; @undated, p. 3].\n"
  expect cite(collapse_style, source) == CommandResult {
    stdout: "It was known (Berg, 1999, 2001; Berg, p. 3).\n\n"
      + "# Bibliography\n\nBerg, Ann. 1999. Early.\n\nBerg, Ann. 2001. Tides.\n\n"
      + "Berg, Ann. Drafts.\n",
  }
}

test "'collapse' is a mistake with notes, or without the narrative templates" with scenarios {
  house = each(
    collapse_style.replace("narrative = who\nremainder = join(\", \", year, place)\n", ""),
    collapse_style.replace("in-text", "notes"),
  )
  result = cite(house, "One [@early; @tides].\n")
  expect result.exit_code == 1 and result.stdout == ""
  expect result.stderr.contains("error: a style with 'collapse' needs")
}

const in_press_style = by_title_style.replace(
  "date = year",
  `date = year | if type is article-journal { "in press" } else { "n.d." }`,
)

test "works that are cited by title share a run only if they share the title" with scenarios {
  source = "One [@atlas; @handbook]. Two [@atlas; @atlas2; @handbook]. Three [@water; @fish].\n"
  expect cite(by_title_style, source) == CommandResult {
    stdout: "One (*Atlas*, 1999; *Handbook*, 2001). Two (*Atlas*, 1999, 2005; *Handbook*, 2001). "
      + "Three (Water Act, 1999; Fisheries Act, 2001).\n\n# Bibliography\n\nAtlas. 1999.\n\n"
      + "Atlas. 2005.\n\nFisheries Act. 2001.\n\nHandbook. 2001.\n\nWater Act. 1999.\n",
  }
}

test "a run ends where a name gains or loses an initial" with scenarios {
  source = "One [@early; @tides] [@ulla]. Two [@tides; @early; @late]. "
    + "Berg [-@early; @late; @tides] agrees.\n"
  expect cite(in_press_style, source) == CommandResult {
    stdout: "One (Berg, 1999; A. Berg, 2001) (U. Berg, 2001). Two (A. Berg, 2001; Berg, 1999, 2005). "
      + "Berg (1999, 2005; A. Berg, 2001) agrees.\n\n"
      + "# Bibliography\n\nEarly. 1999.\n\nKelp. 2001.\n\nLate. 2005.\n\nTides. 2001.\n",
  }
}

test "an undated work is in no run" with scenarios {
  source = "One [@undated; @early; @tides]. Two [@undated, p. 3; @early]. "
    + "Three [see @early; @tides; but see @roe, p. 2; and also @early].\n"
  expect cite(by_title_style, source) == CommandResult {
    stdout: "One (Berg; Berg, 1999, 2001). Two (Berg, p. 3; Berg, 1999). Three (see Berg, 1999, "
      + "2001; but see Roe, 2004, p. 2; and also Berg, 1999).\n\n"
      + "# Bibliography\n\nDrafts.\n\nEarly. 1999.\n\nReefs. 2004.\n\nTides. 2001.\n",
  }
}

test "a remainder that fits two works is warned of, though their fallbacks differ" with scenarios {
  house = in_press_style.replace("narrative = who", "narrative = names(author, form: full)")
  expect cite(house, "One [@early; @tides] [@ulla].\n") == CommandResult {
    stdout: "One (Berg, 1999, 2001) (U. Berg, 2001).\n\n"
      + "# Bibliography\n\nEarly. 1999.\n\nKelp. 2001.\n\nTides. 2001.\n",
    stderr: "m:1: warning: @tides and @ulla can't be told apart: each is cited as \"Berg … 2001\"\n",
  }
}
