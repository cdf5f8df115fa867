// These tests run the real main on a simulated machine.
import server/scenarios { CommandResult, run_command }
import ./helpers { cite, library, refusal }

const house_style = `
  first = join(", ", author, italic(title), [[locator-label " "] locator])
  bibliography = [names(author, inverted: first) ". "] [italic(title) "."]
  `

test "a manuscript gets notes, and a bibliography of the works that it cites" with scenarios {
  expect cite(
    "\u{feff}{house_style}",
    "\u{feff}Seas rise [see @berg, 3-5; @anon].\n",
    "\u{feff}{library}",
  )
    == CommandResult {
      stdout: """
        Seas rise.[^1]

        [^1]: See N. Berg, *Tides*, pp. 3–5; *Why?*

        # Bibliography

        Berg, N. *Tides*.

        *Why?*

        """,
    }
}

test "a known key outside brackets gets a warning" with scenarios {
  expect cite(house_style, "@berg and @someone\n") == CommandResult {
    stdout: "@berg and @someone\n",
    stderr: "m:1: warning: @berg isn't read as a citation, so it's left as it is\n",
  }
}

test "works that look alike get a warning, and the manuscript is still printed" with scenarios {
  result = cite("first = \"Op. cit.\"\nbibliography = title | \"None\"", "[@berg]\n[@anon; @bare]")
  expect result.exit_code == 0 and result.stdout.ends_with("Tides\n\nWhy?\n\nNone\n")
  expect result.stderr
    == "m:2: warning: @anon, @bare and @berg can't be told apart: each is cited as \"Op. cit.\"\n"
}

test "every unknown key is reported, and nothing is printed" with scenarios {
  expect cite(house_style, "[@x]\n[@berg; @y; @x]")
    == refusal("m:1: error: @x isn't in the references\nm:2: error: @y isn't in the references\n")
}

test "a work that would print as nothing is refused" with scenarios {
  expect cite("first = title \", \" locator\nbibliography = title", "[@bare, 3]") == refusal(
    "m:1: error: the template 'first' prints nothing for @bare\nm:1: error: the template 'bibliography' prints nothing for @bare\n"
  )
}

test "a mistake in the manuscript says where it is" with scenarios {
  expect cite(house_style, "\n[@berg, @anon]")
    == refusal("m:2: error: put a semicolon between the works in a citation\n")
}

test "a mistake in the style says where it is" with scenarios {
  expect cite("first = titel", "")
    == refusal("s:1:9: error: 'titel' isn't a field or an earlier definition\n")
}

test "a mistake in the references says where it is" with scenarios {
  expect cite(house_style, "", "[\{}]") == refusal("r: error: \"[0]\": needs an id\n")
}

test "a missing file or operand ends with 2" with scenarios {
  scenarios.run(main, autostart: false, files: [], () => {
    expect run_command("s r m")
      == CommandResult { exit_code: 2, stderr: "cite: \"s\": no such file or folder\n" }
    expect run_command("s r").exit_code == 2
    expect run_command("--help").stdout.contains("usage")
  })
}

const examples = embed "../examples/"

fn example(name: Str) -> Text {
  (_, contents) = examples.first_where(((file, _)) => file == name) else panic("no such example")
  contents.utf8() else panic("an example isn't UTF-8")
}

test "the example styles print what the examples show" with scenarios {
  name = each("notes", "author-date")
  expect cite(example("{name}.style"), example("paper.md"), example("references.json"))
    == CommandResult { stdout: example("{name}.out.md") }
}

test "a damaged file is reported or used, and never crashes the program" (
  which: u8,
  position: u16,
  byte: u8?,
) {
  var files = ["notes.style", "references.json", "paper.md"].map(name => example(name).into_bytes())
  edit damaged = files[Int(which) % 3]
  at = Int(position) % damaged.size
  if byte is some(new_byte) { damaged[at] = new_byte } else { damaged.truncate(at) }

  parsed = style.parse(files[0].utf8_lossy()) catch _ { return }
  works = references.read(files[1]) catch _ { return }
  _ = typeset.run(parsed, works, files[2].utf8_lossy()) catch _ { return }
}

const notes_style = `
  sort = author
  first = join(", ", author, title, locator)
  later = join(", ", names(author, form: family), locator)
  bibliography = author ". " title "."
  `

test "indented code is printed as written, with a warning for a known key" with scenarios {
  code = "    grep \"^[A-Z]\" names | sed \"s/[^a-z]//\"\n    ~~~~\n\n\tx = y[@roe]"
  expect cite(
    notes_style,
    "1. We sampled kelp.\n\n    It was dried [@tides].\n\nThen we ran:\n\n{code}\n\nIt worked [@tides, p. 3].\n",
  )
    == CommandResult {
      stdout: "1. We sampled kelp.\n\n    It was dried.[^1]\n\nThen we ran:\n\n{code}\n\nIt worked.[^2]\n\n"
        + "[^1]: Ann Berg, Tides.\n\n[^2]: Berg, 3.\n\n# Bibliography\n\nAnn Berg. Tides.\n",
      stderr: "m:10: warning: @roe isn't read as a citation, so it's left as it is\n",
    }
}

test "a pattern in indented code doesn't become a note" with scenarios {
  expect cite(house_style, "    grep \"^[A-Z]\"\n")
    == CommandResult { stdout: "    grep \"^[A-Z]\"\n" }
}

const author_date_style = `
  citations = in-text
  sort = author, year, title
  tell-apart = initials, year-letters
  first = join(", ", names(author, form: family), year, [[locator-label " "] locator])
  bibliography = names(author, form: initials, inverted: all) " (" year "). " title "."
  `

test "a name that's typed with a Cyrillic letter gets a year letter" with scenarios {
  expect cite(author_date_style, "One [@cyrillic]. Two [@tides].\n") == CommandResult {
    stdout: "One (\u{412}erg, 2001b). Two (Berg, 2001a).\n\n# Bibliography\n\n"
      + "Berg, A. (2001a). Tides.\n\n\u{412}erg, A. (2001b). Waves.\n",
  }
}

test "a marker closes up over a quote's line break, but not over its blank line" with scenarios {
  expect cite(notes_style, "> The sea is deep\n> [@tides]. It is cold.\n>\n> [@roe] says so too.\n")
    == CommandResult {
      stdout: "> The sea is deep.[^1] It is cold.\n>\n> [^2] says so too.\n\n"
        + "[^1]: Ann Berg, Tides.\n\n[^2]: Jo Roe, Reefs.\n\n# Bibliography\n\nAnn Berg. Tides.\n\nJo Roe. Reefs.\n",
    }
}

test "a given name of two or three capitals is that many initials" with scenarios {
  works = `
    [{"id": "a", "title": "Kelp", "author": [{"family": "Smith", "given": "JR"}], "issued": {"date-parts": [[2001]]}},
     {"id": "b", "title": "Tides", "author": [{"family": "Smith", "given": "JA"}], "issued": {"date-parts": [[2001]]}},
     {"id": "c", "title": "Reefs", "author": [{"family": "WEBB", "given": "IAN"}], "issued": {"date-parts": [[1999]]}}]
    `
  expect cite(author_date_style, "One [@a]. Two [@b]. Three [@c].\n", works) == CommandResult {
    stdout: "One (J. R. Smith, 2001). Two (J. A. Smith, 2001). Three (WEBB, 1999).\n\n# Bibliography\n\n"
      + "Smith, J. A. (2001). Tides.\n\nSmith, J. R. (2001). Kelp.\n\nWEBB, I. (1999). Reefs.\n",
  }
}

test "a volume and page gets no p. unless the author wrote one" with scenarios {
  source = "One [@tides, 2:45]. Two [@roe, 2:45-47]. Three [@tides, p. 2:45]. Four [@roe, 45].\n"
  expect cite(author_date_style, source) == CommandResult {
    stdout: "One (Berg, 2001, 2:45). Two (Roe, 2004, 2:45–47). Three (Berg, 2001, p. 2:45). Four (Roe, 2004, p. 45).\n\n"
      + "# Bibliography\n\nBerg, A. (2001). Tides.\n\nRoe, J. (2004). Reefs.\n",
  }
}

test "a paragraph that begins with a citation and a colon doesn't define its note" with scenarios {
  expect cite(notes_style, "One.\n\n[@tides]:(b) two.\n") == CommandResult {
    stdout: "One.\n\n:[^1] (b) two.\n\n[^1]: Ann Berg, Tides.\n\n# Bibliography\n\nAnn Berg. Tides.\n",
  }
}

test "a note that opens with a citation names that work" with scenarios {
  expect cite(notes_style, "One [@tides]. Two.^[[@roe] disagrees with [@tides, p. 3].]\n")
    == CommandResult {
      stdout: "One.[^1] Two.[^2]\n\n[^1]: Ann Berg, Tides.\n\n[^2]: Jo Roe, Reefs disagrees with Berg, 3.\n\n"
        + "# Bibliography\n\nAnn Berg. Tides.\n\nJo Roe. Reefs.\n",
    }
}

test "a note that ends in an in-text citation gains nothing after it" with scenarios {
  expect cite(author_date_style, "One [@tides]. Two.^[Others disagree [@roe]]\n") == CommandResult {
    stdout: "One (Berg, 2001). Two.[^1]\n\n[^1]: Others disagree (Roe, 2004)\n\n"
      + "# Bibliography\n\nBerg, A. (2001). Tides.\n\nRoe, J. (2004). Reefs.\n",
  }
}

const narrative_style = `
  citations = in-text
  sort = author, year, title
  tell-apart = initials, year-letters
  let place = [[locator-label " "] locator]
  first = join(", ", names(author, form: family, max: 2, last: " & ") | title, year, place)
  narrative = names(author, form: family, max: 2)
  remainder = join(", ", year, place)
  bibliography = join(". ", author, year, title) "."
  `

test "narrative citations take locators and possessives" with scenarios {
  source =
    "@tides shows it, and @lund [pp. 3-5] agree [@lund]. @tides's view and @roe’s\n[ch. 2] differ. "
      + "Roe [see -@roe, 7; @tides] knew.^[@\{lund} did too.]\n"
  expect cite(narrative_style, source) == CommandResult {
    stdout: "Berg (2001) shows it, and Lund and Ng (2005, pp. 3–5) agree (Lund & Ng, 2005). "
      + "Berg's (2001) view and Roe’s (2004, ch. 2) differ. Roe (see 2004, p. 7; Berg, "
      + "2001) knew.[^1]\n\n[^1]: Lund and Ng (2005) did too.\n\n"
      + "# Bibliography\n\nAnn Berg. 2001. Tides.\n\nEva Lund and Li Ng. 2005. Salt.\n\n"
      + "Jo Roe. 2004. Reefs.\n",
  }
}

test "an address, a link and an unknown key are left as written" with scenarios {
  source = "Write to ann@tides.org or \\@tides, not `@tides`. @tides [posted it](http://x.org/@roe), and @tides "
    + "[@roe] agrees with @tides-2003 [p. 3].\n"
  expect cite(narrative_style, source) == CommandResult {
    stdout: "Write to ann@tides.org or \\@tides, not `@tides`. Berg (2001) [posted it](http://x.org/@roe), "
      + "and Berg (2001) (Roe, 2004) agrees with @tides-2003 [p. 3].\n\n"
      + "# Bibliography\n\nAnn Berg. 2001. Tides.\n\nJo Roe. 2004. Reefs.\n",
    stderr: "m:1: warning: @roe isn't read as a citation, so it's left as it is\nm:1: warning: "
      + "@tides-2003 isn't in the references, so it's left as it is\n",
  }
}

test "a typed name gets a warning where only initials tell works apart" with scenarios {
  source = "@jo and @waves differ [@tides]. Smith [-@al] agrees.\n"
  expect cite(narrative_style, source) == CommandResult {
    stdout: "J. Smith (2001) and Berg (2001b) differ (Berg, 2001a). Smith (2001) agrees.\n\n"
      + "# Bibliography\n\nAnn Berg. 2001a. Tides.\n\nAnn Berg. 2001b. Waves.\n\nAl "
      + "Smith. 2001. Cliffs.\n\nJo Smith. 2001. Dunes.\n",
    stderr: "m:1: warning: @al and @jo can't be told apart: each is cited as \"Smith "
      + "(2001)\"\n",
  }
}

test "a narrative citation counts for the same as above" with scenarios {
  house = narrative_style + "\nsame = \"ibid.\" [\", \" place]\n"
  source = "@tides [p. 3] shows it [@tides, p. 4]. @tides [p. 4] repeats it. @roe doubts that page [@tides, "
    + "p. 4]. Berg [-@tides, p. 4] insists.\n"
  expect cite(house, source) == CommandResult {
    stdout: "Berg (2001, p. 3) shows it (ibid., p. 4). Berg (2001, p. 4) repeats it. Roe "
      + "(2004) doubts that page (Berg, 2001, p. 4). Berg (2001, p. 4) insists.\n\n"
      + "# Bibliography\n\nAnn Berg. 2001. Tides.\n\nJo Roe. 2004. Reefs.\n",
  }
}

test "a style with notes gives a name its marker" with scenarios {
  house = `
    sort = author
    first = join(", ", author, title, locator)
    later = join(", ", names(author, form: family, max: 2), title, locator)
    same = "ibid." [", " locator]
    narrative = names(author, form: family, max: 2)
    remainder = join(", ", title, locator)
    bibliography = join(". ", author, year, title) "."
    `
  source = "@tides [p. 3] shows it [@tides, p. 3]. So do @okafor. But @okafor's [9] data differ.^[@okafor [12] "
    + "blame @roe.] Berg [-@tides, 5] agrees.\n"
  expect cite(house, source) == CommandResult {
    stdout: "Berg[^1] shows it.[^2] So do Okafor et al.[^3] But Okafor et al.'s[^4] data "
      + "differ.[^5] Berg[^6] agrees.\n\n[^1]: Ann Berg, Tides, 3.\n\n[^2]: Ibid.\n\n"
      + "[^3]: Ada Okafor, Eva Lund and Li Ng, Silt.\n\n[^4]: Ibid., 9.\n\n[^5]: Okafor "
      + "et al. (Silt, 12) blame Roe (Jo Roe, Reefs).\n\n[^6]: Berg, Tides, 5.\n\n"
      + "# Bibliography\n\nAnn Berg. 2001. Tides.\n\nAda Okafor, Eva Lund and Li Ng. "
      + "2015. Silt.\n\nJo Roe. 2004. Reefs.\n",
  }
}

test "a name may have no remainder" with scenarios {
  house = `
    citations = in-text
    sort = author, title
    tell-apart = extras
    first = join(" ", names(author, form: family, max: 2) extra(", " title), locator)
    narrative = names(author, form: family, max: 2)
    remainder = locator
    bibliography = join(". ", author, year, title) "."
    `
  source =
    "@roe says so, @roe [12] insists, and so do @okafor. @tides doubts it [@waves, 5]. He is firm "
      + "[-@roe].\n"
  expect cite(house, source) == CommandResult {
    stdout: "Roe says so, Roe (12) insists, and so do Okafor et al. Berg doubts it (Berg, "
      + "Waves 5). He is firm (Roe).\n\n"
      + "# Bibliography\n\nAnn Berg. 2001. Tides.\n\nAnn Berg. 2001. Waves.\n\nAda "
      + "Okafor, Eva Lund and Li Ng. 2015. Silt.\n\nJo Roe. 2004. Reefs.\n",
    stderr: "m:1: warning: @tides and @waves can't be told apart: each is cited as \"Berg\"\n",
  }
}

test "a remainder may be a number in brackets" with scenarios {
  house = `
    citations = in-text
    before = "["
    after = "]"
    let place = [[locator-label " "] locator]
    first = join(", ", entry-number, place)
    narrative = names(author, form: family, max: 2)
    remainder = join(", ", entry-number, place)
    bibliography = "(" entry-number ") " title "."
    `
  source = "@roe [p. 3] led, and others followed [@tides; @roe], as @lund report.\n"
  expect cite(house, source) == CommandResult {
    stdout: "Roe \\[1, p. 3\\] led, and others followed \\[2; 1\\], as Lund and Ng \\[3\\] "
      + "report.\n\n"
      + "# Bibliography\n\n(1) Reefs.\n\n(2) Tides.\n\n(3) Salt.\n",
  }
}

test "a narrative citation of a work with no name is refused" with scenarios {
  source = "@tides quotes @log.\n"
  expect cite(narrative_style, source)
    == refusal("m:1: error: the template 'narrative' prints nothing for @log\n")
}

test "a style with no narrative forms still refuses -@key" with scenarios {
  expect cite(house_style, "Berg [-@berg]") == refusal(
    "m:1: error: a citation that leaves out the author, as in [-@key], isn't supported\n"
  )
}

const collapse_style = `
  citations = in-text
  sort = author | editor | title, year, title
  tell-apart = year-letters
  let who = names(author, form: family, max: 2) | names(editor, form: family, max: 2) | italic(title)
  let place = [[locator-label " "] locator]
  first = join(", ", who, year, place)
  bibliography = join(". ", names(author, inverted: first) | names(editor, inverted: first), year, title) "."
  narrative = who
  remainder = join(", ", year, place)
  collapse = ", "
  `

test "neighbors by one author give the name once" with scenarios {
  source = "Many agree [@early; @tides; @waves; @roe; @roe2]. Some doubt it [@tides; @roe; "
    + "@early]. Others wait [@waves; @early] [@tides].\n"
  expect cite(collapse_style, source) == CommandResult {
    stdout: "Many agree (Berg, 1999, 2001a, 2001b; Roe, 2004, 2006). Some doubt it (Berg, 2001a; "
      + "Roe, 2004; Berg, 1999). Others wait (Berg, 2001b, 1999) (Berg, 2001a).\n\n"
      + "# Bibliography\n\nBerg, Ann. 1999. Early.\n\nBerg, Ann. 2001a. Tides.\n\n"
      + "Berg, Ann. 2001b. Waves.\n\nRoe, Jo. 2004. Reefs.\n\nRoe, Jo. 2006. Shoals.\n",
  }
}

test "a locator keeps 'between', and a prefix brings the name back" with scenarios {
  source =
    "One [@early, p. 3; @tides; @waves, pp. 7-9]. Two [see @early; but see @tides; " + "@waves].\n"
  expect cite(collapse_style, source) == CommandResult {
    stdout: "One (Berg, 1999, p. 3; 2001a, 2001b, pp. 7–9). Two (see Berg, 1999; but see Berg, "
      + "2001a, 2001b).\n\n"
      + "# Bibliography\n\nBerg, Ann. 1999. Early.\n\nBerg, Ann. 2001a. Tides.\n\n"
      + "Berg, Ann. 2001b. Waves.\n",
  }
}

test "only the very same authors make a run" with scenarios {
  source = "One [@bo; @early; @pair]. Two [@team; @team2; @other].\n"
  expect cite(collapse_style, source) == CommandResult {
    stdout: "One (Berg, 2003; Berg, 1999; Berg and Roe, 2005). Two (Berg et al., 2007, 2008; "
      + "Berg et al., 2009).\n\n"
      + "# Bibliography\n\nBerg, Ann. 1999. Early.\n\n"
      + "Berg, Ann and Jo Roe. 2005. Salt.\n\nBerg, Ann, Jo Roe and Li Wu. 2007. Sand.\n\n"
      + "Berg, Ann, Jo Roe and Li Wu. 2008. Silt.\n\n"
      + "Berg, Ann, Li Wu and Jo Roe. 2009. Mud.\n\nBerg, Bo. 2003. Kelp.\n",
  }
}

test "edited works make runs among themselves" with scenarios {
  source = "One [@coasts; @capes; @roe; @chapter]. Two [@log; @log2].\n"
  expect cite(collapse_style, source) == CommandResult {
    stdout: "One (Roe, 2010, 2012; Roe, 2004, 2014). Two (*Harbour Log*, 1901; *Harbour Log*, "
      + "1902).\n\n"
      + "# Bibliography\n\n1901\\. Harbour Log.\n\n1902\\. Harbour Log.\n\n"
      + "Roe, Jo. 2004. Reefs.\n\nRoe, Jo. 2010. Coasts.\n\nRoe, Jo. 2012. Capes.\n\n"
      + "Roe, Jo. 2014. Bays.\n",
  }
}

test "a typed name and an author's note have runs too" with scenarios {
  house = collapse_style.replace(`collapse = ", "`, `collapse = " and "`)
  source = "Berg [-@early; @tides] says so, and so does Roe [-@roe; -@roe2].^[It is disputed "
    + "[see @roe; @roe2, p. 5].]\n"
  expect cite(house, source) == CommandResult {
    stdout: "Berg (1999 and 2001) says so, and so does Roe (2004 and 2006).[^1]\n\n[^1]: It is "
      + "disputed (see Roe, 2004 and 2006, p. 5).\n\n"
      + "# Bibliography\n\nBerg, Ann. 1999. Early.\n\nBerg, Ann. 2001. Tides.\n\n"
      + "Roe, Jo. 2004. Reefs.\n\nRoe, Jo. 2006. Shoals.\n",
  }
}

test "an undated work keeps its name" with scenarios {
  source = "It was known [@early; @tides; @undated, p. 3].\n"
  expect cite(collapse_style, source) == CommandResult {
    stdout: "It was known (Berg, 1999, 2001; Berg, p. 3).\n\n"
      + "# Bibliography\n\nBerg, Ann. 1999. Early.\n\nBerg, Ann. 2001. Tides.\n\n"
      + "Berg, Ann. Drafts.\n",
  }
}

test "'collapse' is a mistake with notes, or without the narrative templates" with scenarios {
  house = each(
    collapse_style.replace("narrative = who\nremainder = join(\", \", year, place)\n", ""),
    collapse_style.replace("in-text", "notes"),
  )
  result = cite(house, "One [@early; @tides].\n")
  expect result.exit_code == 1 and result.stdout == ""
  expect result.stderr.contains("error: a style with 'collapse' needs")
}

const by_title_style = `
  citations = in-text
  sort = title, year
  tell-apart = initials, authors, year-letters
  let who = if type is legislation { title } else { names(author, form: family, max: 2) | italic(title) }
  let date = year
  let place = [[locator-label " "] locator]
  first = join(", ", who, date, place)
  bibliography = join(". ", title, year) "."
  narrative = who
  remainder = join(", ", date, place)
  collapse = ", "
  `

const in_press_style = by_title_style.replace(
  "date = year",
  `date = year | if type is article-journal { "in press" } else { "n.d." }`,
)

test "works that are cited by title share a run only if they share the title" with scenarios {
  source = "One [@atlas; @handbook]. Two [@atlas; @atlas2; @handbook]. Three [@water; @fish].\n"
  expect cite(by_title_style, source) == CommandResult {
    stdout: "One (*Atlas*, 1999; *Handbook*, 2001). Two (*Atlas*, 1999, 2005; *Handbook*, 2001). "
      + "Three (Water Act, 1999; Fisheries Act, 2001).\n\n# Bibliography\n\nAtlas. 1999.\n\n"
      + "Atlas. 2005.\n\nFisheries Act. 2001.\n\nHandbook. 2001.\n\nWater Act. 1999.\n",
  }
}

test "a run ends where a name gains or loses an initial" with scenarios {
  source = "One [@early; @tides] [@ulla]. Two [@tides; @early; @late]. "
    + "Berg [-@early; @late; @tides] agrees.\n"
  expect cite(in_press_style, source) == CommandResult {
    stdout: "One (Berg, 1999; A. Berg, 2001) (U. Berg, 2001). Two (A. Berg, 2001; Berg, 1999, 2005). "
      + "Berg (1999, 2005; A. Berg, 2001) agrees.\n\n"
      + "# Bibliography\n\nEarly. 1999.\n\nKelp. 2001.\n\nLate. 2005.\n\nTides. 2001.\n",
  }
}

test "an undated work is in no run" with scenarios {
  source = "One [@undated; @early; @tides]. Two [@undated, p. 3; @early]. "
    + "Three [see @early; @tides; but see @roe, p. 2; and also @early].\n"
  expect cite(by_title_style, source) == CommandResult {
    stdout: "One (Berg; Berg, 1999, 2001). Two (Berg, p. 3; Berg, 1999). Three (see Berg, 1999, "
      + "2001; but see Roe, 2004, p. 2; and also Berg, 1999).\n\n"
      + "# Bibliography\n\nDrafts.\n\nEarly. 1999.\n\nReefs. 2004.\n\nTides. 2001.\n",
  }
}

test "a remainder that fits two works is warned of, though their fallbacks differ" with scenarios {
  house = in_press_style.replace("narrative = who", "narrative = names(author, form: full)")
  expect cite(house, "One [@early; @tides] [@ulla].\n") == CommandResult {
    stdout: "One (Berg, 1999, 2001) (U. Berg, 2001).\n\n"
      + "# Bibliography\n\nEarly. 1999.\n\nKelp. 2001.\n\nTides. 2001.\n",
    stderr: "m:1: warning: @tides and @ulla can't be told apart: each is cited as \"Berg … 2001\"\n",
  }
}

test "a no-break space in a citation does what a plain space does" with scenarios {
  source = "One [see\u{a0}@early, p. 3]. Two [@early,\u{a0}p. 3-5]. "
    + "Three [@early\u{202f};\u{a0}@tides;&nbsp;@roe]. Four [@early, p.&nbsp;3]. Five [@roe\u{a0}p. 7]. "
    + "Six [see\u{a0}also @roe, ch.&nbsp;2]. Berg [see\u{a0}-@early] agrees.\n"
  expect cite(by_title_style, source) == CommandResult {
    stdout: "One (see Berg, 1999, p. 3). Two (Berg, 1999, pp. 3–5). Three (Berg, 1999, 2001; Roe, 2004). "
      + "Four (Berg, 1999, p. 3). Five (Roe, 2004, p. 7). Six (see\u{a0}also Roe, 2004, ch.&nbsp;2). "
      + "Berg (see 1999) agrees.\n\n# Bibliography\n\nEarly. 1999.\n\nReefs. 2004.\n\nTides. 2001.\n",
  }
}

test "a marker stays in its row, and below a rule or a comment" with scenarios {
  house = `
    sort = title
    first = join(", ", author, title, locator)
    later = join(", ", names(author, form: family), title, locator)
    narrative = names(author, form: family)
    remainder = join(", ", title, locator)
    bibliography = join(". ", title, year) "."
    `
  source = "Study | Result\n:-- | --:\n[@early] | rose\n[@roe] | fell\n\n___\n[@tides] says so.\n\n"
    + "<!-- check -->\n[@roe, p. 2] agrees.\n\nSo P(a | b) is small\n[see\u{a0}@early, p. 3].\n"
  expect cite(house, source) == CommandResult {
    stdout: "Study | Result\n:-- | --:\n[^1] | rose\n[^2] | fell\n\n___\n[^3] says so.\n\n"
      + "<!-- check -->\n[^4] agrees.\n\nSo P(a | b) is small.[^5]\n\n[^1]: Ann Berg, Early.\n\n"
      + "[^2]: Jo Roe, Reefs.\n\n[^3]: Ann Berg, Tides.\n\n[^4]: Roe, Reefs, 2.\n\n"
      + "[^5]: See Berg, Early, 3.\n\n# Bibliography\n\nEarly. 1999.\n\nReefs. 2004.\n\nTides. 2001.\n",
  }
}

test "a narrative citation takes no locator from the next row" with scenarios {
  source = "Result | Study\n--- | ---\nrose | @early\n[none] | @roe\n\n"
    + "That P(a | b) is small, @early\n[p. 3] shows.\n"
  expect cite(by_title_style, source) == CommandResult {
    stdout: "Result | Study\n--- | ---\nrose | Berg (1999)\n[none] | Roe (2004)\n\n"
      + "That P(a | b) is small, Berg (1999, p. 3) shows.\n\n"
      + "# Bibliography\n\nEarly. 1999.\n\nReefs. 2004.\n",
  }
}

test "comments and code in square brackets hold no citations" with scenarios {
  kept = "Then [run `cite @roe now` first], read [the `git diff @\{u}` output], "
    + "and stop [here <!-- @roe -->]."
  source = "One [@early; <!-- @roe; --> @tides]. Two [@early <!-- ; @roe -->]. "
    + "Three [@tides, p. 3<!-- check -->]. Four [see `f(a; @b)` in @early].\n\n{kept}\n"
  expect cite(by_title_style, source) == CommandResult {
    stdout: "One (Berg, 1999, 2001). Two (Berg, 1999). Three (Berg, 2001, p. 3). "
      + "Four (see `f(a; @b)` in Berg, 1999).\n\n{kept}\n\n"
      + "# Bibliography\n\nEarly. 1999.\n\nTides. 2001.\n",
  }
}

test "the example styles put no work in a container that it doesn't have" with scenarios {
  source = "So [@atlas] [@letters] [@report] [@article]"
  expect cite(example("notes.style"), source) == CommandResult {
    stdout: "So[^1][^2][^3][^4]\n\n[^1]: Els Dam, ed., *Atlas* (1999).\n\n"
      + "[^2]: Al Ng, *Letters*, ed. Els Dam (2004).\n\n[^3]: Al Ng, *Dikes* (2005).\n\n"
      + "[^4]: Al Ng, “Salt” (2006).\n\n# Bibliography\n\nDam, Els, ed. *Atlas*. 1999.\n\n"
      + "Ng, Al. *Dikes*. 2005.\n\nNg, Al. *Letters*. Edited by Els Dam. 2004.\n\n"
      + "Ng, Al. “Salt.” (2006).\n",
  }

  expect cite(example("author-date.style"), source) == CommandResult {
    stdout: "So (Dam, 1999) (Ng, 2004) (Ng, 2005) (Ng, 2006)\n\n# References\n\n"
      + "Dam, E. (Ed.) (1999). *Atlas*.\n\nNg, A. (2004). *Letters*.\n\n"
      + "Ng, A. (2005). *Dikes*.\n\nNg, A. (2006). *Salt*.\n",
  }
}

table Part  | json: Str {
  author    | `"author": [{"given": "Al", "family": "Ng"}]`
  editor    | `"editor": [{"given": "Els", "family": "Dam"}]`
  title     | `"title": "Salt"`
  container | `"container-title": "Soil"`
  volume    | `"volume": 8`
  issue     | `"issue": 3`
  pages     | `"page": "1-40"`
  publisher | `"publisher": "Delta"`
  place     | `"publisher-place": "Oslo"`
  year      | `"issued": 1999`
}

const stray_marks: List<Text> = [
  "  ", " ,", " .", " :", " )", "( ", "()", "(,", ",,", ",.", ",)", ":,", ":.", ":)", "..", ".:",
  "“”", "**", "\n.", "\n,",
]

// The work is entered twice, so that it also gets the detail that tells works apart.
test "no missing field leaves anything stray in the example styles" {
  house = style.parse(example(each("notes.style", "author-date.style")))
  kind = each("book", "chapter", "article-journal")
  parts = Part.all.filter(_ => each(false, true))
  members = "\"type\": \"{kind}\"{parts.map(part => ", {part.json}").join("")}"
  works = references.read("[\{\"id\": \"a\", {members}}, \{\"id\": \"b\", {members}}]")
  source = "So [@a, 7] [@b] [@a] [@b, 9]^[So @a [5].]"
  if not parts.any(part => part is :author | :editor | :title) {
    expect typeset.run(house, works, source) fails typeset.Refusal { .. }
    return
  }

  output = typeset.run(house, works, source).markdown.lower_ascii()
  expect stray_marks.filter(marks => output.contains(marks)) == []
  expect output.count(" in ") == output.count(" in *soil*")
  expect output.contains("soil") == parts.has(:container)
  expect output.contains("1–40")
    == (parts.has(:pages) and (parts.has(:container) or kind == "article-journal"))
}
