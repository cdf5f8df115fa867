// Tests the command itself: its files, its messages and its exit codes.
import server/scenarios { CommandResult, run_command }
import ./helpers { author_date_style, by_title_style, cite, library, notes_style, refusal }

const house_style = `
  first = join(", ", author, italic(title), [[locator-label " "] locator])
  bibliography = [names(author, inverted: first) ". "] [italic(title) "."]
  `

test "a manuscript gets notes, and a bibliography of the works that it cites" with scenarios {
  expect cite(
    "\u{feff}{house_style}",
    "\u{feff}Seas rise [see @berg, 3-5; @anon].\n",
    "\u{feff}{library}",
  )
    == CommandResult {
      stdout: """
        Seas rise.[^1]

        [^1]: See N. Berg, *Tides*, pp. 3–5; *Why?*

        # Bibliography

        Berg, N. *Tides*.

        *Why?*

        """,
    }
}

test "a known key outside brackets gets a warning" with scenarios {
  expect cite(house_style, "@berg and @someone\n") == CommandResult {
    stdout: "@berg and @someone\n",
    stderr: "m:1: warning: @berg isn't read as a citation, so it's left as it is\n",
  }
}

test "works that look alike get a warning, and the manuscript is still printed" with scenarios {
  result = cite("first = \"Op. cit.\"\nbibliography = title | \"None\"", "[@berg]\n[@anon; @bare]")
  expect result.exit_code == 0 and result.stdout.ends_with("Tides\n\nWhy?\n\nNone\n")
  expect result.stderr
    == "m:2: warning: @anon, @bare and @berg can't be told apart: each is cited as \"Op. cit.\"\n"
}

test "every unknown key is reported, and nothing is printed" with scenarios {
  expect cite(house_style, "[@x]\n[@berg; @y; @x]")
    == refusal("m:1: error: @x isn't in the references\nm:2: error: @y isn't in the references\n")
}

test "a work that would print as nothing is refused" with scenarios {
  expect cite("first = title \", \" locator\nbibliography = title", "[@bare, 3]") == refusal(
    "m:1: error: the template 'first' prints nothing for @bare\nm:1: error: the template 'bibliography' prints nothing for @bare\n"
  )
}

test "a mistake in the manuscript says where it is" with scenarios {
  expect cite(house_style, "\n[@berg, @anon]")
    == refusal("m:2: error: put a semicolon between the works in a citation\n")
}

test "a mistake in the style says where it is" with scenarios {
  expect cite("first = titel", "")
    == refusal("s:1:9: error: 'titel' isn't a field or an earlier definition\n")
}

test "a mistake in the references says where it is" with scenarios {
  expect cite(house_style, "", "[\{}]") == refusal("r: error: \"[0]\": needs an id\n")
}

test "a missing file or operand ends with 2" with scenarios {
  scenarios.run(main, autostart: false, files: [], () => {
    expect run_command("s r m")
      == CommandResult { exit_code: 2, stderr: "cite: \"s\": no such file or folder\n" }
    expect run_command("s r").exit_code == 2
    expect run_command("--help").stdout.contains("usage")
  })
}

test "a name that's typed with a Cyrillic letter gets a year letter" with scenarios {
  expect cite(author_date_style, "One [@cyrillic]. Two [@tides].\n") == CommandResult {
    stdout: "One (\u{412}erg, 2001b). Two (Berg, 2001a).\n\n# Bibliography\n\n"
      + "Berg, A. (2001a). Tides.\n\n\u{412}erg, A. (2001b). Waves.\n",
  }
}

test "a marker closes up over a quote's line break, but not over its blank line" with scenarios {
  expect cite(notes_style, "> The sea is deep\n> [@tides]. It is cold.\n>\n> [@roe] says so too.\n")
    == CommandResult {
      stdout: "> The sea is deep.[^1] It is cold.\n>\n> [^2] says so too.\n\n"
        + "[^1]: Ann Berg, Tides.\n\n[^2]: Jo Roe, Reefs.\n\n# Bibliography\n\nAnn Berg. Tides.\n\nJo Roe. Reefs.\n",
    }
}

test "a given name of two or three capitals is that many initials" with scenarios {
  works = `
    [{"id": "a", "title": "Kelp", "author": [{"family": "Smith", "given": "JR"}], "issued": {"date-parts": [[2001]]}},
     {"id": "b", "title": "Tides", "author": [{"family": "Smith", "given": "JA"}], "issued": {"date-parts": [[2001]]}},
     {"id": "c", "title": "Reefs", "author": [{"family": "WEBB", "given": "IAN"}], "issued": {"date-parts": [[1999]]}}]
    `
  expect cite(author_date_style, "One [@a]. Two [@b]. Three [@c].\n", works) == CommandResult {
    stdout: "One (J. R. Smith, 2001). Two (J. A. Smith, 2001). Three (WEBB, 1999).\n\n# Bibliography\n\n"
      + "Smith, J. A. (2001). Tides.\n\nSmith, J. R. (2001). Kelp.\n\nWEBB, I. (1999). Reefs.\n",
  }
}

test "a volume and page gets no p. unless the author wrote one" with scenarios {
  source = "One [@tides, 2:45]. Two [@roe, 2:45-47]. Three [@tides, p. 2:45]. Four [@roe, 45].\n"
  expect cite(author_date_style, source) == CommandResult {
    stdout: "One (Berg, 2001, 2:45). Two (Roe, 2004, 2:45–47). Three (Berg, 2001, p. 2:45). Four (Roe, 2004, p. 45).\n\n"
      + "# Bibliography\n\nBerg, A. (2001). Tides.\n\nRoe, J. (2004). Reefs.\n",
  }
}

test "a paragraph that begins with a citation and a colon doesn't define its note" with scenarios {
  expect cite(notes_style, "One.\n\n[@tides]:(b) two.\n") == CommandResult {
    stdout: "One.\n\n:[^1] (b) two.\n\n[^1]: Ann Berg, Tides.\n\n# Bibliography\n\nAnn Berg. Tides.\n",
  }
}

test "a note that opens with a citation names that work" with scenarios {
  expect cite(notes_style, "One [@tides]. Two.^[[@roe] disagrees with [@tides, p. 3].]\n")
    == CommandResult {
      stdout: "One.[^1] Two.[^2]\n\n[^1]: Ann Berg, Tides.\n\n[^2]: Jo Roe, Reefs disagrees with Berg, 3.\n\n"
        + "# Bibliography\n\nAnn Berg. Tides.\n\nJo Roe. Reefs.\n",
    }
}

test "a note that ends in an in-text citation gains nothing after it" with scenarios {
  expect cite(author_date_style, "One [@tides]. Two.^[Others disagree [@roe]]\n") == CommandResult {
    stdout: "One (Berg, 2001). Two.[^1]\n\n[^1]: Others disagree (Roe, 2004)\n\n"
      + "# Bibliography\n\nBerg, A. (2001). Tides.\n\nRoe, J. (2004). Reefs.\n",
  }
}

test "a no-break space in a citation does what a plain space does" with scenarios {
  source = "One [see\u{a0}@early, p. 3]. Two [@early,\u{a0}p. 3-5]. "
    + "Three [@early\u{202f};\u{a0}@tides;&nbsp;@roe]. Four [@early, p.&nbsp;3]. Five [@roe\u{a0}p. 7]. "
    + "Six [see\u{a0}also @roe, ch.&nbsp;2]. Berg [see\u{a0}-@early] agrees.\n"
  expect cite(by_title_style, source) == CommandResult {
    stdout: "One (see Berg, 1999, p. 3). Two (Berg, 1999, pp. 3–5). Three (Berg, 1999, 2001; Roe, 2004). "
      + "Four (Berg, 1999, p. 3). Five (Roe, 2004, p. 7). Six (see\u{a0}also Roe, 2004, ch.&nbsp;2). "
      + "Berg (see 1999) agrees.\n\n# Bibliography\n\nEarly. 1999.\n\nReefs. 2004.\n\nTides. 2001.\n",
  }
}
