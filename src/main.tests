// Tests the command itself: its files, its messages and its exit codes.
import server/scenarios { CommandResult, run_command }
import ./helpers { cite, library, refusal }

const house_style = `
  first = join(", ", author, italic(title), [[locator-label " "] locator])
  bibliography = [names(author, inverted: first) ". "] [italic(title) "."]
  `

test "a manuscript gets notes, and a bibliography of the works that it cites" with scenarios {
  expect cite(
    "\u{feff}{house_style}",
    "\u{feff}Seas rise [see @berg, 3-5; @anon].\n",
    "\u{feff}{library}",
  )
    == CommandResult {
      stdout: """
        Seas rise.[^1]

        [^1]: See N. Berg, *Tides*, pp. 3–5; *Why?*

        # Bibliography

        Berg, N. *Tides*.

        *Why?*

        """,
    }
}

test "a known key outside brackets gets a warning" with scenarios {
  expect cite(house_style, "@berg and @someone\n") == CommandResult {
    stdout: "@berg and @someone\n",
    stderr: "m:1: warning: @berg isn't read as a citation, so it's left as it is\n",
  }
}

test "works that look alike get a warning, and the manuscript is still printed" with scenarios {
  result = cite("first = \"Op. cit.\"\nbibliography = title | \"None\"", "[@berg]\n[@anon; @bare]")
  expect result.exit_code == 0 and result.stdout.ends_with("Tides\n\nWhy?\n\nNone\n")
  expect result.stderr
    == "m:2: warning: @anon, @bare and @berg can't be told apart: each is cited as \"Op. cit.\"\n"
}

test "every unknown key is reported, and nothing is printed" with scenarios {
  expect cite(house_style, "[@x]\n[@berg; @y; @x]")
    == refusal("m:1: error: @x isn't in the references\nm:2: error: @y isn't in the references\n")
}

test "a work that would print as nothing is refused" with scenarios {
  expect cite("first = title \", \" locator\nbibliography = title", "[@bare, 3]") == refusal(
    "m:1: error: the template 'first' prints nothing for @bare\nm:1: error: the template 'bibliography' prints nothing for @bare\n"
  )
}

test "a mistake in the manuscript says where it is" with scenarios {
  expect cite(house_style, "\n[@berg, @anon]")
    == refusal("m:2: error: put a semicolon between the works in a citation\n")
}

test "a mistake in the style says where it is" with scenarios {
  expect cite("first = titel", "")
    == refusal("s:1:9: error: 'titel' isn't a field or an earlier definition\n")
}

test "a mistake in the references says where it is" with scenarios {
  expect cite(house_style, "", "[\{}]") == refusal("r: error: \"[0]\": needs an id\n")
}

test "a missing file or operand ends with 2" with scenarios {
  scenarios.run(main, autostart: false, files: [], () => {
    expect run_command("s r m")
      == CommandResult { exit_code: 2, stderr: "cite: \"s\": no such file or folder\n" }
    expect run_command("s r").exit_code == 2
    expect run_command("--help").stdout.contains("usage")
  })
}
