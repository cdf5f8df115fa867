// Tests narrative citations and -@key, from the manuscript to the finished text.
import server/scenarios { CommandResult }
import ./helpers { amended, cite, finish, in_notes, in_text, notes_style, refusal, show, warnings }
import ./remark { Remark }
import ./typeset { Finished, Refusal }

test "-@key prints the remainder, or the short citation if that's empty" {
  expect show(in_text, "Berg [see -@tides, 3; @roe] and Ng [-@fog], [-@fog] [-@fog, 4]")
    == "Berg (see 2001, 3; Jo Roe, 2004) and Ng (Ng), (Ng) (4)"
  expect show(amended(in_text, [`remainder = year " " locator`]), "[-@fog]") == "(Ng)"
}

test "-@key is never the same as above, but what follows it may be" {
  expect show(in_text, "[@tides] [-@tides] [@tides] [-@roe] [@tides] [@roe]")
    == "(Ann Berg, 2001) (2001) (ibid.) (2004) (Berg, 2001) (Roe, 2004)"
}

test "the - is ignored in a citation that makes a note" {
  source = "Berg [-@tides] and [-@tides, 3], Roe [see -@roe; -@tides]."
  expect finish(in_notes, source) == finish(in_notes, source.replace("-@", "@"))
}

test "in the author's note, -@key prints the first mention and then the remainder" {
  expect show(in_notes, "^[[see -@tides] and Berg [-@tides, 3]]")
    == "[^1]\n\n[^1]: See Ann Berg, 2001 and Berg 2001, 3»"
}

test "a -@key that's unknown or isn't closed is refused" {
  expect finish(in_text, each("[-@x]", "[-@tides", "[-@tides [sic]]")) fails Refusal { .. }
}

test "in the text, a narrative citation is the name and then any remainder" {
  expect show(in_text, "@tides and @fog agree.^[@roe too, says @tides]")
    == "Berg (2001) and Ng agree.[^1]\n\n[^1]: Roe (2004) too, says Berg (2001)"
  expect show("{in_text}\nbefore = \"«\"\nafter = \"»\"", "@tides^[@tides]")
    == "Berg «2001»[^1]\n\n[^1]: Berg «2001»"
}

test "in a style with notes, the name gets the marker and the note of [@key]" {
  expect show(in_notes, "@tides, [@roe] @roe and @tides [@tides].")
    == show(in_notes, "Berg [@tides], [@roe] Roe [@roe] and Berg [@tides] [@tides].")
}

test "in that style's author's notes, it has plain parentheses and never 'after'" {
  expect show(in_notes, "^[@tides says so, as does @tides]")
    == "[^1]\n\n[^1]: Berg (Ann Berg, 2001) says so, as does Berg (2001)"
}

test "a note that a name opens begins with a capital" {
  house = amended(each(in_text, in_notes), [`narrative = "the " title " report"`])
  expect show(house, "[@tides] ^[ @tides]").ends_with("]: The Tides report (2001)")
}

test "a possessive stays with the name" {
  expect show(in_text, "@tides's, @\{roe}’s, '@tides'so, '@tides'")
    == "Berg's (2001), Roe’s (2004), 'Berg (2001)'so, 'Berg (2001)'"
  expect show(in_notes, "@tides's.").starts_with("Berg's.[^1]\n")
}

test "a key is read after a space, a parenthesis, a quotation mark, a star or an em dash" {
  before = each(
    "\n",
    "\n> ",
    " ",
    "\t",
    "\u{a0}",
    "\u{2009}",
    "(",
    "\"",
    "'",
    "“",
    "„",
    "«",
    "「",
    "*",
    "—",
  )
  expect show(in_text, "So{before}@tides") == "So{before}Berg (2001)"
  expect warnings(in_text, "So{before}@tides") == []
}

test "a known key anywhere else is left, with a warning" {
  source = each(
    "_@tides",
    "so/@tides",
    "so–@tides",
    "so -@tides",
    "so,@tides",
    "`x`@tides",
    ">@tides",
    "é@tides",
    "    @tides",
  )
  expect show(in_text, source) == source
  expect warnings(in_text, source) == ["1: @tides isn't read as a citation, so it's left as it is"]
}

test "code, comments, escapes, addresses and an @ with no key are left in silence" {
  source = each(
    "` @tides`",
    "```\n@tides\n```",
    "<!-- @tides -->",
    `\@tides`,
    "ann@tides.org",
    "5 @ 3",
    "@-tides",
    "@\{}",
    "@\{tides",
    "    @x",
  )
  expect finish(in_text, source) == Finished { markdown: source, warnings: [] }
}

test "a prefix or a locator holds no narrative citation" {
  source = each("[(@tides) @roe]", "[@roe, ch. 2 (@tides)]")
  expect show(in_text, source).contains("(@tides)")
  expect warnings(in_text, source) == ["1: @tides isn't read as a citation, so it's left as it is"]
}

// Returns the key that the text begins with, and its size as it's written.
fn leading_key(text: Str) -> (Text, Size)? {
  source = "@{text}"
  (key, end) = try key_at(source, 0, Blocks(source))
  (key, end - 1)
}

test "a bare key is words with single marks between them" {
  key = each("a", "_1", "a-b.c:d/2_x", "müller", "mu\u{308}ller", "李2001")
  after = each("", ".", "--b", "..b", ":/b", "-", " b", "'s", "+b", ")", "—b", "*")
  expect leading_key("{key}{after}") == ("{key}", key.size)
}

test "a key in braces may be wrapped, but has no bracket or blank line" {
  expect leading_key("\{a,\n> b}'s") == ("a, b", 8)
  expect leading_key(each("\{a]}", "\{a\n\nb}")) is none
}

test "an unknown key is left, with one warning that names it" {
  key = each("someone", "tides-2003", "tides_")
  source = each("So\n@{key}'s [p. 3].", "So\n^[@{key}'s [p. 3].]")
  house = each(in_text, in_notes)
  expect show(house, source).contains("@{key}'s [p. 3].")
  expect warnings(house, source) == ["2: @{key} isn't in the references, so it's left as it is"]
}

test "a known key that needs braces is named in its warning" {
  expect warnings(in_text, "@r&d's", `[{"id": "r&d", "title": "R"}]`)
    == ["1: @r&d isn't read as a citation, so it's left as it is"]
}

test "a work with no name is refused only if it's in a narrative citation" {
  house = amended(each(in_text, in_notes), [`narrative = year ","`])
  expect warnings(house, "@tides [@fog] [-@fog]") == []
  expect finish(house, "[@fog]\n{each("@fog", "^[@fog]")}\n@fog") fails Refusal {
    errors: [Remark { line: 2, message: "the template 'narrative' prints nothing for @fog" }],
  }
}

test "a link holds no narrative citation, in its text or its address" {
  link = each(
    "[ask @tides](x)",
    "![by\n@tides](x)",
    "[ask [sic] (@tides)](x)",
    "[ask @tides ![b](c) d](x)",
    "[`]` \\] @tides](x)",
    "[ask](x_(y)_(@tides))",
    "[ask](x \"by @tides\")",
  )
  (open, close) = each(("", ""), ("[0, 1) ", ""), ("[so ", "]"), ("[x](y) (", ")"), ("^[", "]"))
  source = "{open}@roe; {link} @roe{close}"
  printed = link.replace("\n", if open == "^[" { "\n    " } else { "\n" })
  expect show(in_text, source).contains("Roe (2004); {printed} Roe (2004)")
  expect finish(in_text, source).warnings.map(warning => warning.message)
    == ["@tides isn't read as a citation, so it's left as it is"]
  expect warnings(in_text, source.replace("@tides", "@someone")) == []
}

test "brackets that make no link hide nothing" {
  source = each(
    "[so (@tides)] (x)",
    "[so (@tides)](x",
    "[so @tides\n\n](x)",
    `\[so @tides](x)`,
    "[so^[@tides](x)]",
    "[x] so] (@tides)",
  )
  expect show(in_text, source).contains("Berg (2001)")
}

test "brackets that come next in the paragraph are the locator, and the space goes" {
  (lead, below) = each(("", ""), ("> ", "> "), ("> ", ""), ("- ", "  "), ("- > ", "  >"))
  space = each("", " ", "\u{a0}\t", "\n{below}", "  \r\n{below}\u{2009}")
  expect show(in_text, "{lead}@tides's{space}[pp.\n{below}3-5; ch. 2] so")
    == "{lead}Berg's (2001, 3–5; ch. 2) so"
  expect show(in_text, "{lead}So^[@tides{space}[3]]") == "{lead}So[^1]\n\n[^1]: Berg (2001, 3)"
  expect show(in_notes, "{lead}@tides{space}[3].") == show(in_notes, "{lead}Berg [@tides, 3].")
}

test "brackets that are further on, or are a link, stay in the text" {
  source = each(
    "@tides, [3]",
    "@tides > [3]",
    "@tides\n\n[3]",
    "> @tides\r\n>\r\n> [3]",
    "@tides\n> [3]",
    "- @tides\n- [x] so",
    "# @tides\n[3]",
    "| @tides\n[3]",
    `@tides \[3]`,
    "@tides [3",
    "@tides [3\n\n]",
    "@tides [3 [sic]]",
    "@tides [so](x)",
    "@tides [so][1]",
  )
  expect show(in_text, source) == source.replace("@tides", "Berg (2001)")
}

test "a citation isn't a locator, and may follow one" {
  expect show(in_text, "@tides [see -@roe] @tides [3][-@roe] @tides [4][so](x)")
    == "Berg (2001) (see 2004) Berg (2001, 3)(2004) Berg (2001, 4)[so](x)"
  expect finish(in_text, each("@tides [@roe, @tides]", "@tides [^1]", "@tides[^1]")) fails Refusal {
    ..,
  }
}

test "a narrative citation's locator gets the usual warnings" {
  expect warnings(in_text, "@tides [3 (@roe)]")
    == ["1: @roe isn't read as a citation, so it's left as it is"]
  expect warnings(amended(in_text, ["remainder = {each("year", "editor")}"]), "@tides [3]")
    == ["1: the style doesn't print the locator of @tides"]
}

test "a narrative citation is never the same as above, but gives its page to one that is" {
  expect show(in_text, "@tides [3] [@tides, 3] @tides [3] [@tides] @roe [@tides]")
    == "Berg (2001, 3) (ibid.) Berg (2001, 3) (Berg, 2001) Roe (2004) (Berg, 2001)"
}

test "a name loses its last period only to one that comes straight after it" {
  expect show(
    in_text,
    "@many. @many, @many... @many's. @many [3]. @many . @many [@tides].^[@many. So]",
  )
    == "Lund et al. Lund et al., Lund et al.... Lund et al.'s. Lund et al. (3). Lund et al. . "
      + "Lund et al. (Ann Berg, 2001).[^1]\n\n[^1]: Lund et al. So"

  (source, text) = each(
    ("@many.", "Lund et al.[^1]"),
    ("@many [3].", "Lund et al.[^1]"),
    ("> @many[@tides]\n> [@roe].", "> Lund et al.[^1][^2][^3]"),
    ("@many\n\n[@tides].", "Lund et al.[^1]\n\n.[^2]"),
    ("@many^[So.].", "Lund et al.[^1][^2]."),
    ("@many.(b)", "Lund et al.[^1].(b)"),
  )
  expect show(in_notes, source).cut_text("\n\n[^1]: ").0 == text
}

test "the period that's lost is the name's, and not the author's" {
  house = amended(in_text, [`narrative = italic(names(author, max: 1) ".")`])
  expect show(house, "@many.^[@many.]") == "*Lund et al*.[^1]\n\n[^1]: *Lund et al*."
}

table Sequel | text: Str {
  space      | " "
  line_break | "\n"
  period     | ". "
  comma      | ","
  locator    | "[3] "
  citation   | "[@tides]"
  note       | "^[So.]"
}

test "whatever follows a name, it ends in just one period" (sequels: List<Sequel>) {
  text = show(each(in_text, in_notes), "@many" + sequels.map(sequel => sequel.text).join(""))
  expect text.starts_with("Lund et al.") and not text.starts_with("Lund et al..")
}

test "a name's marker doesn't become a link" {
  expect show(in_notes, "@tides(b)").starts_with("Berg[^1] (b)\n")
}

test "a name doesn't open a list, a heading or a quote" {
  (name, escaped) = each(("1. FC Köln", `1\. FC Köln`), ("# One", `\# One`), ("> One", `\> One`))
  house = amended(in_text, ["narrative = \"{name}\""])
  lead = each("", "So\n", "So\n> - ")
  expect show(house, "{lead}@tides @tides^[@tides]")
    == "{lead}{escaped} (2001) {name} (2001)[^1]\n\n[^1]: {escaped} (2001)"
}

table Scrap  | text: Str {
  key        | "@tides,"
  possessive | " @tides's "
  typed      | "-@tides,"
  handle     | "@x,"
  brace      | "\{"
  space      | " "
  line_break | "\n"
  quote      | ">"
  open       | "["
  close      | "]"
  note       | "^["
  address    | "]("
  end        | ")"
  accent     | " é,"
  dash       | "—"
}

test "among any brackets, no word is lost, and a known key is cited or warned of" (
  scraps: List<Scrap>,
) {
  house = amended(each(in_text, in_notes), [`same = ""`])
  source = scraps.map(scrap => scrap.text).join("")
  finished = finish(house, source) catch Refusal(_) { return }
  text = finished.markdown.replace("«É", "«é")  // A prefix that opens a note gets a capital.
  for word in ["é", "—", "@x"] { expect text.count(word) == source.count(word) }
  expect finished.markdown.count("@tides")
    == finished.warnings.count(warning => warning.message.starts_with("@tides "))
}

const narrative_style = `
  citations = in-text
  sort = author, year, title
  tell-apart = initials, year-letters
  let place = [[locator-label " "] locator]
  first = join(", ", names(author, form: family, max: 2, last: " & ") | title, year, place)
  narrative = names(author, form: family, max: 2)
  remainder = join(", ", year, place)
  bibliography = join(". ", author, year, title) "."
  `

test "narrative citations take locators and possessives" with scenarios {
  source =
    "@tides shows it, and @lund [pp. 3-5] agree [@lund]. @tides's view and @roe’s\n[ch. 2] differ. "
      + "Roe [see -@roe, 7; @tides] knew.^[@\{lund} did too.]\n"
  expect cite(narrative_style, source) == CommandResult {
    stdout: "Berg (2001) shows it, and Lund and Ng (2005, pp. 3–5) agree (Lund & Ng, 2005). "
      + "Berg's (2001) view and Roe’s (2004, ch. 2) differ. Roe (see 2004, p. 7; Berg, "
      + "2001) knew.[^1]\n\n[^1]: Lund and Ng (2005) did too.\n\n"
      + "# Bibliography\n\nAnn Berg. 2001. Tides.\n\nEva Lund and Li Ng. 2005. Salt.\n\n"
      + "Jo Roe. 2004. Reefs.\n",
  }
}

test "an address, a link and an unknown key are left as written" with scenarios {
  source = "Write to ann@tides.org or \\@tides, not `@tides`. @tides [posted it](http://x.org/@roe), and @tides "
    + "[@roe] agrees with @tides-2003 [p. 3].\n"
  expect cite(narrative_style, source) == CommandResult {
    stdout: "Write to ann@tides.org or \\@tides, not `@tides`. Berg (2001) [posted it](http://x.org/@roe), "
      + "and Berg (2001) (Roe, 2004) agrees with @tides-2003 [p. 3].\n\n"
      + "# Bibliography\n\nAnn Berg. 2001. Tides.\n\nJo Roe. 2004. Reefs.\n",
    stderr: "m:1: warning: @roe isn't read as a citation, so it's left as it is\nm:1: warning: "
      + "@tides-2003 isn't in the references, so it's left as it is\n",
  }
}

test "a typed name gets a warning where only initials tell works apart" with scenarios {
  source = "@jo and @waves differ [@tides]. Smith [-@al] agrees.\n"
  expect cite(narrative_style, source) == CommandResult {
    stdout: "J. Smith (2001) and Berg (2001b) differ (Berg, 2001a). Smith (2001) agrees.\n\n"
      + "# Bibliography\n\nAnn Berg. 2001a. Tides.\n\nAnn Berg. 2001b. Waves.\n\nAl "
      + "Smith. 2001. Cliffs.\n\nJo Smith. 2001. Dunes.\n",
    stderr: "m:1: warning: @al and @jo can't be told apart: each is cited as \"Smith "
      + "(2001)\"\n",
  }
}

test "a narrative citation counts for the same as above" with scenarios {
  house = narrative_style + "\nsame = \"ibid.\" [\", \" place]\n"
  source = "@tides [p. 3] shows it [@tides, p. 4]. @tides [p. 4] repeats it. @roe doubts that page [@tides, "
    + "p. 4]. Berg [-@tides, p. 4] insists.\n"
  expect cite(house, source) == CommandResult {
    stdout: "Berg (2001, p. 3) shows it (ibid., p. 4). Berg (2001, p. 4) repeats it. Roe "
      + "(2004) doubts that page (Berg, 2001, p. 4). Berg (2001, p. 4) insists.\n\n"
      + "# Bibliography\n\nAnn Berg. 2001. Tides.\n\nJo Roe. 2004. Reefs.\n",
  }
}

test "a style with notes gives a name its marker" with scenarios {
  house = `
    sort = author
    first = join(", ", author, title, locator)
    later = join(", ", names(author, form: family, max: 2), title, locator)
    same = "ibid." [", " locator]
    narrative = names(author, form: family, max: 2)
    remainder = join(", ", title, locator)
    bibliography = join(". ", author, year, title) "."
    `
  source = "@tides [p. 3] shows it [@tides, p. 3]. So do @okafor. But @okafor's [9] data differ.^[@okafor [12] "
    + "blame @roe.] Berg [-@tides, 5] agrees.\n"
  expect cite(house, source) == CommandResult {
    stdout: "Berg[^1] shows it.[^2] So do Okafor et al.[^3] But Okafor et al.'s[^4] data "
      + "differ.[^5] Berg[^6] agrees.\n\n[^1]: Ann Berg, Tides, 3.\n\n[^2]: Ibid.\n\n"
      + "[^3]: Ada Okafor, Eva Lund and Li Ng, Silt.\n\n[^4]: Ibid., 9.\n\n[^5]: Okafor "
      + "et al. (Silt, 12) blame Roe (Jo Roe, Reefs).\n\n[^6]: Berg, Tides, 5.\n\n"
      + "# Bibliography\n\nAnn Berg. 2001. Tides.\n\nAda Okafor, Eva Lund and Li Ng. "
      + "2015. Silt.\n\nJo Roe. 2004. Reefs.\n",
  }
}

test "a name may have no remainder" with scenarios {
  house = `
    citations = in-text
    sort = author, title
    tell-apart = extras
    first = join(" ", names(author, form: family, max: 2) extra(", " title), locator)
    narrative = names(author, form: family, max: 2)
    remainder = locator
    bibliography = join(". ", author, year, title) "."
    `
  source =
    "@roe says so, @roe [12] insists, and so do @okafor. @tides doubts it [@waves, 5]. He is firm "
      + "[-@roe].\n"
  expect cite(house, source) == CommandResult {
    stdout: "Roe says so, Roe (12) insists, and so do Okafor et al. Berg doubts it (Berg, "
      + "Waves 5). He is firm (Roe).\n\n"
      + "# Bibliography\n\nAnn Berg. 2001. Tides.\n\nAnn Berg. 2001. Waves.\n\nAda "
      + "Okafor, Eva Lund and Li Ng. 2015. Silt.\n\nJo Roe. 2004. Reefs.\n",
    stderr: "m:1: warning: @tides and @waves can't be told apart: each is cited as \"Berg\"\n",
  }
}

test "a remainder may be a number in brackets" with scenarios {
  house = `
    citations = in-text
    before = "["
    after = "]"
    let place = [[locator-label " "] locator]
    first = join(", ", entry-number, place)
    narrative = names(author, form: family, max: 2)
    remainder = join(", ", entry-number, place)
    bibliography = "(" entry-number ") " title "."
    `
  source = "@roe [p. 3] led, and others followed [@tides; @roe], as @lund report.\n"
  expect cite(house, source) == CommandResult {
    stdout: "Roe \\[1, p. 3\\] led, and others followed \\[2; 1\\], as Lund and Ng \\[3\\] "
      + "report.\n\n"
      + "# Bibliography\n\n(1) Reefs.\n\n(2) Tides.\n\n(3) Salt.\n",
  }
}

test "a narrative citation of a work with no name is refused" with scenarios {
  source = "@tides quotes @log.\n"
  expect cite(narrative_style, source)
    == refusal("m:1: error: the template 'narrative' prints nothing for @log\n")
}

test "a style with no narrative forms still refuses -@key" with scenarios {
  expect cite(notes_style, "Berg [-@berg]") == refusal(
    "m:1: error: a citation that leaves out the author, as in [-@key], isn't supported\n"
  )
}

test "a name loses its period to one on the next line, even where the markers don't meet" {
  expect show(in_notes, "# By @many\n[@tides].").starts_with("# By Lund et al[^1]\n.[^2]\n")
}

test "brackets with any @ in them aren't a link's label" {
  expect show(in_text, "@tides [3][ann@x.org]") == "Berg (2001, 3)[ann@x.org]"
}
