// Tests the kinds of space in a citation.
import server/scenarios { CommandResult }
import ./helpers { by_title_style, cite, library, outcome }

test "a no-break space in a citation does what a plain space does" with scenarios {
  source = "One [see\u{a0}@early, p. 3]. Two [@early,\u{a0}p. 3-5]. "
    + "Three [@early\u{202f};\u{a0}@tides;&nbsp;@roe]. Four [@early, p.&nbsp;3]. Five [@roe\u{a0}p. 7]. "
    + "Six [see\u{a0}also @roe, ch.&nbsp;2]. Berg [see\u{a0}-@early] agrees.\n"
  expect cite(by_title_style, source) == CommandResult {
    stdout: "One (see Berg, 1999, p. 3). Two (Berg, 1999, pp. 3–5). Three (Berg, 1999, 2001; Roe, 2004). "
      + "Four (Berg, 1999, p. 3). Five (Roe, 2004, p. 7). Six (see\u{a0}also Roe, 2004, ch.&nbsp;2). "
      + "Berg (see 1999) agrees.\n\n# Bibliography\n\nEarly. 1999.\n\nReefs. 2004.\n\nTides. 2001.\n",
  }
}

table Space   | text: Str {
  plain       | " "
  no_break    | "\u{a0}"
  entity      | "&nbsp;"
  narrow      | "\u{202f}"
  thin        | "\u{2009}"
  ideographic | "\u{3000}"
  several     | "\u{a0} &nbsp;"
}

// Each ~ is a space.
const spaced_citations: List<Text> = [
  "[~see~also~@tides~,~pp.~3-5~;~but~-@waves~ch.~2~]",
  "[@tides~page~3;~@waves:~pages~3~and~4-5;~@tides2,~3,~9]",
  "[@tides,~ch.~2] [@tides,~ch.~2] [@tides,~] [@tides,~p.~]",
  "@tides [~p.~3~] @waves [see~@tides2] @tides [~]",
  "[@tides,~ch.~2] [@\{~e~f~}] @\{e~f}",
  "[@tides,~@waves]",
  "[@tides;~]",
]

test "the kind of space in a citation changes nothing but that space" (spaces: [Space; 13]) {
  plain = spaced_citations[each(0..spaced_citations.size)]
  var source = ""
  for at, words in plain.split('~').list() {
    source.add(if at == 0 { words } else { spaces[at].text + words })
  }

  works = library.replace(`"twin", "title": "tides."`, `"e~f", "title": "Tides, ch. 2"`)
  var texts = outcome(source, works.replace("~", spaces[0].text))
  for space in Space.all.reversed() { texts[0] = texts[0].replace(space.text, " ") }
  expect texts == outcome(plain.replace("~", " "), works.replace("~", " "))
}
