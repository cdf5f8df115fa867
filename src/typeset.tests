import ./helpers { finish, library, notes_of, outcome, warnings, with_bibliography }

const with_memory = `
  first = "Full " title [", " locator]
  later = title " (n " first-note ")" [" " locator]
  bibliography = title
  `

test "later mentions remember the note of the first" {
  house = with_memory + "\nsame = \"ibid.\" [\", \" locator]"
  source = "^[Hi.] [@tides, 3] [@tides, 3] [@tides, 4] [@waves; @tides] [see @waves]"
  expect notes_of(house, source) == [
    "Hi.",
    "Full Tides, 3.",
    "Ibid.",
    "Ibid., 4.",
    "Full Waves; Tides (n 2).",
    "See Waves (n 5).",
  ]
  expect warnings(house, source) == []
}

test "a style without 'same' or 'later' uses the form before it" {
  expect notes_of(with_memory, "[@tides, 3] [@tides, 3]") == ["Full Tides, 3.", "Tides (n 1) 3."]
  expect notes_of(with_bibliography("first = title"), "[@tides] [@tides]") == ["Tides.", "Tides."]
}

test "'same' isn't used where it would print nothing or lose a new page" {
  house = with_memory + "\nsame = if type is interview \{ \"id.\" }"
  source = "[@tides] [@tides] [@waves, 1] [@waves, 1] [@waves, 2]"
  expect notes_of(house, source)
    == ["Full Tides.", "Tides (n 1).", "Full Waves, 1.", "Id.", "Waves (n 3) 2."]
  expect warnings(house, source) == []
}

test "a locator that the style doesn't print gets a warning" {
  expect warnings(with_bibliography("first = title"), "[@tides]\n[@waves, 3]")
    == ["2: the style doesn't print the locator of @waves"]
}

test "an entry's number is its place in the sorted bibliography" {
  templates = "first = entry-number\n"
  expect notes_of(with_bibliography(templates), "[@waves] [@tides; @waves]") == [`1\.`, "2; 1."]
  expect notes_of(with_bibliography(templates + "sort = title"), "[@waves] [@tides; @waves]")
    == [`2\.`, "1; 2."]
}

test "works that share a short citation get one warning, even if it's never printed" {
  expect warnings(
    with_bibliography("first = title [\", \" locator]\nlater = publisher [\", \" locator]"),
    each("[@tides]\n[@waves]", "[@tides]\n[@waves] [@tides, 1] [@waves, 1]"),
  ) == ["2: @tides and @waves can't be told apart: each is cited as \"Sea Press\""]
}

test "a work that's never cited is in nobody's way" {
  expect warnings(with_bibliography("first = publisher"), "[@tides] [@tides]") == []
}

test "a locator or a first form that makes two works look alike gets a warning" {
  expect warnings(with_bibliography("first = title [\" \" locator]"), "[@tides, 2] [@tides2]")
    == ["1: @tides and @tides2 can't be told apart: each is cited as \"Tides 2\""]
  expect warnings(with_bibliography("first = publisher\nlater = title"), "[@tides] [@waves]").size
    == 1
}

test "the same as above isn't a look that works share" {
  expect warnings(
    with_bibliography("first = title\nsame = \"ibid.\""),
    "[@tides] [@tides] [@waves] [@waves]",
  ) == []
}

test "a reference that seems to be entered twice gets a warning" {
  expect warnings(with_bibliography("first = entry-number"), "[@tides]\n[@twin]")
    == ["2: @tides and @twin may be one work: each is listed as \"Tides\""]
}

const lettered = `
  first = publisher " n.d." ["-" letter]
  tell-apart = year-letters
  bibliography = title
  `

test "letters follow the bibliography, and not the order of citation" {
  expect notes_of("{lettered}\nsort = title", "[@waves] [@tides]")
    == ["SEA PRESS n.d.-b.", "Sea Press n.d.-a."]
}

test "a letter that the bibliography doesn't print gets a warning" {
  expect warnings(lettered, "[@waves] [@tides]") == [
    "1: the bibliography doesn't print the year letter of @waves",
    "1: the bibliography doesn't print the year letter of @tides",
  ]
}

test "a work can be cited by the style's fallbacks alone" {
  templates =
    "first = (author | \"Anon.\") \" \" (year | \"n.d.\" [\"-\" letter])\ntell-apart = year-letters"
  expect notes_of(with_bibliography(templates), "[@tides2] [@twin]")
    == ["Anon. n.d.-a.", "Anon. n.d.-b."]
}

test "a field with nothing to see leaves no punctuation" {
  blank = each("<i> </i>", "<i></i>", `<b><sup>\u00a0</sup></b>\u200b`, `\u0001`, " ")
  form = each(
    `title [" (" publisher ")"]`,
    `title [" (" year ")"]`,
    `join(", ", title, publisher, year)`,
    `title quoted(publisher)`,
    `publisher ": " | title`,
  )

  works =
    "[\{\"id\": \"u\", \"title\": \"U\", \"publisher\": \"{blank}\", \"issued\": \"{blank}\"}]"
  finished = finish("first = {form}\nbibliography = {form}", "[@u]", works)
  expect finished.markdown == "[^1]\n\n[^1]: U.\n\n# Bibliography\n\nU\n"
}

test "a locator with nothing to see is no locator" {
  blank = each("\u{a0}", "\u{ad}", "\u{200b} \u{2003}")
  templates = "first = title [\" (\" locator \")\"]\nsame = \"ibid.\" [\", \" locator]"
  expect notes_of(with_bibliography(templates), "[@tides, 3] [@tides,{blank}]")
    == ["Tides (3).", "Tides."]
}

test "works that look alike once their periods are tidied get a warning" {
  works = `
    [{"id": "a", "title": "U", "volume": "1.", "issue": 2}, {"id": "b", "title": "V", "volume": 1, "issue": 2}]
    `
  house = with_bibliography(`first = volume "." issue`)
  expect notes_of(house, "[@a] [@b]", works) == ["1.2.", "1.2."]
  expect warnings(house, "[@a] [@b]", works)
    == ["1: @a and @b can't be told apart: each is cited as \"1.2\""]
}

test "a citation or a note may be wrapped inside a quote" {
  source = "> Seas rise [see @tides,\n> p. 3;\n> @waves]. So^[one\n> two]."
  expect notes_of(with_memory, source) == ["See Full Tides, 3; Full Waves.", "one"]
  expect finish(with_memory, source).markdown.contains("[^2]: one\n    two\n")
}

// Returns the notes and the bibliography, on one line.
fn back_matter(source: Str) -> Text {
  markdown = finish(with_memory + "\nsame = \"ibid.\"", source).markdown
  notes = markdown.cut_text("\n\n[^1]: ").1 else panic("there are no notes")
  notes.words().list().join(" ")
}

test "where a paragraph is wrapped makes no difference to its notes" (is_break: [Bool; 19]) {
  lead = each("", "  ", "> ", ">", "> > ")
  words = "So [see also @tides, p. 3; @waves, ch. 2] and^[as in [@tides, p. 3] or in [@tides2] there].".words()
    .list()
  var wrapped = "{lead}Seas"
  for at, word in words {
    wrapped.add(if is_break[at] { "\n{lead}{word}" } else { " {word}" })
  }

  expect back_matter(wrapped) == back_matter(words.join(" "))
}

test "a key that's left in a locator, or has an ending, gets a warning" {
  source =
    each("[@tides, p. 3 (@waves)]", "[cf.@waves and @tides]", "As @waves's book says [@tides]")
  expect warnings(with_memory, source).map(message => "{message.first_bytes(10)}") == ["1: @waves "]
}

test "a known key is either cited, refused or warned of, wherever it's written" {
  before = each(" ", "\u{a0}", " (", " “", " *", " _", "/", " cf.", "—")
  after = each("", " ", "'s", "’s", ")", "”", "_", "—so", "/x", "\u{a0}3", ".^[So.]")
  source = each("So X", "So^[see X]", "[see X and @tides]", "[@tides, p. 3 X]", "[see X]")
    .replace(" X", "{before}@waves{after}")
  finished = finish(with_memory, source) catch Refusal(_) { return }
  expect finished.markdown.contains("@waves")
    == finished.warnings.any(warning => warning.message.starts_with("@waves "))
}

test "an escaped key, an address and a longer key get no warning" {
  expect warnings(
    with_memory,
    each(`[@tides, \@waves]`, "[@tides, to ann@waves.org]", "@wavesb and @waves2"),
  ) == []
}

test "an entity or a tag in a name doesn't hide a look-alike" {
  written = each("Ernst &amp; Young", "<span class=\\\"nocase\\\">Ernst</span> & Young")
  works = `
    [{"id": "a", "title": "A", "author": [{"literal": "%"}]},
     {"id": "b", "title": "B", "author": [{"literal": "Ernst & Young"}]}]
    `.replace("%", written)
  house = with_bibliography("first = author")
  expect notes_of(house, "[@a] [@b]", works) == ["Ernst & Young.", "Ernst & Young."]
  expect warnings(house, "[@a] [@b]", works).size == 1
}

test "a prefix in italics gets the note's capital" {
  expect notes_of(with_bibliography("first = title"), "[*see* @tides]") == ["*See* Tides."]
}

test "a note is a sentence, whatever marks and spaces are around it" {
  (open, close) = each(("", ""), ("*", "*"), ("_", "_"), ("**", "**"), ("(", ")"), ("“", "”"))
  space = each("", " ", "\n", " \n> ")
  citation = "[{open}see{close} @tides]"
  source = each("> A {citation}", "> A^[{space}{citation}{space}]")
  expect notes_of(with_bibliography("first = title"), source) == ["{open}See{close} Tides."]
}

test "capital reaches the first word inside quotes" {
  expect notes_of(with_bibliography("first = capital(quoted(title))"), "[@twin]") == ["“Tides.”"]
}

table Book | key: Str | title: Str {
  tides    | "tides"  | "Tides"
  waves    | "waves"  | "Waves"
  sequel   | "tides2" | "Tides 2"
}

type Books = List<Book> where 1 <= it.size <= 2
type Phrase = remark | sentence | cites(Books)
type Phrases = List<Phrase> where it.size <= 4
type Passage = in_the_text(Books) | in_a_note(Phrases)

// Returns a citation as it's written and as it's printed. No two have the same page.
fn cite_books(books: Books, edit page: Int) -> (Text, Text) {
  page += 1
  written = books.map(book => "@{book.key}, {page}").join("; ")
  ("[{written}]", books.map(book => "in {book.title} {page}").join("; "))
}

// Each note has its author's words and citations, in their places, and nothing else.
fn check_notes(passages: [Passage]) {
  is_in_text = each(false, true)
  (gap, printed_gap) = each(("", ""), (" ", " "), ("\n> ", "\n    "))
  padding = each("", gap)

  var source = "> So", notes = List<Text>(), page = 0
  for passage in passages {
    match passage {
      :in_the_text(books) => {
        (written, printed) = cite_books(books, edit page)
        source.add(" so {written}")
        if not is_in_text { notes.push("«I{printed[1..]}»") }
      }
      :in_a_note(phrases) => {
        var sources = List<Text>(), texts = List<Text>()
        for at, phrase in phrases {
          (written, printed): (Text, Text) = match phrase {
            :remark => ("or *so*", "or *so*")
            :sentence => ("So.", "So.")
            :cites(books) => cite_books(books, edit page)
          }

          sources.push(written)
          texts.push(
            if phrase is not :cites(_) {
              printed
            } else if is_in_text {
              "«{printed}»"
            } else {
              (if at == 0 { "I" } else { "i" })
                + printed[1..]
                + (if at == phrases.size - 1 { "»" } else { "" })
            }
          )
        }

        source.add(
          " so^[{padding}{sources.join(gap)}{if phrases.is_empty() { "" } else { padding }}]"
        )
        notes.push(texts.join(printed_gap))
      }
    }
  }

  placement = if is_in_text { "in-text" } else { "notes" }
  templates =
    "first = \"in \" title \" \" locator\nbefore = \"«\"\nafter = \"»\"\ncitations = {placement}"
  (output, _) = finish(with_bibliography(templates), source).markdown.cut_text("\n\n# Bibliography")
  expect output.trim_suffix("\n").split_text("\n\n").list()[1..].join("\n\n")
    == List.filled_by(notes.size, at => "[^{at + 1}]: {notes[at]}").join("\n\n")
}

test "every note of up to three phrases has just what its author wrote and cited" {
  choices: List<Phrase> = [:remark, :sentence, :cites([:tides]), :cites([:waves, :sequel])]
  var passages: List<Passage> = [:in_the_text([:sequel]), :in_a_note([])]
  for a in choices {
    passages.push(:in_a_note([a]))
    for b in choices {
      passages.push(:in_a_note([a, b]))
      for c in choices { passages.push(:in_a_note([a, b, c])) }
    }

    passages.push(:in_the_text([:waves]))
  }

  check_notes(passages)
}

test "any note has just what its author wrote and cited" (passages: List<Passage>) {
  check_notes(passages)
}

table Space   | text: Str {
  plain       | " "
  no_break    | "\u{a0}"
  entity      | "&nbsp;"
  narrow      | "\u{202f}"
  thin        | "\u{2009}"
  ideographic | "\u{3000}"
  several     | "\u{a0} &nbsp;"
}

// Each ~ is a space.
const spaced_citations: List<Text> = [
  "[~see~also~@tides~,~pp.~3-5~;~but~-@waves~ch.~2~]",
  "[@tides~page~3;~@waves:~pages~3~and~4-5;~@tides2,~3,~9]",
  "[@tides,~ch.~2] [@tides,~ch.~2] [@tides,~] [@tides,~p.~]",
  "@tides [~p.~3~] @waves [see~@tides2] @tides [~]",
  "[@tides,~ch.~2] [@\{~e~f~}] @\{e~f}",
  "[@tides,~@waves]",
  "[@tides;~]",
]

test "the kind of space in a citation changes nothing but that space" (spaces: [Space; 13]) {
  plain = spaced_citations[each(0..spaced_citations.size)]
  var source = ""
  for at, words in plain.split('~').list() {
    source.add(if at == 0 { words } else { spaces[at].text + words })
  }

  works = library.replace(`"twin", "title": "tides."`, `"e~f", "title": "Tides, ch. 2"`)
  var texts = outcome(source, works.replace("~", spaces[0].text))
  for space in Space.all.reversed() { texts[0] = texts[0].replace(space.text, " ") }
  expect texts == outcome(plain.replace("~", " "), works.replace("~", " "))
}
