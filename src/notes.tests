// Tests that a note prints what its author wrote and cited in it.
import server/scenarios { CommandResult }
import ./helpers {
  author_date_style, cite, finish, notes_of, notes_style, with_bibliography, with_memory,
}

test "a note that opens with a citation names that work" with scenarios {
  expect cite(notes_style, "One [@tides]. Two.^[[@roe] disagrees with [@tides, p. 3].]\n")
    == CommandResult {
      stdout: "One.[^1] Two.[^2]\n\n[^1]: Ann Berg, Tides.\n\n[^2]: Jo Roe, Reefs disagrees with Berg, 3.\n\n"
        + "# Bibliography\n\nAnn Berg. Tides.\n\nJo Roe. Reefs.\n",
    }
}

test "a note that ends in an in-text citation gains nothing after it" with scenarios {
  expect cite(author_date_style, "One [@tides]. Two.^[Others disagree [@roe]]\n") == CommandResult {
    stdout: "One (Berg, 2001). Two.[^1]\n\n[^1]: Others disagree (Roe, 2004)\n\n"
      + "# Bibliography\n\nBerg, A. (2001). Tides.\n\nRoe, J. (2004). Reefs.\n",
  }
}

test "a citation or a note may be wrapped inside a quote" {
  source = "> Seas rise [see @tides,\n> p. 3;\n> @waves]. So^[one\n> two]."
  expect notes_of(with_memory, source) == ["See Full Tides, 3; Full Waves.", "one"]
  expect finish(with_memory, source).markdown.contains("[^2]: one\n    two\n")
}

// Returns the notes and the bibliography, on one line.
fn back_matter(source: Str) -> Text {
  markdown = finish(with_memory + "\nsame = \"ibid.\"", source).markdown
  notes = markdown.cut_text("\n\n[^1]: ").1 else panic("there are no notes")
  notes.words().list().join(" ")
}

test "where a paragraph is wrapped makes no difference to its notes" (is_break: [Bool; 19]) {
  lead = each("", "  ", "> ", ">", "> > ")
  words = "So [see also @tides, p. 3; @waves, ch. 2] and^[as in [@tides, p. 3] or in [@tides2] there].".words()
    .list()
  var wrapped = "{lead}Seas"
  for at, word in words {
    wrapped.add(if is_break[at] { "\n{lead}{word}" } else { " {word}" })
  }

  expect back_matter(wrapped) == back_matter(words.join(" "))
}

test "a prefix in italics gets the note's capital" {
  expect notes_of(with_bibliography("first = title"), "[*see* @tides]") == ["*See* Tides."]
}

test "a note is a sentence, whatever marks and spaces are around it" {
  (open, close) = each(("", ""), ("*", "*"), ("_", "_"), ("**", "**"), ("(", ")"), ("“", "”"))
  space = each("", " ", "\n", " \n> ")
  citation = "[{open}see{close} @tides]"
  source = each("> A {citation}", "> A^[{space}{citation}{space}]")
  expect notes_of(with_bibliography("first = title"), source) == ["{open}See{close} Tides."]
}

table Book | key: Str | title: Str {
  tides    | "tides"  | "Tides"
  waves    | "waves"  | "Waves"
  sequel   | "tides2" | "Tides 2"
}

type Books = List<Book> where 1 <= it.size <= 2
type Phrase = remark | sentence | cites(Books)
type Phrases = List<Phrase> where it.size <= 4
type Passage = in_the_text(Books) | in_a_note(Phrases)

// Returns a citation as it's written and as it's printed. No two have the same page.
fn cite_books(books: Books, edit page: Int) -> (Text, Text) {
  page += 1
  written = books.map(book => "@{book.key}, {page}").join("; ")
  ("[{written}]", books.map(book => "in {book.title} {page}").join("; "))
}

// Each note has its author's words and citations, in their places, and nothing else.
fn check_notes(passages: [Passage]) {
  is_in_text = each(false, true)
  (gap, printed_gap) = each(("", ""), (" ", " "), ("\n> ", "\n    "))
  padding = each("", gap)

  var source = "> So", notes = List<Text>(), page = 0
  for passage in passages {
    match passage {
      :in_the_text(books) => {
        (written, printed) = cite_books(books, edit page)
        source.add(" so {written}")
        if not is_in_text { notes.push("«I{printed[1..]}»") }
      }
      :in_a_note(phrases) => {
        var sources = List<Text>(), texts = List<Text>()
        for at, phrase in phrases {
          (written, printed): (Text, Text) = match phrase {
            :remark => ("or *so*", "or *so*")
            :sentence => ("So.", "So.")
            :cites(books) => cite_books(books, edit page)
          }

          sources.push(written)
          texts.push(
            if phrase is not :cites(_) {
              printed
            } else if is_in_text {
              "«{printed}»"
            } else {
              (if at == 0 { "I" } else { "i" })
                + printed[1..]
                + (if at == phrases.size - 1 { "»" } else { "" })
            }
          )
        }

        source.add(
          " so^[{padding}{sources.join(gap)}{if phrases.is_empty() { "" } else { padding }}]"
        )
        notes.push(texts.join(printed_gap))
      }
    }
  }

  placement = if is_in_text { "in-text" } else { "notes" }
  templates =
    "first = \"in \" title \" \" locator\nbefore = \"«\"\nafter = \"»\"\ncitations = {placement}"
  (output, _) = finish(with_bibliography(templates), source).markdown.cut_text("\n\n# Bibliography")
  expect output.trim_suffix("\n").split_text("\n\n").list()[1..].join("\n\n")
    == List.filled_by(notes.size, at => "[^{at + 1}]: {notes[at]}").join("\n\n")
}

test "every note of up to three phrases has just what its author wrote and cited" {
  choices: List<Phrase> = [:remark, :sentence, :cites([:tides]), :cites([:waves, :sequel])]
  var passages: List<Passage> = [:in_the_text([:sequel]), :in_a_note([])]
  for a in choices {
    passages.push(:in_a_note([a]))
    for b in choices {
      passages.push(:in_a_note([a, b]))
      for c in choices { passages.push(:in_a_note([a, b, c])) }
    }

    passages.push(:in_the_text([:waves]))
  }

  check_notes(passages)
}

test "any note has just what its author wrote and cited" (passages: List<Passage>) {
  check_notes(passages)
}
