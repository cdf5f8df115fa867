// Tests the rules in NOTES.md on generated manuscripts. The checks read only the finished text and
// the warnings, and share no code with the program. There are few names and years, so that many
// works look alike.
import ./references
import ./style
import ./typeset

type Family = berg | lund
type Given = ann | alf | bo
type Year = undated | early | late
type Index = Int where 0 <= it < 6
type Page = Int where 1 <= it <= 2
type Person { family: Family, given: Given }
type Source { lead: Person, second: Person?, third: Person?, year: Year, shelf: u8 }
type Mention { source: Index, page: Page? }
type Citation { opening: Mention, second: Mention? }

table Way     | word: Str {
  initials    | "initials"
  given_names | "given-names"
  authors     | "authors"
  letters     | "year-letters"
}

// A mention as it was printed: "berg et al#2001a@2" has the stem "berg et al#2001" and the letter
// "a".
type Seen { source: Index, is_same: Bool, stem: Text, letter: Text, page: Text }

fn Citation.mentions(self) -> List<Mention> {
  if @second is some(second) { [@opening, second] } else { [@opening] }
}

fn page_text(mention: Mention) -> Text {
  if mention.page is some(page) { "{page}" } else { "" }
}

fn title(sources: [Source], at: Index) -> Text { "{sources[at].shelf.zero_pad(3)} {at}" }

fn library(sources: [Source]) -> Text {
  objects = List.filled_by(sources.size, at => {
    source = sources[at]
    people = [some(source.lead), source.second, source.third].filter_map(person => person)
    authors = people.map(
      person => "\{\"family\": \"{person.family.name}\", \"given\": \"{person.given.name}\"}"
    )
    issued = match source.year {
      :undated => "null"
      :early => "2001"
      :late => "2002"
    }

    "\{\"id\": \"w{at}\", \"title\": \"{title(sources, at)}\", \"issued\": {issued}, \"author\": [{authors.join(",")}]}"
  })

  "[{objects.join(",")}]"
}

fn paper(citations: [Citation]) -> Text {
  citations
      .map(
        citation => "Word [{citation.mentions().map(mention => "@w{mention.source} {page_text(mention)}").join(";")}] "
      )
      .join("")
    + "End"
}

const templates = `
  after = ""
  between = ";"
  sort = title
  let date = year | "0000" [letter]
  first = names(author, form: family, max: 1) "#" date ["@" locator]
  same = "Ibid" ["@" locator]
  bibliography = "T" title "#" date
  `

fn read_mention(text: Str, source: Index) -> Seen {
  (form, page) = text.cut('@')
  stem_end = if form.find('#') is some(at) { at + 5 } else { form.size }
  Seen {
    source,
    is_same: form == "Ibid",
    stem: form[..stem_end],
    letter: form[stem_end..],
    page: page else "",
  }
}

// The reader carries the work and the page down from above, and has to get what the author cited.
fn check_same_as_above(citations: [Citation], notes: [List<Seen>]) {
  for at, note in notes {
    for index, seen in note {
      cited = citations[at].mentions()[index]
      above = if at > 0 and index == 0 { citations[at - 1].mentions() } else { [] }
      is_one_work = not above.is_empty() and above.all(mention => mention.source == cited.source)
      is_one_page = above.all(mention => mention.page == cited.page)
      expect seen.is_same == (is_one_work and (is_one_page or cited.page is not none))
      expect seen.page == if seen.is_same and is_one_page { "" } else { page_text(cited) }
    }
  }
}

fn check_look_alikes(named: [Seen], warnings: [Text], has_letters: Bool) {
  var is_any_shared = false
  for a in named {
    for b in named {
      is_alike = a.stem == b.stem and a.letter == b.letter
      if a.source == b.source {
        expect is_alike
      } else if is_alike {
        is_any_shared = true
        expect warnings.any(
          warning => warning.contains("@w{a.source}") and warning.contains("@w{b.source}")
        )
      }
    }
  }

  expect warnings.is_empty() == not is_any_shared
  if has_letters { expect not is_any_shared }
}

// `listed` has a mention of each work, in the order that the bibliography should have.
fn check_letters(listed: [Seen], has_letters: Bool) {
  for seen in listed {
    letters = listed.filter(other => other.stem == seen.stem).map(other => other.letter).join("")
    count = listed.count(other => other.stem == seen.stem)
    expect letters == if has_letters and count > 1 { "abcdef"[..count] } else { "" }
  }
}

test "the rules hold for any manuscript" (
  sources: [Source; 6],
  citations: List<Citation>,
  ways: List<Way>,
) {
  steps = Set.of(ways).keys().map(way => way.word).join(", ")
  parsed =
    style.parse(if ways.is_empty() { templates } else { "{templates}\ntell-apart = {steps}" })
  finished = typeset.run(parsed, references.read(library(sources)), paper(citations))
  lines = finished.markdown.lines()
  expect lines[0] == List.filled_by(citations.size, at => "Word[^{at + 1}] ").join("") + "End"

  notes = List.filled_by(citations.size, at => {
    text = lines[2 + 2 * at].strip_prefix("[^{at + 1}]: ") else panic("a note is missing")
    texts = text.split(';').list()
    mentions = citations[at].mentions()
    expect texts.size == mentions.size
    List.filled_by(texts.size, index => read_mention(texts[index], mentions[index].source))
  })

  check_same_as_above(citations, notes)

  named = notes.flat_map(note => note.filter(seen => not seen.is_same))
  check_look_alikes(named, finished.warnings.map(warning => warning.message), ways.has(:letters))

  var listed = named.sorted_by(seen => title(sources, seen.source))
  listed.dedup_by(seen => seen.source)
  expect lines.filter(line => line.starts_with("T")).map(line => "{line}")
    == listed.map(seen => "T{title(sources, seen.source)}{seen.stem.last_bytes(5)}{seen.letter}")

  // A step that comes after the letters has nothing left to do, so the stems are what was lettered.
  check_letters(listed, ways.has(:letters))
}
