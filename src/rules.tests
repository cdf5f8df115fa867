// Tests the rules in NOTES.md on generated manuscripts. The checks read only the finished text and
// the warnings, and share no code with the program. There are few names and years, so that many
// works look alike.
import ./references
import ./style
import ./typeset

type Family = berg | lund
type Given = ann | alf | bo
type Year = undated | early | late
type Index = Int where 0 <= it < 6
type Page = Int where 1 <= it <= 2
type Person { family: Family, given: Given }
type Source { lead: Person, second: Person?, third: Person?, year: Year, press: Press, shelf: u8 }
type Mention { source: Index, page: Page?, has_prefix: Bool }
type Citation { opening: Mention, second: Mention? }
type Aside = List<Citation> where it.size <= 3

// What follows a word of the manuscript.
type Passage = citation(Citation) | note(Aside)

table Press | json: Str    | printed: Str {
  missing   | "null"       | ""
  blank     | `"<i> </i>"` | ""
  north     | `"north"`    | "north"
  south     | `"south"`    | "south"
}

table Way     | word: Str {
  initials    | "initials"
  given_names | "given-names"
  authors     | "authors"
  extras      | "extras"
  letters     | "year-letters"
}

type SortField = author | year | publisher | title
type SortKey { field: SortField, is_descending: Bool }

type House {
  is_in_text: Bool,
  has_long_first: Bool,
  has_same: Bool,
  sort: List<SortKey>,
  ways: List<Way>,
}

// A citation, with the number of the note that it should be printed in.
type Placed { mentions: List<Mention>, note: Int? }

// A mention as it was printed: "007 3=berg et al/north#2001a@2" has the title "007 3", the stem
// "berg et al/north#2001" and the letter "a".
type Seen { source: Index, is_same: Bool, title: Text, stem: Text, letter: Text, page: Text }

fn Citation.mentions(self) -> List<Mention> {
  if @second is some(second) { [@opening, second] } else { [@opening] }
}

fn page_text(mention: Mention) -> Text {
  if mention.page is some(page) { "{page}" } else { "" }
}

fn title(sources: [Source], at: Index) -> Text { "{sources[at].shelf.zero_pad(3)} {at}" }

fn Source.people(self) -> List<Person> {
  [some(@lead), @second, @third].filter_map(person => person)
}

fn Source.year_text(self) -> Str? {
  match @year {
    :undated => none
    :early => "2001"
    :late => "2002"
  }
}

fn library(sources: [Source]) -> Text {
  objects = List.filled_by(sources.size, at => {
    source = sources[at]
    authors = source.people()
      .map(person => "\{\"family\": \"{person.family.name}\", \"given\": \"{person.given.name}\"}")

    "\{\"id\": \"w{at}\", \"title\": \"{title(sources, at)}\", \"author\": [{authors.join(",")}], "
      + "\"issued\": {source.year_text() else "null"}, \"publisher\": {source.press.json}}"
  })

  "[{objects.join(",")}]"
}

fn Citation.written(self) -> Text {
  parts = @mentions().map(mention => {
    prefix = if mention.has_prefix { "See *also* " } else { "" }
    "{prefix}@w{mention.source} {page_text(mention)}"
  })

  "[{parts.join(";")}]"
}

// The bars are the author's, and let the test find the citations again.
fn aside(citations: [Text]) -> Text {
  "an *aside*.. [sic]{citations.map(text => " |{text}|, é").join("")}"
}

fn paper(passages: [Passage]) -> Text {
  sentences = passages.map(passage => match passage {
    :citation(citation) => "Word {citation.written()}, "
    :note(citations) => "Word^[{aside(citations.map(citation => citation.written()))}], "
  })

  sentences.join("") + "End"
}

const templates = `
  between = ";"
  let date = year | "0000" [letter]
  let short = names(author, form: family, max: 1) extra(["/" publisher]) "#" date ["@" locator]
  bibliography = "T" title "#" date "=" entry-number
  `

fn House.steps(self) -> List<Way> { Set.of(@ways).keys() }

fn House.source(self) -> Text {
  var lines: List<Text> = [templates]
  lines.push(if @is_in_text { "citations = in-text" } else { `after = ""` })
  lines.push(
    if @has_long_first { "first = title \"=\" short\nlater = short" } else { "first = short" }
  )
  if @has_same { lines.push(`same = "Ibid" ["@" locator]`) }

  keys = @sort.map(key => "{if key.is_descending { "descending " } else { "" }}{key.field.name}")
  if not keys.is_empty() { lines.push("sort = {keys.join(", ")}") }
  if not @ways.is_empty() {
    lines.push("tell-apart = {@steps().map(way => way.word).join(", ")}")
  }

  lines.join("\n")
}

// Returns each citation with what was printed for it, and checks every word around them.
fn find_citations(house: House, passages: [Passage], output: Str) -> List<(Placed, Text)> {
  paragraphs = output.trim_end().split_text("\n\n").list()
  var in_text = paragraphs[0].split('(').map(rest => "{rest.cut(')').0}")[1..].reversed()
  var found = List<(Placed, Text)>(), body = "", notes = List<Text>()
  for passage in passages {
    number = notes.size + 1
    match passage {
      :citation(citation) if house.is_in_text => {
        text = in_text.pop() else panic("a citation is missing")
        found.push((Placed { mentions: citation.mentions(), note: none }, text))
        body.add("Word ({text}), ")
      }
      :citation(citation) => {
        text: Text = paragraphs[number].cut(' ').1 else panic("a note is missing")
        found.push((Placed { mentions: citation.mentions(), note: number }, text))
        body.add("Word,[^{number}] ")
        notes.push("\n\n[^{number}]: {text}")
      }
      :note(citations) => {
        between_bars = paragraphs[number].split('|').list()
        var texts = List<Text>()
        for at, citation in citations {
          text: Text = between_bars[2 * at + 1].trim_prefix("(").trim_suffix(")")
          found.push((Placed { mentions: citation.mentions(), note: number }, text))
          texts.push(if house.is_in_text { "({text})" } else { text })
        }

        body.add("Word[^{number}], ")
        notes.push("\n\n[^{number}]: {aside(texts)}")
      }
    }
  }

  expect output.trim_end() == "{body}End{notes.join("")}"
  found
}

fn read_mention(text: Str, cited: Mention) -> Seen {
  expect text.starts_with("See *also* ") == cited.has_prefix
  (long, page) = text.trim_prefix("See *also* ").cut('@')
  (title, form) = if long.cut('=') is (before, some(after)) { (before, after) } else { ("", long) }
  stem_end = if form.find('#') is some(at) { at + 5 } else { form.size }
  Seen {
    source: cited.source,
    is_same: form == "Ibid",
    title,
    stem: form[..stem_end],
    letter: form[stem_end..],
    page: page else "",
  }
}

// Returns the mentions that a reader could take "above" to mean.
fn mentions_above(earlier: [Placed], note: Int?) -> List<Mention> {
  last = earlier.last() else return []
  if last.note == note { return last.mentions }

  number = note else return []
  if last.note is none { return [] }
  earlier.filter(placed => placed.note == number - 1).flat_map(placed => placed.mentions)
}

// The reader carries the work and the page down from above, and has to get what the author cited.
fn check_same_as_above(house: House, citations: [Placed], printed: [List<Seen>]) {
  for at, row in printed {
    for index, seen in row {
      cited = citations[at].mentions[index]
      above = if index == 0 { mentions_above(citations[..at], citations[at].note) } else { [] }
      is_one_work = not above.is_empty() and above.all(mention => mention.source == cited.source)
      is_one_page = at > 0 and citations[at - 1].mentions.all(mention => mention.page == cited.page)
      expect seen.is_same
        == (house.has_same and is_one_work and (is_one_page or cited.page is not none))
      expect seen.page == if seen.is_same and is_one_page { "" } else { page_text(cited) }
    }
  }
}

// Returns the first mention of each work, which is the only one that may be long.
fn first_mentions(house: House, sources: [Source], mentions: [Seen]) -> List<Seen> {
  var firsts = List<Seen>()
  for seen in mentions {
    is_first = firsts.all(first => first.source != seen.source)
    expect seen.title
      == if is_first and house.has_long_first { title(sources, seen.source) } else { "" }
    if is_first { firsts.push(seen) }
  }

  firsts
}

fn sort_text(sources: [Source], at: Index, field: SortField) -> Text {
  match field {
    :author =>
      sources[at].people().map(person => "{person.family.name} {person.given.name}").join(" ")
    :year => sources[at].year_text() else ""
    :publisher => sources[at].press.printed
    :title => title(sources, at)
  }
}

// Deals the works into piles by each key in turn, from the last key to the first.
fn in_listed_order(house: House, sources: [Source], firsts: [Seen]) -> List<Seen> {
  var listed = copy firsts
  for key in house.sort.reversed() {
    piles = listed.group_by(seen => sort_text(sources, seen.source, key.field))
    var labels = piles.keys().filter(label => label != "").sorted()
    if key.is_descending { labels.reverse() }
    if piles.has("") { labels.push("") }
    listed = labels.flat_map(label => piles[label])
  }

  listed
}

// What the short citation shows of a work before any detail is added.
fn Source.bare_stem(self) -> Text {
  "{@lead.family.name}{if @people().size > 1 { " et al." } else { "" }}#{@year_text() else "0000"}"
}

fn can_tell_apart(way: Way, a: Source, b: Source) -> Bool {
  match way {
    :initials => a.lead.given.name[0] != b.lead.given.name[0]
    :given_names => a.lead.given != b.lead.given
    :authors => a.people().map(person => person.family) != b.people().map(person => person.family)
    :extras => a.press.printed != b.press.printed
    :letters => false
  }
}

// Each step before the letters separates all that it can, and no work gets detail for nothing.
fn check_detail(house: House, sources: [Source], listed: [Seen]) {
  steps = house.steps()
  before_letters = steps[..steps.find(:letters) else steps.size]
  for seen in listed {
    source = sources[seen.source]
    rivals = listed.filter(
      other => other.source != seen.source
        and sources[other.source].bare_stem() == source.bare_stem()
    )
    if rivals.is_empty() or before_letters.is_empty() { expect seen.stem == source.bare_stem() }

    for rival in rivals {
      if before_letters.any(way => can_tell_apart(way, source, sources[rival.source])) {
        expect rival.stem != seen.stem
      }
    }

    if seen.stem.cut('/').1 is some(extra) {
      expect before_letters.has(:extras)
      expect source.press.printed != "" and extra.cut('#').0 == source.press.printed
      expect rivals.any(rival => can_tell_apart(:extras, source, sources[rival.source]))
    }
  }
}

fn check_look_alikes(named: [Seen], warnings: [Text], has_letters: Bool) {
  var is_any_shared = false
  for a in named {
    for b in named {
      is_alike = a.stem == b.stem and a.letter == b.letter
      if a.source == b.source {
        expect is_alike
      } else if is_alike {
        is_any_shared = true
        expect warnings.any(
          warning => warning.contains("@w{a.source}") and warning.contains("@w{b.source}")
        )
      }
    }
  }

  expect warnings.is_empty() == not is_any_shared
  if has_letters { expect not is_any_shared }
}

// `listed` has a mention of each work, in the order that the bibliography should have.
fn check_letters(listed: [Seen], has_letters: Bool) {
  for seen in listed {
    letters = listed.filter(other => other.stem == seen.stem).map(other => other.letter).join("")
    count = listed.count(other => other.stem == seen.stem)
    expect letters == if has_letters and count > 1 { "abcdef"[..count] } else { "" }
  }
}

fn check_rules(house: House, sources: [Source], passages: [Passage]) {
  finished =
    typeset.run(style.parse(house.source()), references.read(library(sources)), paper(passages))
  (output, bibliography) = finished.markdown.cut_text("\n\n# Bibliography\n")
  citations = find_citations(house, passages, output)
  printed = citations.map(((placed, text)) => {
    texts = text.split(';').list()
    expect texts.size == placed.mentions.size
    List.filled_by(texts.size, index => read_mention(texts[index], placed.mentions[index]))
  })

  check_same_as_above(house, citations.map(((placed, _)) => placed), printed)

  named = printed.flat_map(row => row.filter(seen => not seen.is_same))
  has_letters = house.ways.has(:letters)
  check_look_alikes(named, finished.warnings.map(warning => warning.message), has_letters)

  listed = in_listed_order(house, sources, first_mentions(house, sources, named))
  entries = List.filled_by(listed.size, at => {
    seen = listed[at]
    "\nT{title(sources, seen.source)}{seen.stem.last_bytes(5)}{seen.letter}={at + 1}\n"
  })

  expect (bibliography else "") == entries.join("")

  // A step that comes after the letters has nothing left to do, so the stems are what was lettered.
  check_letters(listed, has_letters)
  check_detail(house, sources, listed)
}

test "the rules hold for any manuscript" (
  house: House,
  sources: [Source; 6],
  passages: List<Passage>,
) {
  check_rules(house, sources, passages)
}

test "the rules hold when every work is cited, and all are by one family in one year" (
  house: House,
  sources: [Source; 6],
  passages: List<Passage>,
) {
  alike = sources.map(source => Source {
    ..source,
    lead: Person { ..source.lead, family: :berg },
    year: sources[0].year,
  })

  each_once = List.filled_by(sources.size, source => Passage.citation(Citation {
    opening: Mention { source, page: none, has_prefix: false },
    second: none,
  }))

  check_rules(house, alike, passages + each_once)
}

fn Citation.of_two_works(self) -> Citation {
  mentions = @mentions().map(mention => Mention { ..mention, source: mention.source % 2 })
  Citation { opening: mentions[0], second: mentions.get(1) }
}

test "the rules hold when two works are cited again and again" (
  house: House,
  sources: [Source; 2],
  passages: List<Passage>,
) {
  check_rules(House { ..house, has_same: true }, sources, passages.map(passage => match passage {
    :citation(citation) => Passage.citation(citation.of_two_works())
    :note(citations) => Passage.note(citations.map(citation => citation.of_two_works()))
  }))
}

// How a citation's last mention is written.
type Naming = bracketed | typed | narrative

// The remainder has no extras, so it may fit works that the short citation tells apart.
const narrative_templates = `
  narrative = names(author, form: family, max: 1)
  remainder = "#" date ["@" locator]
  `

// Works out what a manuscript should give with some citations in the other forms, from what it gave
// with all of them in brackets.
type Retelling {
  is_in_text: Bool,
  as_bracketed: List<(Placed, Text)>,
  namings: [Naming; 5],
  count: Size = 0,
  firsts: Map<Int, Seen> = Map(),
  remainders: List<(Seen, Naming)> = [],  // the works that a name and remainder have stood for
}

fn name_in(stem: Str) -> Text { stem.cut('#').0.cut('/').0 }

// Returns the next citation as it's written, its name if it has one, and the rest as it's printed.
fn Retelling.next(edit self, citation: Citation, makes_note: Bool) -> (Text, Text?, Text) {
  mentions = citation.mentions()
  last = mentions[mentions.size - 1]
  var texts = @as_bracketed[@count].1.split(';').map(text => "{text}"), is_first = false
  for at, mention in mentions {
    is_first = not @firsts.has(mention.source)
    if is_first { @firsts[mention.source] = read_mention(texts[at], mention) }
  }

  var naming = @namings[@count % 5]
  if naming == :narrative and (mentions.size > 1 or last.has_prefix) { naming = :typed }
  @count += 1

  seen = @firsts[last.source]
  if naming != :bracketed and (@is_in_text or not (makes_note or is_first)) {
    prefix = if last.has_prefix { "See *also* " } else { "" }
    page = if last.page is some(number) { "@{number}" } else { "" }
    texts[mentions.size - 1] = "{prefix}{seen.stem.last_bytes(5)}{seen.letter}{page}"
    @remainders.push((seen, naming))
  }

  written = citation.written()
  match naming {
    :bracketed => (written, none, texts.join(";"))
    :typed => {
      (before, some(after)) = written.cut_last('@') else panic("a citation has a key")
      ("{before}-@{after}", none, texts.join(";"))
    }
    :narrative => {
      locator = if last.page is some(number) { " [{number}]" } else { "" }
      ("@w{last.source}{locator}", name_in(seen.stem), texts[0])
    }
  }
}

// Returns the manuscript, and its finished text and notes.
fn Retelling.retell(edit self, passages: [Passage]) -> (Text, Text) {
  var source = "", body = "", notes = List<Text>()
  for passage in passages {
    marker = "[^{notes.size + 1}]"
    match passage {
      :citation(citation) => {
        (written, name, rest) = @next(citation, makes_note: not @is_in_text)
        words = if name is some(known) { "Word {known}" } else { "Word" }
        source.add("Word {written}, ")
        body.add(if @is_in_text { "{words} ({rest}), " } else { "{words},{marker} " })
        if not @is_in_text { notes.push("\n\n{marker}: {rest}") }
      }
      :note(citations) => {
        var inside = "so", note = "so"
        for citation in citations {
          (written, name, rest) = @next(citation, makes_note: false)
          inside.add(" {written} so")
          if name is some(known) { note.add(" {known}") }
          note.add(if @is_in_text or name is not none { " ({rest}) so" } else { " {rest} so" })
        }

        source.add("Word^[{inside}], ")
        body.add("Word{marker}, ")
        notes.push("\n\n{marker}: {note}")
      }
    }
  }

  ("{source}End", "{body}End{notes.join("")}")
}

// Whether a reader could take one work's name and remainder for the other's.
fn fits(used: Seen, naming: Naming, other: Seen, sources: [Source]) -> Bool {
  names = [used, other].map(
    seen => name_in(if naming == :typed { sources[seen.source].bare_stem() } else { seen.stem })
  )
  names[0] == names[1]
    and sources[used.source].year == sources[other.source].year
    and used.letter == other.letter
}

test "a narrative citation or a -@key changes only itself, and is warned of if it fits two works" (
  house: House,
  sources: [Source; 6],
  passages: List<Passage>,
  namings: [Naming; 5],
) {
  works = references.read(library(sources))
  plain = typeset.run(style.parse(house.source()), works, paper(passages)).markdown
  (output, _) = plain.cut_text("\n\n# Bibliography\n")
  var retelling = Retelling {
    is_in_text: house.is_in_text,
    as_bracketed: find_citations(house, passages, output),
    namings,
  }

  (source, expected) = retelling.retell(passages)
  finished = typeset.run(style.parse("{house.source()}\n{narrative_templates}"), works, source)
  expect finished.markdown == expected + plain[output.trim_end().size..]

  for _, a in retelling.firsts {
    for _, b in retelling.firsts {
      if a.source == b.source { continue }

      is_shared = retelling.remainders.any(
        ((used, naming)) => fits(used, naming, a, sources) and fits(used, naming, b, sources)
      )
      expect is_warned_of_pair(finished, a, b)
        == (is_shared or (a.stem == b.stem and a.letter == b.letter))
    }
  }
}

type Listed { mention: Mention, is_typed: Bool }
type Bracket = List<Listed> where 1 <= it.size <= 5

fn Listed.written(self) -> Text {
  prefix = if @mention.has_prefix { "See *also* " } else { "" }
  "{prefix}{if @is_typed { "-" } else { "" }}@w{@mention.source} {page_text(@mention)}"
}

fn Seen.date(self) -> Text { "{@stem.last_bytes(5)}{@letter}" }

// Returns the mentions of each citation, in a text that has nothing else.
fn mentions_in(markdown: Str) -> List<List<Text>> {
  markdown.split('(').list()[1..].map(rest => rest.cut(')').0.split(';').map(text => "{text}"))
}

// Works out what a citation should give with `collapse`, from the `texts` that it gave without.
// Also returns each collapsed work, with the name that a reader takes for it.
fn collapse_by_hand(
  bracket: Bracket,
  texts: [Text],
  sources: [Source],
  shorts: [Seen],
) -> (Text, List<(Seen, Text)>) {
  var text = "", name = "", collapsed = List<(Seen, Text)>()
  for at, listed in bracket {
    mention = listed.mention
    short = shorts[mention.source]
    if bracket.get(at - 1) is some(previous)
        and sources[previous.mention.source].people() == sources[mention.source].people()
        and name_in(shorts[previous.mention.source].stem) == name_in(short.stem)
        and not mention.has_prefix {
      page = if mention.page is some(number) { "@{number}" } else { "" }
      text.add("{if previous.mention.page is none { "+" } else { ";" }}{short.date()}{page}")
      collapsed.push((short, name))
    } else {
      text.add("{if at > 0 { ";" } else { "" }}{texts[at]}")
      name = name_in(if listed.is_typed { sources[mention.source].bare_stem() } else { short.stem })
    }
  }

  ("({text})", collapsed)
}

fn is_warned_of_pair(finished: typeset.Finished, a: Seen, b: Seen) -> Bool {
  finished.warnings.any(
    warning => warning.message.contains("@w{a.source}") and warning.message.contains("@w{b.source}")
  )
}

test "'collapse' changes only the runs, and no work in one is confused without a warning" (
  drawn_house: House,
  drawn_sources: [Source; 3],
  years: [Year; 6],
  brackets: List<Bracket>,
) {
  sources = List.filled_by(6, at => Source { ..drawn_sources[at % 3], year: years[at] })
  works = references.read(library(sources))
  house =
    House { ..drawn_house, is_in_text: true, has_same: false }.source() + "\n{narrative_templates}"

  // Each work is cited alone at the end, to show its short citation.
  alone = List.filled_by(6, source => Mention { source, page: none, has_prefix: false })
  var all = copy brackets
  for mention in alone { all.push([Listed { mention, is_typed: false }]) }
  source = all.map(bracket => "[{bracket.map(listed => listed.written()).join(";")}]").join(" ")

  plain = typeset.run(style.parse(house), works, source)
  texts = mentions_in(plain.markdown)
  shorts = alone.map(mention => read_mention(texts[brackets.size + mention.source][0], mention))
  by_hand = List.filled_by(all.size, at => collapse_by_hand(all[at], texts[at], sources, shorts))

  finished = typeset.run(style.parse("{house}\ncollapse = \"+\""), works, source)
  (text, bibliography) = finished.markdown.cut('\n')
  expect text == by_hand.map(each => each.0).join(" ")
  expect bibliography == plain.markdown.cut('\n').1

  for a in shorts {
    for b in shorts.filter(other => other.source != a.source) {
      bare_name = name_in(sources[b.source].bare_stem())
      fits_other = a.date() == b.date()
        and by_hand.any(each => each.1.has((a, bare_name)) or each.1.has((a, name_in(b.stem))))
      if fits_other { expect is_warned_of_pair(finished, a, b) }
      if a.date() != b.date() or name_in(sources[a.source].bare_stem()) != bare_name {
        expect not is_warned_of_pair(finished, a, b)
      }
    }
  }
}
