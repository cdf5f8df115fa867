// A journal's style, and the reader for the file that it's written in.
import ./citation { Locator }
import ./distinguish { Step }
import ./entry { Entry }
import ./layout { Layout }
import ./manuscript { Placement }
import ./order { SortKey }
import ./rich_text { Piece }
import ./syntax { Parser }
import ./template { Template }

// `name` is a work's name in the author's sentence, and `remainder` is its citation without that.
pub data Narrative { name: Template, remainder: Template }

pub data Style {
  layout: Layout,
  first: Template,
  later: Template,
  same: Template?,
  narrative: Narrative?,
  bibliography: Template,
  sort: List<SortKey>,
  steps: List<Step>,  // the ways to tell works apart, in the order to try them
}

pub fn Style.narrative_templates(self) -> read Narrative {
  @narrative else panic("without these templates, no narrative citation or -@key is read")
}

// Prints the work's name as it stands in a sentence, with its own detail.
pub fn Style.name_of(self, cited: Entry) -> List<Piece> {
  claim @narrative is some(templates) and result == cited.print(templates.name)

  cited.print(@narrative_templates().name)
}

pub fn Style.remainder_of(self, cited: Entry, locator: Locator = Locator {}) -> List<Piece> {
  claim @narrative is some(templates) and result == cited.print(templates.remainder, locator)

  cited.print(@narrative_templates().remainder, locator)
}

// A style whose statements haven't all been read yet.
type Draft {
  placement: Placement = :notes,
  before: Text? = none,
  between: Text = "; ",
  collapse: Text? = none,
  after: Text? = none,
  moves_into_quotes: Bool = false,
  heading: Text = "# Bibliography",
  first: Template? = none,
  later: Template? = none,
  same: Template? = none,
  narrative: Template? = none,
  remainder: Template? = none,
  bibliography: Template? = none,
  sort: List<SortKey> = [],
  steps: List<Step> = [],
}

pub fn parse(source: Str) -> Style {
  var parser = Parser.new(source), draft = Draft {}, seen = Set<Text>()
  while not parser.is_at_end() {
    if not parser.is_at_statement() {
      fail parser.error("expected a statement at the start of a line")
    }

    if parser.eat_keyword("let") {
      parser.define()
      continue
    }

    start = parser.position()
    name = parser.word()
    if not seen.add(name) { fail parser.error_at(start, "'{name}' is already set") }

    parser.need("=")
    match name {
      "citations" => draft.placement = Placement.all[parser.one_of(["notes", "in-text"])]
      "before" => draft.before = parser.text()
      "between" => draft.between = parser.text()
      "collapse" => draft.collapse = parser.text()
      "after" => draft.after = parser.text()
      "punctuation" =>
        draft.moves_into_quotes = parser.one_of(["inside-quotes", "outside-quotes"]) == 0
      "heading" => draft.heading = parser.text()
      "sort" => draft.sort = parse_sort_keys(edit parser)
      "tell-apart" => draft.steps = parse_steps(edit parser)
      "first" => draft.first = parser.template()
      "later" => draft.later = parser.template()
      "same" => draft.same = parser.template()
      "narrative" => draft.narrative = parser.template()
      "remainder" => draft.remainder = parser.template()
      "bibliography" => draft.bibliography = parser.template()
      else =>
        fail parser.error_at(start, "'{name}' isn't a setting; to define it, put 'let' before it")
    }
  }

  first = draft.first else fail parser.error("the style needs a template called 'first'")
  bibliography =
    draft.bibliography else fail parser.error("the style needs a template called 'bibliography'")
  if draft.collapse is not none and not draft.can_collapse() {
    fail parser.error(
      "a style with 'collapse' needs 'citations = in-text', 'narrative' and 'remainder'"
    )
  }

  narrative: Narrative? = match (draft.narrative, draft.remainder) {
    (some(name), some(remainder)) => Narrative { name, remainder }
    (none, none) => none
    (some(_), none) => fail parser.error("a style with 'narrative' needs 'remainder' too")
    (none, some(_)) => fail parser.error("a style with 'remainder' needs 'narrative' too")
  }

  Style {
    layout: draft.layout(),
    first,
    later: draft.later else first,
    same: draft.same,
    narrative,
    bibliography,
    sort: draft.sort,
    steps: draft.steps,
  }
}

fn parse_sort_keys(edit parser: Parser) -> List<SortKey> {
  var keys = List<SortKey>()
  loop {
    is_descending = parser.eat_keyword("descending")
    keys.push(SortKey { template: parser.template(), is_descending })
    if not parser.eat(",") { return keys }
  }
}

fn parse_steps(edit parser: Parser) -> List<Step> {
  var steps = List<Step>()
  loop {
    start = parser.position()
    step = Step.all[parser.one_of(Step.all.map(known => known.word))]
    if steps.has(step) {
      fail parser.error_at(start, "'{step.word}' is already listed")
    }

    steps.push(step)
    if not parser.eat(",") { return steps }
  }
}

fn Draft.can_collapse(self) -> Bool {
  @placement == :in_text and @narrative is not none and @remainder is not none
}

fn Draft.layout(self) -> Layout {
  (usual_before, usual_after) = match @placement {
    :notes => ("", ".")
    :in_text => ("(", ")")
  }

  Layout {
    placement: @placement,
    before: @before else usual_before,
    between: @between,
    collapse: @collapse,
    after: @after else usual_after,
    moves_into_quotes: @moves_into_quotes,
    heading: @heading,
  }
}
