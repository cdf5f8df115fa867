// A work that can be cited, whatever file it came from.

// An organization has only a family name. `particle` is one that goes with the given name, like the
// "van" of Ludwig van Beethoven.
pub data Name { family: Text, given: Text = "", particle: Text = "", suffix: Text = "" }

// Gives "van Gogh", but "d'Alembert".
pub fn with_particle(particle: Str, family: Str) -> Text {
  is_attached = particle.is_empty() or ["'", "’", "-"].any(mark => particle.ends_with(mark))
  if is_attached { "{particle}{family}" } else { "{particle} {family}" }
}

// `sort_text` stands in for a text that wouldn't sort in the right place, such as a month's name.
pub data Value { text: Text, sort_text: Text? = none }

// A field that's empty is left out of its map.
pub data Work {
  id: Text,
  kind: Text = "",
  values: Map<Text, Value> = Map(),
  names: Map<Text, List<Name>> = Map(),
}

pub spec fn is_keyed_by_id(works: Map<Text, Work>) -> Bool {
  every id, found in works { found.id == id }
}

// A work's byline is its authors, or its editors if it has no authors.
fn Work.byline_role(self) -> Str? {
  if @names.has("author") { "author" } else if @names.has("editor") { "editor" } else { none }
}

pub fn have_same_byline(a: Work, b: Work) -> Bool {
  claim result == are_by_same_people(a, b)

  role = a.byline_role() else return false
  b.byline_role() == role and a.names[role] == b.names[role]
}

pub spec fn are_by_same_people(a: Work, b: Work) -> Bool {
  if a.names.has("author") or b.names.has("author") {
    a.names.get("author") == b.names.get("author")
  } else {
    a.names.has("editor") and a.names.get("editor") == b.names.get("editor")
  }
}

pub const kinds: List<Text> = [
  "article", "article-journal", "article-magazine", "article-newspaper", "bill", "book",
  "broadcast", "chapter", "classic", "collection", "dataset", "document", "entry",
  "entry-dictionary", "entry-encyclopedia", "event", "figure", "graphic", "hearing", "interview",
  "legal_case", "legislation", "manuscript", "map", "motion_picture", "musical_score", "pamphlet",
  "paper-conference", "patent", "performance", "periodical", "personal_communication", "post",
  "post-weblog", "regulation", "report", "review", "review-book", "software", "song", "speech",
  "standard", "thesis", "treaty", "webpage",
]

pub const roles: List<Text> = [
  "author", "editor", "translator", "container-author", "collection-editor", "compiler",
  "composer", "director", "illustrator", "interviewer", "recipient", "reviewed-author",
]

pub const text_fields: List<Text> = [
  "title", "title-short", "container-title", "container-title-short", "collection-title",
  "collection-number", "volume", "volume-title", "number-of-volumes", "issue", "number", "edition",
  "version", "page", "number-of-pages", "chapter-number", "section", "publisher",
  "publisher-place", "original-title", "original-publisher", "original-publisher-place",
  "reviewed-title", "event-title", "event-place", "archive", "archive_location", "archive-place",
  "call-number", "authority", "jurisdiction", "genre", "medium", "status", "source", "language",
  "note", "DOI", "URL", "ISBN", "ISSN", "PMID",
]

// Each date gives a style three fields, such as accessed-year, accessed-month and accessed-day.
pub table DateField | key: Str        | prefix: Str {
  issued            | "issued"        | ""
  accessed          | "accessed"      | "accessed-"
  original          | "original-date" | "original-"
}

pub fn is_value_field(name: Str) -> Bool {
  text_fields.any(field => field == name)
    or DateField.all.any(date => name.strip_prefix(date.prefix) is some("year" | "month" | "day"))
}

expect is_value_field("title") and is_value_field("year") and is_value_field("accessed-day")
expect not is_value_field("author") and not is_value_field("accessed-")
