// Puts the bibliography in order.
import text_search
import unicode
import ./entry { Entry }
import ./template { Context, Template }

pub data SortKey { template: Template, is_descending: Bool }

// `values` has one value for each of the style's keys, with a text for each name or field in it.
type Sortable { entry: Entry, values: List<List<Text>> }

const digits = ascii_set("0123456789")

// Sorts and numbers the entries. Those that tie stay in the order that they're given.
pub fn sorted(take entries: List<Entry>, keys: [SortKey]) -> List<Entry> {
  var rows = List<Sortable>()
  for cited in take entries {
    values = keys.map(key => sort_value(key.template, cited))
    rows.push(Sortable { entry: cited, values })
  }

  rows.sort_with((a, b) => comes_before(a.values, b.values, keys))

  var numbered = List<Entry>()
  for row in take rows {
    numbered.push(Entry { ..take row.entry, number: numbered.size + 1 })
  }

  numbered
}

// An empty value goes last, whichever way its key runs.
fn comes_before(a: [List<Text>], b: [List<Text>], keys: [SortKey]) -> Bool {
  for at, key in keys {
    if a[at] == b[at] { continue }
    if a[at].is_empty() or b[at].is_empty() { return b[at].is_empty() }
    return if key.is_descending { b[at] < a[at] } else { a[at] < b[at] }
  }

  false
}

// The style's own words, such as "ed." or "Anonymous", count only if no field is printed.
fn sort_value(key: Template, cited: Entry) -> List<Text> {
  pieces = template.render(key, Context {
    work: cited.work,
    first_note: cited.first_note,
    is_sorting: true,
  })

  has_field = template.shows_field(pieces)
  pieces
    .filter(piece => piece.origin == :field or not has_field)
    .map(piece => collation_key(piece.text))
    .filter(text => not text.is_empty())
}

// Returns a text whose bytes sort word by word, ignoring case, accents and punctuation. A comma
// sorts before a space, so that "Berg, Ulla" comes before "Berg Olsen, Ann".
fn collation_key(text: Str) -> Text {
  var spaced = ""
  for char in text_search.fold(text).chars {
    if char is '\'' | '’' or unicode.is_default_ignorable(char) { continue }
    spaced.push_char(
      if char != ',' and unicode.is_punctuation_or_symbol(char) { ' ' } else { char }
    )
  }

  clauses =
    spaced.split(',').map(clause => unicode.words(clause).map(word => number_key(word)).join(" "))
  clauses.filter(clause => not clause.is_empty()).join("\t")
}

// Puts a number's length before it, so that 9 sorts before 10.
fn number_key(word: Str) -> Text {
  end = word.skip(0, digits)
  if end == 0 { return word }

  significant = word[word.skip(0, "0")..end]
  length = "{significant.size}"
  "{length.size}{length}{significant}{word[end..]}"
}
