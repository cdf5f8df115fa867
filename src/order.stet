// Puts the bibliography in order.
import text_search
import unicode
import ./characters
import ./entry { Entry }
import ./template { Context, Template }
import ./work { Work }

pub data SortKey { template: Template, is_descending: Bool }

// `values` has one value for each of the style's keys, with a text for each name or field in it.
type Sortable { entry: Entry, values: List<List<Text>> }

const digits = ascii_set("0123456789")

// Sorts and numbers the entries. Those that tie stay in the order that they're given.
pub fn sorted(take entries: List<Entry>, keys: [SortKey]) -> List<Entry> {
  // No work is lost, added or repeated.
  claim is_permutation(result.map(cited => cited.work), (old entries).map(cited => cited.work))
  claim is_in_order(result, keys)

  var rows = List<Sortable>()
  for at, cited in take entries {
    invariant identical(rows.map(row => row.entry.work), (old entries)[..at].map(done => done.work))
    invariant every row in rows {
      row.values == sort_values(keys, row.entry.work, row.entry.first_note)
    }

    values = sort_values(keys, cited.work, cited.first_note)
    rows.push(Sortable { entry: cited, values })
  }

  spec unsorted_rows = rows
  sort_rows(edit rows, keys)
  proof permutation_map(rows, unsorted_rows, row => row.entry.work)

  spec sorted_rows = rows
  var numbered = List<Entry>()
  for at, row in take rows {
    invariant numbered.size == at
    invariant every done in 0..at {
      identical(numbered[done].work, sorted_rows[done].entry.work)
        and numbered[done].first_note == sorted_rows[done].entry.first_note
        and numbered[done].number is some(number)
        and number == done + 1
    }

    numbered.push(Entry { ..take row.entry, number: at + 1 })
  }

  prove identical(numbered.map(cited => cited.work), sorted_rows.map(row => row.entry.work))
  numbered
}

// Whether the entries are numbered from 1, and none is listed after one that it should precede.
pub spec fn is_in_order(entries: [Entry], keys: [SortKey]) -> Bool {
  every at, late in entries {
    late.number is some(number) and number == at + 1 and every early in entries[..at] {
      not precedes(
        sort_values(keys, late.work, late.first_note),
        sort_values(keys, early.work, early.first_note),
        keys,
      )
    }
  }
}

// The first key whose values differ decides. An empty value goes last, whichever way its key runs.
spec fn precedes(a: [List<Text>], b: [List<Text>], keys: [SortKey]) -> Bool {
  if keys.is_empty() or a.is_empty() or b.is_empty() { return false }
  if a[0] == b[0] { return precedes(a[1..], b[1..], keys[1..]) }

  (low, high) = if keys[0].is_descending { (b[0], a[0]) } else { (a[0], b[0]) }
  not a[0].is_empty() and (b[0].is_empty() or low < high)
}

proof fn precedes_is_an_order(a: [List<Text>], b: [List<Text>], c: [List<Text>], keys: [SortKey]) {
  require a.size == keys.size, b.size == keys.size, c.size == keys.size
  claim not (precedes(a, b, keys) and precedes(b, a, keys))
  claim if precedes(a, c, keys) { precedes(a, b, keys) or precedes(b, c, keys) }

  if not keys.is_empty() { precedes_is_an_order(a[1..], b[1..], c[1..], keys[1..]) }
}

fn sort_rows(edit rows: List<Sortable>, keys: [SortKey]) {
  proved require every row in rows { row.values.size == keys.size }
  claim is_permutation(rows, old rows)
  claim every late in 0..rows.size {
    every early in 0..late { not precedes(rows[late].values, rows[early].values, keys) }
  }

  prove every a in rows {
    every b in rows {
      every c in rows {
        not (precedes(a.values, b.values, keys) and precedes(b.values, a.values, keys))
          and (not precedes(a.values, c.values, keys)
            or precedes(a.values, b.values, keys)
            or precedes(b.values, c.values, keys))
      }
    }
  } by {
    precedes_is_an_order(a.values, b.values, c.values, keys)
  }

  rows.sort_with((a, b) => comes_before(a.values, b.values, keys))
}

fn comes_before(a: [List<Text>], b: [List<Text>], keys: [SortKey]) -> Bool {
  require a.size == keys.size, b.size == keys.size
  claim result == precedes(a, b, keys)

  for at, key in keys {
    if a[at] == b[at] { continue }
    if a[at].is_empty() or b[at].is_empty() { return b[at].is_empty() }
    return if key.is_descending { b[at] < a[at] } else { a[at] < b[at] }
  }

  false
}

fn sort_values(keys: [SortKey], work: Work, first_note: Int?) -> List<List<Text>> {
  claim result.size == keys.size

  keys.map(key => sort_value(key.template, Context { work, first_note, is_sorting: true }))
}

// The style's own words, such as "ed." or "Anonymous", count only if no field is printed.
fn sort_value(key: Template, context: Context) -> List<Text> {
  pieces = template.render(key, context)
  has_field = template.shows_field(pieces)
  pieces
    .filter(piece => piece.origin == :field or not has_field)
    .map(piece => collation_key(piece.text))
    .filter(text => not text.is_empty())
}

// Returns a text whose bytes sort word by word, ignoring case, accents and punctuation. A comma
// sorts before a space, so that "Berg, Ulla" comes before "Berg Olsen, Ann".
fn collation_key(text: Str) -> Text {
  var spaced = ""
  folded = text_search.fold(text)
  for (at, char) in unicode.char_indices(folded) {
    if characters.is_quote(char)
        or unicode.is_default_ignorable(char)
        or is_thousands_comma(folded, at) {
      continue
    }

    spaced.push_char(
      if char != ',' and unicode.is_punctuation_or_symbol(char) { ' ' } else { char }
    )
  }

  clauses =
    spaced.split(',').map(clause => unicode.words(clause).map(word => number_key(word)).join(" "))
  clauses.filter(clause => not clause.is_empty()).join("\t")
}

fn is_thousands_comma(text: Str, at: Size) -> Bool {
  text[at] == ',' and at > 0 and text[at - 1].is_digit() and text.skip(at + 1, digits) == at + 4
}

// Puts each number's length before it, so that 9 sorts before 10.
fn number_key(word: Str) -> Text {
  var key = "", rest = word
  while rest.find_in(digits) is some(start) {
    end = rest.skip(start, digits)
    significant = rest[rest.skip(start, "0")..end]
    length = "{significant.size}"
    key.add("{rest[..start]}{length.size}{length}{significant}")
    rest = rest[end..]
  }

  key + rest
}
