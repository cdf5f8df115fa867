// Prints a list of names.
import unicode
import ./characters
import ./rich_text { Piece }
import ./work { Name }

// How much of a name is printed, from least to most.
pub type Form = family | initials | full

// Which names have the family name first.
pub type Inversion = no_name | leading_name | all_names

pub type Count = Int where it >= 1

pub data Format {
  form: Form = :full,
  inverted: Inversion = :no_name,
  max: Count? = none,  // A longer list is cut to `keep` names.
  keep: Count = 1,
  between: Text = ", ",
  last: Text = " and ",
  pair: Text? = none,  // This is used in place of `last` in a list of two.
  et_al: Text = " et al.",
  initial: Text = ". ",  // This follows each initial.
  comma: Text = ", ",    // This follows the family name of an inverted name.
}

// What one work needs, beyond its format, to be told apart. `forms` goes by position in the list.
pub data Detail { shown: Size = 0, forms: Map<Int, Form> = Map() }

pub fn Detail.spell_out(edit self, position: Size, form: Form) {
  @forms[position] = fuller(form, @forms.get(position) else :family)
}

fn fuller(a: Form, b: Form) -> Form {
  if Int(a) < Int(b) { b } else { a }
}

pub fn render(names: [Name], format: Format, detail: Detail) -> List<Piece> {
  claim result.is_empty() == names.is_empty()

  is_cut = format.max is some(limit) and names.size > limit
  shown = if is_cut { min(names.size, max(format.keep, detail.shown)) } else { names.size }

  var pieces = List<Piece>()
  for at, name in names[..shown] {
    if at > 0 {
      pieces.push(Piece { text: format.separator(at, names.size), origin: :style })
    }

    form = fuller(format.form, detail.forms.get(at) else :family)
    is_inverted = format.inverted == :all_names or (format.inverted == :leading_name and at == 0)
    pieces.push(Piece { text: format.spell(name, form, is_inverted), origin: :field })
  }

  if shown < names.size { pieces.push(Piece { text: format.et_al, origin: :style }) }

  pieces
}

// Returns what goes before the name at position `at` of `count`.
fn Format.separator(self, at: Size, count: Size) -> Text {
  if at < count - 1 { @between } else if count == 2 { @pair else @last } else { @last }
}

fn Format.spell(self, name: Name, form: Form, is_inverted: Bool) -> Text {
  given = match form {
    :family => return name.family
    :initials => @initials(given_in_words(name))
    :full => name.given
  }

  if is_inverted {
    before_family = join_present(given, " ", name.particle)
    join_present(join_present(name.family, @comma, before_family), @comma, name.suffix)
  } else {
    family = work.with_particle(name.particle, name.family)
    join_present(join_present(given, " ", family), " ", name.suffix)
  }
}

fn join_present(a: Str, separator: Str, b: Str) -> Text {
  if a.is_empty() or b.is_empty() { "{a}{b}" } else { "{a}{separator}{b}" }
}

// Medical databases write "J R" as "JR". But the "IAN" of IAN WEBB is one name.
fn given_in_words(name: Name) -> Text {
  if not unicode.graphemes(name.given).all(letter => is_all_capitals(letter)) { return name.given }

  letters = unicode.graphemes(name.given).list()
  if letters.size <= 3 and not is_all_capitals(name.family) {
    letters.join(" ")
  } else {
    name.given
  }
}

fn is_all_capitals(text: Str) -> Bool {
  text.chars.any(char => unicode.is_upper(char))
    and not text.chars.any(char => unicode.is_lower(char))
}

// Turns "Jean-Paul Charles" into "J.-P. C.".
fn Format.initials(self, given: Str) -> Text {
  mark = @initial.trim_end()
  var text = ""
  hyphenated = unicode.split_where(given, c => characters.is_dash(c)).join("-")
  for word in unicode.words(hyphenated.replace(".-", "-").replace(".", " ")) {
    letters = word.split('-').filter_map(part => first_letter(part))
    if not letters.is_empty() { text.add(letters.join("{mark}-") + @initial) }
  }

  text.trim_end()
}

fn first_letter(word: Str) -> Str? {
  (_, rest) = unicode.split_prefix_where(word, c => not unicode.is_letter(c))
  if rest.is_empty() { none } else { unicode.first_graphemes(rest, 1) }
}
