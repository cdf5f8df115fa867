// What a reader takes a name and remainder for. The way that they were printed can be tried on
// other works, to see which they fit.
import ./entry { Entry }
import ./names
import ./printing { Printed }
import ./rich_text { Piece }
import ./style { Style }
import ./template { Context, Detail }

// The template and the detail that print a name.
pub type Spelling =
  | typed      // `narrative` with no detail, since the author typed "Smith" and not "J. Smith"
  | narrative  // with each work's own detail
  | first(FixedDetail)
  | later(FixedDetail)

// The detail of a run's first work, without its letter, in a shape that can be a key.
pub type FixedDetail { shown: Size, forms: List<(Int, names.Form)>, has_extras: Bool }

// What follows the name.
pub type Sequel = remainder | introduction | remainder_in_run

pub data Pattern { spelling: Spelling, sequel: Sequel }

// The name is that of the work at `named` in the bibliography, and the sequel that of the one at
// `cited`. They differ only in a run.
pub data Reading { pattern: Pattern, named: Size, cited: Size }

// Returns none if the mention doesn't go by a name that's printed apart from it.
pub fn reading_of(printed: Printed) -> Reading? {
  claim (result is none) == (printed.wording is :first | :later | :same_as_above)

  // A mention in a run is read under the run's name, and any other under its own.
  claim if result is some(seen) {
    seen.cited == printed.entry
      and if printed.wording is :collapsed(opener, spelling) {
        seen.named == opener and seen.pattern == Pattern { spelling, sequel: :remainder_in_run }
      } else {
        seen.named == printed.entry
          and seen.pattern.spelling is :typed | :narrative
          and (seen.pattern.spelling == :typed) == (printed.mention.naming == :typed)
          and (printed.wording, seen.pattern.sequel) is (:remainder, :remainder)
            | (:introduction, :introduction)
      }
  }

  in_sentence: Spelling = if printed.mention.naming == :typed { :typed } else { :narrative }
  (named, pattern) = match printed.wording {
    :first | :later | :same_as_above => return none
    :remainder => (printed.entry, Pattern { spelling: in_sentence, sequel: :remainder })
    :introduction => (printed.entry, Pattern { spelling: in_sentence, sequel: :introduction })
    :collapsed(opener, spelling) => (opener, Pattern { spelling, sequel: :remainder_in_run })
  }

  Reading { pattern, named, cited: printed.entry }
}

pub fn FixedDetail.new(detail: Detail) -> FixedDetail {
  FixedDetail {
    shown: detail.names.shown,
    forms: detail.names.forms.map((position, form) => (position, form)),
    has_extras: detail.has_extras,
  }
}

// A name in a sentence is all that `narrative` prints. A run's has to be picked out of a whole
// citation, and is without the letter and the numbers that belong to the run's first work alone.
pub fn Pattern.print_name(self, named: Entry, style: Style) -> List<Piece> {
  chosen = match @spelling {
    :typed | :narrative => style.narrative_templates().name
    :first(_) => style.first
    :later(_) => style.later
  }

  detail = match @spelling {
    :typed => Detail {}
    :narrative => named.detail
    :first(fixed) | :later(fixed) => Detail {
      names: names.Detail { shown: fixed.shown, forms: Map.of_pairs(fixed.forms) },
      has_extras: fixed.has_extras,
    }
  }

  if @sequel == :remainder_in_run {
    template.render_name(chosen, Context { work: named.work, detail })
  } else {
    named.print_with_detail(chosen, detail)
  }
}

pub fn Pattern.print_sequel(self, cited: Entry, style: Style) -> List<Piece> {
  claim if @sequel != :introduction { result == style.remainder_of(cited) }

  if @sequel == :introduction { cited.print(style.first) } else { style.remainder_of(cited) }
}
