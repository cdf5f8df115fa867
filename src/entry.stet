// A work that the manuscript cites, with what has been worked out about it.
import ./citation { Locator }
import ./rich_text { Piece }
import ./template { Context, Detail, Template, render }
import ./work { Work }

// `line` and `first_note` say where it's first cited, and `number` is its place in the
// bibliography.
pub data Entry {
  work: Work,
  line: Int,
  first_note: Int? = none,
  number: Int? = none,
  detail: Detail = Detail {},
}

pub fn Entry.print(self, template: Template, locator: Locator = Locator {}) -> List<Piece> {
  @print_with_detail(template, @detail, locator)
}

// Prints the entry as if it had this year letter.
pub fn Entry.print_with_letter(self, template: Template, letter: Str) -> List<Piece> {
  @print_with_detail(template, Detail { ..@detail, letter })
}

pub fn Entry.print_with_detail(
  self,
  template: Template,
  take detail: Detail,
  locator: Locator = Locator {},
) -> List<Piece> {
  render(template, Context {
    work: @work,
    locator,
    first_note: @first_note,
    entry_number: @number,
    detail,
  })
}
