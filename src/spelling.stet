// The way that a run's name is printed, which can be tried on other works to see whom it fits.
import ./names
import ./prose { Piece }
import ./style { Style }
import ./template { Context, Detail }
import ./work { Work }

// The template that gives the name.
pub type Source = first | later | narrative

// The other fields are those of a Detail, in a shape that can be a key.
pub type Spelling { source: Source, shown: Size, forms: List<(Int, names.Form)>, has_extras: Bool }

pub fn Spelling.new(source: Source, detail: Detail) -> Spelling {
  Spelling {
    source,
    shown: detail.names.shown,
    forms: detail.names.forms.map((position, form) => (position, form)),
    has_extras: detail.has_extras,
  }
}

pub fn Spelling.name(self, cited: Work, style: Style) -> List<Piece> {
  form = match @source {
    :first => style.first
    :later => style.later
    :narrative => style.narrative_templates().name
  }

  detail = Detail {
    names: names.Detail { shown: @shown, forms: Map.of_pairs(@forms) },
    has_extras: @has_extras,
  }

  template.render_name(form, Context { work: cited, detail })
}
