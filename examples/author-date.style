# Citations in the text, in the manner of a science journal.
citations = in-text
collapse = ", "
heading = "# References"
sort = author | editor | title, year, title
tell-apart = initials, given-names, authors, year-letters

let date = year | "n.d." ["-" letter]
let place = [[locator-label " "] locator]

first = join(", ",
  names(author, form: family, max: 2, last: " & ")
    | names(editor, form: family, max: 2, last: " & ")
    | italic(title-short | title),
  date,
  place)

narrative =
  names(author, form: family, max: 2)
    | names(editor, form: family, max: 2)
    | italic(title-short | title)

remainder = join(", ", date, place)

let creators =
  names(author, form: initials, inverted: all, last: ", & ")
    | names(editor, form: initials, inverted: all, last: ", & ")
      if several editor { " (Eds.)" } else { " (Ed.)" }

let full-title = if container-title { title } else { italic(title) }

let published-in =
  if type is article-journal {
    join(", ", italic(join(", ", container-title, volume)) ["(" issue ")"], page)
  } else {
    join(". ", if container-title { "In " italic(container-title) [" (pp. " page ")"] }, publisher)
  }

# A work with no author is listed under its title.
bibliography =
  join(". ", (creators | full-title) " (" date ")", if creators { full-title }, published-in) "."
  [" https://doi.org/" DOI]
