# Footnotes in the manner of a history journal: a full note first, and a short one after that.
citations = notes
punctuation = inside-quotes
sort = author | editor | title, title, year
tell-apart = initials, given-names, authors, extras, year-letters

let date = year | "n.d." ["-" letter]
let editors = if several editor { ", eds." } else { ", ed." }
let imprint = join(", ", join(": ", publisher-place, publisher), date)
let issue-details = join(", ", join(" ", italic(container-title), volume), ["no. " issue])
let short-title = title-short | title
let surnames = names(author, form: family, max: 2) | names(editor, form: family, max: 2)

let brief-title =
  if type is book, report { italic(short-title) } else { quoted(short-title) }

let full-title =
  if type is book, report { italic(title) } else { quoted(title) }

let creators = names(author, max: 3, last: ", and ", pair: " and ") | editor editors

# The editor of a whole book with no author is among its creators, and isn't named again.
let edited-by = if author | container-title { editor }

first =
  if type is article-journal {
    join(" ", join(", ", creators, full-title, issue-details), "(" date ")") [": " locator]
  } else {
    join(" ",
      join(", ", creators, full-title, ["in " italic(container-title)], ["ed. " edited-by]),
      "(" imprint ")")
    [", " locator]
  }

later = join(", ", join(" ", join(", ", surnames, brief-title), extra("(" date ")")), locator)

# A work with no author goes by its title, so its remainder doesn't repeat that.
narrative = surnames | brief-title
remainder = join(", ", if surnames { brief-title }, extra(date), locator)

same = "ibid." [", " locator]

let published-in =
  if container-title {
    "In " italic(container-title) [", edited by " edited-by] [", " page]
  } else {
    ["Edited by " edited-by]
  }

bibliography = join(". ",
  names(author, inverted: first, last: ", and ") | names(editor, inverted: first, last: ", and ") editors,
  full-title,
  if type is article-journal {
    join(" ", issue-details, "(" date ")") [": " page]
  } else {
    join(". ", published-in, imprint)
  }) "."
