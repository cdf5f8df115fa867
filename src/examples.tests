// Tests the styles and papers in examples/.
import server/scenarios { CommandResult }
import ./helpers { cite }
import ./references
import ./style
import ./typeset

const examples = embed "../examples/"

fn example(name: Str) -> Text {
  (_, contents) = examples.first_where(((file, _)) => file == name) else panic("no such example")
  contents.utf8() else panic("an example isn't UTF-8")
}

test "the example styles print what the examples show" with scenarios {
  name = each("notes", "author-date")
  expect cite(example("{name}.style"), example("paper.md"), example("references.json"))
    == CommandResult { stdout: example("{name}.out.md") }
}

const readme: [u8] = embed "../README.md"

test "the example in README.md prints what it shows" with scenarios {
  page = readme.utf8() else panic("README.md isn't UTF-8")
  files = page.split_text("<<'END'\n").list()[1..].map(rest => "{rest.cut_text("END\n").0}")
  shown = page.cut_text("```markdown\n").1 else panic("README.md shows no output")
  expect cite(files[0], files[2], files[1]) == CommandResult { stdout: shown.cut_text("```").0 }
}

test "a damaged file is reported or used, and never crashes the program" (
  which: u8,
  position: u16,
  byte: u8?,
) {
  var files = ["notes.style", "references.json", "paper.md"].map(name => example(name).into_bytes())
  edit damaged = files[Int(which) % 3]
  at = Int(position) % damaged.size
  if byte is some(new_byte) { damaged[at] = new_byte } else { damaged.truncate(at) }

  parsed = style.parse(files[0].utf8_lossy()) catch _ { return }
  works = references.read(files[1]) catch _ { return }
  _ = typeset.run(parsed, works, files[2].utf8_lossy()) catch _ { return }
}

test "the example styles put no work in a container that it doesn't have" with scenarios {
  source = "So [@atlas] [@letters] [@report] [@article]"
  expect cite(example("notes.style"), source) == CommandResult {
    stdout: "So[^1][^2][^3][^4]\n\n[^1]: Els Dam, ed., *Atlas* (1999).\n\n"
      + "[^2]: Al Ng, *Letters*, ed. Els Dam (2004).\n\n[^3]: Al Ng, *Dikes* (2005).\n\n"
      + "[^4]: Al Ng, “Salt” (2006).\n\n# Bibliography\n\nDam, Els, ed. *Atlas*. 1999.\n\n"
      + "Ng, Al. *Dikes*. 2005.\n\nNg, Al. *Letters*. Edited by Els Dam. 2004.\n\n"
      + "Ng, Al. “Salt.” (2006).\n",
  }

  expect cite(example("author-date.style"), source) == CommandResult {
    stdout: "So (Dam, 1999) (Ng, 2004) (Ng, 2005) (Ng, 2006)\n\n# References\n\n"
      + "Dam, E. (Ed.) (1999). *Atlas*.\n\nNg, A. (2004). *Letters*.\n\n"
      + "Ng, A. (2005). *Dikes*.\n\nNg, A. (2006). *Salt*.\n",
  }
}

table Part  | json: Str {
  author    | `"author": [{"given": "Al", "family": "Ng"}]`
  editor    | `"editor": [{"given": "Els", "family": "Dam"}]`
  title     | `"title": "Salt"`
  container | `"container-title": "Soil"`
  volume    | `"volume": 8`
  issue     | `"issue": 3`
  pages     | `"page": "1-40"`
  publisher | `"publisher": "Delta"`
  place     | `"publisher-place": "Oslo"`
  year      | `"issued": 1999`
}

const stray_marks: List<Text> = [
  "  ", " ,", " .", " :", " )", "( ", "()", "(,", ",,", ",.", ",)", ":,", ":.", ":)", "..", ".:",
  "“”", "**", "\n.", "\n,",
]

// The work is entered twice, so that it also gets the detail that tells works apart.
test "no missing field leaves anything stray in the example styles" {
  house = style.parse(example(each("notes.style", "author-date.style")))
  kind = each("book", "chapter", "article-journal")
  parts = Part.all.filter(_ => each(false, true))
  members = "\"type\": \"{kind}\"{parts.map(part => ", {part.json}").join("")}"
  works = references.read("[\{\"id\": \"a\", {members}}, \{\"id\": \"b\", {members}}]")
  source = "So [@a, 7] [@b] [@a] [@b, 9]^[So @a [5].]"
  if not parts.any(part => part is :author | :editor | :title) {
    expect typeset.run(house, works, source) fails typeset.Refusal { .. }
    return
  }

  output = typeset.run(house, works, source).markdown.lower_ascii()
  expect stray_marks.filter(marks => output.contains(marks)) == []
  expect output.count(" in ") == output.count(" in *soil*")
  expect output.contains("soil") == parts.has(:container)
  expect output.contains("1–40")
    == (parts.has(:pages) and (parts.has(:container) or kind == "article-journal"))
}
