import ./likeness
import ./markdown

test "a field's own tags are obeyed, and other angle brackets are text" {
  expect markdown.write(from_field(`CO<sub>2</sub> in <i>Fucus</i> <span class="nocase">pH</span>`))
    == "CO<sub>2</sub> in *Fucus* pH"
  expect markdown.write(from_field("1 < 2 <script>")) == `1 \< 2 \<script>`
  expect markdown.write(from_field("<b>E</b> = mc<sup>2</sup>")) == "**E** = mc<sup>2</sup>"
  expect from_field("<i> </i>") == [] and rich_text.plain(from_field("<u> </u>")) == "<u> </u>"
  expect likeness.look(from_field("<i>Fucus</i>")) == likeness.look(from_field("Fucus"))
}
