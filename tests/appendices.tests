import numbered { Counter, Noun, Options, Piece, Sort, Wording, cite, ref, refs }
import ./helpers {
  contents_of, figures_and_panels, html_of, item_names, reading_of, text_of, verdict,
}

// Each appendix's label is its count.
fn appendices(count: Int) -> Piece {
  var piece = Piece.new()
  for at in 1..=count { piece.heading(1, "", label: "{at}", sort: :appendix) }
  piece
}

test "an appendix shows its name, and the headings below it are sections" {
  var report = Piece.new()
  report.heading(1, "Raw counts", sort: :appendix)
  report.heading(2, "By site")
  report.heading(3, "North")
  expect contents_of(report) == ["Appendix A: Raw counts", "  A.1 By site", "    A.1.1 North"]
  expect text_of(report).starts_with("Appendix A: Raw counts\n======================\n\nA.1 By")

  html = html_of(report)
  title = "<span class='number'>Appendix A</span>: Raw counts"
  expect html.contains("<a href='#raw-counts'>{title}</a>")
  expect html.contains("<h2 id='raw-counts'>{title}</h2>")
}

test "an appendix whose title is only a mark has no colon in the contents list" {
  var report = Piece.new()
  report.heading(1, "{cite("n")}", sort: :appendix)
  report.note("n", "")
  expect contents_of(report) == ["Appendix A"]
  expect text_of(report).starts_with("Appendix A: [1]\n")
  expect html_of(report)
    .contains("<a href='#appendix-a'><span class='number'>Appendix A</span></a>")
}

test "the wording has an appendix's nouns, and AA comes after Z" {
  options = Options { wording: Wording { appendix: Noun { one: "annex", many: "annexes" } } }
  expect contents_of(appendices(28), options)[0] == "Annex A"
  expect numbered.to_text(numbered.assemble(appendices(28), options))
    .contains("\n\nAnnex A\n=======\n")
  expect reading_of(appendices(28), "{refs(["26", "27", "28"])}", options) == "annexes Z to AB"
}

// Each of the first four headings has a figure, which a panel may take the place of in Afterword.
fn mixed(in_afterword: Str = "figure") -> Piece {
  var piece = Piece.new()
  piece.heading(1, "Abstract", sort: :unnumbered)
  piece.item("figure", "")
  piece.heading(1, "Terns")
  piece.item("figure", "")
  piece.heading(1, "Afterword", sort: :unnumbered)
  piece.item(in_afterword, "")
  piece.heading(1, "Counts", sort: :appendix)
  piece.item("figure", "")
  piece.heading(1, "Gulls")
  piece
}

test "the sections' count goes on after an appendix" {
  expect contents_of(mixed())
    == ["Abstract", "1 Terns", "Afterword", "Appendix A: Counts", "2 Gulls"]
}

test "an item is counted in its appendix, unless its counter never restarts" {
  expect item_names(mixed()) == ["Figure 1", "Figure 1.1", "Figure 2", "Figure A.1"]
  expect item_names(mixed(), figures_and_panels(:document))
    == ["Figure 1", "Figure 2", "Figure 3", "Figure 4"]
}

test "a panel isn't counted under a figure from before an unnumbered heading or an appendix" {
  expect item_names(mixed("panel"), figures_and_panels(:section(1))) fails :no_parent_item(
    "panel",
    "figure",
  )

  var report = mixed()
  report.item("figure", "")
  report.heading(1, "Forms", sort: :appendix)
  report.item("panel", "")
  expect item_names(report, figures_and_panels(:section(1))) fails :no_parent_item(
    "panel",
    "figure",
  )
}

test "another format can tell the three sorts of heading apart" {
  document = numbered.assemble(mixed())
  entries = document.contents()
  sorts: List<Sort> = [:unnumbered, :ordinary, :unnumbered, :appendix, :ordinary]
  expect entries.map(entry => entry.sort) == sorts

  appendix = document.elements[entries[3].at]
  expect appendix.content is :heading(1, _, :appendix)
  expect (appendix.noun, appendix.number, entries[3].number) == ("Appendix", "A", "A")
}

test "an appendix can't be under a heading of any sort, and the problem has its title's words" {
  var report = Piece.new()
  report.heading(1, "Methods", label: "methods", sort: each(Sort.all))
  report.heading(2, "Raw{cite("n")} counts\nfor {ref("methods")}", sort: :appendix)
  report.note("n", "")
  expect numbered.assemble(report) fails :nested_appendix("Raw counts for")
  expect verdict(report)
    == `the appendix "Raw counts for" is under another heading, but has to be at the top`
}

fn with_exhibit(count: Int) -> Text {
  noun = Noun { one: "appendix", many: "appendices" }
  var report = appendices(count)
  report.item("exhibit", "")
  verdict(report, Options { counters: [Counter { kind: "exhibit", noun, numerals: :roman }] })
}

test "an appendix has a name, which nothing else can have" {
  expect with_exhibit(8) == "accepted"
  expect with_exhibit(9)
    == `"Appendix I" would name both an appendix and an item of the kind "exhibit"`
}
