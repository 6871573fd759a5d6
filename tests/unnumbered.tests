import numbered { Piece, Sort, cite, ref, ref_range, refs }
import ./helpers {
  contents_of, figures_and_panels, html_of, item_names, reading_of, text_of, verdict,
}

fn results() -> Piece {
  var piece = Piece.new()
  piece.heading(1, "Results", label: "results")
  piece.item("figure", "")
  piece.heading(2, "Seals", label: "seals")
  piece.item("figure", "")
  piece.heading(2, "Aside", label: "aside", sort: :unnumbered)
  piece.heading(3, "Detail", label: "detail")
  piece.item("figure", "")
  piece.paragraph("", label: "remark")
  piece.heading(2, "Birds", label: "birds")
  piece.item("figure", "")
  piece
}

test "an unnumbered heading takes no count, and nor does one under it" {
  expect contents_of(results())
    == ["1 Results", "  1.1 Seals", "  Aside", "    Detail", "  1.2 Birds"]
}

test "an unnumbered heading shows its title alone" {
  var report = Piece.new()
  report.heading(1, "Abstract", sort: :unnumbered)
  report.heading(2, "In brief")
  report.heading(1, "Terns")
  expect text_of(report) == "Abstract\n========\n\nIn brief\n--------\n\n1 Terns\n=======\n"

  html = html_of(report)
  expect html.contains(
    "<li><a href='#abstract'>Abstract</a><ul>\n<li><a href='#in-brief'>In brief<"
  )
  expect html.contains("<h2 id='abstract'>Abstract</h2>\n<h3 id='in-brief'>In brief</h3>")
}

test "another format can tell which headings end up unnumbered" {
  document = numbered.assemble(results())
  sorts: List<Sort> = [:ordinary, :ordinary, :unnumbered, :unnumbered, :ordinary]
  expect document.contents().map(entry => entry.sort) == sorts
  expect document.find("detail") is some(detail)
    and detail.content is :heading(3, _, :unnumbered)
    and (detail.noun, detail.number) == ("", "")
}

test "unnumbered headings have no names to clash, and each has an anchor, even with no title" {
  var report = Piece.new()
  for _ in 0..2 { report.heading(1, "", sort: :unnumbered) }
  expect numbered.assemble(report).elements.map(element => element.anchor)
    == ["section", "section-2"]
}

test "an unnumbered heading can't be referred to, even inside a numbered section" {
  label = each("aside", "detail")
  span = each(ref(label), refs(["seals", label]), ref_range("seals", label))
  var report = results()
  report.paragraph("{span}")
  expect verdict(report) == "the heading \"{label}\" is unnumbered, so it has no number to refer to"
  expect reading_of(results(), "{cite(label)}") fails :not_a_note(_)
}

test "a paragraph has the number of the nearest numbered section that contains it" {
  expect reading_of(results(), "{ref("remark")}") == "section 1"

  var report = results()
  report.heading(1, "Afterword", sort: :unnumbered)
  report.paragraph("", label: "last")
  expect reading_of(report, "{ref("last")}") fails :outside_any_section("last")
}

test "the message for a paragraph with no number fits an afterword and a preface alike" {
  var report = Piece.new()
  if each(true, false) {
    report.include(results())
    report.heading(1, "Afterword", sort: :unnumbered)
  }

  report.paragraph("", label: "thanks")
  report.heading(1, "After {ref("thanks")}")
  expect verdict(report)
    == `the paragraph "thanks" is in no numbered section, so it has no number to refer to`
}

test "a paragraph takes its section's place in a list or a range" {
  expect reading_of(results(), "{refs(["remark", "seals"])}") == "sections 1 and 1.1"
  expect reading_of(results(), "{refs(["remark", "seals", "results"])}") == "sections 1 and 1.1"
  expect reading_of(results(), "{ref_range("seals", "remark")}") == "sections 1 to 1.1"
  expect reading_of(results(), "{ref_range("remark", "results")}") == "section 1"
}

test "an item under an unnumbered heading goes on with the count of the section around it" {
  expect item_names(results(), figures_and_panels(:section(2)))
    == ["Figure 1.1", "Figure 1.1.1", "Figure 1.2", "Figure 1.2.1"]
}

test "items that are in no numbered section share one count" {
  var report = Piece.new()
  report.item("figure", "")
  for sort in [Sort.unnumbered, :ordinary, :unnumbered] {
    report.heading(1, "", sort: sort)
    report.item("figure", "")
  }

  expect item_names(report) == ["Figure 1", "Figure 2", "Figure 1.1", "Figure 3"]
}

test "an unnumbered heading ends an item just where an ordinary one would" {
  var report = Piece.new()
  report.heading(1, "Results")
  report.item("figure", "")
  report.heading(2, "Aside", sort: :unnumbered)
  report.item("panel", "")
  expect item_names(report, figures_and_panels(:section(1))) == ["Figure 1.1", "Panel 1.1.1"]
  expect item_names(report, figures_and_panels(:section(2))) fails :no_parent_item(
    "panel",
    "figure",
  )
}
