// Includes pieces as unnumbered or as appendices.

import html
import numbered { Piece, Prose, Sort, ref, ref_range, refs }
import ./helpers { contents_of, html_of, item_names, reading_of, verdict }

fn back_matter() -> Piece {
  var piece = Piece.new()
  piece.heading(1, "Raw counts", label: "raw")
  piece.heading(2, "By site", label: "sites")
  piece.item("table", "")
  piece.heading(1, "Survey form", label: "form")
  piece.paragraph("Fill it in.", label: "how")
  piece.item("figure", "")
  piece
}

fn report(sort: Sort = :appendix) -> Piece {
  var piece = Piece.new()
  piece.heading(1, "Abstract", label: "abs", sort: :unnumbered)
  piece.paragraph("Terns are back.", label: "gist")
  piece.heading(1, "Introduction", label: "intro")
  piece.heading(1, "Methods", label: "methods")
  piece.heading(2, "Boats")
  piece.heading(1, "References", sort: :unnumbered)
  piece.include(back_matter(), level: 1, sort: sort)
  piece
}

test "a piece's top headings can be included as appendices" {
  expect contents_of(report()) == [
    "Abstract",
    "1 Introduction",
    "2 Methods",
    "  2.1 Boats",
    "References",
    "Appendix A: Raw counts",
    "  A.1 By site",
    "Appendix B: Survey form",
  ]

  expect item_names(report()) == ["Table A.1", "Figure B.1"]
  expect contents_of(report(:ordinary))[5..] == ["3 Raw counts", "  3.1 By site", "4 Survey form"]
}

test "in HTML, each entry of the contents links to its heading" {
  var links = List<Text>(), headings = List<Text>()
  for token in html.tokens(html_of(report())) {
    :start(tag) = token else continue
    if tag.get("href") is some(href) { links.push(href) }
    if tag.name is "h2" | "h3" and tag.get("id") is some(id) { headings.push("#{id}") }
  }

  expect links.size == 8 and links == headings
}

fn reading(text: Prose) -> Text { reading_of(report(), text) }

test "a reference names an appendix, or a section in one" {
  expect reading("{ref("raw")}") == "appendix A"
  expect reading("{ref("raw", :capital)}") == "Appendix A"
  expect reading("{ref("raw", :number_only)}") == "A"
  expect reading("{ref("sites")}") == "section A.1"
  expect reading("{ref("how")}") == "appendix B"
}

test "in lists and ranges, appendices are a kind of their own" {
  expect reading("{refs(["form", "sites", "raw", "intro"])}")
    == "appendices A and B, and sections 1 and A.1"
  expect reading("{ref_range("sites", "methods")}") == "sections 2 to A.1"
  expect reading("{ref_range("methods", "raw")}") fails :mixed_range("methods", "raw")
}

test "an unnumbered heading's label is like any other, until something refers to it" {
  expect numbered.assemble(report()).find("abs")?.content is some(:heading(1, _, :unnumbered))
  expect reading("{ref("abs")}") fails :unnumbered_heading("abs")
  expect reading("{ref("gist")}") fails :outside_any_section("gist")

  var twice = report()
  twice.paragraph("", label: "abs")
  expect numbered.assemble(twice) fails :duplicate_label("abs")
}

fn under_methods(written: Sort, included_as: Sort) -> Piece {
  var piece = Piece.new(), whole = Piece.new()
  piece.heading(1, "Raw counts", sort: written)
  whole.heading(1, "Methods")
  whole.include(piece, sort: included_as)
  whole
}

test "an appendix isn't moved to the top, but can be included as unnumbered" {
  expect verdict(under_methods(:appendix, :ordinary)).contains("Raw counts")
  expect contents_of(under_methods(:ordinary, :appendix)) fails :nested_appendix("Raw counts")
  expect contents_of(under_methods(:appendix, :unnumbered)) == ["1 Methods", "  Raw counts"]
}

test "an unnumbered heading stays so when its piece is included as appendices" {
  var piece = Piece.new(), whole = Piece.new()
  piece.heading(1, "Data")
  piece.heading(1, "Glossary", sort: :unnumbered)
  piece.heading(1, "Forms")
  whole.include(piece, sort: :appendix)
  expect contents_of(whole) == ["Appendix A: Data", "Glossary", "Appendix B: Forms"]
}

test "including a piece as unnumbered reaches its deeper appendices, and what's put under it" {
  var whole = Piece.new()
  whole.include(under_methods(:appendix, :ordinary), level: 1, sort: :unnumbered)
  whole.heading(2, "Later")
  whole.heading(1, "Results")
  expect contents_of(whole) == ["Methods", "  Raw counts", "  Later", "1 Results"]
}
