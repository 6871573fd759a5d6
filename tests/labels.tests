import numbered { Piece, ref }
import ./helpers { reading_of, text_of }

fn methods() -> Piece {
  var piece = Piece.new()
  piece.heading(1, "Methods", label: "methods")
  piece.heading(2, "Counting", label: "counting")
  piece.paragraph("We count at dawn.", label: "dawn")
  piece
}

test "a reference can lead forward, into another piece" {
  var report = Piece.new()
  report.paragraph("See {ref("counting")}.")
  report.heading(1, "Beyond {ref("methods")}")
  report.include(methods())
  document = numbered.assemble(report)
  expect text_of(report).starts_with("See section 1.1.1.\n\n1 Beyond section 1.1\n")
  expect document.find("counting")?.number == "1.1.1"
  expect document.find("missing") is none
}

test "a reference can start a sentence, or be only a number" {
  expect reading_of(methods(), "{ref("counting", :capital)}") == "Section 1.1"
  expect reading_of(methods(), "§{ref("counting", :number_only)}") == "§1.1"
}

test "a paragraph's label stands for its section" {
  expect reading_of(methods(), "{ref("dawn")}") == "section 1.1"
}

test "a paragraph before the first heading can't be referred to" {
  var report = Piece.new()
  report.paragraph("A preface.", label: "preface")
  expect numbered.assemble(report) succeeds
  expect reading_of(report, "{ref("preface")}") fails :outside_any_section("preface")
}

test "an unknown label stops rendering" {
  expect reading_of(methods(), "{ref("Methods")}") fails :unknown_label("Methods")
}

test "a duplicate label stops rendering, even if nothing mentions it" {
  var report = methods()
  report.include(methods())
  expect numbered.assemble(report) fails :duplicate_label("methods")
}

test "interpolated text is never taken for a reference" {
  typed = `{ref("methods")}`
  expect reading_of(methods(), "{typed}") == typed
}

test "text that was built at run time is shown as it is, even if it's a label" (more: Text) {
  built: Text = each("methods", `{ref("methods")}`, "[1]") + more
  var report = methods()
  report.paragraph("{built}", label: "typed")
  document = numbered.assemble(report)
  some(:paragraph(line)) = document.find("typed")?.content else panic("it's a paragraph")
  expect line.all(run => run is :words(_)) and document.text_of(line) == built
}
