import numbered { Options, Piece, cite }

fn anchors_in(piece: Piece, options: Options = Options {}) -> Text {
  numbered.assemble(piece, options).elements.map(element => element.anchor).join(" ")
}

test "an anchor comes from a label, or else a title, or else a number" {
  var report = Piece.new()
  report.heading(1, "Results")
  report.heading(1, "Findings", label: "results")
  report.heading(1, "Sea birds{cite("*")}")
  report.heading(2, "???")
  report.item("figure", "A tern")
  report.note("*", "")
  expect anchors_in(report) == "results-2 results sea-birds section-3-1 figure-3-1 note-1"
}

test "a prefix goes before every anchor" {
  var report = Piece.new()
  report.paragraph("")
  report.heading(1, "Results", label: "top")
  expect anchors_in(report, Options { anchor_prefix: "a-" }) == "a-p a-top"
}

test "a mark in a title keeps the words beside it apart" {
  var report = Piece.new()
  report.heading(1, "Sea{cite("n")}birds")
  report.note("n", "")
  expect anchors_in(report) == "sea-birds n"
}

test "an emoji or an invisible character leaves nothing in an anchor" {
  var report = Piece.new()
  report.heading(1, "⚠\u{FE0F} Warning")
  report.heading(1, "Done ✔\u{FE0F}")
  report.heading(1, "❤\u{FE0F}")
  report.heading(1, "1\u{FE0F}\u{20E3} Setup")
  report.heading(1, "Daten\u{AD}schutz")
  expect anchors_in(report) == "warning done section-3 1-setup datenschutz"
}
