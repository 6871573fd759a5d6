// Titles and captions that have nothing to see.

import numbered { Piece, cite, ref_title }
import ./helpers { contents_of, reading_of, text_of, verdict }

fn headed(title: Str) -> Piece {
  var piece = Piece.new()
  piece.heading(1, "{title}", label: "x")
  piece
}

fn html_of(piece: Piece) -> Text { numbered.to_html(numbered.assemble(piece)).into_text() }

test "a title that's only a soft hyphen or a direction mark can't be shown" {
  var piece = headed(each("\u{AD}", "\u{200E}"))
  piece.paragraph("{ref_title("x")}")
  expect verdict(piece) == `the label "x" has no title to show`
}

test "a title that has something to see keeps its invisible characters" {
  expect reading_of(headed("Meth\u{AD}ods"), "{ref_title("x")}") == "Meth\u{AD}ods"
}

test "an appendix or an item with nothing to see has no colon" {
  var report = Piece.new()
  report.heading(1, " ", sort: :appendix)
  report.item("figure", "\u{AD}")
  report.heading(1, " {cite("n")}", sort: :appendix)
  report.note("n", "A note")
  expect contents_of(report) == ["Appendix A", "Appendix B"]
  expect text_of(report).starts_with("Appendix A\n==========\n\nFigure A.1\n\nAppendix B: [1]\n")

  html = html_of(report)
  expect html.contains("<span class='number'>Appendix A</span></a>")
  expect html.contains("<span class='number'>Appendix B</span></a>")
  expect html.contains("<span class='number'>Appendix A</span></h2>")
  expect html.contains("<span class='number'>Figure A.1</span></figcaption>")
  expect html.contains("<span class='number'>Appendix B</span>:  <sup>")
}
