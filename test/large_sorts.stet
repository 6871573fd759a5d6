// Assembles and renders a document of 400,000 blocks that's all appendices and unnumbered headings.
// Its paragraphs and figures end up far below the heading whose number they take.

import numbered { Options, Piece, ref, refs }
import ./support/checks { need }

const appendices = 50_000
const deepest = 1_000
const asides = 100_000

fn large() -> Piece {
  var back_matter = Piece.new()
  for at in 0..appendices {
    back_matter.heading(1, "Counts")
    back_matter.heading(2, "Aside", sort: :unnumbered)
    back_matter.item("figure", "A figure")
    back_matter.paragraph("A remark", label: "remark {at}")
  }

  var deep = Piece.new()
  for level in 1..=deepest { deep.heading(level, "Deep") }
  for at in 0..asides {
    deep.heading(deepest, "Aside")
    deep.paragraph("In {ref("aside {at}")}.", label: "aside {at}")
  }

  var report = Piece.new()
  report.paragraph("All of {refs(List.filled_by(appendices, at => "remark {at}"))}.")
  report.include(back_matter, sort: :appendix)
  report.heading(1, "Results")
  report.include(deep, sort: :unnumbered)
  report
}

fn main() {
  document = numbered.assemble(large(), Options {})
  text = numbered.to_text(document)
  need(text, "All of appendices A to BUYB.")
  need(text, "Aside\n-----\n\nFigure BUYB.1: A figure\n\nA remark\n\n1 Results\n")
  need(text, "Aside\n-----\n\nIn section 1.\n")

  html = numbered.to_html(document).into_text()
  need(html, "<h2 id='counts-{appendices}'><span class='number'>Appendix BUYB</span>: Counts</h2>")
  need(html, "aria-level='{deepest + 2}'>Aside</h6>")
}
