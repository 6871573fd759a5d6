// Assembles and renders a document of 400,000 blocks, in the shapes that could take quadratic time
// or a deep stack: equal titles, a long chain of notes, a long list of references and deep nesting.
// Then it adds a long chain of notes that only a circle leads to.

import numbered { Options, Piece, cite, ref, refs }
import ./support/checks { Missing, need }

const chapters = 100_000
const deepest = 1_000

fn large() -> Piece {
  var report = Piece.new()
  report.paragraph("All of {refs(List.filled_by(chapters, at => "figure {at}"))}{cite("note 0")}")
  for at in 0..chapters {
    var piece = Piece.new()
    piece.heading(2, "The same title")
    piece.item("figure", "A figure", label: "figure {at}")
    piece.paragraph("See {ref("figure {chapters - 1 - at}")}.")
    piece.note("note {at}", "Next{cite("note {(at + 1) % chapters}")}")
    report.include(piece)
  }

  for level in 1..=deepest { report.heading(level, "Deep") }
  report
}

// Each note is cited by the next, and the last by itself.
fn with_stray_notes() -> Piece {
  var report = large()
  report.note("stray 0", "")
  for at in 1..chapters { report.note("stray {at}", "{cite("stray {at - 1}")}") }
  report.note("circle", "{cite("stray {chapters - 1}")}{cite("circle")}")
  report
}

fn main() {
  document = numbered.assemble(large(), Options { contents_depth: deepest })
  text = numbered.to_text(document)
  need(text, "All of figures 1.1, 2.1, 3.1")
  need(text, "Figure 1.1: A figure\n\nSee figure {chapters}.1.")
  need(text, "{chapters + 1}{".1".repeat(deepest - 1)} Deep")
  need(text, "[{chapters}] Next[1]")

  html = numbered.to_html(document).into_text()
  need(html, "<h2 id='the-same-title-{chapters}'><span class='number'>{chapters}</span>")
  need(html, "aria-level='{deepest + 1}'")

  _ = numbered.assemble(with_stray_notes()) catch :unreachable_note("circle") { return }
  fail Missing { text: "a problem with the circle" }
}
