// Assembles and renders a document of 400,000 blocks that all show titles, in the shapes that could
// take quadratic time or a deep stack: long chains that run each way, a title that shows many
// others, and a title that many show. Then it closes a chain into a circle.

import numbered { Piece, Prose, cite, ref_title }
import ./support/checks { Missing, need }

const links = 100_000

// Each heading has the next one's title, and each figure the caption of the one before.
fn large(last_title: Prose) -> Piece {
  var report = Piece.new()
  report.paragraph("{ref_title("all")}.")
  all = Prose.of(List.filled_by(links, at => ref_title("figure {at + 1}")))
  report.item("table", all, label: "all")

  marks = Prose.of(List.filled(links, cite("n")))
  report.item("figure", "Nests{marks}", label: "figure 0")
  report.note("n", "A note")
  for at in 0..links {
    report.heading(1, "{ref_title("heading {at + 1}")}", label: "heading {at}")
    report.item("figure", "{ref_title("figure {at}")}", label: "figure {at + 1}")
    report.paragraph("See {ref_title("heading 0")}.")
    report.paragraph("And {ref_title("figure 0")}.")
  }

  report.heading(1, last_title, label: "heading {links}")
  report
}

fn main() {
  document = numbered.assemble(large("Terns"))
  text = numbered.to_text(document)
  need(text, "\n{"Nests".repeat(links)}.\n")
  need(text, "\n1 Terns\n=======\n\nFigure 1.1: Nests\n\nSee Terns.\n\nAnd Nests.\n")
  need(text, "\nFigure {links}.1: Nests\n")

  html = numbered.to_html(document).into_text()
  need(html, "<span class='number'>1</span> <a href='#heading-1'>Terns</a></h2>")
  need(html, "See <a href='#heading-0'>Terns</a>.")

  _ = numbered.assemble(large("{ref_title("heading 0")}")) catch :circular_title(_) { return }
  fail Missing { text: "a problem with the circle" }
}
