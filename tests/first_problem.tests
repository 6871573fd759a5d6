// Which problem an author is told of when a document has several.

import numbered { Piece, cite, ref, ref_title }
import ./helpers { charts_and_photos, verdict }

// Has the first `count` of seven faults. They're written in the opposite order to the one that
// they're reported in, so it can't be their places in the document that decide.
fn with_faults(count: Int) -> Piece {
  var piece = Piece.new()
  piece.heading(1, "Top", label: "top")
  if count >= 1 { piece.heading(2, "{ref_title("loop")}", label: "loop") }
  if count >= 2 {
    piece.item("chart", "")
    piece.item("photo", "")
  }

  if count >= 3 { piece.paragraph("{cite("top")}") }
  if count >= 4 { piece.item("map", "") }
  if count >= 5 { piece.note("spare", "") }
  if count >= 6 { piece.paragraph("{ref("lost")}") }
  if count >= 7 {
    for _ in 0..2 { piece.paragraph("", label: "twice") }
  }

  piece
}

fn first_problem(faults: Int) -> Text { verdict(with_faults(faults), charts_and_photos()) }

test first_problem {
  7 => `the label "twice" is declared more than once`
  6 => `the label "lost" is mentioned, but never declared`
  5 => `the note "spare" is never mentioned, so it has no number`
  4 => `the options have no counter for items of the kind "map"`
  3 => `the label "top" is cited as a note, but isn't one`
  2 => `"Figure 1.1" would name both an item of the kind "chart" and an item of the kind "photo"`
  1 => `the title of "loop" refers back to itself, so it would never end`
  0 => "accepted"
}

test "asking for a note's title is reported after a fault in the labels, and before the others" {
  faults = each(0..=7)
  var piece = with_faults(faults)
  piece.note("n", "")
  piece.paragraph("{cite("n")}{ref_title("n")}")
  expect verdict(piece, charts_and_photos())
    == if faults >= 6 { first_problem(faults) } else { `the label "n" has no title to show` }
}

test "a fault in the options is reported before any in the document" {
  var options = charts_and_photos()
  options.wording.to_word = "and"
  expect numbered.assemble(with_faults(7), options) fails :ambiguous_wording("and")
}
