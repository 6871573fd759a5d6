import numbered { Piece, cite, ref, ref_range, refs }
import ./helpers { reading_of, text_of }

fn with_notes(labels: Str) -> Piece {
  var piece = Piece.new()
  for label in labels.words() { piece.note(label, "About {label}.") }
  piece
}

test "notes are numbered by first mention, and one that's cited twice appears once" {
  var report = with_notes("a b c")
  report.paragraph("One{cite("c")} two{cite("a")} three{cite("c")}")
  report.heading(1, "Title{cite("b")}{cite("a")}")
  expect text_of(report) == """
    One[1] two[2] three[1]

    1 Title[3][2]
    =============

    Notes
    =====

    [1] About c.
    [2] About a.
    [3] About b.

    """
}

test "a note that only another note cites comes after those that the body does" {
  var report = with_notes("later")
  report.note("inner", "Back to{cite("outer")}{cite("inner")}")
  report.note("outer", "See{cite("inner")}")
  report.paragraph("{cite("outer")}{cite("later")}")
  expect text_of(report).ends_with("[1] See[3]\n[2] About later.\n[3] Back to[1][3]\n")
}

test "a reference to a note counts as a mention, and lists notes by number" {
  text = reading_of(with_notes("a b c"), "{ref("c")}; {cite("b")}; {refs(["a", "b", "c"])}")
  expect text == "note 1; [2]; notes 1 to 3"
}

test "a note that no reader could reach stops rendering" {
  expect reading_of(with_notes("a b"), "{cite("a")}") fails :unmentioned_note("b")

  var circle = Piece.new()
  circle.note("a", "{cite("b")}")
  circle.note("b", "{cite("a")}")
  expect text_of(circle) fails :unmentioned_note("a")
}

test "only a declared note can be cited" {
  var report = Piece.new()
  report.paragraph("", label: "preface")
  report.heading(1, "", label: "top")
  expect reading_of(report, "{cite("top")}") fails :not_a_note("top")
  expect reading_of(report, "{cite("preface")}") fails :not_a_note("preface")
  expect reading_of(report, "{cite("nothing")}") fails :unknown_label("nothing")
  expect reading_of(with_notes("a a"), "{cite("a")}") fails :duplicate_label("a")
}

// Returns the notes' labels, in the order of their numbers.
fn note_order(piece: Piece) -> Text {
  numbered.assemble(piece).notes.map(at => piece.blocks[at].label else "").join(" ")
}

test "a list mentions its notes in the order that it's written" {
  var report = with_notes("a b c")
  report.paragraph("{refs(["b", "c", "a"])}")
  expect note_order(report) == "b c a"
}

test "a range mentions its first end and then its second, and nothing between" {
  var report = with_notes("a b c")
  report.paragraph("{ref_range("c", "a")}{cite("b")}")
  expect note_order(report) == "c a b"
}

test "a caption is read before its item's text" {
  var report = with_notes("a b")
  report.item("figure", "{cite("b")}", :text("{cite("a")}"))
  expect note_order(report) == "b a"
}
