import numbered { Piece }
import ./helpers { text_of }

fn chapter() -> Piece {
  var piece = Piece.new()
  piece.heading(3, "Birds")
  piece.heading(5, "Gulls")
  piece.heading(5, "Terns")
  piece
}

fn numbers_in(piece: Piece) -> List<Text> {
  numbered.assemble(piece).elements.map(element => element.number)
}

test "one piece gets different numbers in different places" {
  var report = Piece.new()
  report.include(chapter())
  report.heading(1, "Last year")
  report.include(chapter())
  expect numbers_in(report) == ["1", "1.1", "1.2", "2", "2.1", "2.1.1", "2.1.2"]
}

test "plain text underlines each heading, on one line" {
  var report = Piece.new()
  report.heading(1, "海鳥")
  report.paragraph("They nest\non cliffs.")
  report.heading(2, "Little\nterns")
  expect text_of(report) == """
    1 海鳥
    ======

    They nest
    on cliffs.

    1.1 Little terns
    ----------------

    """
}

test "an empty piece is an empty document" {
  expect numbered.to_text(numbered.assemble(Piece.new())) == ""
}

test "only a top heading is underlined with =" {
  var report = Piece.new()
  for level in 1..=3 { report.heading(level, "") }
  expect text_of(report) == "1\n=\n\n1.1\n---\n\n1.1.1\n-----\n"
}
