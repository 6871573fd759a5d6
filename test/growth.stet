// Checks that the HTML of a large document doesn't take far longer than its plain text.

import numbered { Options, Piece, Prose, cite }

// The HTML's contents list is copied once for each level that it shows.
const contents_depth = 20

data TooSlow { shape: Text, as_text: Duration, as_html: Duration }

// The two take about as long as each other, so this leaves plenty of room for a busy machine.
fn check(shape: Str, piece: Piece) {
  document = numbered.assemble(piece, Options { contents_depth })
  start = Clock.monotonic()
  text = numbered.to_text(document)
  as_text = Clock.monotonic() - start
  html = numbered.to_html(document)
  as_html = Clock.monotonic() - start - as_text
  Console.print("{shape}: {text.size} bytes in {as_text}, and {html.text().size} in {as_html}")
  if as_html > as_text * 10 + 3s { fail TooSlow { shape, as_text, as_html } }
}

fn headings(count: Size, deepest: Int) -> Piece {
  var piece = Piece.new()
  for at in 0..count { piece.heading(at % deepest, "Title") }
  piece
}

fn grid(rows: Size, columns: Size) -> Piece {
  cell: Prose = "A cell"
  var piece = Piece.new()
  piece.item("table", "", :grid(List.filled(rows, List.filled(columns, cell))))
  piece
}

fn notes(count: Size) -> Piece {
  var piece = Piece.new()
  piece.paragraph(Prose.of(List.filled_by(count, at => cite("{at}"))))
  for at in 0..count { piece.note("{at}", "A note") }
  piece
}

// There's one for each thing that the HTML nests or repeats.
fn main() {
  check("deep headings", headings(4_000, deepest: 4_000))
  check("many headings", headings(100_000, deepest: contents_depth))
  check("many rows", grid(rows: 200_000, columns: 1))
  check("many columns", grid(rows: 1, columns: 200_000))
  check("many marks and notes", notes(100_000))
}
