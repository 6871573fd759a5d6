// Items whose body is a grid, in both formats.

import numbered { Piece, Prose, cite }
import ./helpers { html_of, text_of }

fn with_grid(take rows: List<List<Prose>>) -> Piece {
  var piece = Piece.new()
  piece.item("figure", "Terns", :grid(rows), label: "terns")
  piece
}

test "a grid has a header row" {
  expect html_of(with_grid([["Isle"], ["May"]])) == """
    <figure id='terns'><figcaption><span class='number'>Figure 1</span>: Terns</figcaption><table>
    <tr><th scope='col'>Isle</th></tr>
    <tr><td>May</td></tr>
    </table></figure>

    """
}

test "a grid's notes are numbered after its caption's, row by row" {
  var piece = Piece.new()
  for label in ["d", "c", "b", "a"] { piece.note(label, "{label}") }
  rows: List<List<Prose>> = [
    ["Isle", "Pairs{cite("b")}"],
    ["Bass\nRock{cite("c")}", "9{cite("d")}"],
  ]
  piece.item("table", "Counts{cite("a")}", :grid(rows))
  expect text_of(piece).starts_with("""
    Table 1: Counts[1]
    Isle          Pairs[2]
    Bass Rock[3]  9[4]

    Notes
    """)
}

test "a cell keeps its marks of direction, and any line break in it becomes a space" {
  rows: List<List<Prose>> = [["\u{2068}Dana\u{2069}", "\u{200E}-5"], ["Bass\u{B}Rock", "9"]]
  expect text_of(with_grid(rows))
    == "Figure 1: Terns\n\u{2068}Dana\u{2069}       \u{200E}-5\nBass Rock  9\n"
}

test "a grid's columns line up, even with wide, empty or missing cells" {
  rows: List<List<Prose>> = [["海鳥", "a", "b"], ["", "c"], [], ["e\u{301}", "d", ""]]
  expect text_of(with_grid(rows)) == "Figure 1: Terns\n海鳥  a  b\n      c\n\ne\u{301}     d\n"
}

// `shown` is the cell once it's on one line, and `width` is the columns that that takes.
table Cell | written: Str | shown: Str | width: Size {
  empty    | ""           | ""         | 0
  blank    | " \t\n"      | ""         | 0
  short    | "a"          | "a"        | 1
  long     | " a  log "   | "a log"    | 5
  wide     | "海鳥"       | "海鳥"     | 4
  no_break | "\u{A0}"     | "\u{A0}"   | 1
  unseen   | "\u{200E}"   | "\u{200E}" | 0
}

test "a grid's rows read as if every cell were padded, and the spaces at the end cut off" (
  rows: List<List<Cell>>,
) {
  var expected = "Table 1\n"
  for row in rows {
    var line = ""
    for column, cell in row {
      width = rows.map(other => other.get(column)?.width else 0).max() else 0
      line.add("{cell.shown}{" ".repeat(width - cell.width + 2)}")
    }

    expected.add("{line.trim_end()}\n")
  }

  var piece = Piece.new()
  piece.item("table", "", :grid(rows.map(row => row.map(cell => Prose.of([:text(cell.written)])))))
  expect text_of(piece) == expected
}
