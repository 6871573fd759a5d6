// Renders long tables that have one very long cell as plain text. The time should go by the size
// of the text, and not by the padding that the other rows would have if they went on.

import numbered { Piece, Prose }

const row_count = 200_000
const dump_size = 500_000
const columns = 3

data WrongText { shape: Text }
data TooSlow { shape: Text, took: Duration }

// Each takes well under a second, so the limit leaves plenty of room for a busy machine.
fn check(shape: Str, take rows: List<List<Prose>>, expected: Str) {
  var piece = Piece.new()
  piece.item("table", "Log", :grid(rows))
  document = numbered.assemble(piece)
  start = Clock.monotonic()
  text = numbered.to_text(document)
  took = Clock.monotonic() - start
  Console.print("{shape}: {text.size} bytes in {took}")
  if text != "Table 1: Log\n{expected}" { fail WrongText { shape } }
  if took > 5s { fail TooSlow { shape, took } }
}

fn check_log(shape: Str, row: List<Prose>) {
  dump = "x".repeat(dump_size)
  var rows = List.filled(row_count, row)
  rows[1][1] = "{dump}"
  check(shape, rows, "a  b\na  {dump}\n{"a  b\n".repeat(row_count - 2)}")
}

// The first row's cell in `column` is the long one. The others have `filled` cells with something
// in them, which stop at or before that column, and then `blank` in the rest, if it's given.
fn check_short_rows(column: Size, filled: Size, blank: Str?) {
  dump = "x".repeat(dump_size)
  var row: List<Prose> = List.filled(filled, "a")
  if blank is some(text) { row.grow_to(columns, "{text}") }

  var rows = List.filled(row_count, row)
  rows[0] = List.filled(column, "a")
  rows[0].push("{dump}")
  line = List.filled(filled, "a").join("  ")
  check(
    "column {column}, {filled} filled, then {blank.map(text => "{text.size} blanks") else "none"}",
    rows,
    "{"a  ".repeat(column)}{dump}\n{"{line}\n".repeat(row_count - 1)}",
  )
}

fn main() {
  for column in 0..columns {
    for filled in 0..=column + 1 {
      for blank in [none, some(""), some(" \n")] { check_short_rows(column, filled, blank) }
    }
  }

  check_log("a log", ["a", "b"])
  check_log("a log with an empty third cell", ["a", "b", ""])
}
