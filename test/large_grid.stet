// Renders long tables that have one very long cell as plain text. The time should go by the size
// of the text, and not by the padding that the other rows would have if they went on.

import numbered { Piece, Prose }

data WrongText { shape: Text }
data TooSlow { shape: Text, took: Duration }

// Each takes well under a second, so the limit leaves plenty of room for a busy machine.
fn check(shape: Str, take rows: List<List<Prose>>, expected: Str) {
  var piece = Piece.new()
  piece.item("table", "Log", :grid(rows))
  document = numbered.assemble(piece)
  start = Clock.monotonic()
  text = numbered.to_text(document)
  took = Clock.monotonic() - start
  Console.print("{shape}: {text.size} bytes in {took}")
  if text != "Table 1: Log\n{expected}" { fail WrongText { shape } }
  if took > 5s { fail TooSlow { shape, took } }
}

fn check_log(shape: Str, row: List<Prose>) {
  dump = "x".repeat(500_000)
  var rows = List.filled(200_000, row)
  rows[1][1] = "{dump}"
  check(shape, rows, "a  b\na  {dump}\n{"a  b\n".repeat(rows.size - 2)}")
}

fn main() {
  check_log("a log", ["a", "b"])
  check_log("a log with an empty third cell", ["a", "b", ""])
}
