// Compares the plain text of random documents with what the model expects.

import numbered { Numerals, refs }
import ./model/build { build }
import ./model/expected { label }
import ./model/plain { expected_lines, lines_of }
import ./model/steps { Level, Step, Style }

test "the plain text is what the model expects" (steps: List<Step>, style: Style) {
  (model, piece) = build(steps, style)
  expect lines_of(piece, style) == expected_lines(model)
}

test "no two things of one kind show the same number" (steps: List<Step>, style: Style) {
  (_, piece) = build(steps, style)
  var shown = Set<(Text, Text)>()
  for element in numbered.assemble(piece, style.options()).elements {
    if element.content is :paragraph(_) | :heading(_, _, :unnumbered) { continue }
    expect shown.add((element.noun, element.number))
  }
}

test "a long row of items counts as the model does" {
  plate = each(Numerals.all)
  (model, piece) = build(List.filled(1100, Step.item(:plate, none, :empty)), Style { plate })
  expect lines_of(piece, model.style) == expected_lines(model)
}

test "a list of references names all that was asked for, and nothing else" (
  levels: List<Level>,
  picks: List<u8>,
) {
  if picks.is_empty() { return }

  (model, whole) = build(([0] + levels).map(level => Step.heading(level, none, none)))
  chosen = picks.map(pick => Int(pick) % model.blocks.size)
  var piece = whole
  piece.paragraph("{refs(chosen.map(label), :number_only)}")

  var named = List<Text>()
  for part in (lines_of(piece).last() else "").replace(" and ", ",").split(',') {
    (first, last) = part.trim().cut_text(" to ")
    named.extend(if last is some(end) { spelled_out(first, end) } else { [copy first] })
  }

  var asked = chosen.sorted()
  asked.dedup()
  expect named == asked.map(at => model.blocks[at].number.text)
}

// Turns "2.1" and "2.3" into 2.1, 2.2 and 2.3. The two have to differ only in their last parts.
fn spelled_out(first: Str, last: Str) -> List<Text> {
  stem = first[..(first.find_last('.') else -1) + 1]
  from = first[stem.size..].to_int() else panic("a number ends in digits")
  to = last.strip_prefix(stem)?.to_int() else panic("a range stays in one scope")
  List.filled_by(to - from + 1, at => "{stem}{from + at}")
}
