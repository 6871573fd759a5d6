// Gives random documents what may be a fault, and checks that they're refused just when the model
// says that they should be.

import numbered { Piece, Sort, ref, ref_title }
import ./helpers { verdict }
import ./model/build { build, draft, without_early_ranges, without_endless_titles }
import ./model/counting { Counting }
import ./model/expected { Phrase, label }
import ./model/notes { early_ranges, number_notes }
import ./model/plain { expected_lines, lines_of }
import ./model/steps { Fragment, Kind, Level, Step, Style, listed }
import ./model/wording { title_of }
import ./model/writing { write_piece }

// Whether the parent is missing or has ended, the message has to be true.
test "an item is refused just when it has no parent" (steps: List<Step>, kind: Kind, style: Style) {
  (_, whole) = build(steps, style)
  var counted = Counting.after(steps, style), piece = whole
  piece.item(kind.name, "")
  if counted.count(kind) is none {
    parent = if kind is :inset { "panel" } else { "figure" }
    expect lines_of(piece, style) fails :no_parent_item(..)
    expect verdict(piece, style.options())
      == "an item of the kind \"{kind.name}\" has no \"{parent}\" to be counted under, "
        + "since none comes before it or the last one has ended"
  } else {
    expect lines_of(piece, style) succeeds
  }
}

test "a heading is refused just when it ends up as an appendix under another" (
  steps: List<Step>,
  level: Level?,
  written: Sort,
  included_as: Sort,
) {
  (_, whole) = build(steps)
  var counted = Counting.after(steps), piece = whole, inner = Piece.new()
  inner.heading(1, "Last", sort: written)
  piece.include(inner, level, included_as)
  if counted.apply(:start_piece(level, included_as)) and counted.apply(:heading(1, none, written)) {
    expect lines_of(piece) succeeds
  } else {
    expect lines_of(piece) fails :nested_appendix("Last")
  }
}

test "a reference is refused just when its target has no number" (steps: List<Step>, pick: u8) {
  check_last_reference(steps, pick)
}

// Random steps seldom have this shape.
test "the model knows when a reference to a note makes a range too early" {
  steps: List<Step> = [
    :note([:one(1, true)]),
    :note([:one(2, true), :one(3, true)]),
    :note([]),
    :note([:range(1, 2, :lower)]),
  ]

  check_last_reference(steps, 3)
}

// Ends the document with a reference to the block that's picked.
fn check_last_reference(steps: [Step], pick: u8) {
  (model, whole) = build(steps)
  at = Int(pick) % max(model.blocks.size, 1)
  block = model.blocks.get(at) else return
  name = block.label else return
  var piece = whole
  piece.paragraph("{ref(name)}")
  if block.is_note() {
    // The reference is a mention, which can change the notes' order, and so make a range too early.
    added = [Phrase.list([at], :lower)]
    var after = copy model
    number_notes(edit after, added)
    if early_ranges(after, added).first() is some((from, to)) {
      expect verdict(piece, model.style.options())
        .starts_with("the range from \"{label(from)}\" to \"{label(to)}\" is the first mention")
    } else {
      document = numbered.assemble(piece, model.style.options())
      expect document.find(name)?.number == after.blocks[at].number.text
      expect lines_of(piece).has("note {after.blocks[at].number.text}")
    }
  } else if block.number.count > 0 {
    expect lines_of(piece).has("{block.noun} {block.number.text}")
  } else if block.step is :heading(..) {
    expect lines_of(piece) fails :unnumbered_heading(_)
  } else {
    expect lines_of(piece) fails :outside_any_section(_)
  }
}

test "a title is refused just when its target has none" (steps: List<Step>, pick: u8) {
  (model, whole) = build(steps)
  at = Int(pick) % max(model.blocks.size, 1)
  name = model.blocks.get(at)?.label else return
  var piece = whole
  piece.paragraph("<<{ref_title(name)}>>")
  if model.blocks[at].step is :heading(..) | :item(..) {
    expect lines_of(piece).has("<<{title_of(model, at)}>>")
  } else {
    expect lines_of(piece) fails :no_title(_)
  }
}

// The extra captions make it likelier that titles show each other.
test "titles are refused just when they go round in a circle" (steps: List<Step>, picks: [u8?; 4]) {
  plates = picks.map(pick => Step.item(:plate, pick.map(at => Fragment.title(at)), :empty))
  model = without_early_ranges(draft(steps + plates))
  piece = write_piece(model)
  on_circles =
    List.filled_by(model.blocks.size, at => Int(at)).filter(at => model.titles_within(at).has(at))
  if on_circles.is_empty() {
    expect lines_of(piece) == expected_lines(model)
  } else {
    problem = verdict(piece, model.style.options())
    expect on_circles.any(at => problem.starts_with("the title of \"{label(at)}\" refers back"))
  }
}

// The extra notes make it likelier that a range's ends are notes.
test "a range is refused just when it's a note's first mention" (
  steps: List<Step>,
  notes: [Fragment?; 4],
  style: Style,
) {
  model = without_endless_titles(draft(steps + notes.map(text => Step.note(listed(text))), style))
  piece = write_piece(model)
  if early_ranges(model).first() is some((from, to)) {
    expect verdict(piece, style.options())
      .starts_with("the range from \"{label(from)}\" to \"{label(to)}\" is the first mention")
  } else {
    expect lines_of(piece, style) == expected_lines(model)
  }
}
