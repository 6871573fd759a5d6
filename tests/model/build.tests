// A slow model of the package, which says what a random document should come out as. It shares no
// code with the package on purpose, so that a slip in one shows up against the other.
//
// steps.tests describes a document, and this file takes it through counting.tests, picking.tests
// and notes.tests to get the Model of expected.tests. From that, writing.tests makes the real
// pieces, and wording.tests and plain.tests say how they should read.

import numbered { Piece }
import ./counting { Counting }
import ./expected { Model, Phrase }
import ./notes { early_ranges, number_notes }
import ./picking { with_phrases }
import ./steps { Step, Style }
import ./writing { write_piece }

// Returns the model of a document that has no fault, and the real piece.
pub fn build(steps: [Step], style: Style = Style {}) -> (Model, Piece) {
  model = without_early_ranges(without_endless_titles(draft(steps, style)))
  (model, write_piece(model))
}

// Returns the model of a document that may have two kinds of fault: a title that never ends, and a
// range that's the first mention of a note.
pub fn draft(steps: [Step], style: Style = Style {}) -> Model {
  counted = Counting.after(steps, style)
  var model = Model { style, steps: counted.taken, blocks: with_phrases(counted.blocks) }
  number_notes(edit model)
  model
}

// Leaves out each reference to a title that never ends.
pub fn without_endless_titles(model: Model) -> Model {
  rewritten(model, phrase => {
    if phrase is :title(at) and model.titles_within(at).size == model.blocks.size { return none }
    phrase
  })
}

// Writes each range that would be refused as a list of its ends, which mentions the same notes.
pub fn without_early_ranges(model: Model) -> Model {
  early = early_ranges(model)
  rewritten(model, phrase => {
    if phrase is :range(from, to, form) and early.has((from, to)) { return :list([from, to], form) }
    phrase
  })
}

fn rewritten(take model: Model, change: pure fn(Phrase) -> Phrase?) -> Model {
  for edit block in model.blocks { block.rewrite(change) }
  model
}
