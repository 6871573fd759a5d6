// Numbers the notes by reading the whole document in order.

import ./counting { number_under }
import ./expected { Model, Number, Phrase }

// The document ends by citing each note that no note before it does, so that all can be reached.
pub fn closing_marks(model: Model) -> List<Int> {
  var marks = List<Int>(), cited = List<Int>()
  for at, block in model.blocks {
    if not block.is_note() { continue }
    if not cited.has(at) { marks.push(at) }
    cited.extend(mentions_in(block.phrases))
  }

  marks
}

// Numbers the notes afresh, and keeps them in that order. `added` is what a test has written after
// the closing marks.
pub fn number_notes(edit model: Model, added: [Phrase] = []) {
  model.notes.clear()
  var read = mentions_in(before_notes(model, added))
  loop {
    next =
      read.first_where(at => model.blocks[at].is_note() and not model.notes.has(at)) else return
    model.notes.push(next)
    model.blocks[next].number = number_under(Number {}, model.notes.size, :digits)
    read.extend(mentions_in(model.blocks[next].phrases))
  }
}

// The ends of each range between two different notes that's the first mention of either one.
pub fn early_ranges(model: Model, added: [Phrase] = []) -> List<(Int, Int)> {
  var early = List<(Int, Int)>(), met = List<Int>()
  for phrase in before_notes(model, added) + model.notes.flat_map(at => model.blocks[at].phrases) {
    if phrase is :range(from, to, _) and from != to and model.blocks[from].is_note() {
      if not met.has(from) or not met.has(to) { early.push((from, to)) }
    }

    met.extend(phrase.mentions())
  }

  early
}

// All that's read before the notes.
fn before_notes(model: Model, added: [Phrase]) -> List<Phrase> {
  in_body = model.blocks.filter(block => not block.is_note()).flat_map(block => block.all_phrases())
  in_body + closing_marks(model).map(at => Phrase.cite(at)) + added
}

fn mentions_in(phrases: [Phrase]) -> List<Int> { phrases.flat_map(phrase => phrase.mentions()) }
