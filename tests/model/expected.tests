// What the model expects a random document to come out as.

import numbered { Form, Sort }
import ./steps { Snippet, Step, Style }

// A number such as "2.1a", which is the first that's counted under "2.1".
pub data Number { parent: Text = "", count: Int = 0, text: Text = "" }

// A fragment, with the positions that it picked.
pub type Phrase =
  | text(Text)
  | cite(Int)
  | list(List<Int>, Form)
  | range(Int, Int, Form)
  | title(Int)

pub fn Phrase.mentions(self) -> List<Int> {
  match self {
    :text(_) | :title(_) => []
    :cite(at) => [at]
    :list(positions, _) => positions
    :range(from, to, _) => [from, to]
  }
}

// A Shape, with phrases in place of its fragments.
pub type Filling =
  | empty
  | text(List<Phrase>)
  | verbatim(Snippet)
  | grid(List<List<List<Phrase>>>)
  | picture(Snippet)
  | custom

// A block, as the model expects it. Counting leaves `phrases` and `body` for picking to fill in,
// and a note's number comes last. `phrases` is the title, the caption or the text.
pub data Expected {
  step: Step,
  label: Text?,
  noun: Text,
  number: Number,
  depth: Int = 0,
  sort: Sort = :ordinary,
  phrases: List<Phrase> = [],
  body: Filling = :empty,
}

pub fn Expected.is_note(self) -> Bool { @step is :note(_) }

// All that's in a block, from the top down.
pub fn Expected.all_phrases(self) -> List<Phrase> {
  match @body {
    :text(phrases) => @phrases + phrases
    :grid(rows) => @phrases + rows.flat_map(row => row.flat_map(cell => cell))
    :empty | :verbatim(_) | :picture(_) | :custom => @phrases
  }
}

// Puts what `change` returns in place of each phrase, or leaves the phrase out if that's none.
pub fn Expected.rewrite(edit self, change: pure fn(Phrase) -> Phrase?) {
  @phrases = @phrases.filter_map(change)
  if edit @body is :text(phrases) { phrases = phrases.filter_map(change) }
  if edit @body is :grid(rows) {
    rows = rows.map(row => row.map(cell => cell.filter_map(change)))
  }
}

// What goes before a heading's title, which is never empty here.
pub fn Expected.before_title(self) -> Text {
  match @sort {
    :ordinary => "{@number.text} "
    :unnumbered => ""
    :appendix => "Appendix {@number.text}: "
  }
}

// `steps` has those that could be taken, and `notes` the notes' positions in the order of their
// numbers.
pub data Model { style: Style, steps: List<Step>, blocks: List<Expected>, notes: List<Int> = [] }

// Every position, as a reader comes to it.
pub fn Model.reading_order(self) -> List<Int> {
  positions_where(@blocks, block => not block.is_note()) + @notes
}

// The title that this one shows, then the title that that one shows, and so on, for as many steps
// as there are blocks. A title has one phrase at most.
pub fn Model.titles_within(self, at: Int) -> List<Int> {
  var path = List<Int>()
  while path.size < @blocks.size and @blocks[path.last() else at].phrases is [:title(next)] {
    path.push(next)
  }

  path
}

// These labels differ only in their punctuation, so most of them wish for the same anchor.
pub fn label(at: Int) -> Text { "é{at % 2}{"!".repeat(at)}'\"<&>" }

pub fn positions_where(blocks: [Expected], passes: pure fn(Expected) -> Bool) -> List<Int> {
  List.filled_by(blocks.size, at => Int(at)).filter(at => passes(blocks[at]))
}
