// Builds random documents out of nested pieces, and compares what's rendered with a slow model that
// numbers things as a person would, with a tally for each heading that the text is still under.

import numbered { Body, Form, Piece, Prose, Sort, Span, cite, ref, ref_range, ref_title, refs }
import ./model/counting { Counting, number_under }
import ./model/expected { Expected, Filling, Number, Phrase, label, positions_where }
import ./model/picking { with_phrases }
import ./model/steps { Step, Style }

// Part of what a reader sees. A `link` shows the number of the block at that position, and a
// `title` its title.
pub type Seen = words(Text) | link(Int) | mark(Int) | title(Int)

// `steps` has those that could be taken, and `notes` the notes' positions in the order of their
// numbers.
pub data Model { style: Style, steps: List<Step>, blocks: List<Expected>, notes: List<Int> = [] }

// The title that this one shows, then the title that that one shows, and so on, for as many steps
// as there are blocks. A title has one phrase at most.
pub fn Model.titles_within(self, at: Int) -> List<Int> {
  var path = List<Int>()
  while path.size < @blocks.size and @blocks[path.last() else at].phrases is [:title(next)] {
    path.push(next)
  }

  path
}

// The document ends by citing each note that no note before it does, so that all can be reached.
pub fn Model.closing_marks(self) -> List<Int> {
  var marks = List<Int>(), cited = List<Int>()
  for at, block in @blocks {
    if not block.is_note() { continue }
    if not cited.has(at) { marks.push(at) }
    cited.extend(mentions_in(block.phrases))
  }

  marks
}

fn mentions_in(phrases: [Phrase]) -> List<Int> { phrases.flat_map(phrase => phrase.mentions()) }

// All that's read before the notes. `added` is what a test has put after the closing marks.
fn Model.before_notes(self, added: [Phrase]) -> List<Phrase> {
  in_body = @blocks.filter(block => not block.is_note()).flat_map(block => block.all_phrases())
  in_body + @closing_marks().map(at => Phrase.cite(at)) + added
}

// Numbers the notes afresh, and keeps them in that order.
pub fn Model.number_notes(edit self, added: [Phrase] = []) {
  @notes.clear()
  var read = mentions_in(@before_notes(added))
  loop {
    next = read.first_where(at => @blocks[at].is_note() and not @notes.has(at)) else return
    @notes.push(next)
    @blocks[next].number = number_under(Number {}, @notes.size, :digits)
    read.extend(mentions_in(@blocks[next].phrases))
  }
}

// The ends of each range between two different notes that's the first mention of either one.
pub fn Model.early_ranges(self, added: [Phrase] = []) -> List<(Int, Int)> {
  var early = List<(Int, Int)>(), met = List<Int>()
  for phrase in @before_notes(added) + @notes.flat_map(at => @blocks[at].phrases) {
    if phrase is :range(from, to, _) and from != to and @blocks[from].is_note() {
      if not met.has(from) or not met.has(to) { early.push((from, to)) }
    }

    met.extend(phrase.mentions())
  }

  early
}

// What a reader sees of some phrases.
pub fn Model.seen(self, phrases: [Phrase]) -> List<Seen> {
  var seen: List<Seen> = [:words("x")]
  for phrase in phrases {
    seen.extend(match phrase {
      :text(text) => [Seen.words(text)]
      :cite(at) => [Seen.mark(at)]
      :list(positions, form) => [Seen.words(",")] + @seen_list(positions, form)
      :range(from, to, form) => [Seen.words(",")] + @seen_range(from, to, form)
      :title(at) => [Seen.words("§"), Seen.title(at)]
    })
  }

  seen
}

fn Model.seen_list(self, positions: [Int], form: Form) -> List<Seen> {
  var nouns = List<Text>()
  for at in positions { nouns.push_unique(@blocks[at].noun) }

  var groups = List<List<Seen>>(), last_joint = " and "
  for noun in nouns {
    named = @as_printed(positions.filter(at => @blocks[at].noun == noun))
    parts = @with_ranges(named)
    if parts.size > 1 { last_joint = ", and " }
    own_form = if form is :capital and noun != nouns[0] { Form.lower } else { form }
    groups.push([lead(noun, named.size, own_form)] + joined(parts, " and "))
  }

  joined(groups, last_joint)
}

fn Model.seen_range(self, from: Int, to: Int, form: Form) -> List<Seen> {
  ends = @as_printed([from, to])
  name = lead(@blocks[from].noun, ends.size, form)
  if ends is [first, last] { [name] + from_to(first, last) } else { [name, :link(from)] }
}

// Every position, as a reader comes to it.
pub fn Model.reading_order(self) -> List<Int> {
  positions_where(@blocks, block => not block.is_note()) + @notes
}

// Goes through the document for the numbers of these blocks, which are of one kind, and keeps the
// first block that has each.
fn Model.as_printed(self, positions: [Int]) -> List<Int> {
  var kept = List<Int>()
  for at in @reading_order() {
    printed = @blocks[at]
    if printed.step is :paragraph(_) or printed.noun != @blocks[positions[0]].noun { continue }
    alike = positions.filter(other => @blocks[other].number.text == printed.number.text)
    if alike.min() is some(first) { kept.push(first) }
  }

  kept
}

fn Model.with_ranges(self, positions: [Int]) -> List<List<Seen>> {
  var parts = List<List<Seen>>(), start = 0
  while start < positions.size {
    first = @blocks[positions[start]].number
    var size = 1
    while positions.get(start + size) is some(at)
        and @blocks[at].number.parent == first.parent
        and @blocks[at].number.count == first.count + size {
      size += 1
    }

    if size >= 3 {
      parts.push(from_to(positions[start], positions[start + size - 1]))
      start += size
    } else {
      parts.push([:link(positions[start])])
      start += 1
    }
  }

  parts
}

fn from_to(first: Int, last: Int) -> List<Seen> { [:link(first), :words(" to "), :link(last)] }

fn joined(parts: [List<Seen>], last_joint: Str) -> List<Seen> {
  [only] = parts
    else return parts[0]
      + [Seen.words(if parts.size == 2 { last_joint } else { ", " })]
      + joined(parts[1..], last_joint)

  only
}

fn lead(noun: Str, count: Int, form: Form) -> Seen {
  plural: Text = if noun == "appendix" { "appendices" } else { "{noun}s" }
  word = if count == 1 { "{noun} " } else { "{plural} " }
  match form {
    :lower => :words(word)
    :capital => :words(with_capital(word))
    :number_only => :words("")
  }
}

pub fn with_capital(word: Str) -> Text { word[..1].upper_ascii() + word[1..] }

pub fn Model.words(self, phrases: [Phrase], with_marks: Bool = true) -> Text {
  var text = ""
  for part in @seen(phrases) {
    match part {
      :words(words) => text.add(words)
      :link(at) => text.add(@blocks[at].number.text)
      :mark(at) => if with_marks { text.add("[{@blocks[at].number.text}]") }
      :title(at) => text.add(@title(at))
    }
  }

  text
}

pub fn Model.title(self, at: Int) -> Text { @words(@blocks[at].phrases, with_marks: false) }

// The lines of the plain text, apart from blank ones and underlines.
pub fn Model.lines(self) -> List<Text> {
  var lines = List<Text>()
  if @blocks.any(block => block.step is :heading(..)) and @style.contents_depth > 0 {
    lines.push("Contents")
  }

  for block in @blocks {
    if 1 <= block.depth <= @style.contents_depth {
      title = @words(block.phrases, with_marks: false)
      lines.push("{"  ".repeat(block.depth - 1)}{block.before_title()}{title}")
    }
  }

  for block in @blocks {
    number = block.number.text
    words = @words(block.phrases)
    if block.step is :heading(..) { lines.push("{block.before_title()}{words}") }
    if block.step is :item(..) {
      lines.extend(@item_lines("{with_capital(block.noun)} {number}: {words}", block.body))
    }

    if block.step is :paragraph(_) { lines.push(words) }
  }

  lines.push("end" + @closing_marks().map(at => "[{@blocks[at].number.text}]").join(""))
  if not @notes.is_empty() { lines.push("Notes") }
  lines + @notes.map(at => "[{@blocks[at].number.text}] {@words(@blocks[at].phrases)}")
}

fn Model.item_lines(self, caption: Text, body: Filling) -> List<Text> {
  match body {
    :empty => [caption]
    :text(phrases) => [caption, @words(phrases)]
    :verbatim(snippet) => [caption, snippet.text]
    :grid(rows) => [caption] + in_columns(rows.map(row => row.map(cell => @words(cell))))
    :picture(snippet) => ["[{snippet.text}: map.png]", caption]
    :custom => ["(a rule)", caption]
  }
}

fn in_columns(rows: [List<Text>]) -> List<Text> {
  var lines = List<Text>()
  for row in rows {
    var line = ""
    for column, cell in row {
      width = rows.map(other => other.get(column)?.char_count() else 0).max() else 0
      line.add(cell.pad_end(width + 2))
    }

    if not row.is_empty() { lines.push(line.trim_end()) }
  }

  lines
}

fn Model.prose(self, phrases: [Phrase]) -> Prose {
  var spans: List<Span> = [:text("x")]
  for phrase in phrases {
    if phrase is :list(..) | :range(..) { spans.push(:text(",")) }
    if phrase is :title(_) { spans.push(:text("§")) }
    spans.push(match phrase {
      :text(text) => :text(text)
      :cite(at) => cite(label(at))
      :list([at], form) => ref(label(at), form)
      :list(positions, form) => refs(positions.map(label), form)
      :range(from, to, form) => ref_range(label(from), label(to), form)
      :title(at) => ref_title(label(at))
    })
  }

  Prose.of(spans)
}

fn Model.body(self, body: Filling) -> Body<Prose> {
  match body {
    :empty => :empty
    :text(phrases) => :text(@prose(phrases))
    :verbatim(snippet) => :verbatim(snippet.text)
    :grid(rows) => :grid(rows.map(row => row.map(cell => @prose(cell))))
    :picture(snippet) => :picture("map.png", snippet.text)
    :custom => :custom("(a rule)", "<hr>")
  }
}

// Adds the block at this position to a real piece.
fn Model.write(self, at: Int, edit piece: Piece) {
  block = @blocks[at]
  prose = @prose(block.phrases)
  match block.step {
    :heading(level, _, sort) => piece.heading(level, prose, block.label, sort else :ordinary)
    :item(kind, ..) => piece.item(kind.name, prose, @body(block.body), block.label)
    :paragraph(_) => piece.paragraph(prose, block.label)
    :note(_) => piece.note(label(at), prose)
    :drop_label | :start_piece(..) | :end_piece => panic("a block's step adds a block")
  }
}

// Takes the model's steps in real pieces.
pub fn Model.piece(self) -> Piece {
  var piece = Piece.new(), outer = List<(Piece, Int?, Sort?)>(), at = 0
  for step in @steps {
    match step {
      :heading(..) | :item(..) | :paragraph(_) | :note(_) => {
        @write(at, edit piece)
        at += 1
      }
      :drop_label => {}
      :start_piece(level, sort) => outer.push((replace(edit piece, Piece.new()), level, sort))
      :end_piece => {
        (parent, level, sort) = outer.pop() else panic("a piece was started")
        inner = replace(edit piece, parent)
        piece.include(inner, level, sort else :ordinary)
      }
    }
  }

  piece.paragraph("end{Prose.of(@closing_marks().map(note => cite(label(note))))}")
  piece
}

// Returns the model of a document that has no fault, and the real piece.
pub fn build(steps: [Step], style: Style = Style {}) -> (Model, Piece) {
  model = without_early_ranges(without_endless_titles(draft(steps, style)))
  (model, model.piece())
}

// Returns the model of a document that may have two kinds of fault: a title that never ends, and a
// range that's the first mention of a note.
pub fn draft(steps: [Step], style: Style = Style {}) -> Model {
  counted = Counting.after(steps, style)
  var model = Model { style, steps: counted.taken, blocks: with_phrases(counted.blocks) }
  model.number_notes()
  model
}

// Leaves out each reference to a title that never ends.
pub fn without_endless_titles(model: Model) -> Model {
  rewritten(model, phrase => {
    if phrase is :title(at) and model.titles_within(at).size == model.blocks.size { return none }
    phrase
  })
}

// Writes each range that would be refused as a list of its ends, which mentions the same notes.
pub fn without_early_ranges(model: Model) -> Model {
  early = model.early_ranges()
  rewritten(model, phrase => {
    if phrase is :range(from, to, form) and early.has((from, to)) { return :list([from, to], form) }
    phrase
  })
}

fn rewritten(take model: Model, change: pure fn(Phrase) -> Phrase?) -> Model {
  for edit block in model.blocks { block.rewrite(change) }
  model
}

// The lines of the real plain text, apart from blank ones and underlines.
pub fn lines_of(piece: Piece, style: Style = Style {}) -> List<Text> {
  text = numbered.to_text(numbered.assemble(piece, style.options()))
  text.lines()
    .filter(line => not line.trim_chars(ascii_set("=-")).is_empty())
    .map(line => copy line)
}
