// Builds random documents out of nested pieces, and compares what's rendered with a slow model that
// numbers things as a person would, with a tally for each heading that the text is still under.

import numbered { Body, Form, Piece, Prose, Sort, Span, cite, ref, ref_range, ref_title, refs }
import ./model/counting { Counting, number_under }
import ./model/expected { Expected, Number, label }
import ./model/steps { Fragment, Shape, Step, Style, listed }

// A mention, with the positions that it picked.
type Phrase = text(Text) | cite(Int) | list(List<Int>, Form) | range(Int, Int, Form) | title(Int)

// Part of what a reader sees. A `link` shows the number of the block at that position, and a
// `title` its title.
pub type Seen = words(Text) | link(Int) | mark(Int) | title(Int)

pub data Model {
  style: Style,
  blocks: List<Expected>,
  notes: List<Int> = [],
  // The notes that a test mentions after the closing marks.
  last_mentions: List<Int> = [],
  // The ends of the ranges that are written as lists instead.
  as_lists: List<(Int, Int)> = [],
  // Whether to write references to titles that never end.
  keeps_circles: Bool = false,
}

// The blocks that can be mentioned. An unnumbered heading has no number, so it can't, and nor can a
// paragraph outside any numbered section.
fn Model.mentionable(self) -> List<Int> {
  List.filled_by(@blocks.size, at => Int(at)).filter(at => {
    @blocks[at].label is not none and (@blocks[at].is_note() or @blocks[at].number.count > 0)
  })
}

fn picked(choices: [Int], pick: u8) -> Int { choices[Int(pick) % choices.size] }

// Picks a heading of any sort or an item, if there's one that has a label.
fn Model.titled(self, pick: u8) -> Int? {
  choices = List.filled_by(@blocks.size, at => Int(at)).filter(at => {
    @blocks[at].label is not none and @blocks[at].step is :heading(..) | :item(..)
  })

  if choices.is_empty() { none } else { picked(choices, pick) }
}

// The title that this one shows, then the title that that one shows, and so on, for as many steps
// as there are blocks. A title has one mention at most.
pub fn Model.titles_within(self, at: Int) -> List<Int> {
  var path = List<Int>()
  while path.size < @blocks.size
      and @blocks[path.last() else at].mentions is [:title(pick)]
      and @titled(pick) is some(next) {
    path.push(next)
  }

  path
}

fn Model.never_ends(self, at: Int) -> Bool { @titles_within(at).size == @blocks.size }

// Leaves out the mentions that have nothing to pick.
fn Model.phrases(self, mentions: [Fragment]) -> List<Phrase> {
  if mentions.is_empty() { return [] }

  choices = @mentionable()
  var phrases = List<Phrase>()
  for mention in mentions {
    if choices.is_empty() and mention is not (:text(_) | :title(_)) { continue }
    phrases.push(match mention {
      :text(snippet) => :text(snippet.text)
      :one(pick, as_mark) => {
        at = picked(choices, pick)
        if as_mark and @blocks[at].is_note() { :cite(at) } else { :list([at], :lower) }
      }
      :list(picks, form) => {
        if picks.is_empty() { continue }
        :list(picks.map(pick => picked(choices, pick)), form)
      }
      :row(pick, extra, is_backward) => {
        first = picked(choices, pick)
        alike = choices.filter(at => at >= first and @blocks[at].noun == @blocks[first].noun)
        row = copy alike.first_items(2 + extra)
        :list(if is_backward { row.reversed() } else { row }, :lower)
      }
      :range(from, to, form) => {
        first = picked(choices, from)
        last = picked(choices.filter(at => @blocks[at].noun == @blocks[first].noun), to)
        if @as_lists.has((first, last)) {
          :list([first, last], form)
        } else {
          :range(first, last, form)
        }
      }
      :title(pick) => {
        at = @titled(pick) else continue
        if @never_ends(at) and not @keeps_circles { continue }
        :title(at)
      }
    })
  }

  phrases
}

// The blocks that one block mentions, as its author wrote them.
fn Model.targets(self, block: Expected) -> List<Int> {
  @phrases(block.all_mentions()).flat_map(phrase => phrase.targets())
}

fn Phrase.targets(self) -> List<Int> {
  match self {
    :text(_) => []
    :cite(at) | :title(at) => [at]
    :list(positions, _) => positions
    :range(from, to, _) => [from, to]
  }
}

// The document ends by citing each note that no note before it does, so that all can be reached.
pub fn Model.closing_marks(self) -> List<Int> {
  var marks = List<Int>(), cited = List<Int>()
  for at, block in @blocks {
    if not block.is_note() { continue }
    if not cited.has(at) { marks.push(at) }
    cited.extend(@targets(block))
  }

  marks
}

// Numbers the notes, and keeps them in that order.
pub fn Model.number_notes(edit self) {
  in_body = @blocks.filter(block => not block.is_note()).flat_map(block => @targets(block))
  var read = in_body + @closing_marks() + @last_mentions
  loop {
    next = read.first_where(at => @blocks[at].is_note() and not @notes.has(at)) else return
    @notes.push(next)
    @blocks[next].number = number_under(Number {}, @notes.size, :digits)
    read.extend(@targets(@blocks[next]))
  }
}

// The ends of each range between two different notes that's the first mention of either one.
pub fn Model.early_ranges(self) -> List<(Int, Int)> {
  in_body = @blocks.filter(block => not block.is_note()).flat_map(block => block.all_mentions())
  read = @phrases(in_body)
    + (@closing_marks() + @last_mentions).map(at => Phrase.cite(at))
    + @phrases(@notes.flat_map(at => @blocks[at].mentions))
  var early = List<(Int, Int)>(), met = List<Int>()
  for phrase in read {
    if phrase is :range(from, to, _) and from != to and @blocks[from].is_note() {
      if not met.has(from) or not met.has(to) { early.push((from, to)) }
    }

    met.extend(phrase.targets())
  }

  early
}

// What a reader sees of some mentions.
pub fn Model.seen(self, mentions: [Fragment]) -> List<Seen> {
  var seen: List<Seen> = [:words("x")]
  for phrase in @phrases(mentions) {
    seen.extend(match phrase {
      :text(text) => [Seen.words(text)]
      :cite(at) => [Seen.mark(at)]
      :list(positions, form) => [Seen.words(",")] + @seen_list(positions, form)
      :range(from, to, form) => [Seen.words(",")] + @seen_range(from, to, form)
      :title(at) => [Seen.words("§"), Seen.title(at)]
    })
  }

  seen
}

fn Model.seen_list(self, positions: [Int], form: Form) -> List<Seen> {
  var nouns = List<Text>()
  for at in positions { nouns.push_unique(@blocks[at].noun) }

  var groups = List<List<Seen>>(), last_joint = " and "
  for noun in nouns {
    named = @as_printed(positions.filter(at => @blocks[at].noun == noun))
    parts = @with_ranges(named)
    if parts.size > 1 { last_joint = ", and " }
    own_form = if form is :capital and noun != nouns[0] { Form.lower } else { form }
    groups.push([lead(noun, named.size, own_form)] + joined(parts, " and "))
  }

  joined(groups, last_joint)
}

fn Model.seen_range(self, from: Int, to: Int, form: Form) -> List<Seen> {
  ends = @as_printed([from, to])
  name = lead(@blocks[from].noun, ends.size, form)
  if ends is [first, last] { [name] + from_to(first, last) } else { [name, :link(from)] }
}

// Every position, as a reader comes to it.
pub fn Model.reading_order(self) -> List<Int> {
  List.filled_by(@blocks.size, at => Int(at)).filter(at => not @blocks[at].is_note()) + @notes
}

// Goes through the document for the numbers of these blocks, which are of one kind, and keeps the
// first block that has each.
fn Model.as_printed(self, positions: [Int]) -> List<Int> {
  var kept = List<Int>()
  for at in @reading_order() {
    printed = @blocks[at]
    if printed.step is :paragraph(_) or printed.noun != @blocks[positions[0]].noun { continue }
    alike = positions.filter(other => @blocks[other].number.text == printed.number.text)
    if alike.min() is some(first) { kept.push(first) }
  }

  kept
}

fn Model.with_ranges(self, positions: [Int]) -> List<List<Seen>> {
  var parts = List<List<Seen>>(), start = 0
  while start < positions.size {
    first = @blocks[positions[start]].number
    var size = 1
    while positions.get(start + size) is some(at)
        and @blocks[at].number.parent == first.parent
        and @blocks[at].number.count == first.count + size {
      size += 1
    }

    if size >= 3 {
      parts.push(from_to(positions[start], positions[start + size - 1]))
      start += size
    } else {
      parts.push([:link(positions[start])])
      start += 1
    }
  }

  parts
}

fn from_to(first: Int, last: Int) -> List<Seen> { [:link(first), :words(" to "), :link(last)] }

fn joined(parts: [List<Seen>], last_joint: Str) -> List<Seen> {
  [only] = parts
    else return parts[0]
      + [Seen.words(if parts.size == 2 { last_joint } else { ", " })]
      + joined(parts[1..], last_joint)

  only
}

fn lead(noun: Str, count: Int, form: Form) -> Seen {
  plural: Text = if noun == "appendix" { "appendices" } else { "{noun}s" }
  word = if count == 1 { "{noun} " } else { "{plural} " }
  match form {
    :lower => :words(word)
    :capital => :words(with_capital(word))
    :number_only => :words("")
  }
}

pub fn with_capital(word: Str) -> Text { word[..1].upper_ascii() + word[1..] }

pub fn Model.words(self, mentions: [Fragment], with_marks: Bool = true) -> Text {
  var text = ""
  for part in @seen(mentions) {
    match part {
      :words(words) => text.add(words)
      :link(at) => text.add(@blocks[at].number.text)
      :mark(at) => if with_marks { text.add("[{@blocks[at].number.text}]") }
      :title(at) => text.add(@title(at))
    }
  }

  text
}

pub fn Model.title(self, at: Int) -> Text { @words(@blocks[at].mentions, with_marks: false) }

// The lines of the plain text, apart from blank ones and underlines.
pub fn Model.lines(self) -> List<Text> {
  var lines = List<Text>()
  if @blocks.any(block => block.step is :heading(..)) and @style.contents_depth > 0 {
    lines.push("Contents")
  }

  for block in @blocks {
    if 1 <= block.depth <= @style.contents_depth {
      title = @words(block.mentions, with_marks: false)
      lines.push("{"  ".repeat(block.depth - 1)}{block.before_title()}{title}")
    }
  }

  for block in @blocks {
    number = block.number.text
    words = @words(block.mentions)
    if block.step is :heading(..) { lines.push("{block.before_title()}{words}") }
    if block.step is :item(_, _, shape) {
      lines.extend(@item_lines("{with_capital(block.noun)} {number}: {words}", shape))
    }

    if block.step is :paragraph(_) { lines.push(words) }
  }

  lines.push("end" + @closing_marks().map(at => "[{@blocks[at].number.text}]").join(""))
  if not @notes.is_empty() { lines.push("Notes") }
  lines + @notes.map(at => "[{@blocks[at].number.text}] {@words(@blocks[at].mentions)}")
}

fn Model.item_lines(self, caption: Text, shape: Shape) -> List<Text> {
  match shape {
    :empty => [caption]
    :text(mentions) => [caption, @words(mentions)]
    :verbatim(snippet) => [caption, snippet.text]
    :grid(rows) => [caption] + in_columns(rows.map(row => row.map(cell => @words(listed(cell)))))
    :picture(snippet) => ["[{snippet.text}: map.png]", caption]
    :custom => ["(a rule)", caption]
  }
}

fn in_columns(rows: [List<Text>]) -> List<Text> {
  var lines = List<Text>()
  for row in rows {
    var line = ""
    for column, cell in row {
      width = rows.map(other => other.get(column)?.char_count() else 0).max() else 0
      line.add(cell.pad_end(width + 2))
    }

    if not row.is_empty() { lines.push(line.trim_end()) }
  }

  lines
}

fn Model.prose(self, mentions: [Fragment]) -> Prose {
  var spans: List<Span> = [:text("x")]
  for phrase in @phrases(mentions) {
    if phrase is :list(..) | :range(..) { spans.push(:text(",")) }
    if phrase is :title(_) { spans.push(:text("§")) }
    spans.push(match phrase {
      :text(text) => :text(text)
      :cite(at) => cite(label(at))
      :list([at], form) => ref(label(at), form)
      :list(positions, form) => refs(positions.map(label), form)
      :range(from, to, form) => ref_range(label(from), label(to), form)
      :title(at) => ref_title(label(at))
    })
  }

  Prose.of(spans)
}

fn Model.body(self, shape: Shape) -> Body<Prose> {
  match shape {
    :empty => :empty
    :text(mentions) => :text(@prose(mentions))
    :verbatim(snippet) => :verbatim(snippet.text)
    :grid(rows) => :grid(rows.map(row => row.map(cell => @prose(listed(cell)))))
    :picture(snippet) => :picture("map.png", snippet.text)
    :custom => :custom("(a rule)", "<hr>")
  }
}

// Adds the block at this position to a real piece.
fn Model.write(self, at: Int, edit piece: Piece) {
  block = @blocks[at]
  prose = @prose(block.mentions)
  match block.step {
    :heading(level, _, sort) => piece.heading(level, prose, block.label, sort else :ordinary)
    :item(kind, _, shape) => piece.item(kind.name, prose, @body(shape), block.label)
    :paragraph(_) => piece.paragraph(prose, block.label)
    :note(_) => piece.note(label(at), prose)
    :drop_label | :start_piece(..) | :end_piece => panic("a block's step adds a block")
  }
}

// Takes the steps in the model, and then takes those that were possible in real pieces. A range
// that would be refused is written as a list of its ends, unless `keeps_ranges` is set. A title
// that never ends isn't referred to, unless `keeps_circles` is.
pub fn build(
  steps: [Step],
  style: Style = Style {},
  keeps_ranges: Bool = false,
  keeps_circles: Bool = false,
) -> (Model, Piece) {
  counted = Counting.after(steps, style)
  var model = Model { style, blocks: counted.blocks, keeps_circles }
  model.number_notes()
  if not keeps_ranges { model.as_lists = model.early_ranges() }

  var piece = Piece.new(), outer = List<(Piece, Int?, Sort?)>(), at = 0
  for step in counted.taken {
    match step {
      :heading(..) | :item(..) | :paragraph(_) | :note(_) => {
        model.write(at, edit piece)
        at += 1
      }
      :drop_label => {}
      :start_piece(level, sort) => outer.push((replace(edit piece, Piece.new()), level, sort))
      :end_piece => {
        (parent, level, sort) = outer.pop() else panic("a piece was started")
        inner = replace(edit piece, parent)
        piece.include(inner, level, sort else :ordinary)
      }
    }
  }

  piece.paragraph("end{Prose.of(model.closing_marks().map(note => cite(label(note))))}")
  (model, piece)
}

// The lines of the real plain text, apart from blank ones and underlines.
pub fn lines_of(piece: Piece, style: Style = Style {}) -> List<Text> {
  text = numbered.to_text(numbered.assemble(piece, style.options()))
  text.lines()
    .filter(line => not line.trim_chars(ascii_set("=-")).is_empty())
    .map(line => copy line)
}
