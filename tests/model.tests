// Builds random documents out of nested pieces, and compares what's rendered with a slow model that
// numbers things as a person would, with a tally for each heading that the text is still under.

import numbered {
  Body, Form, Numerals, Piece, Prose, Sort, Span, cite, ref, ref_range, ref_title, refs,
}
import ./model/steps { Fragment, Kind, Shape, Step, Style, listed }

// A mention, with the positions that it picked.
type Phrase = text(Text) | cite(Int) | list(List<Int>, Form) | range(Int, Int, Form) | title(Int)

// Part of what a reader sees. A `link` shows the number of the block at that position, and a
// `title` its title.
pub type Seen = words(Text) | link(Int) | mark(Int) | title(Int)

// A number such as "2.1a", which is the first that's counted under "2.1".
pub data Number { parent: Text = "", count: Int = 0, text: Text = "" }

// A block, as the model expects it. A note's number is filled in last.
pub data Expected {
  step: Step,
  label: Text?,
  noun: Text,
  number: Number,
  depth: Int = 0,
  sort: Sort = :ordinary,
  mentions: List<Fragment>,
}

// A heading that the text is still under, or the whole document, with what's been counted in it.
pub data Tally {
  sort: Sort = :ordinary,
  number: Number = Number {},
  sections: Int = 0,
  figures: Int = 0,
}

// A heading that a piece wrote itself, or else the last top heading of a piece that it included.
// `depth` is the one that it ends up with.
pub data Placed { level: Int?, depth: Int, is_own: Bool }

// A piece that's being written, with its headings whose sections haven't ended.
pub data Frame {
  base: Int,
  headings: List<Placed> = [],
  is_headed: Bool = false,
  level: Int? = none,
  sort: Sort? = none,
}

pub data Model {
  style: Style,
  blocks: List<Expected> = [],
  frames: List<Frame> = [Frame { base: 0 }],
  notes: List<Int> = [],
  // The notes that a test mentions after the closing marks.
  last_mentions: List<Int> = [],
  // The ends of the ranges that are written as lists instead.
  as_lists: List<(Int, Int)> = [],
  // Whether to write references to titles that never end.
  keeps_circles: Bool = false,
  // The whole document, and then a heading of each depth.
  tallies: List<Tally> = [Tally {}],
  appendices: Int = 0,
  // The latest figure, unless it has ended.
  figure: Number? = none,
  panel: Int = 0,
  inset: Int = 0,
  plate: Int = 0,
}

fn Frame.depth_above(self, level: Int?) -> Int {
  given = level else return @headings.last_where(above => above.is_own)?.depth else @base
  @headings.last_where(above => above.level is some(found) and found < given)?.depth else @base
}

// Any heading ends the sections that it doesn't go under.
fn Frame.place(edit self, heading: Placed) {
  @headings.retain(above => above.depth < heading.depth)
  @headings.push(heading)
}

fn Tally.noun(self) -> Str {
  if @sort is :appendix { "appendix" } else { "section" }
}

// The position in `tallies` of the nearest numbered heading down to this depth, or else 0.
fn Model.nearest(self, depth: Int) -> Int {
  @tallies.first_items(depth + 1).find_last_where(tally => tally.number.count > 0) else 0
}

// What a heading becomes as each piece that it's in is included, from the innermost outward.
fn Model.sort_once_included(self, written: Sort?, depth: Int) -> Sort {
  var sort = written else :ordinary
  for frame in reverse @frames {
    if frame.sort == :unnumbered { sort = :unnumbered }
    if frame.sort == :appendix and depth == frame.base + 1 and sort != :unnumbered {
      sort = :appendix
    }
  }

  sort
}

fn Model.count_heading(edit self, sort: Sort, depth: Int) -> Tally {
  @tallies.truncate(depth)
  if sort is :appendix {
    @appendices += 1
    return Tally {
      sort,
      number: Number { count: @appendices, text: in_letters(@appendices).upper_ascii() },
    }
  }

  if sort is :unnumbered or @tallies.any(above => above.sort is :unnumbered) {
    return Tally { sort: :unnumbered }
  }

  edit above = @tallies[depth - 1]
  above.sections += 1
  Tally { number: number_under(above.number, above.sections, :digits) }
}

fn number_under(above: Number, count: Int, numerals: Numerals) -> Number {
  parent = above.text
  last = match numerals {
    :digits => "{count}"
    :letters => in_letters(count)
    :roman => in_roman(count)
  }

  is_joined = parent.is_empty() or (numerals is :letters and parent[parent.size - 1].is_digit())
  Number { parent, count, text: if is_joined { "{parent}{last}" } else { "{parent}.{last}" } }
}

// Counts up to it, as an odometer does.
fn in_letters(count: Int) -> Text {
  var wheels = List<u8>()
  for _ in 0..count {
    turning = wheels.find_last_where(letter => letter != 'z')
    for edit letter in wheels[(turning else -1) + 1..] { letter = 'a' }
    if turning is some(at) { wheels[at] += 1 } else { wheels.push('a') }
  }

  wheels.utf8_lossy()
}

// Makes a tally, and then trades its strokes for larger symbols.
fn in_roman(count: Int) -> Text {
  var text = "I".repeat(count)
  trades =
    "IIIII=V VV=X XXXXX=L LL=C CCCCC=D DD=M DCCCC=CM CCCC=CD LXXXX=XC XXXX=XL VIIII=IX IIII=IV"
  for trade in trades.words() {
    (given, got) = trade.cut('=')
    text = text.replace(given, got else panic("a trade has two sides"))
  }

  text
}

// Returns false, and changes nothing, for a step that can't be taken here.
pub fn Model.apply(edit self, step: Step) -> Bool {
  top = @frames.size - 1
  match step {
    :heading(level, mention, written) => {
      depth = @frames[top].depth_above(level) + 1
      sort = @sort_once_included(written, depth)
      if sort is :appendix and depth > 1 { return false }

      @frames[top].place(Placed { level, depth, is_own: true })
      for edit frame in @frames { frame.is_headed = true }
      tally = @count_heading(sort, depth)
      @tallies.push(tally)
      if depth <= @style.figure_depth {
        @figure = none
        @panel = 0
        @inset = 0
      }

      @add(step, tally.noun(), tally.number, listed(mention), depth, tally.sort)
    }
    :item(kind, mention, _) => {
      number = @count(kind) else return false
      @add(step, kind.name, number, listed(mention))
    }
    :paragraph(mentions) => {
      around = copy @tallies[@nearest(@tallies.size)]
      @add(step, around.noun(), around.number, mentions)
    }
    :note(mentions) => @add(step, "note", Number {}, mentions)
    :drop_label => {
      if @blocks.is_empty() or @blocks[@blocks.size - 1].noun == "note" { return false }
      @blocks[@blocks.size - 1].label = none
    }
    :start_piece(level, sort) => {
      @frames.push(Frame { base: @frames[top].depth_above(level), level, sort })
    }
    :end_piece => {
      if top == 0 { return false }
      done = @frames.remove(top)
      if done.is_headed {
        @frames[top - 1].place(Placed { level: done.level, depth: done.base + 1, is_own: false })
      }
    }
  }

  true
}

fn Model.add(
  edit self,
  step: Step,
  noun: Str,
  number: Number,
  mentions: [Fragment],
  depth: Int = 0,
  sort: Sort = :ordinary,
) {
  @blocks.push(Expected { step, label: label(@blocks.size), noun, number, depth, sort, mentions })
}

pub fn Model.count(edit self, kind: Kind) -> Number? {
  match kind {
    :plate => {
      @plate += 1
      number_under(Number {}, @plate, @style.plate)
    }
    :figure => {
      at = @nearest(@style.figure_depth)
      @tallies[at].figures += 1
      @figure = number_under(@tallies[at].number, @tallies[at].figures, @style.figure)
      @panel = 0
      @inset = 0
      @figure
    }
    :panel => {
      if @figure is none { return none }
      @panel += 1
      @inset = 0
      @panel_number()
    }
    :inset => {
      if @panel == 0 { return none }
      @inset += 1
      number_under(try @panel_number(), @inset, @style.inset)
    }
  }
}

fn Model.panel_number(self) -> Number? { number_under(try @figure, @panel, @style.panel) }

// The blocks that can be mentioned. An unnumbered heading has no number, so it can't, and nor can a
// paragraph outside any numbered section.
fn Model.mentionable(self) -> List<Int> {
  List.filled_by(@blocks.size, at => Int(at)).filter(at => {
    @blocks[at].label is not none and (@blocks[at].noun == "note" or @blocks[at].number.count > 0)
  })
}

fn picked(choices: [Int], pick: u8) -> Int { choices[Int(pick) % choices.size] }

// Picks a heading of any sort or an item, if there's one that has a label.
fn Model.titled(self, pick: u8) -> Int? {
  choices = List.filled_by(@blocks.size, at => Int(at)).filter(at => {
    @blocks[at].label is not none and @blocks[at].step is :heading(..) | :item(..)
  })

  if choices.is_empty() { none } else { picked(choices, pick) }
}

// The title that this one shows, then the title that that one shows, and so on, for as many steps
// as there are blocks. A title has one mention at most.
pub fn Model.titles_within(self, at: Int) -> List<Int> {
  var path = List<Int>()
  while path.size < @blocks.size
      and @blocks[path.last() else at].mentions is [:title(pick)]
      and @titled(pick) is some(next) {
    path.push(next)
  }

  path
}

fn Model.never_ends(self, at: Int) -> Bool { @titles_within(at).size == @blocks.size }

// Leaves out the mentions that have nothing to pick.
fn Model.phrases(self, mentions: [Fragment]) -> List<Phrase> {
  if mentions.is_empty() { return [] }

  choices = @mentionable()
  var phrases = List<Phrase>()
  for mention in mentions {
    if choices.is_empty() and mention is not (:text(_) | :title(_)) { continue }
    phrases.push(match mention {
      :text(snippet) => :text(snippet.text)
      :one(pick, as_mark) => {
        at = picked(choices, pick)
        if as_mark and @blocks[at].noun == "note" { :cite(at) } else { :list([at], :lower) }
      }
      :list(picks, form) => {
        if picks.is_empty() { continue }
        :list(picks.map(pick => picked(choices, pick)), form)
      }
      :row(pick, extra, is_backward) => {
        first = picked(choices, pick)
        alike = choices.filter(at => at >= first and @blocks[at].noun == @blocks[first].noun)
        row = copy alike.first_items(2 + extra)
        :list(if is_backward { row.reversed() } else { row }, :lower)
      }
      :range(from, to, form) => {
        first = picked(choices, from)
        last = picked(choices.filter(at => @blocks[at].noun == @blocks[first].noun), to)
        if @as_lists.has((first, last)) {
          :list([first, last], form)
        } else {
          :range(first, last, form)
        }
      }
      :title(pick) => {
        at = @titled(pick) else continue
        if @never_ends(at) and not @keeps_circles { continue }
        :title(at)
      }
    })
  }

  phrases
}

// All that's in a block, from the top down.
pub fn Expected.all_mentions(self) -> List<Fragment> {
  match @step {
    :item(_, _, :text(mentions)) => @mentions + mentions
    :item(_, _, :grid(rows)) => @mentions + rows.flat_map(row => row.flat_map(listed))
    else => @mentions
  }
}

// The blocks that one block mentions, as its author wrote them.
fn Model.targets(self, block: Expected) -> List<Int> {
  @phrases(block.all_mentions()).flat_map(phrase => phrase.targets())
}

fn Phrase.targets(self) -> List<Int> {
  match self {
    :text(_) => []
    :cite(at) | :title(at) => [at]
    :list(positions, _) => positions
    :range(from, to, _) => [from, to]
  }
}

// The document ends by citing each note that no note before it does, so that all can be reached.
pub fn Model.closing_marks(self) -> List<Int> {
  var marks = List<Int>(), cited = List<Int>()
  for at, block in @blocks {
    if block.noun != "note" { continue }
    if not cited.has(at) { marks.push(at) }
    cited.extend(@targets(block))
  }

  marks
}

// Numbers the notes, and keeps them in that order.
pub fn Model.number_notes(edit self) {
  in_body = @blocks.filter(block => block.noun != "note").flat_map(block => @targets(block))
  var read = in_body + @closing_marks() + @last_mentions
  loop {
    next = read.first_where(at => @blocks[at].noun == "note" and not @notes.has(at)) else return
    @notes.push(next)
    @blocks[next].number = number_under(Number {}, @notes.size, :digits)
    read.extend(@targets(@blocks[next]))
  }
}

// The ends of each range between two different notes that's the first mention of either one.
pub fn Model.early_ranges(self) -> List<(Int, Int)> {
  in_body = @blocks.filter(block => block.noun != "note").flat_map(block => block.all_mentions())
  read = @phrases(in_body)
    + (@closing_marks() + @last_mentions).map(at => Phrase.cite(at))
    + @phrases(@notes.flat_map(at => @blocks[at].mentions))
  var early = List<(Int, Int)>(), met = List<Int>()
  for phrase in read {
    if phrase is :range(from, to, _) and from != to and @blocks[from].noun == "note" {
      if not met.has(from) or not met.has(to) { early.push((from, to)) }
    }

    met.extend(phrase.targets())
  }

  early
}

// What a reader sees of some mentions.
pub fn Model.seen(self, mentions: [Fragment]) -> List<Seen> {
  var seen: List<Seen> = [:words("x")]
  for phrase in @phrases(mentions) {
    seen.extend(match phrase {
      :text(text) => [Seen.words(text)]
      :cite(at) => [Seen.mark(at)]
      :list(positions, form) => [Seen.words(",")] + @seen_list(positions, form)
      :range(from, to, form) => [Seen.words(",")] + @seen_range(from, to, form)
      :title(at) => [Seen.words("§"), Seen.title(at)]
    })
  }

  seen
}

fn Model.seen_list(self, positions: [Int], form: Form) -> List<Seen> {
  var nouns = List<Text>()
  for at in positions { nouns.push_unique(@blocks[at].noun) }

  var groups = List<List<Seen>>(), last_joint = " and "
  for noun in nouns {
    named = @as_printed(positions.filter(at => @blocks[at].noun == noun))
    parts = @with_ranges(named)
    if parts.size > 1 { last_joint = ", and " }
    own_form = if form is :capital and noun != nouns[0] { Form.lower } else { form }
    groups.push([lead(noun, named.size, own_form)] + joined(parts, " and "))
  }

  joined(groups, last_joint)
}

fn Model.seen_range(self, from: Int, to: Int, form: Form) -> List<Seen> {
  ends = @as_printed([from, to])
  name = lead(@blocks[from].noun, ends.size, form)
  if ends is [first, last] { [name] + from_to(first, last) } else { [name, :link(from)] }
}

// Every position, as a reader comes to it.
pub fn Model.reading_order(self) -> List<Int> {
  List.filled_by(@blocks.size, at => Int(at)).filter(at => @blocks[at].noun != "note") + @notes
}

// Goes through the document for the numbers of these blocks, which are of one kind, and keeps the
// first block that has each.
fn Model.as_printed(self, positions: [Int]) -> List<Int> {
  var kept = List<Int>()
  for at in @reading_order() {
    printed = @blocks[at]
    if printed.step is :paragraph(_) or printed.noun != @blocks[positions[0]].noun { continue }
    alike = positions.filter(other => @blocks[other].number.text == printed.number.text)
    if alike.min() is some(first) { kept.push(first) }
  }

  kept
}

fn Model.with_ranges(self, positions: [Int]) -> List<List<Seen>> {
  var parts = List<List<Seen>>(), start = 0
  while start < positions.size {
    first = @blocks[positions[start]].number
    var size = 1
    while positions.get(start + size) is some(at)
        and @blocks[at].number.parent == first.parent
        and @blocks[at].number.count == first.count + size {
      size += 1
    }

    if size >= 3 {
      parts.push(from_to(positions[start], positions[start + size - 1]))
      start += size
    } else {
      parts.push([:link(positions[start])])
      start += 1
    }
  }

  parts
}

fn from_to(first: Int, last: Int) -> List<Seen> { [:link(first), :words(" to "), :link(last)] }

fn joined(parts: [List<Seen>], last_joint: Str) -> List<Seen> {
  [only] = parts
    else return parts[0]
      + [Seen.words(if parts.size == 2 { last_joint } else { ", " })]
      + joined(parts[1..], last_joint)

  only
}

fn lead(noun: Str, count: Int, form: Form) -> Seen {
  plural: Text = if noun == "appendix" { "appendices" } else { "{noun}s" }
  word = if count == 1 { "{noun} " } else { "{plural} " }
  match form {
    :lower => :words(word)
    :capital => :words(with_capital(word))
    :number_only => :words("")
  }
}

pub fn with_capital(word: Str) -> Text { word[..1].upper_ascii() + word[1..] }

pub fn Model.words(self, mentions: [Fragment], with_marks: Bool = true) -> Text {
  var text = ""
  for part in @seen(mentions) {
    match part {
      :words(words) => text.add(words)
      :link(at) => text.add(@blocks[at].number.text)
      :mark(at) => if with_marks { text.add("[{@blocks[at].number.text}]") }
      :title(at) => text.add(@title(at))
    }
  }

  text
}

pub fn Model.title(self, at: Int) -> Text { @words(@blocks[at].mentions, with_marks: false) }

// What goes before a heading's title, which is never empty here.
pub fn Expected.before_title(self) -> Text {
  match @sort {
    :ordinary => "{@number.text} "
    :unnumbered => ""
    :appendix => "Appendix {@number.text}: "
  }
}

// The lines of the plain text, apart from blank ones and underlines.
pub fn Model.lines(self) -> List<Text> {
  var lines = List<Text>()
  if @tallies.size > 1 and @style.contents_depth > 0 { lines.push("Contents") }
  for block in @blocks {
    if 1 <= block.depth <= @style.contents_depth {
      title = @words(block.mentions, with_marks: false)
      lines.push("{"  ".repeat(block.depth - 1)}{block.before_title()}{title}")
    }
  }

  for block in @blocks {
    number = block.number.text
    words = @words(block.mentions)
    if block.step is :heading(..) { lines.push("{block.before_title()}{words}") }
    if block.step is :item(_, _, shape) {
      lines.extend(@item_lines("{with_capital(block.noun)} {number}: {words}", shape))
    }

    if block.step is :paragraph(_) { lines.push(words) }
  }

  lines.push("end" + @closing_marks().map(at => "[{@blocks[at].number.text}]").join(""))
  if not @notes.is_empty() { lines.push("Notes") }
  lines + @notes.map(at => "[{@blocks[at].number.text}] {@words(@blocks[at].mentions)}")
}

fn Model.item_lines(self, caption: Text, shape: Shape) -> List<Text> {
  match shape {
    :empty => [caption]
    :text(mentions) => [caption, @words(mentions)]
    :verbatim(snippet) => [caption, snippet.text]
    :grid(rows) => [caption] + in_columns(rows.map(row => row.map(cell => @words(listed(cell)))))
    :picture(snippet) => ["[{snippet.text}: map.png]", caption]
    :custom => ["(a rule)", caption]
  }
}

fn in_columns(rows: [List<Text>]) -> List<Text> {
  var lines = List<Text>()
  for row in rows {
    var line = ""
    for column, cell in row {
      width = rows.map(other => other.get(column)?.char_count() else 0).max() else 0
      line.add(cell.pad_end(width + 2))
    }

    if not row.is_empty() { lines.push(line.trim_end()) }
  }

  lines
}

// These labels differ only in their punctuation, so most of them wish for the same anchor.
pub fn label(at: Int) -> Text { "é{at % 2}{"!".repeat(at)}'\"<&>" }

fn Model.prose(self, mentions: [Fragment]) -> Prose {
  var spans: List<Span> = [:text("x")]
  for phrase in @phrases(mentions) {
    if phrase is :list(..) | :range(..) { spans.push(:text(",")) }
    if phrase is :title(_) { spans.push(:text("§")) }
    spans.push(match phrase {
      :text(text) => :text(text)
      :cite(at) => cite(label(at))
      :list([at], form) => ref(label(at), form)
      :list(positions, form) => refs(positions.map(label), form)
      :range(from, to, form) => ref_range(label(from), label(to), form)
      :title(at) => ref_title(label(at))
    })
  }

  Prose.of(spans)
}

fn Model.body(self, shape: Shape) -> Body<Prose> {
  match shape {
    :empty => :empty
    :text(mentions) => :text(@prose(mentions))
    :verbatim(snippet) => :verbatim(snippet.text)
    :grid(rows) => :grid(rows.map(row => row.map(cell => @prose(listed(cell)))))
    :picture(snippet) => :picture("map.png", snippet.text)
    :custom => :custom("(a rule)", "<hr>")
  }
}

// Adds the block at this position to a real piece.
fn Model.write(self, at: Int, edit piece: Piece) {
  block = @blocks[at]
  prose = @prose(block.mentions)
  match block.step {
    :heading(level, _, sort) => piece.heading(level, prose, block.label, sort else :ordinary)
    :item(kind, _, shape) => piece.item(kind.name, prose, @body(shape), block.label)
    :paragraph(_) => piece.paragraph(prose, block.label)
    :note(_) => piece.note(label(at), prose)
    :drop_label | :start_piece(..) | :end_piece => panic("a block's step adds a block")
  }
}

// Takes the steps in the model, and then takes those that were possible in real pieces. A range
// that would be refused is written as a list of its ends, unless `keeps_ranges` is set. A title
// that never ends isn't referred to, unless `keeps_circles` is.
pub fn build(
  steps: [Step],
  style: Style = Style {},
  keeps_ranges: Bool = false,
  keeps_circles: Bool = false,
) -> (Model, Piece) {
  var model = Model { style, keeps_circles }, taken = List<Step>()
  for step in steps {
    if model.apply(step) { taken.push(step) }
  }

  while model.apply(:end_piece) { taken.push(:end_piece) }
  model.number_notes()
  if not keeps_ranges { model.as_lists = model.early_ranges() }

  var piece = Piece.new(), outer = List<(Piece, Int?, Sort?)>(), at = 0
  for step in taken {
    match step {
      :heading(..) | :item(..) | :paragraph(_) | :note(_) => {
        model.write(at, edit piece)
        at += 1
      }
      :drop_label => {}
      :start_piece(level, sort) => outer.push((replace(edit piece, Piece.new()), level, sort))
      :end_piece => {
        (parent, level, sort) = outer.pop() else panic("a piece was started")
        inner = replace(edit piece, parent)
        piece.include(inner, level, sort else :ordinary)
      }
    }
  }

  piece.paragraph("end{Prose.of(model.closing_marks().map(note => cite(label(note))))}")
  (model, piece)
}

// The lines of the real plain text, apart from blank ones and underlines.
pub fn lines_of(piece: Piece, style: Style = Style {}) -> List<Text> {
  text = numbered.to_text(numbered.assemble(piece, style.options()))
  text.lines()
    .filter(line => not line.trim_chars(ascii_set("=-")).is_empty())
    .map(line => copy line)
}
