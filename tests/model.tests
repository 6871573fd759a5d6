// Builds random documents out of nested pieces, and compares what's rendered with a slow model that
// numbers things as a person would, with a row of counters that are set back to zero.

import html
import numbered { Counter, Numerals, Options, Piece, Prose, Span, cite, ref, refs }

type Level = Int where 0 <= it <= 3
type Kind = figure | panel | inset | plate

// Picks one of the document's blocks, which may come later.
data Mention { pick: u8, as_mark: Bool }

type Step =
  | heading(Level, Mention?)
  | item(Kind, Mention?)
  | paragraph(List<Mention>)
  | note(List<Mention>)
  | drop_label
  | start_piece(Level?)
  | end_piece

// The numerals of each kind of item.
data Style {
  figure: Numerals = :digits,
  panel: Numerals = :digits,
  inset: Numerals = :digits,
  plate: Numerals = :digits,
}

fn Style.options(self) -> Options {
  counters: List<Counter> = [
    Counter("figure", "figures", within: :section(2), numerals: @figure),
    Counter("panel", "panels", within: :item("figure"), numerals: @panel),
    Counter("inset", "insets", within: :item("panel"), numerals: @inset),
    Counter("plate", "plates", numerals: @plate),
  ]

  Options { counters, contents_depth: 2 }
}

// A block, as the model expects it. A note's number is filled in last.
data Expected {
  step: Step,
  label: Text?,
  noun: Text,
  number: Text,
  depth: Int = 0,
  mentions: List<Mention>,
}

// A piece that's being written, with the level and the final depth of each heading so far.
data Frame {
  base: Int,
  headings: List<(Int, Int)> = [],
  is_headed: Bool = false,
  level: Int? = none,
}

data Model {
  style: Style,
  blocks: List<Expected> = [],
  frames: List<Frame> = [Frame { base: 0 }],
  sections: List<Int> = [],
  figure: Int = 0,
  panel: Int = 0,
  inset: Int = 0,
  plate: Int = 0,
}

fn Frame.depth_above(self, level: Int?) -> Int {
  @headings.last_where(heading => level is none or heading.0 < (level else 0))?.1 else @base
}

fn dotted(counts: [Int]) -> Text { counts.map(count => "{count}").join(".") }

fn number_under(parent: Str, count: Int, numerals: Numerals) -> Text {
  last = match numerals {
    :digits => "{count}"
    :letters => in_letters(count)
    :roman => in_roman(count)
  }

  is_joined = parent.is_empty() or (numerals is :letters and parent[parent.size - 1].is_digit())
  if is_joined { parent + last } else { "{parent}.{last}" }
}

// Counts up to it, as an odometer does.
fn in_letters(count: Int) -> Text {
  var wheels = List<u8>()
  for _ in 0..count {
    turning = wheels.find_last_where(letter => letter != 'z')
    for edit letter in wheels[(turning else -1) + 1..] { letter = 'a' }
    if turning is some(at) { wheels[at] += 1 } else { wheels.push('a') }
  }

  wheels.utf8_lossy()
}

// Makes a tally, and then trades its strokes for larger symbols.
fn in_roman(count: Int) -> Text {
  var text = "I".repeat(count)
  trades =
    "IIIII=V VV=X XXXXX=L LL=C CCCCC=D DD=M DCCCC=CM CCCC=CD LXXXX=XC XXXX=XL VIIII=IX IIII=IV"
  for trade in trades.words() {
    (given, got) = trade.cut('=')
    text = text.replace(given, got else panic("a trade has two sides"))
  }

  text
}

// Returns false, and changes nothing, for a step that can't be taken here.
fn Model.apply(edit self, step: Step) -> Bool {
  top = @frames.size - 1
  match step {
    :heading(level, mention) => {
      depth = @frames[top].depth_above(level) + 1
      @frames[top].headings.push((level, depth))
      for edit frame in @frames { frame.is_headed = true }
      @sections.grow_to(depth, 0)
      @sections.truncate(depth)
      @sections[depth - 1] += 1
      if depth <= 2 {
        @figure = 0
        @panel = 0
        @inset = 0
      }

      @add(step, "section", dotted(@sections), listed(mention), depth)
    }
    :item(kind, mention) => {
      number = @count(kind) else return false
      @add(step, kind.name, number, listed(mention))
    }
    :paragraph(mentions) => @add(step, "section", dotted(@sections), mentions)
    :note(mentions) => @add(step, "note", "", mentions)
    :drop_label => {
      if @blocks.is_empty() or @blocks[@blocks.size - 1].noun == "note" { return false }
      @blocks[@blocks.size - 1].label = none
    }
    :start_piece(level) => @frames.push(Frame { base: @frames[top].depth_above(level), level })
    :end_piece => {
      if top == 0 { return false }
      done = @frames.remove(top)
      if done.level is some(level) and done.is_headed {
        @frames[top - 1].headings.push((level, done.base + 1))
      }
    }
  }

  true
}

fn listed(mention: Mention?) -> List<Mention> {
  if mention is some(one) { [one] } else { [] }
}

fn Model.add(edit self, step: Step, noun: Str, number: Str, mentions: [Mention], depth: Int = 0) {
  @blocks.push(Expected { step, label: label(@blocks.size), noun, number, depth, mentions })
}

fn Model.count(edit self, kind: Kind) -> Text? {
  match kind {
    :plate => {
      @plate += 1
      number_under("", @plate, @style.plate)
    }
    :figure => {
      @figure += 1
      @panel = 0
      @inset = 0
      @figure_number()
    }
    :panel => {
      if @figure == 0 { return none }
      @panel += 1
      @inset = 0
      @panel_number()
    }
    :inset => {
      if @panel == 0 { return none }
      @inset += 1
      number_under(@panel_number(), @inset, @style.inset)
    }
  }
}

fn Model.figure_number(self) -> Text {
  number_under(dotted(@sections.first_items(2)), @figure, @style.figure)
}

fn Model.panel_number(self) -> Text { number_under(@figure_number(), @panel, @style.panel) }

// The blocks that one block mentions, each with whether it's as a footnote's mark. A block with no
// label is passed over, and so is a paragraph outside any section, which has no number.
fn Model.targets(self, block: Expected) -> List<(Int, Bool)> {
  var targets = List<(Int, Bool)>()
  for mention in block.mentions {
    at = Int(mention.pick) % @blocks.size
    if @blocks[at].label is none { continue }
    is_note = @blocks[at].noun == "note"
    if is_note or @blocks[at].number != "" { targets.push((at, is_note and mention.as_mark)) }
  }

  targets
}

// The document ends by citing each note that no note before it does, so that all can be reached.
fn Model.closing_marks(self) -> List<Int> {
  var marks = List<Int>(), cited = List<Int>()
  for at, block in @blocks {
    if block.noun != "note" { continue }
    if not cited.has(at) { marks.push(at) }
    cited.extend(@targets(block).map(target => target.0))
  }

  marks
}

// Numbers the notes, and returns them in that order.
fn Model.number_notes(edit self) -> List<Int> {
  in_body = @blocks.filter(block => block.noun != "note").flat_map(block => @targets(block))
  var order = List<Int>()
  loop {
    read = in_body.map(target => target.0)
      + @closing_marks()
      + order.flat_map(at => @targets(@blocks[at]).map(target => target.0))
    next =
      read.first_where(at => @blocks[at].noun == "note" and not order.has(at)) else return order
    order.push(next)
    @blocks[next].number = "{order.size}"
  }
}

fn Model.words(self, block: Expected, with_marks: Bool = true) -> Text {
  var text = "x"
  for (at, is_mark) in @targets(block) {
    target = @blocks[at]
    if not is_mark { text.add(",{target.noun} {target.number}") }
    if is_mark and with_marks { text.add("[{target.number}]") }
  }

  text
}

// The lines of the plain text, apart from blank ones and underlines.
fn Model.lines(edit self) -> List<Text> {
  notes = @number_notes()
  var lines = List<Text>()
  if not @sections.is_empty() { lines.push("Contents") }
  for block in @blocks {
    if block.depth is 1 | 2 {
      lines.push("{"  ".repeat(block.depth - 1)}{block.number} {@words(block, with_marks: false)}")
    }
  }

  for block in @blocks {
    name = block.noun[..1].upper_ascii() + block.noun[1..]
    if block.step is :heading(..) { lines.push("{block.number} {@words(block)}") }
    if block.step is :item(..) { lines.push("{name} {block.number}: {@words(block)}") }
    if block.step is :paragraph(_) { lines.push(@words(block)) }
  }

  lines.push("end" + @closing_marks().map(at => "[{@blocks[at].number}]").join(""))
  if not notes.is_empty() { lines.push("Notes") }
  lines + notes.map(at => "[{@blocks[at].number}] {@words(@blocks[at])}")
}

// These labels differ only in their punctuation, so most of them wish for the same anchor.
fn label(at: Int) -> Text { "é{at % 2}{"!".repeat(at)}" }

fn Model.prose(self, at: Int) -> Prose {
  var spans: List<Span> = [:text("x")]
  for (target, is_mark) in @targets(@blocks[at]) {
    if not is_mark { spans.push(:text(",")) }
    spans.push(if is_mark { cite(label(target)) } else { ref(label(target)) })
  }

  Prose.of(spans)
}

// Takes the steps in the model, and then takes those that were possible in real pieces.
fn build(steps: [Step], style: Style = Style {}) -> (Model, Piece) {
  var model = Model { style }, taken = List<Step>()
  for step in steps {
    if model.apply(step) { taken.push(step) }
  }

  while model.apply(:end_piece) { taken.push(:end_piece) }

  var piece = Piece.new(), outer = List<(Piece, Int?)>(), at = 0
  for step in taken {
    match step {
      :heading(level, _) => piece.heading(level, model.prose(at), model.blocks[at].label)
      :item(kind, _) => piece.item(kind.name, model.prose(at), label: model.blocks[at].label)
      :paragraph(_) => piece.paragraph(model.prose(at), model.blocks[at].label)
      :note(_) => piece.note(label(at), model.prose(at))
      :drop_label => {}
      :start_piece(level) => outer.push((replace(edit piece, Piece.new()), level))
      :end_piece => {
        (parent, level) = outer.pop() else panic("a piece was started")
        inner = replace(edit piece, parent)
        piece.include(inner, level)
      }
    }

    if step is not :drop_label | :start_piece(_) | :end_piece { at += 1 }
  }

  piece.paragraph("end{Prose.of(model.closing_marks().map(note => cite(label(note))))}")
  (model, piece)
}

fn lines_of(piece: Piece, style: Style = Style {}) -> List<Text> {
  text = numbered.to_text(numbered.assemble(piece, style.options()))
  text.lines()
    .filter(line => not line.trim_chars(ascii_set("=-")).is_empty())
    .map(line => copy line)
}

test "the plain text is what the model expects" (steps: List<Step>, style: Style) {
  (built, piece) = build(steps, style)
  var model = built
  expect lines_of(piece, style) == model.lines()
}

test "a long row of items counts as the model does" {
  plate = each(Numerals.all)
  (built, piece) = build(List.filled(1100, Step.item(:plate, none)), Style { plate })
  var model = built
  expect lines_of(piece, model.style) == model.lines()
}

test "an item is refused just when it has no parent" (steps: List<Step>, kind: Kind) {
  (built, whole) = build(steps)
  var model = built, piece = whole
  piece.item(kind.name, "")
  if model.count(kind) is none {
    expect lines_of(piece) fails :no_parent_item(..)
  } else {
    expect lines_of(piece) succeeds
  }
}

test "in the HTML, ids are unique and each link shows its target's number" (
  steps: List<Step>,
  style: Style,
) {
  (built, piece) = build(steps, style)
  var model = built
  _ = model.number_notes()
  document = numbered.assemble(piece, style.options())
  tokens = html.tokens(numbered.to_html(document).text())

  // A paragraph doesn't show its number, so that comes from the model.
  var shown = Map<Text, Text>()
  for at, token in tokens {
    if token is :start(tag) and tag.get("id") is some(id) {
      expect not shown.has(id)
      shown[id] = number_after(tokens[at..])
    }
  }

  for at, block in model.blocks {
    anchor = document.elements[at].anchor
    if block.label is some(name) { expect document.find(name)?.anchor == anchor }
    if block.step is :paragraph(_) { shown[anchor] = block.number }
    expect shown.get(anchor) == block.number
  }

  for at, token in tokens {
    if token is :start(tag) and tag.get("href") is some(href) {
      target = shown.get(href[1..].percent_decode() else "")
      expect target is not none
      if tag.get("role") != "doc-backlink" { expect target == number_after(tokens[at..]) }
    }
  }
}

// Returns the number in the first text, such as the 2.1 in "Figure 2.1" or the 3 in "[3]".
fn number_after(tokens: [html.Token]) -> Text {
  some(:text(text)) = tokens.first_where(token => token is :text(_)) else return ""
  copy (text.words().last() else "").trim_chars(ascii_set("[]"))
}

test "a list of references names all that was asked for, and nothing else" (
  levels: List<Level>,
  picks: List<u8>,
) {
  if picks.is_empty() { return }

  (model, whole) = build(([0] + levels).map(level => Step.heading(level, none)))
  chosen = picks.map(pick => Int(pick) % model.blocks.size)
  var piece = whole
  piece.paragraph("{refs(chosen.map(label), :number_only)}")

  var named = List<Text>()
  for part in (lines_of(piece).last() else "").replace(" and ", ",").split(',') {
    (first, last) = part.trim().cut_text(" to ")
    named.extend(if last is some(end) { spelled_out(first, end) } else { [copy first] })
  }

  var asked = chosen.sorted()
  asked.dedup()
  expect named == asked.map(at => model.blocks[at].number)
}

// Turns "2.1" and "2.3" into 2.1, 2.2 and 2.3. The two have to differ only in their last parts.
fn spelled_out(first: Str, last: Str) -> List<Text> {
  stem = first[..(first.find_last('.') else -1) + 1]
  from = first[stem.size..].to_int() else panic("a number ends in digits")
  to = last.strip_prefix(stem)?.to_int() else panic("a range stays in one scope")
  List.filled_by(to - from + 1, at => "{stem}{from + at}")
}
