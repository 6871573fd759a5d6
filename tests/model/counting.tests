// Numbers headings and items as a person would, with a tally for each heading that the text is
// still under.

import numbered { Numerals, Sort }
import ./expected { Expected, Number, label }
import ./steps { Kind, Step, Style }

// A heading that the text is still under, or the whole document, with what's been counted in it.
data Tally {
  sort: Sort = :ordinary,
  number: Number = Number {},
  sections: Int = 0,
  figures: Int = 0,
}

// A heading that a piece wrote itself, or else the last top heading of a piece that it included.
// `depth` is the one that it ends up with.
data Placed { level: Int?, depth: Int, is_own: Bool }

// A piece that's being written, with its headings whose sections haven't ended.
data Frame {
  base: Int,
  headings: List<Placed> = [],
  is_headed: Bool = false,
  level: Int? = none,
  sort: Sort? = none,
}

pub type Counting {
  style: Style,
  // The steps that were possible, and the blocks that they made.
  pub readonly taken: List<Step> = [],
  pub readonly blocks: List<Expected> = [],
  frames: List<Frame> = [Frame { base: 0 }],
  // The whole document, and then a heading of each depth.
  tallies: List<Tally> = [Tally {}],
  appendices: Int = 0,
  // The latest figure, unless it has ended.
  figure: Number? = none,
  panel: Int = 0,
  inset: Int = 0,
  plate: Int = 0,
}

// Takes each step that's possible, and then ends the pieces that are still being written.
pub fn Counting.after(steps: [Step], style: Style = Style {}) -> Counting {
  var counting = Counting { style }
  for step in steps { _ = counting.apply(step) }
  while counting.apply(:end_piece) {}
  counting
}

// Returns false, and changes nothing, for a step that can't be taken here.
pub fn Counting.apply(edit self, step: Step) -> Bool {
  top = @frames.size - 1
  match step {
    :heading(level, _, written) => {
      depth = @frames[top].depth_above(level) + 1
      sort = @sort_once_included(written, depth)
      if sort is :appendix and depth > 1 { return false }

      @frames[top].place(Placed { level, depth, is_own: true })
      for edit frame in @frames { frame.is_headed = true }
      tally = @count_heading(sort, depth)
      @tallies.push(tally)
      if depth <= @style.figure_depth {
        @figure = none
        @panel = 0
        @inset = 0
      }

      @add(step, tally.noun(), tally.number, depth, tally.sort)
    }
    :item(kind, ..) => {
      number = @count(kind) else return false
      @add(step, kind.name, number)
    }
    :paragraph(_) => {
      around = copy @tallies[@nearest(@tallies.size)]
      @add(step, around.noun(), around.number)
    }
    :note(_) => @add(step, "note", Number {})
    :drop_label => {
      if @blocks.is_empty() or @blocks[@blocks.size - 1].is_note() { return false }
      @blocks[@blocks.size - 1].label = none
    }
    :start_piece(level, sort) => {
      @frames.push(Frame { base: @frames[top].depth_above(level), level, sort })
    }
    :end_piece => {
      if top == 0 { return false }
      done = @frames.remove(top)
      if done.is_headed {
        @frames[top - 1].place(Placed { level: done.level, depth: done.base + 1, is_own: false })
      }
    }
  }

  @taken.push(step)
  true
}

fn Frame.depth_above(self, level: Int?) -> Int {
  given = level else return @headings.last_where(above => above.is_own)?.depth else @base
  @headings.last_where(above => above.level is some(found) and found < given)?.depth else @base
}

// Any heading ends the sections that it doesn't go under.
fn Frame.place(edit self, heading: Placed) {
  @headings.retain(above => above.depth < heading.depth)
  @headings.push(heading)
}

fn Tally.noun(self) -> Str {
  if @sort is :appendix { "appendix" } else { "section" }
}

// The position in `tallies` of the nearest numbered heading down to this depth, or else 0.
fn Counting.nearest(self, depth: Int) -> Int {
  @tallies.first_items(depth + 1).find_last_where(tally => tally.number.count > 0) else 0
}

// What a heading becomes as each piece that it's in is included, from the innermost outward.
fn Counting.sort_once_included(self, written: Sort?, depth: Int) -> Sort {
  var sort = written else :ordinary
  for frame in reverse @frames {
    if frame.sort == :unnumbered { sort = :unnumbered }
    if frame.sort == :appendix and depth == frame.base + 1 and sort != :unnumbered {
      sort = :appendix
    }
  }

  sort
}

fn Counting.count_heading(edit self, sort: Sort, depth: Int) -> Tally {
  @tallies.truncate(depth)
  if sort is :appendix {
    @appendices += 1
    return Tally {
      sort,
      number: Number { count: @appendices, text: in_letters(@appendices).upper_ascii() },
    }
  }

  if sort is :unnumbered or @tallies.any(above => above.sort is :unnumbered) {
    return Tally { sort: :unnumbered }
  }

  edit above = @tallies[depth - 1]
  above.sections += 1
  Tally { number: number_under(above.number, above.sections, :digits) }
}

fn Counting.add(
  edit self,
  step: Step,
  noun: Str,
  number: Number,
  depth: Int = 0,
  sort: Sort = :ordinary,
) {
  @blocks.push(Expected { step, label: label(@blocks.size), noun, number, depth, sort })
}

// Counts an item, unless it has nothing to be counted under.
pub fn Counting.count(edit self, kind: Kind) -> Number? {
  match kind {
    :plate => {
      @plate += 1
      number_under(Number {}, @plate, @style.plate)
    }
    :figure => {
      at = @nearest(@style.figure_depth)
      @tallies[at].figures += 1
      @figure = number_under(@tallies[at].number, @tallies[at].figures, @style.figure)
      @panel = 0
      @inset = 0
      @figure
    }
    :panel => {
      if @figure is none { return none }
      @panel += 1
      @inset = 0
      @panel_number()
    }
    :inset => {
      if @panel == 0 { return none }
      @inset += 1
      number_under(try @panel_number(), @inset, @style.inset)
    }
  }
}

fn Counting.panel_number(self) -> Number? { number_under(try @figure, @panel, @style.panel) }

pub fn number_under(above: Number, count: Int, numerals: Numerals) -> Number {
  parent = above.text
  last = match numerals {
    :digits => "{count}"
    :letters => in_letters(count)
    :roman => in_roman(count)
  }

  is_joined = parent.is_empty() or (numerals is :letters and parent[parent.size - 1].is_digit())
  Number { parent, count, text: if is_joined { "{parent}{last}" } else { "{parent}.{last}" } }
}

// Counts up to it, as an odometer does.
fn in_letters(count: Int) -> Text {
  var wheels = List<u8>()
  for _ in 0..count {
    turning = wheels.find_last_where(letter => letter != 'z')
    for edit letter in wheels[(turning else -1) + 1..] { letter = 'a' }
    if turning is some(at) { wheels[at] += 1 } else { wheels.push('a') }
  }

  wheels.utf8_lossy()
}

// Makes a tally, and then trades its strokes for larger symbols.
fn in_roman(count: Int) -> Text {
  var text = "I".repeat(count)
  trades =
    "IIIII=V VV=X XXXXX=L LL=C CCCCC=D DD=M DCCCC=CM CCCC=CD LXXXX=XC XXXX=XL VIIII=IX IIII=IV"
  for trade in trades.words() {
    (given, got) = trade.cut('=')
    text = text.replace(given, got else panic("a trade has two sides"))
  }

  text
}
