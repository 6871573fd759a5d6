// Works out the number of each block: first the scope that it's counted in, and then its count.

import ./content { Sort }
import ./numerals { Numerals }
import ./options { Counter, Options }
import ./piece { Block, skips_no_depth, last_depth }
import ./problem { Problem }

pub type Series = section | appendix | note | item(kind: Text)

// Counting starts from 1 in each scope. `parent` is the position of the block that it restarts
// under, or none if it runs through the whole document.
pub data Scope { series: Series, parent: Size? }

// `text` is the whole number as a reader sees it, such as "2.1", and `count` is its last part.
// `owner` is the position of the block that was counted, which for a paragraph is a heading.
pub data Number { scope: Scope, count: Int, text: Text, owner: Size }

// Returns each block's number. A paragraph isn't counted, and has the number of the nearest
// numbered section that it's in, if any. `notes` has the notes' positions, in the order that
// they're numbered.
pub fn number_blocks(blocks: [Block], notes: [Size], options: Options) -> List<Number?>
    fails Problem {
  proved require skips_no_depth(blocks)
  proved require every at in notes { at < blocks.size and blocks[at].content is :note(_) }

  proved require every at in notes { notes.count_of(at) == 1 }

  claim if succeeds {
    result.size == blocks.size
      and every at, number in result { is_number_of(number, blocks, at, options) }
  }

  claim if succeeds {
    every place, at in notes { is_note_number(result[at], place + 1) }
  }

  claim succeeds or fails :unknown_kind(_) | :no_parent_item(..) | :nested_appendix(_)

  (scopes, sections) = find_scopes(blocks, options)
  counts = count_off(scopes)
  prove every at in 0..blocks.size {
    if is_counted(blocks, at) { counts[at] == count_at(blocks, at, options) }
  } by {
    if is_counted(blocks, at) { counts_alike(blocks, at, options, scopes, at) }
  }

  var numbers = List<Number?>()
  for at in 0..blocks.size {
    invariant numbers.size == at
    invariant every before, number in numbers { is_number_of(number, blocks, before, options) }

    number = if scopes[at] is some(scope) {
      written(at, scope, counts[at], numbers, options)
    } else if sections[at] is some(heading) {
      numbers[heading]
    } else {
      none
    }

    prove is_number_of(number, blocks, at, options)
    numbers.push(number)
  }

  for before, at in notes {
    invariant every place in 0..before { is_note_number(numbers[notes[place]], place + 1) }

    numbers[at] = written(at, Scope { series: :note, parent: none }, before + 1, numbers, options)
  }

  numbers
}

fn written(owner: Size, scope: Scope, count: Int, earlier: [Number?], options: Options) -> Number {
  claim result.owner == owner and result.scope == scope and result.count == count
  claim result.text.bytes == spelled_in(
    scope.series,
    if scope.parent is some(parent) { bytes_of(earlier.get(parent) else none) } else { [] },
    count,
    options,
  )

  style = match scope.series {
    :section | :note => Numerals.digits
    :appendix => return Number { scope, count, text: numerals.in_capitals(count), owner }
    :item(kind) => options.counter(kind)?.numerals else panic("a counted item has a counter")
  }

  prefix = scope.parent.map(parent => earlier[parent]?.text else panic("a parent has a number"))
  Number { scope, count, text: numerals.write(prefix else "", count, style), owner }
}

fn count_off(scopes: [Scope?]) -> List<Int> {
  claim result.size == scopes.size
  claim every at, count in result { count == scopes[..at].count_of(scopes[at]) + 1 }

  var counts = List<Int>(), tally = Map<Scope?, Int>()
  for at, scope in scopes {
    invariant every other: Scope? { (tally.get(other) else 0) == scopes[..at].count_of(other) }

    count = (tally.get(scope) else 0) + 1
    tally[scope] = count
    counts.push(count)
  }

  counts
}

// Returns the scope of each block that's counted, and the section of each paragraph that has one.
fn find_scopes(blocks: [Block], options: Options) -> (List<Scope?>, List<Size?>) fails Problem {
  proved require skips_no_depth(blocks)
  claim succeeds or fails :unknown_kind(_) | :no_parent_item(..) | :nested_appendix(_)
  claim if succeeds {
    result.0.size == blocks.size
      and every at, scope in result.0 { is_scope_of(scope, blocks, at, options) }
  }

  claim if succeeds {
    result.1.size == blocks.size
      and every at, section in result.1 { section == section_of(blocks, at) }
  }

  var scopes = List<Scope?>(), sections: List<Size?> = List.filled(blocks.size, none)
  var open = List<Size>(), open_items = Map<Text, Size>()
  for at, block in blocks {
    invariant open.size <= last_depth(blocks[..at])
    invariant every depth: Int {
      is_in_unnumbered(blocks[..at], depth) == (open.size < min(depth, last_depth(blocks[..at])))
    }

    invariant every depth: Int {
      section_at(open, depth) == nearest_section(blocks[..at], depth)
    }

    invariant every kind, latest in open_items { latest_item(blocks[..at], kind) == latest }
    invariant scopes.size == at
      and every before, scope in scopes { is_scope_of(scope, blocks, before, options) }

    invariant sections.size == blocks.size and every other, section in sections {
      section == if other < at { section_of(blocks, other) } else { none }
    }

    match block.content {
      :heading(depth, title, sort) => {
        if sort is :appendix and depth > 1 {
          fail :nested_appendix(title.own_text().words().list().join(" "))
        }

        open.truncate(depth - 1)

        // If one of the headings above it isn't in `open`, that one is unnumbered.
        if sort is :unnumbered or open.size < depth - 1 {
          scopes.push(none)
        } else {
          series: Series = if sort is :appendix { :appendix } else { :section }
          scopes.push(Scope { series, parent: section_at(open, depth - 1) })
          open.push(at)
        }
      }
      :item(kind, ..) => {
        counter = options.counter(kind) else fail :unknown_kind(kind)
        scopes.push(Scope { series: :item(kind), parent: parent_for(counter, open, open_items) })
        open_items[kind] = at
      }
      :paragraph(_) => {
        scopes.push(none)
        sections[at] = section_at(open, open.size)
      }
      :note(_) => scopes.push(none)
    }

    end_items(edit open_items, block, options.counters)
  }

  (scopes, sections)
}

// `open_items` has the latest item of each kind, unless it has ended.
fn parent_for(counter: Counter, open: [Size], open_items: Map<Text, Size>) -> Size? fails Problem {
  match counter.within {
    :document => none
    :section(depth) => section_at(open, depth)
    :item(kind) => open_items.get(kind) else fail :no_parent_item(counter.kind, kind)
  }
}

// Forgets the items that this block ends, which a heading does whether or not it's numbered.
// Parents are listed first, so one pass reaches their children's children too.
fn end_items(edit open_items: Map<Text, Size>, block: Block, counters: [Counter]) {
  claim every kind, latest in open_items { (old open_items).get(kind) == latest }

  for counter in counters {
    ends = match counter.within {
      :document => false
      :section(deepest) => block.content is :heading(depth, ..) and depth <= deepest
      :item(parent) => {
        not open_items.has(parent) or (block.content is :item(kind, ..) and kind == parent)
      }
    }

    if ends { _ = open_items.swap_remove(counter.kind) }
  }
}

// `open` has the headings of the numbered sections and appendices that haven't ended, outermost
// first. This returns the innermost one that's no deeper than `depth`.
fn section_at(open: [Size], depth: Int) -> Size? {
  if depth <= 0 or open.is_empty() { none } else { open[min(depth, open.size) - 1] }
}

// The number that a reader should see on the block at `at`, going only by the blocks before it. A
// heading or an item has its parent's number and then its count, and a paragraph has its section's.
// This says nothing of notes, which aren't numbered by where they're declared.
pub spec fn number_of(blocks: [Block], at: Int, options: Options) -> [u8] {
  decreases at

  if not 0 <= at < blocks.size { return [] }
  series = series_of(blocks, at) else {
    return if section_of(blocks, at) is some(heading) {
      number_of(blocks, heading, options)
    } else {
      []
    }
  }

  above = if parent_of(blocks[at], blocks[..at], options) is some(parent) {
    number_of(blocks, parent, options)
  } else {
    []
  }

  spelled_in(series, above, count_at(blocks, at, options), options)
}

// One more than how many blocks before it are in its scope. So a scope never skips or repeats.
spec fn count_at(blocks: [Block], at: Int, options: Options) -> Int {
  range_list(0, at).count(before => are_in_one_scope(blocks, before, at, options)) + 1
}

spec fn are_in_one_scope(blocks: [Block], a: Int, b: Int, options: Options) -> Bool {
  0 <= a < blocks.size
    and 0 <= b < blocks.size
    and series_of(blocks, a) == series_of(blocks, b)
    and parent_of(blocks[a], blocks[..a], options) == parent_of(blocks[b], blocks[..b], options)
}

// The series that a numbered heading or an item is counted in.
spec fn series_of(blocks: [Block], at: Int) -> Series? {
  match try blocks.get(at)?.content {
    :heading(depth, ..) if is_in_unnumbered(blocks[..at], depth - 1) => none
    :heading(_, _, :unnumbered) => none
    :heading(_, _, :ordinary) => :section
    :heading(_, _, :appendix) => :appendix
    :item(kind, ..) => :item(kind)
    :paragraph(_) | :note(_) => none
  }
}

// The position of the block that this one is counted under, if it follows `before`.
spec fn parent_of(block: Block, before: [Block], options: Options) -> Int? {
  claim if result is some(at) { 0 <= at < before.size and is_counted(before, at) }

  match block.content {
    :heading(depth, ..) => nearest_section(before, depth - 1)
    :item(kind, ..) => match try options.counter(kind)?.within {
      :document => none
      :section(depth) => nearest_section(before, depth)
      :item(parent) => latest_item(before, parent)
    }
    :paragraph(_) | :note(_) => none
  }
}

// Whether the end of the blocks is under an unnumbered heading that's no deeper than `depth`.
pub spec fn is_in_unnumbered(blocks: [Block], depth: Int) -> Bool {
  claim if result { depth >= 1 }

  last = blocks.last() else return false
  before = blocks[..blocks.size - 1]
  if last.content is :heading(found, _, sort) and found <= depth {
    sort is :unnumbered or is_in_unnumbered(before, found - 1)
  } else {
    is_in_unnumbered(before, depth)
  }
}

// The position of the nearest numbered heading that the end of the blocks is under, and that's no
// deeper than `depth`.
spec fn nearest_section(blocks: [Block], depth: Int) -> Int? {
  claim if result is some(at) { is_counted(blocks, at) }
  claim if result is some(at) {
    is_open(blocks, at) and blocks[at].content is :heading(found, ..) and found <= depth
  }

  last = blocks.last() else return none
  before = blocks[..blocks.size - 1]
  if last.content is :heading(found, ..) and found <= depth {
    if is_in_unnumbered(blocks, found) { nearest_section(before, found - 1) } else { before.size }
  } else {
    nearest_section(before, depth)
  }
}

// If the block at `at` is a paragraph, this is the heading whose number it has, of any depth.
spec fn section_of(blocks: [Block], at: Int) -> Int? {
  claim if result is some(heading) { 0 <= heading < at and is_counted(blocks, heading) }

  if blocks.get(at)?.content is not some(:paragraph(_)) { return none }
  nearest_section(blocks[..at], last_depth(blocks[..at]))
}

spec fn latest_item(blocks: [Block], kind: Text) -> Int? {
  claim if result is some(at) { 0 <= at < blocks.size and blocks[at].content is :item(..) }

  last = blocks.last() else return none
  if last.content is :item(found, ..) and found == kind { return blocks.size - 1 }
  latest_item(blocks[..blocks.size - 1], kind)
}

// How a count is written after its parent's number. An appendix has no parent.
spec fn spelled_in(series: Series, above: [u8], count: Int, options: Options) -> [u8] {
  match series {
    :section | :note => numerals.spelled_under(above, count, :digits)
    :appendix => numerals.letters_for(count, 'A')
    :item(kind) =>
      numerals.spelled_under(above, count, options.counter(kind)?.numerals else :digits)
  }
}

spec fn is_counted(blocks: [Block], at: Int) -> Bool { series_of(blocks, at) is not none }

// Whether the block at `at` is counted in this scope. An item that's counted under another always
// has one.
spec fn is_scope_of(found: Scope?, blocks: [Block], at: Int, options: Options) -> Bool {
  block = blocks.get(at) else return false
  scope = found else return not is_counted(blocks, at)
  series_of(blocks, at) == scope.series
    and scope.parent == parent_of(block, blocks[..at], options)
    and if block.content is :item(kind, ..) {
      options.counter(kind) is some(counter)
        and (counter.within is not :item(_) or scope.parent is not none)
    }
}

// Whether the block at `at` should have this number, unless it's a note.
pub spec fn is_number_of(number: Number?, blocks: [Block], at: Int, options: Options) -> Bool {
  block = blocks.get(at) else return false
  if block.content is :note(_) { return true }

  // A paragraph has all of its heading's number, so that a list takes the two for one.
  owner = (if is_counted(blocks, at) { some(at) } else { section_of(blocks, at) })
    else return number is none
  bytes_of(number) == number_of(blocks, at, options)
    and is_scope_of(number?.scope, blocks, owner, options)
    and number?.count == count_at(blocks, owner, options)
    and number?.owner == owner
}

pub spec fn is_note_number(found: Number?, count: Int) -> Bool {
  found is some(number)
    and number.scope == Scope { series: :note, parent: none }
    and number.count == count
    and number.text.bytes == signed_decimal(count)
}

// The number as it's written, or nothing if there's none.
pub spec fn bytes_of(number: Number?) -> [u8] {
  if number is some(found) { found.text.bytes } else { [] }
}

// The section or appendix that a block takes its number from, or is counted under, hasn't ended.
pub proof fn is_inside_its_section(blocks: [Block], at: Int, options: Options) {
  require 0 <= at < blocks.size
  claim if section_of(blocks, at) is some(heading) { is_open(blocks[..at + 1], heading) }
  claim if parent_of(blocks[at], blocks[..at], options) is some(parent) {
    blocks[parent].content is :item(..) or is_open(blocks[..at + 1], parent)
  }
}

// There's a heading at `at`, and every later one is deeper.
spec fn is_open(blocks: [Block], at: Int) -> Bool {
  0 <= at < blocks.size
    and blocks[at].content is :heading(depth, ..)
    and every later in at + 1..blocks.size {
      if blocks[later].content is :heading(found, ..) { found > depth }
    }
}

// Top sections count 1, 2, 3 and appendices A, B, C, whatever comes between them.
pub proof fn top_headings_have_no_gaps(blocks: [Block], at: Int, options: Options) {
  require skips_no_depth(blocks), 0 <= at < blocks.size
  claim if blocks[at].content is :heading(1, _, :ordinary) {
    number_of(blocks, at, options) == signed_decimal(tops_in(blocks[..at], :ordinary) + 1)
  }

  claim if blocks[at].content is :heading(1, _, :appendix) {
    number_of(blocks, at, options)
      == numerals.letters_for(tops_in(blocks[..at], :appendix) + 1, 'A')
  }

  if blocks[at].content is :heading(1, _, sort) and sort is not :unnumbered {
    tops_share_a_scope(blocks, at, sort, options, at)
  }
}

spec fn tops_in(blocks: [Block], sort: Sort) -> Int {
  blocks.count(block => block.content is :heading(1, _, found) and found == sort)
}

proof fn tops_share_a_scope(blocks: [Block], at: Int, sort: Sort, options: Options, size: Int) {
  require skips_no_depth(blocks), 0 <= size <= at < blocks.size, sort is not :unnumbered
  require blocks[at].content is :heading(1, _, found) and found == sort
  claim range_list(0, size).count(before => are_in_one_scope(blocks, before, at, options))
    == tops_in(blocks[..size], sort)

  if size > 0 {
    tops_share_a_scope(blocks, at, sort, options, size - 1)
    if blocks[size - 1].content is :heading(depth, ..) and depth > 1 {
      has_a_section(blocks[..size - 1], depth - 1)
    }
  }
}

proof fn has_a_section(blocks: [Block], depth: Int) {
  require skips_no_depth(blocks), depth >= 1, last_depth(blocks) >= 1
  claim is_in_unnumbered(blocks, depth) or nearest_section(blocks, depth) is not none

  before = blocks[..blocks.size - 1]
  if last_depth(before) >= 1 { has_a_section(before, depth) }
}

proof fn counts_alike(blocks: [Block], at: Int, options: Options, scopes: [Scope?], size: Int) {
  require 0 <= size <= at < blocks.size, scopes.size == blocks.size, is_counted(blocks, at)
  require every other, scope in scopes { is_scope_of(scope, blocks, other, options) }

  claim range_list(0, size).count(before => are_in_one_scope(blocks, before, at, options))
    == scopes[..size].count_of(scopes[at])

  if size > 0 { counts_alike(blocks, at, options, scopes, size - 1) }
}
