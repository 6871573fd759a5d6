// Works out the number of each block: first the scope that it's counted in, and then its count.

import ./numerals { Numerals }
import ./options { Counter, Options }
import ./piece { Block, skips_no_depth, last_depth }
import ./problem { Problem }

pub type Series = section | note | item(kind: Text)

// Counting starts from 1 in each scope. `parent` is the position of the block that it restarts
// under, or none if it runs through the whole document.
pub data Scope { series: Series, parent: Size? }

// `text` is the whole number as a reader sees it, such as "2.1", and `count` is its last part.
pub data Number { scope: Scope, count: Int, text: Text }

// Returns each block's number. A paragraph isn't counted, and has the number of the section that
// it's in, if any. `notes` has the notes' positions, in the order that they're numbered.
pub fn number_blocks(blocks: [Block], notes: [Size], options: Options) -> List<Number?>
    fails Problem {
  proved require skips_no_depth(blocks)
  proved require every at in notes { at < blocks.size and blocks[at].is_note() }

  // Each heading and item is in the right scope, and is one more than the count of those before it
  // in that scope.
  claim if succeeds {
    result.size == blocks.size and every at, block in blocks {
      if is_counted(block) {
        result[at] is some(number)
          and is_scope_of(number.scope, block, blocks[..at], options)
          and number.count == counted_in(number.scope, blocks, result, at) + 1
      }
    }
  }

  scopes = find_scopes(blocks, options)
  counts = count_off(scopes)
  var numbers = List<Number?>(), section: Number? = none
  for at, block in blocks {
    invariant numbers.size == at and agrees(numbers, scopes, counts)

    number = if scopes[at] is some(scope) {
      written(scope, counts[at], numbers, options)
    } else {
      section
    }

    if block.content is :heading(_, _) { section = number }
    numbers.push(number)
  }

  for before, at in notes {
    invariant numbers.size == blocks.size and agrees(numbers, scopes, counts)

    numbers[at] = written(Scope { series: :note, parent: none }, before + 1, numbers, options)
  }

  prove every at, scope in scopes {
    if scope is some(found) {
      counted_in(found, blocks, numbers, at) == scopes[..at].count_of(scope)
    }
  } by {
    if scope is some(found) { counts_alike(found, blocks, numbers, scopes, at) }
  }

  numbers
}

fn written(scope: Scope, count: Int, earlier: [Number?], options: Options) -> Number {
  claim result.scope == scope and result.count == count

  style = match scope.series {
    :section | :note => Numerals.digits
    :item(kind) => options.counter(kind)?.numerals else panic("a counted item has a counter")
  }

  prefix = scope.parent.map(parent => earlier[parent]?.text else panic("a parent has a number"))
  Number { scope, count, text: numerals.write(prefix else "", count, style) }
}

fn count_off(scopes: [Scope?]) -> List<Int> {
  claim result.size == scopes.size
  claim every at, count in result { count == scopes[..at].count_of(scopes[at]) + 1 }

  var counts = List<Int>(), tally = Map<Scope?, Int>()
  for at, scope in scopes {
    invariant every other: Scope? { (tally.get(other) else 0) == scopes[..at].count_of(other) }

    count = (tally.get(scope) else 0) + 1
    tally[scope] = count
    counts.push(count)
  }

  counts
}

fn find_scopes(blocks: [Block], options: Options) -> List<Scope?> fails Problem {
  proved require skips_no_depth(blocks)
  claim if succeeds {
    result.size == blocks.size
      and every at, block in blocks { is_scope_of(result[at], block, blocks[..at], options) }
  }

  var scopes = List<Scope?>(), open = List<Size>(), open_items = Map<Text, Size>()
  for at, block in blocks {
    invariant open.size == last_depth(blocks[..at])
    invariant every depth: Int {
      section_at(open, depth) == latest_heading(blocks[..at], depth)
    }

    match block.content {
      :heading(depth, _) => {
        scopes.push(Scope { series: :section, parent: section_at(open, depth - 1) })
        open.truncate(depth - 1)
        open.push(at)
      }
      :item(kind, ..) => {
        counter = options.counter(kind) else fail :unknown_kind(kind)
        scopes.push(Scope { series: :item(kind), parent: parent_for(counter, open, open_items) })
        open_items[kind] = at
      }
      :paragraph(_) | :note(_) => scopes.push(none)
    }

    end_items(edit open_items, block, options.counters)
  }

  scopes
}

// `open_items` has the latest item of each kind whose counter hasn't restarted since.
fn parent_for(counter: Counter, open: [Size], open_items: Map<Text, Size>) -> Size? fails Problem {
  match counter.within {
    :document => none
    :section(depth) => section_at(open, depth)
    :item(kind) => open_items.get(kind) else fail :no_parent_item(counter.kind, kind)
  }
}

// Forgets the items whose counters restart at this block. Parents are listed first, so one pass
// reaches their children's children too.
fn end_items(edit open_items: Map<Text, Size>, block: Block, counters: [Counter]) {
  for counter in counters {
    restarts = match counter.within {
      :document => false
      :section(deepest) => block.content is :heading(depth, _) and depth <= deepest
      :item(parent) => {
        not open_items.has(parent) or (block.content is :item(kind, ..) and kind == parent)
      }
    }

    if restarts { _ = open_items.swap_remove(counter.kind) }
  }
}

// `open` has the headings of the sections that haven't ended, outermost first. This returns the
// innermost one that's no deeper than `depth`.
fn section_at(open: [Size], depth: Int) -> Size? {
  if depth <= 0 or open.is_empty() { none } else { open[min(depth, open.size) - 1] }
}

// Whether a block that follows `before` is counted in this scope. For an item that's counted under
// another item, this doesn't say which.
spec fn is_scope_of(found: Scope?, block: Block, before: [Block], options: Options) -> Bool {
  scope = found else return block.content is :paragraph(_) | :note(_)
  match block.content {
    :paragraph(_) | :note(_) => false
    :heading(depth, _) => {
      scope.series is :section and scope.parent == latest_heading(before, depth - 1)
    }
    :item(kind, ..) => {
      counter = options.counter(kind) else return false
      scope.series == :item(kind) and match counter.within {
        :document => scope.parent is none
        :section(depth) => scope.parent == latest_heading(before, depth)
        :item(_) => scope.parent is not none
      }
    }
  }
}

// The position of the last heading that's no deeper than `depth`.
spec fn latest_heading(blocks: [Block], depth: Int) -> Int? {
  last = blocks.last() else return none
  if last.content is :heading(found, _) and found <= depth { return blocks.size - 1 }
  latest_heading(blocks[..blocks.size - 1], depth)
}

spec fn is_counted(block: Block) -> Bool { block.content is :heading(..) | :item(..) }

// How many of the first `size` blocks are headings or items that are numbered in this scope.
spec fn counted_in(scope: Scope, blocks: [Block], numbers: [Number?], size: Int) -> Int {
  if not 0 < size <= min(blocks.size, numbers.size) { return 0 }
  is_in_scope = is_counted(blocks[size - 1]) and numbers[size - 1]?.scope == scope
  counted_in(scope, blocks, numbers, size - 1) + if is_in_scope { 1 } else { 0 }
}

// Each block that has a scope and a count has them in its number.
spec fn agrees(numbers: [Number?], scopes: [Scope?], counts: [Int]) -> Bool {
  numbers.size <= scopes.size == counts.size and every at, number in numbers {
    if scopes[at] is not none { number?.scope == scopes[at] and number?.count == counts[at] }
  }
}

proof fn counts_alike(
  scope: Scope,
  blocks: [Block],
  numbers: [Number?],
  scopes: [Scope?],
  size: Int,
) {
  require 0 <= size <= blocks.size, blocks.size == numbers.size == scopes.size
  require every at, block in blocks {
    scopes[at] == if is_counted(block) { numbers[at]?.scope } else { none }
  }

  claim counted_in(scope, blocks, numbers, size) == scopes[..size].count_of(scope)

  if size > 0 { counts_alike(scope, blocks, numbers, scopes, size - 1) }
}
