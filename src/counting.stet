// Works out the number of each block: first the scope that it's counted in, and then its count.

import ./piece { Block, skips_no_depth, last_depth }

// Counting starts from 1 in each scope. `parent` is the position of the block that it restarts
// under, or none if it runs through the whole document.
pub data Scope { parent: Size? }

// `text` is the whole number as a reader sees it, such as "2.1", and `count` is its last part.
pub data Number { scope: Scope, count: Int, text: Text }

// Returns each block's number. A paragraph isn't counted, and has the number of the section that
// it's in, if any.
pub fn number_blocks(blocks: [Block]) -> List<Number?> {
  proved require skips_no_depth(blocks)

  scopes = find_scopes(blocks)
  counts = count_off(scopes)
  var numbers = List<Number?>(), section: Number? = none
  for at, block in blocks {
    number = if scopes[at] is some(scope) { written(scope, counts[at], numbers) } else { section }
    if block.content is :heading(_, _) { section = number }
    numbers.push(number)
  }

  numbers
}

fn written(scope: Scope, count: Int, earlier: [Number?]) -> Number {
  parent = scope.parent else return Number { scope, count, text: "{count}" }
  prefix = earlier[parent] else panic("a parent has a number")
  Number { scope, count, text: "{prefix.text}.{count}" }
}

fn count_off(scopes: [Scope?]) -> List<Int> {
  claim result.size == scopes.size
  claim every at, count in result { count == scopes[..at].count_of(scopes[at]) + 1 }

  var counts = List<Int>(), tally = Map<Scope?, Int>()
  for at, scope in scopes {
    invariant every other: Scope? { (tally.get(other) else 0) == scopes[..at].count_of(other) }

    count = (tally.get(scope) else 0) + 1
    tally[scope] = count
    counts.push(count)
  }

  counts
}

fn find_scopes(blocks: [Block]) -> List<Scope?> {
  proved require skips_no_depth(blocks)
  claim result.size == blocks.size
  claim every at, block in blocks {
    if block.content is :heading(depth, _) {
      result[at] is some(scope) and scope.parent == latest_heading(blocks[..at], depth - 1)
    }
  }

  var scopes = List<Scope?>(), open = List<Size>()
  for at, block in blocks {
    invariant open.size == last_depth(blocks[..at])
    invariant every depth: Size {
      section_at(open, depth) == latest_heading(blocks[..at], depth)
    }

    match block.content {
      :heading(depth, _) => {
        scopes.push(Scope { parent: section_at(open, depth - 1) })
        open.truncate(depth - 1)
        open.push(at)
      }
      :paragraph(_) => scopes.push(none)
    }
  }

  scopes
}

// `open` has the headings of the sections that haven't ended, outermost first. This returns the
// innermost one that's no deeper than `depth`.
fn section_at(open: [Size], depth: Size) -> Size? {
  if depth == 0 or open.is_empty() { none } else { open[min(depth, open.size) - 1] }
}

// The position of the last heading that's no deeper than `depth`.
spec fn latest_heading(blocks: [Block], depth: Int) -> Int? {
  last = blocks.last() else return none
  if last.content is :heading(found, _) and found <= depth { return blocks.size - 1 }
  latest_heading(blocks[..blocks.size - 1], depth)
}
