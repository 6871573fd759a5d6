// Where headings go: a piece's own, and those of the pieces that it includes.

import numbered { Block, Piece, Sort }
import ./helpers { contents_of }

// It has a heading of each of these levels, and a paragraph after each.
fn with_levels(levels: [Int]) -> Piece {
  var piece = Piece.new()
  for level in levels {
    piece.heading(level, "Title")
    piece.paragraph("Text")
  }

  piece
}

fn depths_in(piece: Piece) -> List<Int> {
  piece.blocks.filter(block => block.content is :heading(..)).map(depth_of)
}

fn depth_of(block: Block) -> Int {
  :heading(depth, ..) = block.content else panic("it's a heading")
  depth
}

test "only the order of a piece's levels matters" {
  expect depths_in(with_levels([1, 2, 3, 2, 1])) == [1, 2, 3, 2, 1]
  expect depths_in(with_levels([4, 6, 6, 4])) == [1, 2, 2, 1]
  expect depths_in(with_levels([1, 3, 2, 3])) == [1, 2, 2, 3]
  expect depths_in(with_levels([3, 2, 0, -1])) == [1, 1, 1, 1]
}

test "included pieces go side by side under the latest heading" {
  var report = with_levels([1, 2])
  report.include(with_levels([1, 2]))
  report.include(with_levels([5]))
  report.heading(2, "Back in the report")
  expect depths_in(report) == [1, 2, 3, 4, 3, 2]
}

test "pieces go at the top where there's no heading yet" {
  var report = Piece.new()
  report.include(with_levels([2, 3]))
  report.include(with_levels([3]))
  expect depths_in(report) == [1, 2, 1]
}

test "a piece that's included at a level stands for headings of that level" {
  var report = with_levels([1, 2])
  report.include(with_levels([3, 4]), level: 1)
  report.heading(2, "Under the included heading")
  expect depths_in(report) == [1, 2, 1, 2, 2]
}

test "a piece with no headings ends no section, even if it has a level" {
  var report = with_levels([1, 2])
  report.include(Piece.new(), level: 1)
  report.heading(3, "Still under level 2")
  expect depths_in(report) == [1, 2, 3]
}

fn chapter() -> Piece {
  var piece = Piece.new()
  piece.heading(3, "Birds")
  piece.heading(5, "Gulls")
  piece.heading(5, "Terns")
  piece
}

fn numbers_in(piece: Piece) -> List<Text> {
  numbered.assemble(piece).elements.map(element => element.number)
}

test "one piece gets different numbers in different places" {
  var report = Piece.new()
  report.include(chapter())
  report.heading(1, "Last year")
  report.include(chapter())
  expect numbers_in(report) == ["1", "1.1", "1.2", "2", "2.1", "2.1.1", "2.1.2"]
}

// It has a top heading for each word.
fn with_headings(titles: Str) -> Piece {
  var piece = Piece.new()
  for title in titles.words() { piece.heading(1, "{title}") }
  piece
}

test "a piece with no level goes beside an earlier one, whether or not that had a level" {
  var report = Piece.new()
  report.include(with_headings("Abstract"), level: each(some(1), none), sort: :unnumbered)
  report.include(with_headings("Methods"))
  report.include(with_headings("Results"))
  expect contents_of(report) == ["Abstract", "1 Methods", "2 Results"]
}

test "a piece that follows the appendices is at the top, and can be one more" {
  (sort, glossary) = each((Sort.ordinary, "2 Glossary"), (Sort.appendix, "Appendix C: Glossary"))

  var report = with_headings("Intro")
  report.include(with_headings("Raw Forms"), level: 1, sort: :appendix)
  report.include(with_headings("Glossary"), sort: sort)
  expect contents_of(report) == ["1 Intro", "Appendix A: Raw", "Appendix B: Forms", glossary]
}

// Returns the headings that follow "1 Methods" and "1.1 Boats".
fn after_boats(piece: Piece, level: Int?) -> List<Text> {
  var report = with_headings("Methods")
  report.include(with_headings("Boats"), level: 2)
  report.include(piece, level)
  report.heading(3, "Foot")
  lines = contents_of(report).map(line => copy line.trim())
  expect lines[..2] == ["1 Methods", "1.1 Boats"]
  copy lines[2..]
}

test "a piece with no level ends the sections that it doesn't go under" {
  expect after_boats(with_headings("Air"), none) == ["1.2 Air", "1.3 Foot"]
}

test "a deeper level goes under a piece that was given one" {
  expect after_boats(with_headings("Air"), 3) == ["1.1.1 Air", "1.1.2 Foot"]
}

test "a piece with no headings ends nothing" {
  var remark = Piece.new()
  remark.paragraph("It was calm.")
  expect after_boats(remark, none) == ["1.1.1 Foot"]
}

test "a deeper level doesn't go under a piece that was given none" {
  var air = with_headings("Air"), report = with_headings("Methods")
  air.heading(2, "Drones")
  report.include(with_headings("Boats"), level: 2)
  report.include(air)
  report.heading(4, "Foot")
  report.include(with_headings("Nets"), level: 5)
  expect contents_of(report).map(line => copy line.trim())
    == ["1 Methods", "1.1 Boats", "1.2 Air", "1.2.1 Drones", "1.3 Foot", "1.3.1 Nets"]
}

type Level = Int where 1 <= it <= 4

// A `piece` has a heading for each of its `levels`.
type Step = heading(Level) | piece(levels: List<Level>, at: Level?)

// The positions of the headings whose sections the next block would be in, outermost first.
fn still_open(blocks: [Block]) -> List<Int> {
  List
    .filled_by(blocks.size, at => Int(at))
    .filter(at => blocks[at + 1..].all(later => depth_of(later) > depth_of(blocks[at])))
}

// This goes by the blocks alone, so it doesn't share the code's or the model's idea of a level.
test "a piece with no level is directly under the latest open heading of the report's own" (
  steps: List<Step>,
) {
  var report = Piece.new(), own = Set<Int>()
  for step in steps {
    start = report.blocks.size
    match step {
      :heading(level) => {
        report.heading(level, "")
        own.add(start)
      }
      :piece(levels, at) => {
        var piece = Piece.new()
        for level in levels { piece.heading(level, "") }
        report.include(piece, at)
        if at is not none { continue }

        latest_own = still_open(report.blocks[..start]).filter(open => own.has(open)).last()
        for offset, block in piece.blocks {
          if depth_of(block) > 1 { continue }
          above = still_open(report.blocks[..start + offset + 1])
          parent = above.get(above.size - 2)

          // It's never under a piece that was included beside it.
          if parent is some(heading) { expect own.has(heading) }
          expect parent == latest_own
        }
      }
    }
  }
}
