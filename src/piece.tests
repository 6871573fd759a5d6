fn with_levels(levels: [Int]) -> Piece {
  var piece = Piece.new()
  for level in levels {
    piece.heading(level, "Title")
    piece.paragraph("Text")
  }

  piece
}

fn Piece.depths(self) -> List<Int> {
  @blocks.filter_map(block => if block.content is :heading(depth, ..) {
    some(Int(depth))
  } else {
    none
  })
}

test "only the order of a piece's levels matters" {
  expect with_levels([1, 2, 3, 2, 1]).depths() == [1, 2, 3, 2, 1]
  expect with_levels([4, 6, 6, 4]).depths() == [1, 2, 2, 1]
  expect with_levels([1, 3, 2, 3]).depths() == [1, 2, 2, 3]
  expect with_levels([3, 2, 0, -1]).depths() == [1, 1, 1, 1]
}

test "included pieces go side by side under the latest heading" {
  var report = with_levels([1, 2])
  report.include(with_levels([1, 2]))
  report.include(with_levels([5]))
  report.heading(2, "Back in the report")
  expect report.depths() == [1, 2, 3, 4, 3, 2]
}

test "pieces go at the top where there's no heading yet" {
  var report = Piece.new()
  report.include(with_levels([2, 3]))
  report.include(with_levels([3]))
  expect report.depths() == [1, 2, 1]
}

test "a piece that's included at a level stands for headings of that level" {
  var report = with_levels([1, 2])
  report.include(with_levels([3, 4]), level: 1)
  report.heading(2, "Under the included heading")
  expect report.depths() == [1, 2, 1, 2, 2]
}

test "a piece with no headings ends no section" {
  var report = with_levels([1, 2])
  report.include(Piece.new(), level: 1)
  report.heading(3, "Still under level 2")
  expect report.depths() == [1, 2, 3]
}
