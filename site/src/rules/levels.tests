import ./solver

test "each level has no room at first, and its par is the fewest twists that make some" {
  level = each(all)
  expect level.shelf.find_room() is none
  expect solver.solve(level.shelf) is :way(twists) and twists.size == level.par
}

test "the levels are numbered in order, and never get shorter" {
  expect all.map(level => level.id) == List.filled_by(18, i => LevelId.numbered(i + 1))
  expect all.map(level => level.par) == all.map(level => level.par).sorted()
  expect after(:numbered(1))?.id == LevelId.numbered(2)
  expect after(:numbered(18)) is none
}

test "every shelf is drawn on the grid" {
  cells = each(all).shelf.cells
  expect cells.all(cell => (cell.column + cell.row - cells[0].column) % 2 == 0)
}
