import random
import ./mug { Mug }
import ./solver

test "each level has no room at first, and its par is the fewest twists that make some" {
  level = each(all)
  expect level.shelf.find_room() is none
  expect solver.solve(level.shelf) is :way(twists) and twists.size == level.par
}

// Play can go on after room is made, so shelves 16 and 17 have tens of millions of positions.
const vast: List<Level> = [all[15], all[16]]

test "a hint never gives up, in any position that play can reach" {
  set_time_limit(120s)
  start = each(all.filter(level => not vast.has(level))).shelf
  var seen = Set<List<Mug>>(), waiting: List<Shelf> = [start]
  seen.add(start.mugs)
  while waiting.pop() is some(shelf) {
    expect solver.solve(shelf, limit: 5000) != :gave_up
    for (_, next) in solver.next_shelves(shelf) {
      if seen.has(next.mugs) { continue }
      seen.add(next.mugs)
      waiting.push(next)
    }
  }
}

test "a hint never gives up in long random play on the two vast shelves" {
  set_time_limit(120s)
  start = each(vast).shelf
  var rng = random.new(1)
  for _ in 0..20 {
    var shelf = copy start
    for _ in 0..500 {
      nexts = solver.next_shelves(shelf)
      if nexts.is_empty() { break }
      shelf = nexts[rng.below(nexts.size)].1
      expect solver.solve(shelf, limit: 5000) != :gave_up
    }
  }
}

test "the levels are numbered in order, and never get shorter" {
  expect all.map(level => level.id) == List.filled_by(18, i => LevelId.numbered(i + 1))
  expect all.map(level => level.par) == all.map(level => level.par).sorted()
  expect after(:numbered(1))?.id == LevelId.numbered(2)
  expect after(:numbered(18)) is none
}

test "every shelf is drawn on the grid" {
  cells = each(all).shelf.cells
  expect cells.all(cell => (cell.column + cell.row - cells[0].column) % 2 == 0)
}
