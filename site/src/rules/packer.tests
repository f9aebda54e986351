test "a filled shelf has no room" (seed: u32) {
  var shelf = Shelf(outline([3, 4, 5, 4, 3])), rng = random.new(seed)
  fill(edit shelf, edit rng)
  expect shelf.cells.size == 19
  expect shelf.find_room() is none
}
