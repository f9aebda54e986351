import ./picture { shelf_of }

test "a picture reads back as it was written" {
  text = " → +\n. ↘ .\n . +"
  shelf = shelf_of(text)
  expect shelf.cells.size == 7
  expect shelf.mugs == [
    Mug { body: Cell { column: 1, row: 0 }, facing: :east },
    Mug { body: Cell { column: 2, row: 1 }, facing: :south_east },
  ]
  expect picture.write(shelf) == text
}

test "mugs can't share a cell, or hang over the edge" {
  expect picture.read(each("→ + ←", "→ → +", "+ →", "↘ +")) is none
}

test "free cells that don't touch aren't room" {
  shelf = shelf_of(". → + .")
  expect shelf.free_cells() == [Cell { column: 0, row: 0 }, Cell { column: 6, row: 0 }]
  expect shelf.find_room() is none
}

test "two free cells side by side are room for just one mug" {
  var shelf = shelf_of("→ + .\n → + .")
  mug = shelf.find_room() else panic("there's room")
  expect shelf.add(mug)
  expect picture.write(shelf) == "→ + ↘\n → + +"
  expect not shelf.add(mug)
}
