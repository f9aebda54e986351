import ../helpers/codes { ring, ring_with_no_way, ring_with_room }

// Rows and columns count from 1, as the workshop's labels do.
fn at(row: Int, column: Int) -> Cell { Cell { column: column - 1, row: row - 1 } }

fn shelf_of(text: Str) -> Shelf { code.read(text) else panic("it's a shelf") }

fn edited(text: Str, tool: Tool, row: Int, column: Int) -> Text {
  code.write(use_tool(shelf_of(text), tool, at(row, column)))
}

test "a new mug's handle takes the first free neighbor, clockwise from the right" {
  var draft = empty()
  for cell in [at(1, 4), at(1, 10), at(2, 9), at(7, 10), at(4, 13)] {
    draft = use_tool(draft, :set_or_turn, cell)
  }

  expect code.write(draft) == "1oo2-ooo2o-oooooo-oooooo3-oooooo-ooooo-ooo4"
}

test "a turn skips the neighbors that aren't free, and pushes nothing" {
  once = edited(ring, :set_or_turn, 5, 10)
  expect once == ring_with_no_way
  expect edited(once, :set_or_turn, 5, 10) == ring

  // This is the same mug's handle.
  expect edited(ring, :set_or_turn, 6, 9) == once
}

test "a mug is taken off by its body or its handle" {
  expect edited(ring, :take_off, 2, each(5, 7)) == "xxxx-xoo3x-x1ooox-x2oxo5x-xo1o3x-xo4ox-xxxx"
}

test "a free cell is cut away, and a hole is mended" {
  expect edited(ring, :cut_or_mend, 4, 5) == "xxxx-xo43x-x1ooox-x2xxo5x-xo1o3x-xo4ox-xxxx"
  expect edited(ring, :cut_or_mend, 4, 7) == ring_with_room
}

test "an edit that can't be made gives its reason" {
  expect edited(ring, :set_or_turn, 4, 7) fails Refusal.cut_away
  expect edited(ring, :set_or_turn, 4, 5) fails Refusal.no_place
  expect edited(ring, :set_or_turn, 2, 7) fails Refusal.no_turn
  expect edited(ring, :take_off, 4, each(5, 7)) fails Refusal.no_mug
  expect edited(ring, :cut_or_mend, 2, 7) fails Refusal.body_there
  expect edited(ring, :cut_or_mend, 2, 5) fails Refusal.handle_there
  expect pack(shelf_of(ring), 1) fails Refusal.no_room
  expect clear(empty()) fails Refusal.is_clear
}

test "packing leaves no room, moves no mug, and depends on its seed" (seed: u32) {
  start = shelf_of("1oo2-ooooo-oooooo-oooxooo-oooooo-ooooo-oooo")
  packed = pack(start, seed)
  expect packed.find_room() is none and packed.cells == start.cells
  expect packed.mugs[..2] == start.mugs and packed != pack(start, Int(seed) + 1)
  expect clear(packed) == empty()
}
