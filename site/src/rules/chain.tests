import ./picture { shelf_of }

// Mugs are numbered in reading order.
fn twisted(before: Str, mug: Int, spin: Spin) -> Text {
  var shelf = shelf_of(before)
  expect shelf.twist(Twist { mug, spin }) is none
  picture.write(shelf)
}

fn jam_of(before: Str, mug: Int, spin: Spin) -> Jam? {
  var shelf = shelf_of(before)
  jam = shelf.twist(Twist { mug, spin })
  expect picture.write(shelf) == before
  jam
}

test "a handle swings either way into a free cell" {
  expect twisted(" .\n→ +\n .", 0, :clockwise) == " .\n↘ .\n +"
  expect twisted(" .\n→ +\n .", 0, :counterclockwise) == " +\n↗ .\n ."
}

test "handles that meet turn like gears" {
  expect twisted("→ +\n + ←\n  .", 0, :clockwise) == "↘ .\n + ↙\n  +"
  expect twisted(" → +\n. +\n ↗", 0, :clockwise) == " ↘ .\n+ +\n ↖"
}

test "a handle that lies alongside is swept the same way" {
  expect twisted(" → +\n→ +\n .", 0, :clockwise) == " ↘ .\n↘ +\n +"
}

test "bodies are shoved in a line, and take their handles with them" {
  expect twisted("+ ↘ ↘ .\n ↖ + + .", 2, :clockwise) == ". + ↘ ↘\n ↗ . + +"
}

test "a sliding mug turns a handle that it meets from the side" {
  expect twisted("     ↙\n+ ↘ + .\n ↖ + .", 2, :clockwise) == "     ↘\n. + ↘ +\n ↗ . +"
  expect twisted("+ ↘ .\n ↖ + + .\n      ↖", 1, :clockwise) == ". + ↘\n ↗ . + +\n      ↗"
}

test "a sliding mug shoves a handle that it meets end on" {
  expect twisted("+ ↘ + ← .\n ↖ + .", 2, :clockwise) == ". + ↘ + ←\n ↗ . +"
}

test "a handle can't swing off the shelf" {
  expect jam_of("→ +", 0, each(Spin.all)) == Jam { mug: 0, cause: :off_shelf }
}

test "the mug at the end of a line is the one that would fall" {
  expect jam_of("+ ↘ ↘\n ↖ + + .", 2, :clockwise) == Jam { mug: 1, cause: :off_shelf }
  expect jam_of("+ ↘ ↘ .\n ↖ + +", 2, :clockwise) == Jam { mug: 1, cause: :off_shelf }
}

test "a mug can't be both shoved and turned" {
  before = """
     ↙ . ↙
    + ↘ + + .
       + ↗ .
    """
  expect jam_of(before, 0, :counterclockwise) == Jam { mug: 3, cause: :two_ways }

  shelf = shelf_of(before)
  jammed = follow(shelf, Twist { mug: 0, spin: :counterclockwise })
  expect jammed.demands_on(shelf.mugs, 3) == [:slide(:east), :turn(:clockwise)]
  expect jammed.demands_on(shelf.mugs, 2) == [:slide(:east)]
}

test "two mugs can't head for one cell" {
  before = """
     ↙
    + ↙ + ← .
     + + ↙ + ←
      ↗ + + ←
    """
  expect jam_of(before, 0, :counterclockwise) == Jam { mug: 4, cause: :same_cell }
}
