import random
import ./packer
import ./picture { shelf_of }

// Mugs are numbered in reading order.
fn twisted(before: Str, mug: Int, spin: Spin) -> Text {
  var shelf = shelf_of(before)
  expect shelf.twist(Twist { mug, spin }) is none
  picture.write(shelf)
}

fn jam_of(before: Str, mug: Int, spin: Spin) -> Jam? {
  var shelf = shelf_of(before)
  jam = shelf.twist(Twist { mug, spin })
  expect picture.write(shelf) == before
  jam
}

test "a handle swings either way into a free cell" {
  expect twisted(" .\n→ +\n .", 0, :clockwise) == " .\n↘ .\n +"
  expect twisted(" .\n→ +\n .", 0, :counterclockwise) == " +\n↗ .\n ."
}

test "handles that meet turn like gears" {
  expect twisted("→ +\n + ←\n  .", 0, :clockwise) == "↘ .\n + ↙\n  +"
  expect twisted(" → +\n. +\n ↗", 0, :clockwise) == " ↘ .\n+ +\n ↖"
}

test "a handle that lies alongside is swept the same way" {
  expect twisted(" → +\n→ +\n .", 0, :clockwise) == " ↘ .\n↘ +\n +"
}

test "bodies are shoved in a line, and take their handles with them" {
  expect twisted("+ ↘ ↘ .\n ↖ + + .", 2, :clockwise) == ". + ↘ ↘\n ↗ . + +"
}

test "a sliding mug turns a handle that it meets from the side" {
  expect twisted("     ↙\n+ ↘ + .\n ↖ + .", 2, :clockwise) == "     ↘\n. + ↘ +\n ↗ . +"
  expect twisted("+ ↘ .\n ↖ + + .\n      ↖", 1, :clockwise) == ". + ↘\n ↗ . + +\n      ↗"
}

test "a sliding mug shoves a handle that it meets end on" {
  expect twisted("+ ↘ + ← .\n ↖ + .", 2, :clockwise) == ". + ↘ + ←\n ↗ . +"
}

test "a handle can't swing off the shelf" {
  expect jam_of("→ +", 0, each(Spin.all)) == Jam { mug: 0, cause: :off_shelf }
}

test "the mug at the end of a line is the one that would fall" {
  expect jam_of("+ ↘ ↘\n ↖ + + .", 2, :clockwise) == Jam { mug: 1, cause: :off_shelf }
  expect jam_of("+ ↘ ↘ .\n ↖ + +", 2, :clockwise) == Jam { mug: 1, cause: :off_shelf }
}

test "a mug can't be both shoved and turned" {
  before = """
     ↙ . ↙
    + ↘ + + .
       + ↗ .
    """
  expect jam_of(before, 0, :counterclockwise) == Jam { mug: 3, cause: :two_ways }

  shelf = shelf_of(before)
  jammed = follow(shelf, Twist { mug: 0, spin: :counterclockwise })
  expect jammed.demands_on(shelf.mugs, 3) == [:slide(:east), :turn(:clockwise)]
  expect jammed.demands_on(shelf.mugs, 2) == [:slide(:east)]

  // The edge has nothing to do with it.
  expect follow(with_margin(shelf), Twist { mug: 0, spin: :counterclockwise }).jam == jammed.jam
}

test "two mugs can't head for one cell" {
  before = """
     ↙
    + ↙ + ← .
     + + ↙ + ←
      ↗ + + ←
    """
  expect jam_of(before, 0, :counterclockwise) == Jam { mug: 4, cause: :same_cell }
}

// The same mugs on a shelf so wide that none can be pushed off it.
fn with_margin(shelf: Shelf) -> Shelf {
  var cells = List<Cell>()
  for row in -2..10 {
    for column in -4..18 { cells.push(Cell { column, row }) }
  }

  var wide = Shelf(cells)
  for mug in shelf.mugs { expect wide.add(mug) }
  wide
}

// A slow, plain model. It gathers every motion that's asked of any mug, and never stops at a jam.
fn all_demands(shelf: Shelf, twist: Twist) -> List<(Int, Motion)> {
  var demands: List<(Int, Motion)> = [(twist.mug, :turn(twist.spin))], done = 0
  while done < demands.size {
    (pusher, motion) = copy demands[done]
    for number, mug in shelf.mugs {
      demand = (number, shelf.mugs[pusher].push(motion, mug))
      if number != pusher and demand.1 != :still and not demands.has(demand) {
        demands.push(demand)
      }
    }

    done += 1
  }

  demands
}

fn all_jams(shelf: Shelf, twist: Twist) -> List<Jam> {
  demands = all_demands(shelf, twist)
  var jams = List<Jam>()
  for (mug, motion) in demands {
    moved = shelf.mugs[mug].after(motion)
    cells = [moved.body, moved.handle()]
    if not cells.all(cell => shelf.cells.has(cell)) { jams.push(Jam { mug, cause: :off_shelf }) }
    for (other, other_motion) in demands {
      if other == mug {
        if other_motion != motion { jams.push(Jam { mug, cause: :two_ways }) }
      } else if cells.any(cell => shelf.mugs[other].after(other_motion).covers(cell)) {
        jams.push(Jam { mug, cause: :same_cell })
      }
    }
  }

  jams
}

// Checks every twist of the shelf against the model, and returns the causes of its jams.
fn check_twists(shelf: Shelf) -> List<Cause> {
  var causes = List<Cause>()
  for mug in 0..shelf.mugs.size {
    for spin in Spin.all {
      twist = Twist { mug, spin }
      var actual = copy shelf, expected = copy shelf.mugs
      if actual.twist(twist) is some(jam) {
        expect all_jams(shelf, twist).has(jam)
        causes.push(jam.cause)
      } else {
        expect all_jams(shelf, twist).is_empty()
        for (moved, motion) in all_demands(shelf, twist) {
          expected[moved] = shelf.mugs[moved].after(motion)
        }
      }

      expect actual.mugs == expected

      // The page draws an arrow for each of these.
      (outlook, demands) = (follow(shelf, twist), all_demands(shelf, twist))
      for number in 0..shelf.mugs.size {
        expect outlook.demands_on(shelf.mugs, number).all(motion => demands.has((number, motion)))
      }
    }
  }

  causes
}

fn packed(seed: Int) -> Shelf {
  var shelf = Shelf(packer.outline([4, 5, 6, 7, 6, 5, 4])), rng = random.new(seed)
  packer.fill(edit shelf, edit rng)
  shelf
}

test "twists agree with the model, whether or not the edge is in reach" (seed: u32) {
  _ = check_twists(packed(seed))
  expect not check_twists(with_margin(packed(seed))).has(:off_shelf)
}

// On a packed shelf, most twists that move a mug in two ways would push one off as well.
test "away from the edge, the other two jams are refused for their own sake" {
  // Few shelves have a "same cell" jam. These three were found by a search.
  seeds = List.filled_by(100, seed => seed) + [295, 1385, 1438]
  causes = seeds.flat_map(seed => check_twists(with_margin(packed(seed))))
  expect causes.count(cause => cause == :two_ways) >= 200
  expect causes.count(cause => cause == :same_cell) >= 3
}
