import random
import ../helpers/codes { like_18, ring, ring_over_hole, ring_with_overlap }
import ./levels
import ./picture { shelf_of }

test "the ring's code has eight mugs around a hole, numbered in reading order" {
  drawn = shelf_of("""

        + ← ↙
       → + + +
      ↘ .   . ↖
       + → + ↙
        + ← +
    """)
  expect read(ring) == drawn and write(drawn) == ring
}

test "a code can have the mugs of shelf 18" { expect read(like_18) == levels.all[17].shelf }

test "a malformed code isn't a shelf" {
  malformed = each(
    "",
    ring[..42],
    ring + "x",
    ring + "-",
    " " + ring,
    ring.replace("5", "7"),
    ring.replace("5", "0"),
    ring.replace("5", "-"),
    ring.upper_ascii(),
    ring.replace("-", "x"),
    ring.replace("xxxx-xo", "xxx-xxo"),
    ring.replace("xxxx-xo", "xxé-xo"),
  )
  expect read(malformed) is none
}

test "mugs can't share a cell, or hang over a hole or the hexagon's edge" {
  unfit = each(
    ring_with_overlap,
    ring_over_hole,
    "14oo-ooooo-oooooo-ooooooo-oooooo-ooooo-oooo",
    "ooo1-ooooo-oooooo-ooooooo-oooooo-ooooo-oooo",
  )
  expect read(unfit) is none
}

test "any shelf that's cut from the hexagon reads back, in reading order" (seed: u32) {
  var rng = random.new(seed)
  var drawn = Shelf(rng.sample(hexagon, rng.below(38)))
  packer.fill(edit drawn, edit rng)
  back = read(write(drawn)) else panic("it's a shelf")
  expect back.cells == drawn.cells.sorted_by(it => (it.row, it.column))
  expect back.mugs == drawn.mugs.sorted_by(it => (it.body.row, it.body.column))
}
