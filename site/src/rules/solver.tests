import random
import ./packer
import ./picture { shelf_of }

// A slow, plain search, which tries every run of twists.
fn opens_within(shelf: Shelf, twists: Int) -> Bool {
  if shelf.find_room() is not none { return true }
  if twists == 0 { return false }
  for mug in 0..shelf.mugs.size {
    for spin in Spin.all {
      var next = copy shelf
      if next.twist(Twist { mug, spin }) is none and opens_within(next, twists - 1) { return true }
    }
  }

  false
}

expect solve(shelf_of(". .")) == :way([])
expect solve(shelf_of(". → + .")) == :dead_end
expect solve(shelf_of("→ + .\n .")) == :way([Twist { mug: 0, spin: :clockwise }])
expect solve(shelf_of(" . → +\n→ + + ←\n + ← ."), limit: 2) == :gave_up

// Each of these mugs can face two ways, and never leaves room or touches another.
fn nooks(count: Int) -> Shelf { shelf_of("→ +\n .\n\n".repeat(count)) }

test "a search gets through 4,096 arrangements, and gives up on 8,192" {
  set_time_limit(120s)
  expect solve(nooks(12)) == :dead_end
  expect solve(nooks(13)) == :gave_up
}

test "the way that's found works, and none is shorter" (seed: u32) {
  var shelf = Shelf(packer.outline([3, 4, 5, 4])), rng = random.new(seed)
  packer.fill(edit shelf, edit rng)
  :way(twists) = solve(shelf) else {
    expect not opens_within(shelf, 3)
    return
  }

  expect not opens_within(shelf, twists.size - 1)
  for twist in twists { expect shelf.twist(twist) is none }
  expect shelf.find_room() is not none
}
