import ./picture { shelf_of }

const start = " .\n→ + .\n ."
const down = Twist { mug: 0, spin: :clockwise }
const up = Twist { mug: 0, spin: :counterclockwise }

test "undo takes back a twist and its cost, but a jam leaves nothing to undo" {
  var round = Round(shelf_of(start))
  expect round.twist(down) is none
  expect round.twist(down) is not none
  expect round.now.twists == 1
  round.undo()
  expect picture.write(round.now.shelf) == start
  expect round.now.twists == 0 and not round.can_undo()
}

test "nothing moves once the last mug is on" {
  var round = Round(shelf_of(start))
  _ = round.twist(down)
  expect round.load()
  loaded = copy round.now
  _ = round.twist(up)
  round.undo()
  round.note_hint()
  expect not round.load()
  expect round.now == loaded and not round.was_hinted
}

test "stars fall as twists go over par, or after a hint" {
  var round = Round(shelf_of(start))
  for twist in [down, up, down, up] { _ = round.twist(twist) }
  expect [4, 3, 2, 1].map(par => Int(round.stars(par))) == [3, 2, 2, 1]
  round.note_hint()
  expect [4, 3, 2, 1].map(par => Int(round.stars(par))) == [2, 2, 2, 1]
}
