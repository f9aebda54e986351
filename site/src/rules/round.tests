import ./hex { Spin }
import ./levels
import ./picture { shelf_of }

const start = " .\n→ + .\n ."
const down = Twist { mug: 0, spin: :clockwise }
const up = Twist { mug: 0, spin: :counterclockwise }

test "undo takes back a twist and its cost, but a jam leaves nothing to undo" {
  var round = Round(shelf_of(start))
  expect round.twist(down) is none
  expect round.twist(down) is not none
  expect round.now.twists == 1
  round.undo()
  expect picture.write(round.now.shelf) == start
  expect round.now.twists == 0 and not round.can_undo()
}

test "nothing moves once the last mug is on" {
  var round = Round(shelf_of(start))
  _ = round.twist(down)
  expect round.load()
  loaded = copy round.now
  _ = round.twist(up)
  round.undo()
  round.note_hint()
  expect not round.load()
  expect round.now == loaded and not round.was_hinted
}

test "stars fall as twists go over par, or after a hint" {
  var round = Round(shelf_of(start))
  for twist in [down, up, down, up] { _ = round.twist(twist) }
  expect [4, 3, 2, 1].map(par => Int(round.stars(par))) == [3, 2, 2, 1]
  round.note_hint()
  expect [4, 3, 2, 1].map(par => Int(round.stars(par))) == [2, 2, 2, 1]
}

test "Undo goes back a thousand twists, and the ones before those still count" {
  var round = Round(shelf_of(start))
  for _ in 0..501 { expect round.twist(down) is none and round.twist(up) is none }

  while round.can_undo() { round.undo() }
  expect round.now.twists == 2
}

test "a resumed round can't undo what was out of Undo's reach" {
  var round = Round(shelf_of(start))
  for _ in 0..501 { expect round.twist(down) is none and round.twist(up) is none }

  for _ in 0..each(0, 1, 999, 1000) { round.undo() }
  var resumed = resume(shelf_of(start), round.kept()) else panic("it was played by the rules")
  while resumed.can_undo() { resumed.undo() }
  expect resumed.now.twists == 2
}

test "a kept round that the rules don't allow isn't resumed" {
  too_long = List.filled_by(1001, i => if i % 2 == 0 { down } else { up })
  allowed = KeptRound { twists: [down], undoable: 1, was_hinted: false }
  expect resume(shelf_of(start), allowed) is not none
  spoiled = each(
    KeptRound { ..allowed, twists: [down, down] },
    KeptRound { ..allowed, twists: [Twist { ..down, mug: 1 }] },
    KeptRound { ..allowed, twists: [Twist { ..down, mug: -1 }] },
    KeptRound { ..allowed, undoable: 2 },
    KeptRound { ..allowed, undoable: -1 },
    KeptRound { ..allowed, twists: too_long, undoable: 1001 },
  )
  expect resume(shelf_of(start), spoiled) is none
}

type MugNumber = Int where 0 <= it < 4
type Step = twist(MugNumber, Spin) | undo | hint | come_back

test "a round agrees with a plain list of the shelves so far" (steps: List<Step>) {
  first = levels.all[0].shelf
  var round = Round(first), shelves: List<Shelf> = [first], was_hinted = false
  for step in steps {
    match step {
      :twist(mug, spin) => {
        var next = copy shelves[shelves.size - 1]
        jam = next.twist(Twist { mug, spin })
        expect round.twist(Twist { mug, spin }) == jam
        if jam is none { shelves.push(next) }
      }
      :undo => {
        round.undo()
        shelves.truncate(max(shelves.size - 1, 1))
      }
      :hint => {
        round.note_hint()
        was_hinted = true
      }
      :come_back => {
        kept = json.decode<KeptRound>(json.encode(round.kept()))
        round = resume(first, kept) else panic("it was played by the rules")
      }
    }

    expect round.now.shelf == shelves.last() and round.now.twists == shelves.size - 1
    expect round.can_undo() == (shelves.size > 1) and round.was_hinted == was_hinted
  }

  // Few lists end in a long run of Undo, so this goes all the way back.
  for shelf in shelves.reversed() {
    expect round.now.shelf == shelf
    round.undo()
  }
}
