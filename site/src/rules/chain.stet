// Follows a twist from mug to mug, to find how each would move and whether the shelf jams.
import json { Json }
import ./hex { Cell, Spin }
import ./mug { Motion, Mug }
import ./shelf { Shelf }

part proofs/chain

pub data Twist { mug: Int, spin: Spin }
Twist is Json

pub type Cause = off_shelf | two_ways | same_cell

// `mug` is the one that caused the jam.
pub data Jam { mug: Int, cause: Cause }

// There's a motion for each mug on the shelf. After a jam, they show how far the push had spread.
pub data Chain { motions: List<Motion>, jam: Jam?, depths: ProofOnly<Depths> }

// For each mug that moves, how many pushes lie between it and the twisted mug.
pub spec data Depths { of: List<Int> }

pub fn follow(shelf: Shelf, twist: Twist) -> Chain {
  require 0 <= twist.mug < shelf.mugs.size
  claim result.motions.size == shelf.mugs.size
  claim result.motions[twist.mug] == :turn(twist.spin)
  claim are_all_pushed(shelf, result.motions, twist.mug, result.depths)
  claim if result.jam is some(jam) { is_to_blame(shelf, result.motions, jam) }
  claim if result.jam is none { carries_out(shelf, twist, result.motions) }
  claim terminates
  claim never panics except [Cell.step]

  count = shelf.mugs.size
  var motions = List.filled(count, Motion.still), is_done = List.filled(count, false)
  motions[twist.mug] = :turn(twist.spin)
  spec var depths = Depths { of: List.filled(count, 0) }
  loop {
    // Nothing moves without a cause, and each mug that's done has a clear path on the shelf.
    invariant motions[twist.mug] == :turn(twist.spin)
    invariant are_all_pushed(shelf, motions, twist.mug, depths)
    invariant every i in 0..count {
      if is_done[i] {
        motions[i] != :still
          and shelf.holds(shelf.mugs[i].after(motions[i]))
          and is_obeyed(shelf, motions, i)
      }
    }

    decreases is_done.count(it => not it)

    pusher = next_pusher(motions, is_done) else break
    spec before = motions
    jam = pass_on(shelf, pusher, edit motions)
    proof pushes_go_deeper(shelf, twist.mug, pusher, before, motions, depths)
    spec depths = deepened(depths, before, pusher)
    if jam is not none { return Chain { motions, jam, depths: proof_only(depths) } }
    is_done[pusher] = true
  }

  Chain { motions, jam: find_collision(shelf, motions), depths: proof_only(depths) }
}

// A twist that could be made is never refused, and moves no mug that it needn't. So neither depends
// on the order in which `follow` looks at the mugs.
pub proof fn only_jams_if_it_must(shelf: Shelf, twist: Twist, plan: [Motion]) {
  require 0 <= twist.mug < shelf.mugs.size and carries_out(shelf, twist, plan)
  claim if follow(shelf, twist) returns chain {
    chain.jam is none and every mug in 0..plan.size { agrees(chain.motions, plan, mug) }
  }

  if follow(shelf, twist) returns chain {
    prove every mug in 0..plan.size { agrees(chain.motions, plan, mug) } by {
      is_forced(shelf, twist, chain.motions, chain.depths, plan, mug)
    }
  }
}

// The motions that are asked of one mug. Only a mug in a jam can have more than one.
pub fn Chain.demands_on(self, mugs: [Mug], mug: Int) -> List<Motion> {
  var demands: List<Motion> = [@motions[mug]]
  if @jam == (Jam { mug, cause: :two_ways }) {
    for i, pusher in mugs {
      push = pusher.push(@motions[i], mugs[mug])
      if i != mug and not demands.has(push) { demands.push(push) }
    }
  }

  demands.filter(motion => motion != :still)
}

fn next_pusher(motions: [Motion], is_done: [Bool]) -> Int? {
  for i, motion in motions {
    if motion != :still and not is_done[i] { return i }
  }

  none
}

// Sets moving each mug that's in the pusher's way.
fn pass_on(shelf: Shelf, pusher: Int, edit motions: List<Motion>) -> Jam? {
  proved require motions.size == shelf.mugs.size and 0 <= pusher < motions.size
  proved require motions[pusher] != :still
  claim only_adds_pushes(shelf, pusher, old motions, motions)
  claim if result is some(jam) { is_to_blame(shelf, motions, jam) }
  claim if result is none {
    shelf.holds(shelf.mugs[pusher].after(motions[pusher])) and is_obeyed(shelf, motions, pusher)
  }

  mug = shelf.mugs[pusher]
  motion = motions[pusher]
  if not shelf.holds(mug.after(motion)) { return Jam { mug: pusher, cause: :off_shelf } }

  for i, other in shelf.mugs {
    // A mug that was already moving keeps its motion.
    invariant only_adds_pushes(shelf, pusher, old motions, motions)
    invariant every j in 0..i { j == pusher or obeys(shelf, motions, pusher, j) }

    if i == pusher { continue }
    push = mug.push(motion, other)
    if push == :still { continue }
    if motions[i] != :still and motions[i] != push { return Jam { mug: i, cause: :two_ways } }
    motions[i] = push
  }

  none
}

// Every mug that was in the way is now moving, but two that move can still head for one cell.
fn find_collision(shelf: Shelf, motions: [Motion]) -> Jam? {
  proved require motions.size == shelf.mugs.size
  claim if result is some(jam) { is_to_blame(shelf, motions, jam) }
  claim if result is none {
    every i in 0..motions.size {
      every j in 0..i {
        motions[i] == :still or motions[j] == :still or not shelf.collide(motions, i, j)
      }
    }
  }

  for i, mug in shelf.mugs {
    if motions[i] == :still { continue }
    for j in 0..i {
      if motions[j] != :still and mug.after(motions[i]).overlaps(shelf.mugs[j].after(motions[j])) {
        return Jam { mug: i, cause: :same_cell }
      }
    }
  }

  none
}

// What follows is the vocabulary of the claims above.

spec fn push_on(shelf: Shelf, motions: [Motion], pusher: Int, mug: Int) -> Motion {
  shelf.mugs[pusher].push(motions[pusher], shelf.mugs[mug])
}

// The mug is out of the pusher's way, or else moves as it's pushed.
spec fn obeys(shelf: Shelf, motions: [Motion], pusher: Int, mug: Int) -> Bool {
  push = push_on(shelf, motions, pusher, mug)
  if push != :still { return push == motions[mug] }
  not shelf.mugs[pusher].after(motions[pusher]).overlaps(shelf.mugs[mug])
}

// Every mug that's in the pusher's way moves as it's pushed.
spec fn is_obeyed(shelf: Shelf, motions: [Motion], pusher: Int) -> Bool {
  every mug in 0..motions.size { mug == pusher or obeys(shelf, motions, pusher, mug) }
}

// The motions turn the twisted mug, obey every push, and leave each mug in a place of its own.
spec fn carries_out(shelf: Shelf, twist: Twist, motions: [Motion]) -> Bool {
  motions.size == shelf.mugs.size
    and motions[twist.mug] == :turn(twist.spin)
    and shelf.allows(motions)
    and every pusher in 0..motions.size { is_obeyed(shelf, motions, pusher) }
}

// If the mug moves, it makes the same motion as in the plan.
spec fn agrees(motions: [Motion], plan: [Motion], mug: Int) -> Bool {
  motions[mug] == :still or motions[mug] == plan[mug]
}

// Apart from the twisted mug, each one that moves was pushed that way by a mug of lesser depth. So
// going from pusher to pusher can't lead round a ring, and has to end at the twisted mug.
spec fn are_all_pushed(shelf: Shelf, motions: [Motion], twisted: Int, depths: Depths) -> Bool {
  depths.of.size == motions.size
    and depths.of.all(depth => depth >= 0)
    and every mug in 0..motions.size {
      mug == twisted or motions[mug] == :still or any pusher in 0..motions.size {
        depths.of[pusher] < depths.of[mug] and push_on(shelf, motions, pusher, mug) == motions[mug]
      }
    }
}

spec fn only_adds_pushes(shelf: Shelf, pusher: Int, before: [Motion], after: [Motion]) -> Bool {
  after.size == before.size and every mug in 0..before.size {
    after[mug] == before[mug]
      or (before[mug] == :still and after[mug] == push_on(shelf, before, pusher, mug))
  }
}

// The jam's mug really would leave the shelf, move in two ways or end up on top of another.
spec fn is_to_blame(shelf: Shelf, motions: [Motion], jam: Jam) -> Bool {
  opaque
  0 <= jam.mug < motions.size and motions[jam.mug] != :still and match jam.cause {
    :off_shelf => not shelf.holds(shelf.mugs[jam.mug].after(motions[jam.mug]))
    :two_ways => any i in 0..motions.size {
      push = push_on(shelf, motions, i, jam.mug)
      i != jam.mug and push != :still and push != motions[jam.mug]
    }
    :same_cell => any i in 0..motions.size {
      i != jam.mug and motions[i] != :still and shelf.collide(motions, jam.mug, i)
    }
  }
}
