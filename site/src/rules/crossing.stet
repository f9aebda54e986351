// Where a jam's mug would go over the edge.
import ./chain { Chain, Twist }
import ./hex { Cell, Direction }
import ./shelf { Shelf }

// The mug would cross this side of this cell. If its body would stay on, it's the handle that does.
pub data Crossing { cell: Cell, side: Direction, body_stays_on: Bool }

// It's none unless the chain ends in a jam over the edge.
pub fn find(shelf: Shelf, outlook: Chain) -> Crossing? {
  jam = try outlook.jam
  if jam.cause != :off_shelf { return none }
  (mug, motion) = (shelf.mugs[jam.mug], outlook.motions[jam.mug])
  moved = mug.after(motion)
  if motion is :slide(direction) and not shelf.cells.has(moved.body) {
    return Crossing { cell: mug.body, side: direction, body_stays_on: false }
  }

  Crossing { cell: moved.body, side: moved.facing, body_stays_on: true }
}

// Every jam over the edge has a crossing, and nothing else does. It's on the shelf's edge, and the
// blamed mug's body or handle would end up just beyond it.
pub proof fn is_on_the_edge(shelf: Shelf, twist: Twist) {
  require 0 <= twist.mug < shelf.mugs.size

  spec outlook = chain.follow(shelf, twist)
  claim if find(shelf, outlook) returns found {
    (found is not none) == (outlook.jam is some(jam) and jam.cause == :off_shelf)
  }

  claim if find(shelf, outlook) is some(crossing) and outlook.jam is some(jam) {
    moved = shelf.mugs[jam.mug].after(outlook.motions[jam.mug])
    beyond = crossing.cell.step(crossing.side)
    shelf.cells.has(crossing.cell)
      and not shelf.cells.has(beyond)
      and crossing.body_stays_on == shelf.cells.has(moved.body)
      and beyond == if crossing.body_stays_on { moved.handle() } else { moved.body }
  }
}
