// A kiln shelf and the mugs on it.
import ./chain { Jam, Twist }
import ./hex { Cell, Direction }
import ./mug { Motion, Mug }

// A mug is known by its place in `mugs`, which never changes.
pub type Shelf { pub readonly cells: List<Cell>, pub readonly mugs: List<Mug> }
  // Every body and every handle is on the shelf.
  claim every mug in @mugs { @cells.has(mug.body) and @cells.has(mug.handle()) }
  // No two bodies or handles are ever in the same cell.
  claim every i, a in @mugs {
    every j, b in @mugs { i == j or not a.overlaps(b) }
  }

// This spells out the rule above without `overlaps`, which the code uses too.
pub proof fn no_cell_is_shared(shelf: Shelf, i: Int, j: Int) {
  require 0 <= i < j < shelf.mugs.size

  spec a = shelf.mugs[i]
  spec b = shelf.mugs[j]
  claim a.body != a.handle() and b.body != b.handle()
  claim a.body != b.body
    and a.body != b.handle()
    and a.handle() != b.body
    and a.handle() != b.handle()
}

pub fn Shelf.new(take cells: List<Cell>) -> Shelf { Shelf { cells, mugs: [] } }

// A shelf with these mugs on it. The result is none if one of them doesn't fit.
pub fn packed(cells: [Cell], mugs: [Mug]) -> Shelf? {
  claim if result is some(shelf) { shelf.cells == cells and shelf.mugs == mugs }
  claim (result is not none) == all_fit(cells, mugs)

  var shelf = Shelf(cells)
  for i, mug in mugs {
    invariant shelf.cells == cells and shelf.mugs == mugs[..i]

    if not shelf.add(mug) { return none }
  }

  shelf
}

pub spec fn all_fit(cells: [Cell], mugs: [Mug]) -> Bool {
  every i, mug in mugs {
    cells.has(mug.body)
      and cells.has(mug.handle())
      and every j in 0..i { not mugs[j].overlaps(mug) }
  }
}

pub fn Shelf.holds(self, mug: Mug) -> Bool { @cells.has(mug.body) and @cells.has(mug.handle()) }

pub fn Shelf.has_room_for(self, mug: Mug) -> Bool {
  @holds(mug) and not @mugs.any(other => other.overlaps(mug))
}

// Returns false, and changes nothing, if the mug doesn't fit there.
pub fn Shelf.add(edit self, mug: Mug) -> Bool {
  claim result == (old self).has_room_for(mug)
  claim @cells == old @cells
  claim @mugs == if result { old @mugs + [mug] } else { old @mugs }

  if not @has_room_for(mug) { return false }
  @mugs.push(mug)
  true
}

pub fn Shelf.without_mug(self, mug: Mug) -> Shelf {
  Shelf { cells: @cells, mugs: @mugs.filter(it => it != mug) }
}

pub fn Shelf.with_cell(self, cell: Cell) -> Shelf { Shelf { cells: @cells + [cell], mugs: @mugs } }

pub fn Shelf.without_cell(self, cell: Cell) -> Shelf {
  require @mug_at(cell) is none

  Shelf { cells: @cells.filter(it => it != cell), mugs: @mugs }
}

// The mug whose body or handle is in this cell.
pub fn Shelf.mug_at(self, cell: Cell) -> Mug? { try @mugs.first_where(mug => mug.covers(cell)) }

pub fn Shelf.free_cells(self) -> List<Cell> {
  @cells.filter(cell => not @mugs.any(mug => mug.covers(cell)))
}

// Finds a way to stand one more mug on the shelf.
pub fn Shelf.find_room(self) -> Mug? {
  claim if result is some(mug) { @has_room_for(mug) }
  claim if result is none {
    every mug: Mug { not @has_room_for(mug) }
  }

  free = @free_cells()
  for body in free {
    for facing in Direction.all {
      if free.has(body.step(facing)) { return Mug { body, facing } }
    }
  }

  none
}

// Whether two mugs would share a cell after these motions.
pub spec fn Shelf.collide(self, motions: [Motion], i: Int, j: Int) -> Bool {
  @mugs[i].after(motions[i]).overlaps(@mugs[j].after(motions[j]))
}

// Whether the mugs would all be on the shelf, and clear of each other, after these motions.
pub spec fn Shelf.allows(self, motions: [Motion]) -> Bool {
  every i in 0..@mugs.size {
    @holds(@mugs[i].after(motions[i]))
      and every j in 0..@mugs.size { i == j or not @collide(motions, i, j) }
  }
}

// Whether a twist leads from one shelf to the other. Its jam is the one that `follow` finds. With a
// jam nothing moves, and otherwise each mug makes the motion that `follow` gives it.
pub spec fn is_twisted(before: Shelf, twist: Twist, jam: Jam?, after: Shelf) -> Bool {
  outcome = chain.follow(before, twist)
  if jam != outcome.jam { return false }
  if jam is not none { return identical(after, before) }
  after.cells == before.cells
    and after.mugs.size == before.mugs.size
    and every i, mug in before.mugs { after.mugs[i] == mug.after(outcome.motions[i]) }
}

// Makes the whole twist, or else returns its jam.
pub fn Shelf.twist(edit self, twist: Twist) -> Jam? {
  require 0 <= twist.mug < @mugs.size
  claim is_twisted(old self, twist, result, self)
  claim terminates
  claim never panics except [Cell.step]  // A cell's number could overflow, far off any real shelf.

  followed = chain.follow(self, twist)
  if followed.jam is none { @mugs = @mugs_after(followed.motions) }
  followed.jam
}

// The shelf that a twist would leave, unless it jams.
pub fn Shelf.twisted(self, twist: Twist) -> Shelf? {
  require 0 <= twist.mug < @mugs.size
  claim if result is some(after) { is_twisted(self, twist, none, after) }
  claim (result is none) == (chain.follow(self, twist).jam is not none)

  followed = chain.follow(self, twist)
  if followed.jam is not none { return none }
  Shelf { cells: @cells, mugs: @mugs_after(followed.motions) }
}

fn Shelf.mugs_after(self, motions: [Motion]) -> List<Mug> {
  List.filled_by(@mugs.size, i => @mugs[i].after(motions[i]))
}
