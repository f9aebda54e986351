// One mug, the ways that it can move, and what it does to a mug that's in its way.
import ./hex { Cell, Direction, Spin }

// A mug takes up two cells: its body's, and the next one in the direction that its handle faces.
pub data Mug { body: Cell, facing: Direction }

pub type Motion = still | turn(Spin) | slide(Direction)

pub fn Mug.handle(self) -> Cell { @body.step(@facing) }

pub fn Mug.covers(self, cell: Cell) -> Bool { cell == @body or cell == @handle() }

pub fn Mug.overlaps(self, other: Mug) -> Bool { @covers(other.body) or @covers(other.handle()) }

pub fn Mug.after(self, motion: Motion) -> Mug {
  match motion {
    :still => self
    :turn(spin) => Mug { body: @body, facing: @facing.turned(spin) }
    :slide(direction) => Mug { body: @body.step(direction), facing: @facing }
  }
}

// The other claims describe a move by `after`, so this says what that does.
pub proof fn moves_one_step(mug: Mug, spin: Spin, direction: Direction) {
  // A mug that turns keeps its body still, and its handle goes to the next cell round that way.
  spec turned = mug.after(:turn(spin))
  claim turned.body == mug.body and alignment(mug.facing, turned.facing) > 0
  claim spin.sign * torque(mug.facing, turned.facing) > 0

  // A mug that slides takes its handle with it.
  spec slid = mug.after(:slide(direction))
  claim slid.body == mug.body.step(direction) and slid.handle() == mug.handle().step(direction)
}

// How `other` has to move when this mug makes this motion.
pub fn Mug.push(self, motion: Motion, other: Mug) -> Motion {
  // A mug is pushed exactly when it's in the way.
  claim if motion != :still and not @overlaps(other) {
    (result != :still) == @after(motion).overlaps(other)
  }

  // How it's pushed is claimed by the two functions below, whose answers aren't altered.
  claim if motion is :turn(spin) { result == @sweep(spin, other) }
  claim if motion is :slide(direction) { result == @bump(direction, other) }
  claim if motion == :still { result == :still }

  match motion {
    :still => :still
    :turn(spin) => @sweep(spin, other)
    :slide(direction) => @bump(direction, other)
  }
}

fn Mug.sweep(self, spin: Spin, other: Mug) -> Motion {
  // A body is shoved along the line that the handle travels.
  claim if result is :slide(direction) { @handle().step(direction) == other.body }

  // Only a handle that's met is turned.
  claim (result is :turn(_)) == (@after(:turn(spin)).handle() == other.handle())

  // It turns the way that it's pressed, which is at right angles to the swinging handle.
  claim if result is :turn(way) and not @overlaps(other) {
    way.sign * spin.sign * alignment(other.facing, @facing.turned(spin)) > 0
  }

  facing = @facing.turned(spin)
  reached = @body.step(facing)
  if reached == other.body { return :slide(facing.turned(spin)) }
  if reached != other.handle() { return :still }

  // Handles mesh like gears, unless they lie side by side. Then one is swept ahead of the other.
  :turn(if other.facing == @facing { spin } else { spin.opposite() })
}

fn Mug.bump(self, direction: Direction, other: Mug) -> Motion {
  // A line of bodies slides as one.
  claim if @after(:slide(direction)).covers(other.body) { result == :slide(direction) }

  // Any other mug that's met is met by its handle. That turns the way that it's pressed, unless
  // it's met end on.
  spec moved_mug = @after(:slide(direction))
  claim if moved_mug.covers(other.handle()) and not moved_mug.covers(other.body) {
    match result {
      :still => false
      :turn(way) => way.sign * torque(other.facing, direction) > 0
      :slide(way) => way == direction and torque(other.facing, direction) == 0
    }
  }

  moved = @after(:slide(direction))
  if moved.covers(other.body) { return :slide(direction) }
  if not moved.covers(other.handle()) { return :still }

  // A handle swings away from the blow. One that's hit end on has no side to swing to.
  match (Int(direction) - Int(other.facing)).floor_mod(6) {
    1 | 2 => :turn(:clockwise)
    4 | 5 => :turn(:counterclockwise)
    else => :slide(direction)
  }
}

// How hard a force turns a handle clockwise. This is their cross product, give or take a scale.
spec fn torque(handle: Direction, force: Direction) -> Int {
  handle.columns * force.rows - handle.rows * force.columns
}

// How far two directions agree. This is their dot product, since a row is √3 columns high.
spec fn alignment(a: Direction, b: Direction) -> Int { a.columns * b.columns + 3 * a.rows * b.rows }
