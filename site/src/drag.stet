// Twisting a mug by dragging it round. Nothing is twisted until it's let go.
import ./game
import ./geometry { Point, center, degrees_per_twist, pose_of, swept_angle }
import ./rules/hex { Spin }
import ./rules/shelf { Shelf }

// These are fractions of a twist. The first lets a tap wobble without counting as a drag.
const slack = 0.12
const enough = 0.45

type Grip { pointer: Int, mug: Int, from: Point, shelf: Shelf, degrees: F64 = 0.0 }

var grip: Grip? = none

pub fn grab(pointer: Int, at: Point) {
  // A second finger is ignored.
  if @grip is some(grip) and grip.pointer != pointer and is_current(grip) { return }

  cell = geometry.cell_at(game.shelf.cells, at)
  mug = game.shelf.mugs.find_where(it => cell is some(pressed) and it.covers(pressed))
  game.select(mug)
  @grip = mug.map(number => Grip { pointer, mug: number, from: at, shelf: game.shelf })
}

pub fn move(pointer: Int, to: Point) {
  swing = swing_to(pointer, to) else return
  if swing.abs() < slack {
    game.stop_aiming()
  } else {
    game.aim(spin_of(swing), fraction: min(swing.abs(), 1.0))
  }
}

pub fn release(pointer: Int, at: Point) {
  if swing_to(pointer, at) is some(swing) and swing.abs() >= enough {
    game.twist_selected(spin_of(swing))
  }

  cancel(pointer)
}

pub fn cancel(pointer: Int) {
  if @grip?.pointer != pointer { return }
  @grip = none
  game.stop_aiming()
}

// A key can change the shelf or the selection in the middle of a drag, which ends it.
fn is_current(held: Grip) -> Bool { game.selected == held.mug and game.shelf == held.shelf }

// Follows a pointer that holds a mug, and returns how many twists clockwise it has dragged it.
fn swing_to(pointer: Int, to: Point) -> F64? {
  held = try @grip
  if held.pointer != pointer or not is_current(held) { return none }
  degrees = swept_angle(game.shelf.mugs[held.mug], held.from, to, held.degrees)
  @grip = Grip { ..held, degrees }
  degrees / degrees_per_twist
}

fn spin_of(swing: F64) -> Spin {
  if swing > 0.0 { :clockwise } else { :counterclockwise }
}
