// Twisting a mug by dragging it round. Nothing is twisted until it's let go. press.stet says which
// mug is grabbed.
import page
import ./game
import ./geometry { Frame, Point, center, degrees_per_twist, pose_of, swept_angle }
import ./rules/hex { Spin }
import ./rules/shelf { Shelf }

// A press is no drag until it has gone further than this from where it began, in CSS pixels.
const tap_slip = 14.0

// These are fractions of a twist. A drag is drawn from the first on, and counts from the second.
const slack = 0.12
const enough = 0.45

type Grip {
  pointer: Int,
  mug: Int,
  from: Point,
  from_on_screen: Point,
  shelf: Shelf,
  degrees: F64 = 0.0,
  is_drag: Bool = false,
}

var grip: Grip? = none

pub fn is_held_by_another(pointer: Int) -> Bool {
  @grip is some(grip) and grip.pointer != pointer and is_current(grip)
}

pub fn grab(mug: Int?, event: PointerEvent) {
  @grip = mug.map(number => Grip {
    pointer: event.id,
    mug: number,
    from: on_shelf(event),
    from_on_screen: on_screen(event),
    shelf: game.shelf,
  })
}

pub fn move(event: PointerEvent) {
  swing = swing_to(event) else return
  if swing.abs() < slack {
    game.stop_aiming()
  } else {
    game.aim(spin_of(swing), fraction: min(swing.abs(), 1.0))
  }
}

pub fn release(event: PointerEvent) {
  if swing_to(event) is some(swing) and swing.abs() >= enough {
    game.twist_selected(spin_of(swing))
  }

  cancel(event.id)
}

pub fn cancel(pointer: Int) {
  if @grip?.pointer != pointer { return }
  @grip = none
  game.stop_aiming()
}

// A key can change the shelf or the selection in the middle of a drag, which ends it.
fn is_current(held: Grip) -> Bool { game.selected == held.mug and game.shelf == held.shelf }

// Follows a pointer that holds a mug, and returns how many twists clockwise it has dragged it.
fn swing_to(event: PointerEvent) -> F64? {
  held = try @grip
  if held.pointer != event.id or not is_current(held) { return none }
  degrees = swept_angle(game.shelf.mugs[held.mug], held.from, on_shelf(event), held.degrees)
  is_drag = held.is_drag or held.from_on_screen.distance_to(on_screen(event)) > tap_slip
  @grip = Grip { ..held, degrees, is_drag }
  if is_drag { degrees / degrees_per_twist } else { 0.0 }
}

// Where the pointer is in the drawing.
pub fn on_shelf(event: PointerEvent) -> Point {
  svg = page.rect("#shelf") else panic("a pointer is on the shelf")
  Frame.around(game.shelf.cells).point_under(svg, on_screen(event))
}

fn on_screen(event: PointerEvent) -> Point { Point { x: event.client_x, y: event.client_y } }

fn spin_of(swing: F64) -> Spin {
  if swing > 0.0 { :clockwise } else { :counterclockwise }
}
