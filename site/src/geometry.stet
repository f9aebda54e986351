// Where things are in the drawing, in which neighboring cells are 100 units apart.
import math { tau }
import page { Rect }
import ./rules/hex { Cell }
import ./rules/mug { Motion, Mug }
import ./rules/shelf { Shelf }

const cell_width = 100.0
const row_height = 86.6
const cell_radius = 57.7
const shortest_lever = 32.0
const margin = 100.0

// A handle's root is wider than the side of the cell that it crosses. It's all within this distance
// of that side's middle, and no other mug is.
const root_radius = 37.5

// Without this, the mugs on a small shelf would be drawn as large as plates.
const narrowest_frame = 560.0

pub const degrees_per_twist = 60.0

pub data Point { x: F64, y: F64 }

// An angle is in degrees, clockwise from the right.
pub data Pose { at: Point, angle: F64 }

// The part of the plane that's drawn.
pub data Frame { middle: Point, width: F64, height: F64 }

pub fn center(cell: Cell) -> Point {
  Point { x: F64(cell.column) * cell_width / 2.0, y: F64(cell.row) * row_height }
}

pub fn pose_of(mug: Mug) -> Pose {
  Pose { at: center(mug.body), angle: F64(Int(mug.facing)) * degrees_per_twist }
}

// Where a mug is when it has made this fraction of a motion.
pub fn pose_during(mug: Mug, motion: Motion, fraction: F64) -> Pose {
  pose_of(mug).toward(pose_of(mug.after(motion)), fraction)
}

// Goes a fraction of the way to the target, turning the short way round.
pub fn Pose.toward(self, target: Pose, fraction: F64) -> Pose {
  Pose {
    at: Point {
      x: @at.x + (target.at.x - @at.x) * fraction,
      y: @at.y + (target.at.y - @at.y) * fraction,
    },
    angle: @angle + short_turn(@angle, target.angle) * fraction,
  }
}

// Whether the two are too close to tell apart.
pub fn Pose.is_near(self, other: Pose) -> Bool {
  @at.distance_to(other.at) < 0.3 and short_turn(@angle, other.angle).abs() < 0.3
}

pub fn Point.distance_to(self, other: Point) -> F64 { (other.x - @x).hypot(other.y - @y) }

// The turn from one angle to another, between -180 and 180.
fn short_turn(from: F64, to: F64) -> F64 { to - from - 360.0 * ((to - from) / 360.0).round() }

pub fn Frame.around(cells: [Cell]) -> Frame {
  xs = cells.map(cell => center(cell).x)
  ys = cells.map(cell => center(cell).y)
  (left, right) = (xs.min() else 0.0, xs.max() else 0.0)
  (top, bottom) = (ys.min() else 0.0, ys.max() else 0.0)
  Frame {
    middle: Point { x: (left + right) / 2.0, y: (top + bottom) / 2.0 },
    width: max(right - left + 2.0 * margin, narrowest_frame),
    height: bottom - top + 2.0 * margin,
  }
}

pub fn Frame.view_box(self) -> Text {
  "{@middle.x - @width / 2.0} {@middle.y - @height / 2.0} {@width} {@height}"
}

// The point that's under one on the screen, in an <svg> that fits this frame in its middle.
pub fn Frame.point_under(self, svg: Rect, on_screen: Point) -> Point {
  scale = max(@width / svg.width, @height / svg.height)
  Point {
    x: @middle.x + (on_screen.x - svg.x - svg.width / 2.0) * scale,
    y: @middle.y + (on_screen.y - svg.y - svg.height / 2.0) * scale,
  }
}

// The number of the mug that's drawn at a point, or else of the one whose cell it's in.
pub fn mug_number_at(shelf: Shelf, point: Point) -> Int? {
  rooted = shelf.mugs.find_where(mug => {
    (body, handle) = (center(mug.body), center(mug.handle()))
    root = Point { x: (body.x + handle.x) / 2.0, y: (body.y + handle.y) / 2.0 }
    root.distance_to(point) <= root_radius
  })

  if rooted is not none { return rooted }
  cell = try cell_at(shelf.cells, point)
  shelf.mugs.find_where(mug => mug.covers(cell))
}

fn cell_at(cells: [Cell], point: Point) -> Cell? {
  near = cells.filter(cell => center(cell).distance_to(point) <= cell_radius)
  try near.min_by(cell => center(cell).distance_to(point))
}

// How far clockwise a drag goes round a mug, in degrees. Its two ends don't say which way round it
// went, so this carries on from the answer for its last move, which is `so_far`.
pub fn swept_angle(mug: Mug, from: Point, to: Point, so_far: F64) -> F64 {
  axis = center(mug.body)

  // A grip near the middle has no leverage, so it drags the handle instead.
  start = if axis.distance_to(from) < shortest_lever { center(mug.handle()) } else { from }
  end = Point { x: start.x + to.x - from.x, y: start.y + to.y - from.y }
  so_far + short_turn(axis.bearing_to(start) + so_far, axis.bearing_to(end))
}

fn Point.bearing_to(self, other: Point) -> F64 { (other.y - @y).atan2(other.x - @x) * 360.0 / tau }

// These two are for an SVG `transform`.
pub fn Point.translation(self) -> Text { "translate({@x.to_fixed(1)} {@y.to_fixed(1)})" }

pub fn Pose.rotation(self) -> Text { "rotate({@angle.to_fixed(1)})" }
