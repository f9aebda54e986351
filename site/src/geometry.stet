// Where things are in the drawing, in which neighboring cells are 100 units apart.
import ./rules/hex { Cell }
import ./rules/mug { Mug }

const cell_width = 100.0
const row_height = 86.6
const margin = 100.0

// Without this, the mugs on a small shelf would be drawn as large as plates.
const narrowest_frame = 560.0

pub const degrees_per_twist = 60.0

pub data Point { x: F64, y: F64 }

// An angle is in degrees, clockwise from the right.
pub data Pose { at: Point, angle: F64 }

// The part of the plane that's drawn.
pub data Frame { middle: Point, width: F64, height: F64 }

pub fn center(cell: Cell) -> Point {
  Point { x: F64(cell.column) * cell_width / 2.0, y: F64(cell.row) * row_height }
}

pub fn pose_of(mug: Mug) -> Pose {
  Pose { at: center(mug.body), angle: F64(Int(mug.facing)) * degrees_per_twist }
}

pub fn Frame.around(cells: [Cell]) -> Frame {
  xs = cells.map(cell => center(cell).x)
  ys = cells.map(cell => center(cell).y)
  (left, right) = (xs.min() else 0.0, xs.max() else 0.0)
  (top, bottom) = (ys.min() else 0.0, ys.max() else 0.0)
  Frame {
    middle: Point { x: (left + right) / 2.0, y: (top + bottom) / 2.0 },
    width: max(right - left + 2.0 * margin, narrowest_frame),
    height: bottom - top + 2.0 * margin,
  }
}

pub fn Frame.view_box(self) -> Text {
  "{@middle.x - @width / 2.0} {@middle.y - @height / 2.0} {@width} {@height}"
}

// These two are for an SVG `transform`.
pub fn Point.translation(self) -> Text { "translate({@x.to_fixed(1)} {@y.to_fixed(1)})" }

pub fn Pose.rotation(self) -> Text { "rotate({@angle.to_fixed(1)})" }
