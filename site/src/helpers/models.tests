// What the page should draw, worked out plainly. These stay apart from the code that they check, or
// one slip would change both.
import math { tau }
import ../rules/mug { Mug }
import ../rules/shelf { Shelf }

// What `all_drawn` should give for this shelf, worked out without geometry.stet.
pub fn places(shelf: Shelf) -> List<Text> {
  shelf.mugs.map(mug => {
    y = (F64(mug.body.row) * 86.6).to_fixed(1)
    "translate({mug.body.column * 50}.0 {y}) rotate({Int(mug.facing) * 60}.0)"
  })
}

// Points just inside a mug's outline, all round its body and along both sides of its handle.
// They're worked out from top_mug.stet's shapes, without geometry.stet.
pub fn outline(mug: Mug) -> List<(F64, F64)> {
  var points = List.filled_by(24, i => {
    angle = F64(i) * tau / 24.0
    (48.5 * angle.cos(), 48.5 * angle.sin())
  })

  for i in 1..=20 {
    t = F64(i) / 20.0
    (x, y) = on_handle(t)
    (dx, dy) = (on_handle(t + 0.001).0 - x, on_handle(t + 0.001).1 - y)
    for side in [-7.5, 7.5] {
      (edge_x, edge_y) = (x + side * dy / dx.hypot(dy), y - side * dx / dx.hypot(dy))
      points += [(edge_x, edge_y), (edge_x, -edge_y)]
    }
  }

  angle = F64(Int(mug.facing)) * tau / 6.0
  points.map(
    ((x, y)) => (
      F64(mug.body.column) * 50.0 + x * angle.cos() - y * angle.sin(),
      F64(mug.body.row) * 86.6 + x * angle.sin() + y * angle.cos(),
    )
  )
}

// Half of a handle's curve, from the body at 0 to the tip at 1.
fn on_handle(t: F64) -> (F64, F64) {
  u = 1.0 - t
  (a, b, c, d) = (u * u * u, 3.0 * u * u * t, 3.0 * u * t * t, t * t * t)
  (38.0 * a + 68.0 * b + 99.0 * (c + d), -22.0 * a - 33.0 * b - 28.0 * c)
}
