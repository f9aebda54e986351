// The hexagonal grid.
import json { Json }

// Columns count half cells, because each row sits half a cell along from the one above it. So the
// cells of one row are two columns apart.
pub data Cell { column: Int, row: Int }

// These go clockwise, and rows count downward.
pub table Direction | columns: Int | rows: Int | label: Str {
  east              | 2            | 0         | "right"
  south_east        | 1            | 1         | "down right"
  south_west        | -1           | 1         | "down left"
  west              | -2           | 0         | "left"
  north_west        | -1           | -1        | "up left"
  north_east        | 1            | -1        | "up right"
}

pub table Spin     | sign: Int {
  counterclockwise | -1
  clockwise        | 1
}

Spin is Json

pub fn Cell.step(self, direction: Direction) -> Cell {
  Cell { column: @column + direction.columns, row: @row + direction.rows }
}

// The next direction round, a sixth of a circle away.
pub fn Direction.turned(self, spin: Spin) -> Direction {
  Direction.all[(Int(self) + spin.sign + 6) % 6]
}

pub fn Spin.opposite(self) -> Spin {
  if self == :clockwise { :counterclockwise } else { :clockwise }
}

// A turn can be turned back.
claim every direction: Direction {
  every spin: Spin { direction.turned(spin).turned(spin.opposite()) == direction }
}

expect Direction.east.turned(:clockwise) == :south_east
expect Direction.east.turned(:counterclockwise) == :north_east
expect Direction.all.all(it => it.label.ends_with(if it.columns > 0 { "right" } else { "left" }))
expect Direction.all.all(it => it.label.starts_with("up") == (it.rows < 0))
expect Direction.all.all(it => it.label.starts_with("down") == (it.rows > 0))
