// Checks every way that two mugs can meet against plain mechanics, worked out in the plane.
import math { tau }

data Vector { x: F64, y: F64 }

fn between(from: Cell, to: Cell) -> Vector {
  Vector { x: F64(to.column - from.column) / 2.0, y: F64(to.row - from.row) * (tau / 6.0).sin() }
}

// Rows count downward, so a positive torque is clockwise.
fn torque(arm: Vector, force: Vector) -> F64 { arm.x * force.y - arm.y * force.x }

const origin = Cell { column: 0, row: 0 }

fn mugs_around(mug: Mug) -> List<Mug> {
  var mugs = List<Mug>()
  for row in -3..=3 {
    for column in -6..=6 {
      if (row + column) % 2 != 0 { continue }
      mugs.append(Direction.all.map(facing => Mug { body: Cell { column, row }, facing }))
    }
  }

  mugs.filter(other => not mug.overlaps(other))
}

fn turn_by(twisting: F64) -> Motion {
  :turn(if twisting > 0.0 { :clockwise } else { :counterclockwise })
}

test "a swinging handle turns another the way that its force would" {
  mug = Mug { body: origin, facing: each(Direction.all) }
  spin = each(Spin.all)
  reached = mug.after(:turn(spin)).handle()
  radius = between(origin, reached)
  tangent = Vector { x: -radius.y * F64(spin.sign), y: radius.x * F64(spin.sign) }
  met = mugs_around(mug).filter(other => other.handle() == reached)
  expect met.size == 4
  for other in met {
    expect mug.push(:turn(spin), other) == turn_by(torque(between(other.body, reached), tangent))
  }
}

test "a sliding mug turns a handle the way that its force would" {
  mug = Mug { body: origin, facing: each(Direction.all) }
  direction = each(Direction.all)
  moved = mug.after(:slide(direction))
  met = mugs_around(mug)
    .filter(other => moved.covers(other.handle()) and not moved.covers(other.body))
  expect not met.is_empty()
  for other in met {
    twisting = torque(between(other.body, other.handle()), between(origin, moved.body))
    expected: Motion = if twisting.abs() < 0.01 { :slide(direction) } else { turn_by(twisting) }
    expect mug.push(:slide(direction), other) == expected
  }
}
