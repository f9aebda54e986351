import ./helpers/models { outline }
import ./rules/levels

const origin = Cell { column: 0, row: 0 }

test "a handle swings the short way past the right" {
  up_right = Mug { body: origin, facing: :north_east }
  expect pose_during(up_right, :turn(:clockwise), 0.5).angle == 330.0
  right = Mug { body: origin, facing: :east }
  expect pose_during(right, :turn(:counterclockwise), 0.5).angle == -30.0
}

test "a mug slides without turning" {
  pose = pose_during(Mug { body: origin, facing: :west }, :slide(:south_west), 0.5)
  expect pose == Pose { at: Point { x: -25.0, y: 43.3 }, angle: 180.0 }
}

test "every point of a mug's outline belongs to that mug, on every numbered shelf" {
  shelf = levels.all[each(0..18)].shelf
  for number, mug in shelf.mugs {
    for (x, y) in outline(mug) { expect mug_number_at(shelf, Point { x, y }) == number }
  }
}
