import random
import ./levels
import ./packer
import ./picture { shelf_of }

fn centered_code(original: Shelf) -> Text? { code.write(try centered(original)) }

test "a tie goes to the highest place, and then the leftmost" {
  // Shelf 1 is as near in two places side by side. Shelf 4 is in three, and the highest of those
  // isn't the leftmost.
  expect centered_code(levels.all[0].shelf) == "xxxx-xxxxx-xo1oxx-x6oo4xx-xo4oxx-xxxxx-xxxx"
  expect centered_code(levels.all[3].shelf) == "xxxx-xooox-xo635x-xx5ooxx-xxo6xx-xxxxx-xxxx"
}

test "a shelf that fills the hexagon stays where it is, and so does one with no cells" {
  same = each(levels.all[17].shelf, Shelf([]))
  expect centered(same) == same
}

test "a shelf that's too wide or too tall fits nowhere" {
  expect centered_code(shelf_of("→ + . . . . .")) == "xxxx-xxxxx-xxxxxx-1oooooo-xxxxxx-xxxxx-xxxx"
  expect centered(shelf_of("→ + . . . . . .")) is none
  expect centered(Shelf(packer.outline([1, 2, 1, 2, 1, 2, 1, 2]))) is none
}

// The average of the cells' centers in the plane, where neighbors are 1 apart.
fn average(cells: [Cell]) -> (F64, F64) {
  count = F64(cells.size)
  x = cells.sum(it => F64(it.column) / 2.0)
  y = cells.sum(it => F64(it.row) * F64(3).sqrt() / 2.0)
  (x / count, y / count)
}

// Slides the cells over the whole hexagon, from the top left, and measures each place that fits.
fn plainly_centered(cells: [Cell]) -> List<Cell>? {
  (middle_x, middle_y) = average(hexagon)
  var best: List<Cell>? = none, least = 100.0
  for rows in -12..=12 {
    for columns in -18..=18 {
      slid = cells.map(it => Cell { column: it.column + columns, row: it.row + rows })
      if not slid.all(it => hexagon.has(it)) { continue }
      (x, y) = average(slid)
      distance = ((x - middle_x) * (x - middle_x) + (y - middle_y) * (y - middle_y)).sqrt()
      if distance < least - 0.000001 {
        best = slid
        least = distance
      }
    }
  }

  best
}

test "any shelf stands where a search in the plane puts it" (seed: u32) {
  var rng = random.new(seed)
  outline = packer.outline(List.filled_by(1 + rng.below(8), row => 1 + row % 2 + 2 * rng.below(4)))
  var original = Shelf(rng.sample(outline, 1 + rng.below(outline.size)))
  packer.fill(edit original, edit rng)
  expect centered(original)?.cells == plainly_centered(original.cells)
  if centered(original) is some(copied) {
    expect copied.mugs.map(it => (copied.cells.find(it.body), it.facing))
      == original.mugs.map(it => (original.cells.find(it.body), it.facing))
  }
}

test "each numbered shelf stands where a search in the plane puts it" {
  original = each(levels.all).shelf
  expect centered(original)?.cells == plainly_centered(original.cells)
}
