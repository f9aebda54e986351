// A new shelf for each day, which is the same for everyone.
import random { Rng }
import time { Date }
import ./levels { Level }
import ./packer
import ./shelf { Shelf }
import ./solver

const outlines: List<List<Int>> = [
  [4, 5, 6, 5, 4],
  [3, 4, 5, 6, 5, 4],
  [5, 6, 5, 6, 5],
  [3, 4, 5, 6, 5, 4, 3],
  [5, 6, 7, 6, 5],
]

const least_par = 4

// A shelf that needs a longer search is passed over, so that the page isn't kept waiting.
const search_limit = 60
const steps_in_a_climb = 100

pub fn level(date: Date) -> Level {
  claim result.par >= 4
  claim solver.is_par(result.shelf, result.par)
  claim result.id == :daily(date)

  var rng = random.new(date.day_number())
  empty = Shelf(packer.outline(outlines[rng.below(outlines.size)]))
  loop {
    (shelf, par) = climb(empty, edit rng)
    if par < least_par { continue }
    return Level {
      id: :daily(date),
      name: "Daily Firing",
      note: "A fresh shelf is packed each day, and everyone gets the same one.",
      par,
      shelf,
    }
  }
}

// Few random shelves are hard. So this repacks a patch at a time, and keeps each change that leaves
// the shelf no easier.
fn climb(empty: Shelf, edit rng: Rng) -> (Shelf, Int) {
  claim result.1 == 0 or solver.is_par(result.0, result.1)

  var best = copy empty, par = 0
  for _ in 0..steps_in_a_climb {
    shelf = packer.repack_patch(best, edit rng)
    if solver.solve(shelf, limit: search_limit) is :way(twists) and twists.size >= par {
      best = shelf
      par = twists.size
    }

    if par >= least_par { break }
  }

  (best, par)
}
