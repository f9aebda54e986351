// Finds the fewest twists that make room for one more mug.
import ./chain { Twist }
import ./hex { Spin }
import ./mug { Mug }
import ./shelf { Shelf }

// A shove can't always be taken back by another twist, so a shelf can reach a dead end.
pub type Answer = way(List<Twist>) | dead_end | gave_up

type Route { shelf: Shelf, twists: List<Twist> }

// The search is breadth first, and gives up once it has seen more than `limit` arrangements.
pub fn solve(start: Shelf, limit: Int = 5000) -> Answer {
  if start.find_room() is not none { return :way([]) }

  var seen = Set<List<Mug>>(), routes = Deque<Route>()
  seen.add(start.mugs)
  routes.push_back(Route { shelf: start, twists: [] })
  while routes.pop_front() is some(route) {
    for (twist, shelf) in next_shelves(route.shelf) {
      if seen.has(shelf.mugs) { continue }
      twists = route.twists + [twist]
      if shelf.find_room() is not none { return :way(twists) }
      seen.add(shelf.mugs)
      routes.push_back(Route { shelf, twists })
    }

    if seen.size > limit { return :gave_up }
  }

  :dead_end
}

// Each twist that doesn't jam, with the shelf that it leaves.
pub fn next_shelves(shelf: Shelf) -> List<(Twist, Shelf)> {
  var found = List<(Twist, Shelf)>(), trial = copy shelf
  for mug in 0..shelf.mugs.size {
    for spin in Spin.all {
      twist = Twist { mug, spin }

      // Most twists jam, and those leave the trial as it was.
      if trial.twist(twist) is none { found.push((twist, replace(edit trial, shelf))) }
    }
  }

  found
}
