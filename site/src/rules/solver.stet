// Finds the fewest twists that make room for one more mug.
import ./chain { Twist }
import ./hex { Spin }
import ./mug { Mug }
import ./shelf { Shelf }

part proofs/solver

// A shove can't always be taken back by another twist, so a shelf can reach a dead end.
pub type Answer = way(List<Twist>) | dead_end | gave_up

// `trail` has the shelves along the way, from the start.
type Route { shelf: Shelf, twists: List<Twist>, trail: ProofOnly<List<Shelf>> }

// The search is breadth first, and gives up once it has seen more than `limit` arrangements.
pub fn solve(start: Shelf, limit: Int = 5000) -> Answer {
  // The way that's found works, and none is shorter. A dead end has no way out, however long.
  claim if result is :way(twists) {
    any run: Run { run.twists == twists and makes_room(start, run) }
  }

  claim if result is :way(twists) { is_par(start, twists.size) }

  claim if result is :dead_end {
    every run: Run { not makes_room(start, run) }
  }

  if start.find_room() is not none {
    proof is_a_way(start, Run { twists: [], shelves: [start] })
    return :way([])
  }

  var seen = Set<List<Mug>>(), routes = Deque<Route>()
  seen.add(start.mugs)
  routes.push_back(Route { shelf: start, twists: [], trail: proof_only([start]) })
  spec var found: List<Route> = [routes[0]]
  spec var done = 0
  while routes.pop_front() is some(route) {
    invariant is_search(start, found, done)
      and is_queued(routes, found, done)
      and are_found(seen, found)

    nexts = next_shelves(route.shelf)
    for i, (twist, shelf) in nexts {
      invariant is_search(start, found, done)
        and is_queued(routes, found, done + 1)
        and are_found(seen, found)
      invariant done < found.size and found[done] == route
      invariant every j in 0..i { is_found(found, nexts[j].1, route.twists.size + 1) }

      if seen.has(shelf.mugs) { continue }
      next = Route {
        shelf,
        twists: route.twists + [twist],
        trail: proof_only(route.trail + [shelf]),
      }

      proof extends(start, route, twist, next)
      if shelf.find_room() is not none {
        proof is_a_way(start, run_of(next))
        proof none_is_shorter(start, found, done)
        return :way(next.twists)
      }

      proof adds(start, found, done, next)
      spec found = found + [next]
      seen.add(shelf.mugs)
      routes.push_back(next)
    }

    proof finishes(start, found, done)
    spec done += 1
    if seen.size > limit { return :gave_up }
  }

  proof none_is_shorter(start, found, done)
  :dead_end
}

// Each twist that doesn't jam, with the shelf that it leaves.
pub fn next_shelves(shelf: Shelf) -> List<(Twist, Shelf)> {
  claim every (twist, next) in result { leads_to(shelf, twist, next) }
  claim every mug in 0..shelf.mugs.size {
    every spin: Spin { is_listed(shelf, Twist { mug, spin }, result) }
  }

  var found = List<(Twist, Shelf)>()
  for mug in 0..shelf.mugs.size {
    invariant every (twist, next) in found { leads_to(shelf, twist, next) }

    for spin in Spin.all {
      twist = Twist { mug, spin }
      if shelf.twisted(twist) is some(next) { found.push((twist, next)) }
    }
  }

  found
}

// What follows is the vocabulary of the claims above.

// Some twists, with the shelf before and after each.
spec data Run { twists: List<Twist>, shelves: List<Shelf> }

spec fn leads_to(before: Shelf, twist: Twist, after: Shelf) -> Bool {
  0 <= twist.mug < before.mugs.size and before.twisted(twist) == after
}

spec fn is_listed(shelf: Shelf, twist: Twist, nexts: [(Twist, Shelf)]) -> Bool {
  next = shelf.twisted(twist) else return true
  nexts.has((twist, next))
}

spec fn is_run(start: Shelf, run: Run) -> Bool {
  run.shelves.size == run.twists.size + 1
    and run.shelves[0] == start
    and every i, twist in run.twists { leads_to(run.shelves[i], twist, run.shelves[i + 1]) }
}

spec fn has_room(shelf: Shelf) -> Bool { shelf.find_room() is not none }

spec fn makes_room(start: Shelf, run: Run) -> Bool {
  is_run(start, run) and has_room(run.shelves[run.twists.size])
}

// This many twists can make room, and no fewer can.
pub spec fn is_par(shelf: Shelf, par: Int) -> Bool {
  (any run: Run { makes_room(shelf, run) and run.twists.size == par })
    and every run: Run { not makes_room(shelf, run) or run.twists.size >= par }
}
