// Why the search is right. `found` has every route that was ever queued, in order, and the first
// `done` of them have had all their twists tried.
part of solver

spec fn run_of(route: Route) -> Run { Run { twists: route.twists, shelves: route.trail } }

spec fn is_route(start: Shelf, route: Route) -> Bool {
  is_run(start, run_of(route))
    and route.trail[route.twists.size] == route.shelf
    and route.shelf.cells == start.cells
}

spec fn is_found(found: [Route], shelf: Shelf, within: Int) -> Bool {
  any route in found { route.shelf == shelf and route.twists.size <= within }
}

spec fn is_tried(found: [Route], route: Route) -> Bool {
  every twist: Twist {
    every next: Shelf {
      if leads_to(route.shelf, twist, next) { is_found(found, next, route.twists.size + 1) }
    }
  }
}

spec fn is_search(start: Shelf, found: [Route], done: Int) -> Bool {
  0 <= done <= found.size
    and is_found(found, start, 0)
    and every route in found { is_route(start, route) and not has_room(route.shelf) }
    and every i in 0..done { is_tried(found, found[i]) }
    and every i in done..found.size {
      every j in 0..found.size {
        found[j].twists.size <= found[i].twists.size + 1
          and (j > i or found[j].twists.size <= found[i].twists.size)
      }
    }
}

spec fn is_queued(routes: Deque<Route>, found: [Route], from: Int) -> Bool {
  routes.size == found.size - from and every i in 0..routes.size { routes[i] == found[from + i] }
}

spec fn are_found(seen: Set<List<Mug>>, found: [Route]) -> Bool {
  every mugs in seen {
    any route in found { route.shelf.mugs == mugs }
  }
}

proof fn is_a_way(start: Shelf, way: Run) {
  require makes_room(start, way)
  claim any run: Run { run.twists == way.twists and makes_room(start, run) }
}

proof fn extends(start: Shelf, route: Route, twist: Twist, next: Route) {
  require is_route(start, route) and leads_to(route.shelf, twist, next.shelf)
  require next.twists == route.twists + [twist] and next.trail == route.trail + [next.shelf]
  claim is_route(start, next)
}

proof fn adds(start: Shelf, found: [Route], done: Int, next: Route) {
  require is_search(start, found, done) and done < found.size
  require is_route(start, next) and not has_room(next.shelf)
  require next.twists.size == found[done].twists.size + 1
  claim is_search(start, found + [next], done)
}

proof fn finishes(start: Shelf, found: [Route], done: Int) {
  require is_search(start, found, done) and done < found.size and is_tried(found, found[done])
  claim is_search(start, found, done + 1)
}

// Every shelf that's no further off than the next route to try has been found, by induction.
proof fn was_found(start: Shelf, found: [Route], done: Int, run: Run, steps: Int) {
  require is_search(start, found, done) and is_run(start, run) and 0 <= steps <= run.twists.size
  require done == found.size or steps <= found[done].twists.size
  claim is_found(found, run.shelves[steps], steps)

  if steps > 0 { was_found(start, found, done, run, steps - 1) }
}

proof fn none_is_shorter(start: Shelf, found: [Route], done: Int) {
  require is_search(start, found, done)
  claim every run: Run {
    if done == found.size or run.twists.size <= found[done].twists.size {
      not makes_room(start, run)
    }
  } by {
    if is_run(start, run) { was_found(start, found, done, run, run.twists.size) }
  }
}
