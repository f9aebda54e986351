// Half-played shelves, as they're kept and resumed.
import random
import test_tabs { BrowserTab, css, wait }
import ../helpers/models { places }
import ../helpers/questions { all_drawn, marked, message, stars, title, twists }
import ../helpers/steps { choose, fire, follow_hint, open_game, twist }
import ../rules/levels
import ../rules/shelf { Shelf }
import ../rules/solver

with test_tabs

// The labels of the shelves that the open dresser marks.
fn half_played(tab: BrowserTab) -> List<Text> { tab.texts(css(".nook:has(.kept) .tag")) }

test "a round outlasts a reload, with its Undo, until it's fired" {
  tab = open_game()
  tab.set_frame_rate(4)
  choose(tab, "18.")
  twist(tab, 1, "clockwise")
  for mug in [1, 7] { twist(tab, mug, "counterclockwise") }
  left = all_drawn(tab)
  tab.reload()
  expect title(tab) == "Shelf 18" and all_drawn(tab) == left and twists(tab) == "3"
  choose(tab, "18.")
  expect all_drawn(tab) == left and twists(tab) == "3"
  tab.click("Undo")
  expect twists(tab) == "2"

  for mug in [7, 5] { twist(tab, mug, "counterclockwise") }
  twist(tab, 3, "clockwise")
  for mug in [9, 15] { twist(tab, mug, "counterclockwise") }
  fire(tab)
  expect twists(tab) == "7" and stars(tab) == "3 of 3 stars"
  tab.reload()
  expect title(tab) == "Shelf 1"
  choose(tab, "18.")
  expect all_drawn(tab) == places(levels.all[17].shelf) and twists(tab) == "0"
}

test "a hint outlasts a reload, but not a Restart" {
  restarts = each(false, true)
  tab = open_game()
  choose(tab, "4.")
  tab.click("Hint")
  if restarts { tab.click("Restart") }
  tab.reload()
  for mug in [1, 3] { twist(tab, mug, "counterclockwise") }
  fire(tab)
  expect stars(tab) == if restarts { "3 of 3 stars" } else { "2 of 3 stars" }
}

test "a shelf is resumed by the dresser, and by Next shelf" {
  tab = open_game()
  choose(tab, "2.")
  twist(tab, 2, "clockwise")
  left = all_drawn(tab)
  choose(tab, "2.")
  expect twists(tab) == "1" and all_drawn(tab) == left
  choose(tab, "1.")
  twist(tab, 3, "counterclockwise")
  fire(tab)
  tab.click("Next shelf")
  expect twists(tab) == "1" and all_drawn(tab) == left and tab.is_visible("Add it and fire")
}

test "tabs on different shelves keep each other's rounds, and the dresser marks them" {
  (first, second) = (open_game(), open_game())
  choose(first, "4.")
  choose(second, "18.")
  twist(first, 1, "counterclockwise")
  twist(second, 1, "clockwise")
  third = open_game()
  third.click("Shelves")
  expect half_played(third) == ["4. Two Steps", "18. Master Potter"]
  expect third.texts(css(".kept")) == ["1 twist", "1 twist"]
  third.click("18. Master Potter, 0 of 3 stars, 1 twist kept")
  expect twists(third) == "1" and all_drawn(third) == all_drawn(second)
  choose(third, "4.")
  expect twists(third) == "1" and all_drawn(third) == all_drawn(first)

  third.store(:local, "round/4", "nonsense")
  third.reload()
  expect title(third) == "Shelf 4" and twists(third) == "0"
  expect all_drawn(third) == places(levels.all[3].shelf)
  choose(third, "18.")
  expect twists(third) == "1"
}

test "the dresser's marks follow another tab, and a hint alone earns none" {
  (watcher, player) = (open_game(), open_game())
  watcher.click("Shelves")
  player.click("Hint")
  expect half_played(watcher) == []
  twist(player, 3, "counterclockwise")
  choose(player, "Today")
  for _ in 0..2 { follow_hint(player) }
  expect half_played(watcher) == ["1. First Firing", "Today"]
  expect watcher.texts(css(".kept")) == ["1 twist", "2 twists"]
  player.click("Restart")
  expect half_played(watcher) == ["1. First Firing"]
  choose(player, "1.")
  player.click(each("Undo", "Add it and fire"))
  expect half_played(watcher) == []
}

test "a round that can't be read, or that the rules don't allow, is dropped alone" {
  tab = open_game()
  tab.store(:local, "progress", `{"best":{"4":2}}`)
  choose(tab, "18.")
  twist(tab, 1, "clockwise")
  choose(tab, "4.")
  twist(tab, 1, "counterclockwise")
  kept = `{"twists":[{"mug":0,"spin":"counterclockwise"}],"undoable":1,"was_hinted":false}`
  expect tab.stored(:local, "round/4") == kept
  spoiled = each(
    "",
    "nonsense",
    kept.replace("counterclockwise", "sideways"),
    kept.replace("counterclockwise", "clockwise"),
    kept.replace(`"mug":0`, `"mug":5`),
    kept.replace(`"undoable":1`, `"undoable":2`),
    kept.replace(`,"was_hinted":false`, ""),
  )
  tab.store(:local, "round/4", spoiled)
  tab.reload()
  tab.click("Shelves")
  expect half_played(tab) == ["18. Master Potter"]
  tab.click("4. Two Steps, 2 of 3 stars")
  expect twists(tab) == "0" and all_drawn(tab) == places(levels.all[3].shelf)
  choose(tab, "18.")
  expect twists(tab) == "1"
}

test "with two tabs on one shelf the later change is kept, and what changes nothing isn't one" {
  (first, second) = (open_game(), open_game())
  second.click("Hint")
  twist(first, 3, "counterclockwise")
  for _ in 0..2 { twist(first, 4, "clockwise") }
  later = (twists(first), all_drawn(first))
  kept = first.stored(:local, "round/1")

  // The second tab is left with just its hint, and hasn't yet heard of the twists.
  second.click("Restart")
  second.click("Hint")
  second.store(:local, "round/1", kept, is_heard: false)

  // These are a second hint, an Undo with nothing to undo, and a jam.
  for key in ["h", "z", "right"] { second.press(key) }
  expect twists(second) == "0" and marked(second) == [1]
  second.reload()
  expect (twists(second), all_drawn(second)) == later and twists(second) != "0"
}

test "a pick and its marks go when another page changes that shelf's round, and only then" {
  (first, second) = (open_game(), open_game())
  twist(first, 3, "clockwise")
  choose(second, "18.")
  twist(second, 1, "clockwise")
  expect marked(first) == [1] and first.is_enabled("Twist clockwise")
  choose(second, "1.")
  second.click("Hint")
  expect marked(first) == [] and message(first) == "Pick a mug to twist."
}

test "a fired shelf stays on show until another page has a new round of it" {
  (first, second) = (open_game(), open_game())
  twist(first, 3, "counterclockwise")
  fire(first)
  expect twists(second) == "0"
  choose(second, "18.")
  twist(second, 1, "clockwise")
  expect stars(first) == "3 of 3 stars"
  choose(second, "1.")
  twist(second, 2, "clockwise")
  expect twists(first) == "1" and all_drawn(first) == all_drawn(second)
  expect first.count(css(".stage-cold")) == 1
}

test "a round that the browser won't store is warned of once, and lasts for the visit" {
  tab = open_game()
  choose(tab, "4.")
  tab.set_storage_full(true)
  for mug in [1, 3] { twist(tab, mug, "counterclockwise") }
  expect tab.count(css(".toast", showing: "can't save your twists")) == 1
  choose(tab, "1.")
  choose(tab, "4. Two Steps, 0 of 3 stars, 2 twists kept")
  expect twists(tab) == "2"

  // Once there's space again, the next change is stored.
  tab.set_storage_full(false)
  tab.click("Undo")
  choose(tab, "4.")
  expect twists(tab) == "1"
  tab.reload()
  expect twists(tab) == "1"
}

test "a round that the browser wouldn't store gives way to one that another page has kept since" {
  (first, second) = (open_game(), open_game())
  for tab in [first, second] { choose(tab, "18.") }
  first.set_storage_full(true)
  twist(first, 1, "clockwise")
  first.set_storage_full(false)
  for _ in 0..2 { follow_hint(second) }
  wait(1s)
  expect twists(first) == "2" and all_drawn(first) == all_drawn(second)
  second.click("Restart")
  expect twists(first) == "0"
}

// A round as a plain list of its shelves, and a tab with the shelf that it has open.
data Model { shelves: List<Shelf>, was_hinted: Bool = false }
data Seat { tab: BrowserTab, level: Int }

fn fresh(level: Int) -> Model { Model { shelves: [levels.all[level].shelf] } }

// The model has one round for each shelf, so no page may show or play on from an older one.
test "two tabs that play, leave and come back at random always show each shelf's latest round" {
  set_time_limit(120s)
  var rng = random.new(each(0..4)), kept = List.filled_by(4, level => fresh(level))
  var seats = List.filled_by(2, _ => Seat { tab: open_game(), level: 0 })
  for seat in seats { seat.tab.set_frame_rate(4) }
  for _ in 0..60 {
    edit seat = seats[rng.below(2)]
    (tab, before) = (seat.tab, copy kept[seat.level])
    shelf = before.shelves[before.shelves.size - 1]
    match rng.below(10) {
      0..=3 => {
        moves = solver.next_shelves(shelf)
        if moves.is_empty() { continue }
        (move, next) = moves[rng.below(moves.size)]
        twist(tab, move.mug + 1, move.spin.name)
        kept[seat.level].shelves.push(next)
      }
      4 => {
        tab.press("z")
        kept[seat.level].shelves.truncate(max(before.shelves.size - 1, 1))
      }
      5 => {
        tab.press("h")
        if solver.solve(shelf) is :way(way) and not way.is_empty() {
          kept[seat.level].was_hinted = true
        }
      }
      6 => {
        // Firing shows whether a hint was remembered, and then the shelf is started again.
        if shelf.find_room() is not none {
          fire(tab)
          over = before.shelves.size - 1 - levels.all[seat.level].par
          earned = if over > 2 { 1 } else if over > 0 or before.was_hinted { 2 } else { 3 }
          expect stars(tab) == "{earned} of 3 stars"
          choose(tab, "{seat.level + 1}.")
        } else {
          tab.click("Restart")
        }

        kept[seat.level] = fresh(seat.level)
      }
      else => {
        if rng.below(2) == 0 { tab.reload() }
        seat.level = rng.below(2) * 3
        choose(tab, "{seat.level + 1}.")
      }
    }

    wait(1s)
    for other in seats {
      shelves = kept[other.level].shelves
      count = shelves.size - 1
      expect twists(other.tab) == "{count}" and all_drawn(other.tab) == places(shelves[count])
      expect other.tab.is_disabled("Undo") == (count == 0)
    }
  }
}
