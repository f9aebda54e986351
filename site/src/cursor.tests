// The workshop by keyboard.
import test_tabs { BrowserTab, css }
import ./helpers/questions { draft_code, refusal, spot, stars, twists }
import ./helpers/steps { choose, fire, open_game, twist }

fn tab_to(tab: BrowserTab, target: Str) {
  for _ in 0..20 {
    if not tab.is_focused(target) { tab.press("tab") }
  }

  expect tab.is_focused(target)
}

test "the workshop is used by keyboard alone, and none of its keys reaches the round"
    with test_tabs {
  tab = open_game()
  choose(tab, "4.")
  twist(tab, 1, "counterclockwise")
  kept = tab.stored(:local, "round/4")
  tab.press_in("Workshop", "enter")
  tab_to(tab, spot(1, 4))
  for key in ["enter", "space", "right", "right", "c", "down", "m", "left", "m", "t", "z", "z"] {
    tab.press(key)
  }

  made = "2oxo-ooo1o-oooooo-ooooooo-oooooo-ooooo-oooo"
  expect draft_code(tab) == made and tab.is_focused(spot(2, 7))
  for key in ["r", "h", "f"] { tab.press(key) }
  tab.press("tab")
  for key in ["shift+f", "r", "i", "t", "z", "space", "h", "e", "r", "left"] { tab.press(key) }
  expect tab.value("Name") == "Fritz her" and draft_code(tab) == made

  tab.press_in("Back to the kiln", "enter")
  expect twists(tab) == "1" and tab.stored(:local, "round/4") == kept
  twist(tab, 3, "counterclockwise")
  fire(tab)
  expect stars(tab) == "3 of 3 stars"
}

test "a key that's held down goes on moving, but edits once" with test_tabs {
  tab = open_game()
  tab.click("Workshop")
  tab.press("z")
  expect refusal(tab) == "There's nothing to undo."
  for key in ["right", each("m", "enter")] {
    tab.key_down(key)
    tab.key_repeat(key)
    tab.key_up(key)
  }

  expect draft_code(tab).starts_with("oo1o-") and tab.count(css(".spot[tabindex='0']")) == 1
}

test "each arrow goes to a neighbor that way, if there is one" {
  from = each(hexagon)
  for way in Way.all {
    that_way = hex.Direction.all
      .filter(it => it.label.starts_with(way.name))
      .map(it => from.step(it))
      .filter(it => hexagon.has(it))
    expect if that_way.is_empty() { next(from, way) == from } else { that_way.has(next(from, way)) }
  }
}

expect next(next(Cell { column: 6, row: 3 }, :up), :up) == Cell { column: 6, row: 1 }
expect next(next(Cell { column: 6, row: 3 }, :down), :up) == Cell { column: 6, row: 3 }
