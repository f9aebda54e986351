import test_tabs { BrowserTab, css, wait }
import ./helpers/questions { drawn, marked, shelf_name, stars, twists }
import ./helpers/steps { choose, fire, follow_hint, open_game, twist }

with test_tabs

fn open_with_room() -> BrowserTab {
  tab = open_game()
  twist(tab, 3, "counterclockwise")
  tab
}

test "the kiln can't be fired without room" {
  tab = open_with_room()
  expect tab.is_visible("Add it and fire") and tab.count(css(".room")) == 1
  tab.click("Undo")
  expect not tab.is_visible("Add it and fire") and tab.count(css(".room")) == 0
  tab.press("f")
  expect tab.count(css(".piece")) == 4 and tab.count(css(".stage-cold")) == 1
}

test "the last mug goes where its outline was, and the shelf heats and then shows its glazes" {
  tab = open_with_room()
  expect tab.attribute(css(".room"), "transform") == "translate(100.0 86.6)"
  tab.click("Add it and fire")
  expect drawn(tab, 5) == "translate(100.0 86.6) rotate(0.0)"
  expect tab.count(css(".finish-raw")) == 5 and tab.is_visible("20 °C")
  wait(2s)
  expect tab.count(css(".finish-glowing")) == 5 and tab.is_visible("Firing…")
  wait(4s)
  expect tab.count(css(".finish-glazed")) == 5
  expect tab.is_visible("You made room in 1 twist, and it can't be done in fewer.")
  expect stars(tab) == "3 of 3 stars"
}

test "the temperature starts at 20 °C, and the highest that it shows is 1240 °C" {
  tab = open_with_room()
  tab.click("Add it and fire")
  var shown = List<Int>()
  while tab.texts(css("#temperature")) is [reading] {
    shown.push(reading.strip_suffix(" °C")?.to_int() else panic("it's in degrees"))
    wait(25ms)
  }

  expect shown[0] == 20 and shown.max() == 1240
}

test "pressing the outline adds the last mug too" {
  tab = open_with_room()
  tab.click(css(".room circle"))
  expect tab.count(css(".piece")) == 5
}

test "a longer way earns fewer stars" {
  tab = open_with_room()
  twist(tab, 3, "clockwise")
  twist(tab, 3, "counterclockwise")
  fire(tab)
  expect tab.is_visible("You made room in 3 twists. It can be done in 1.")
  expect stars(tab) == "2 of 3 stars"
}

test "one twist over par is told so, with or without a hint" {
  tab = open_game()
  if each(false, true) { tab.click("Hint") }
  for _ in 0..2 { twist(tab, 4, "clockwise") }
  fire(tab)
  expect tab.is_visible("You made room in 2 twists. It can be done in 1.")
  expect stars(tab) == "2 of 3 stars"
}

test "three twists over par earn one star, which is enough to move on" {
  tab = open_game()
  for way in ["clockwise", "counterclockwise", "clockwise", "clockwise"] { twist(tab, 4, way) }
  fire(tab)
  expect stars(tab) == "1 of 3 stars"
  tab.reload()
  expect shelf_name(tab) == "Gears"
}

test "a slanting outline is drawn the way that the last mug will face" {
  tab = open_game()
  choose(tab, "3.")
  follow_hint(tab)
  place = tab.attribute(css(".room"), "transform") else "nowhere"
  angle = tab.attribute(css(".room g[transform]"), "transform") else "unturned"
  expect angle != "rotate(0.0)" and tab.count(css(".gap")) == 2
  tab.click("Add it and fire")
  expect drawn(tab, 5) == "{place} {angle}" and tab.count(css(".gap")) == 0
}

test "lighting the kiln clears a jam's marks" {
  tab = open_with_room()
  twist(tab, 3, "counterclockwise")
  expect marked(tab).size == 1 and tab.count(css(".forecast")) == 1
  fire(tab)
  expect marked(tab) == [] and tab.count(css(".forecast, .knob")) == 0
  expect stars(tab) == "3 of 3 stars"
}

test "nothing can be moved or added during a firing" {
  tab = open_with_room()
  tab.press("f")
  tab.focus(css("#mug-2"))
  for key in ["f", "z", "left", "right"] { tab.press(key) }
  expect tab.count(css(".piece")) == 5 and twists(tab) == "1" and tab.count(css(".knob")) == 0
}

test "leaving in the middle of a firing puts it out" {
  tab = open_with_room()
  tab.click("Add it and fire")
  wait(2s)
  tab.click(each("Next shelf", "Play it again"))
  wait(6s)
  expect tab.count(css(".stage-cold")) == 1 and tab.count(css(".finish-raw")) == 4
  expect twists(tab) == "0"
}

test "the next shelf starts afresh, and a twist there turns a neighbor" {
  tab = open_with_room()
  fire(tab)
  expect tab.is_focused("Next shelf")
  tab.click("Next shelf")
  expect shelf_name(tab) == "Gears" and tab.is_disabled("Undo")
  expect drawn(tab, 4) == "translate(150.0 173.2) rotate(300.0)"
  twist(tab, 2, "clockwise")
  expect drawn(tab, 2) == "translate(100.0 86.6) rotate(0.0)"
  expect drawn(tab, 4) == "translate(150.0 173.2) rotate(0.0)"
}

test "the last mug has one glaze on the bench, on the shelf and in the dresser" {
  saffron = "#ffb917"
  tab = open_with_room()
  expect tab.count(css(".waiting svg[style*='{saffron}']")) == 1
  fire(tab)
  tab.click("Shelves")
  for mug in ["#mug-5 .pot", ".prize svg", ".nook .glazed"] {
    expect tab.count(css("{mug}[style*='{saffron}']")) == 1
  }
}
