import test_tabs { css, wait }
import ../helpers { choose, drawn, message, open_game, pick, twist, twists }

with test_tabs

test "pointing at a knob shows what it would do, and pressing it does that" {
  tab = open_game()
  tab.click(css("#mug-3 .hollow"))
  tab.hover(css(".knob-counterclockwise"))
  expect tab.count(css(".forecast g")) == 1 and tab.count(css(".doomed")) == 0
  expect tab.attribute(css(".forecast .turn"), "transform")
    == "translate(300.0 86.6) rotate(180.0) scale(1 -1)"
  expect twists(tab) == "0"
  tab.click(css(".knob-counterclockwise"))
  wait(1s)
  expect twists(tab) == "1" and drawn(tab, 3) == "translate(300.0 86.6) rotate(120.0)"
}

test "a jam is foretold while it's pointed at, and stays marked once it's tried" {
  tab = open_game()
  tab.click(css("#mug-3 .hollow"))
  tab.hover(css(".knob-clockwise"))
  expect message(tab) == "That way jams. The marked mug would go off the shelf."
  expect tab.count(css(".doomed .turn")) == 2 and tab.count(css("#mug-1.culprit")) == 1
  tab.hover(css("h1"))
  expect tab.count(css(".culprit")) == 0 and tab.count(css(".forecast")) == 0

  tab.click(css(".knob-clockwise"))
  tab.hover(css("h1"))
  expect message(tab) == "Jammed! The marked mug would go off the shelf."
  expect tab.count(css("#mug-1.culprit")) == 1
}

test "a double click on a knob is one twist" {
  tab = open_game()
  tab.click(css("#mug-3 .hollow"))
  tab.double_click(css(".knob-counterclockwise"))
  expect twists(tab) == "1" and tab.count(css(".culprit")) == 0
}

test "each knob is on the side that it swings the handle to" {
  tab = open_game()

  // This handle points left, so clockwise is up.
  pick(tab, 3)
  up = tab.bounding_box(css(".knob-clockwise"))
  down = tab.bounding_box(css(".knob-counterclockwise"))
  expect up.y + up.height < down.y
}

test "a mug that would move in two ways is marked, and has an arrow for each" {
  tab = open_game()
  choose(tab, "4.")

  // The first mug is shoved right. Its handle turns the third, which the second shoves as well.
  twist(tab, 4, "clockwise")
  expect message(tab) == "Jammed! The marked mug would have to move in two ways at once."
  expect tab.count(css(".culprit")) == 1 and tab.count(css("#mug-3.culprit")) == 1
  expect tab.count(css(".slide[transform='translate(300.0 86.6) rotate(0)']")) == 1
  expect tab.count(css(".turn[transform='translate(300.0 86.6) rotate(240.0) scale(1 1)']")) == 1
}
