import test_tabs { css, wait }
import ../helpers { drawn, message, open_game, twists }

with test_tabs

test "pointing at a knob shows what it would do, and pressing it does that" {
  tab = open_game()
  tab.click(css("#mug-3 .hollow"))
  tab.hover(css(".knob-counterclockwise"))
  expect tab.count(css(".forecast g")) == 1 and tab.count(css(".doomed")) == 0
  expect tab.attribute(css(".forecast .turn"), "transform")
    == "translate(300.0 86.6) rotate(180.0) scale(1 -1)"
  expect twists(tab) == "0"
  tab.click(css(".knob-counterclockwise"))
  wait(1s)
  expect twists(tab) == "1" and drawn(tab, 3) == "translate(300.0 86.6) rotate(120.0)"
}

test "a jam is foretold while it's pointed at, and stays marked once it's tried" {
  tab = open_game()
  tab.click(css("#mug-3 .hollow"))
  tab.hover(css(".knob-clockwise"))
  expect message(tab) == "That way jams. The marked mug would go off the shelf."
  expect tab.count(css(".doomed .turn")) == 2 and tab.count(css("#mug-1.culprit")) == 1
  tab.hover(css("h1"))
  expect tab.count(css(".culprit")) == 0 and tab.count(css(".forecast")) == 0

  tab.click(css(".knob-clockwise"))
  tab.hover(css("h1"))
  expect message(tab) == "Jammed! The marked mug would go off the shelf."
  expect tab.count(css("#mug-1.culprit")) == 1
}

test "a double click on a knob is one twist" {
  tab = open_game()
  tab.click(css("#mug-3 .hollow"))
  tab.double_click(css(".knob-counterclockwise"))
  expect twists(tab) == "1" and tab.count(css(".culprit")) == 0
}
