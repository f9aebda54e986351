import clock { FakeClock }
import test_tabs { css, wait }
import ../helpers/questions {
  all_drawn, crossing, drawn, is_warning_on_top, marked, message, title, twists,
}
import ../helpers/steps { choose, open_game, pick, twist }

with test_tabs

test "pointing at a knob shows what it would do, and pressing it does that" {
  tab = open_game()
  tab.click(css("#mug-3 .hollow"))
  tab.hover(css(".knob-counterclockwise"))
  expect tab.count(css(".forecast g")) == 1 and tab.count(css(".doomed")) == 0
  expect tab.attribute(css(".forecast .turn"), "transform")
    == "translate(300.0 86.6) rotate(180.0) scale(1 -1)"
  expect twists(tab) == "0"
  tab.click(css(".knob-counterclockwise"))
  wait(1s)
  expect twists(tab) == "1" and drawn(tab, 3) == "translate(300.0 86.6) rotate(120.0)"
}

test "a jam is foretold while it's pointed at, and stays marked once it's tried" {
  tab = open_game()
  tab.click(css("#mug-3 .hollow"))
  tab.hover(css(".knob-clockwise"))
  expect message(tab) == "That way jams. The marked mug's handle would go off the shelf."
  expect tab.count(css(".doomed .turn")) == 2 and tab.count(css("#mug-1.culprit")) == 1
  tab.hover(css("h1"))
  expect tab.count(css(".culprit")) == 0 and tab.count(css(".forecast")) == 0

  tab.click(css(".knob-clockwise"))
  tab.hover(css("h1"))
  expect message(tab) == "Jammed! The marked mug's handle would go off the shelf."
  expect tab.count(css("#mug-1.culprit")) == 1
}

test "after a jam, its own knob leaves it marked, and the other knob shows its own twist" {
  tab = open_game()
  twist(tab, 3, "clockwise")
  tab.hover(css(".knob-clockwise"))
  tab.hover(css("h1"))
  expect marked(tab) == [1] and tab.count(css(".advice.jammed")) == 1
  tab.hover(css(".knob-counterclockwise"))
  expect marked(tab) == [] and tab.count(css(".advice.jammed")) == 0
  expect tab.count(css(".forecast .turn")) == 1
}

test "a double click on a knob is one twist" {
  tab = open_game()
  tab.click(css("#mug-3 .hollow"))
  tab.double_click(css(".knob-counterclockwise"))
  expect twists(tab) == "1" and tab.count(css(".culprit")) == 0
}

test "each knob is on the side that it swings the handle to" {
  tab = open_game()

  // This handle points left, so clockwise is up.
  pick(tab, 3)
  up = tab.bounding_box(css(".knob-clockwise"))
  down = tab.bounding_box(css(".knob-counterclockwise"))
  expect up.y + up.height < down.y
}

test "a jam over the edge says whether it's just the handle, and shows where it would cross" {
  tab = open_game()
  choose(tab, "4.")

  // The first mug would slide into the top row's free cell, with its handle out at the upper right.
  twist(tab, 2, "clockwise")
  expect message(tab) == "Jammed! The marked mug's handle would go off the shelf."
  expect marked(tab) == [1] and crossing(tab) == "translate(50.0 0.0) rotate(300)"

  twist(tab, 3, "clockwise")
  expect message(tab) == "Jammed! The marked mug's handle would go off the shelf."
  expect marked(tab) == [3] and crossing(tab) == "translate(300.0 86.6) rotate(300)"

  twist(tab, 1, "clockwise")
  expect message(tab) == "Jammed! The marked mug would go off the shelf."
  expect marked(tab) == [5] and crossing(tab) is not none
}

test "the arrow of a shoved mug doesn't hide its warning" {
  tab = open_game()
  choose(tab, "4.")
  twist(tab, 2, "clockwise")
  expect is_warning_on_top(tab)
}

test "a mug that would move in two ways is marked, and has an arrow for each" {
  tab = open_game()
  choose(tab, "4.")

  // The first mug is shoved right. Its handle turns the third, which the second shoves as well.
  twist(tab, 4, "clockwise")
  expect message(tab) == "Jammed! The marked mug would have to move in two ways at once."
  expect tab.count(css(".culprit")) == 1 and tab.count(css("#mug-3.culprit")) == 1
  expect tab.count(css(".slide[transform='translate(300.0 86.6) rotate(0)']")) == 1
  expect tab.count(css(".turn[transform='translate(300.0 86.6) rotate(240.0) scale(1 1)']")) == 1
}

test "a mug is marked for moving in two ways when no mug would go off the shelf" {
  tab = open_game()
  tab.set_frame_rate(4)
  choose(tab, "17.")
  for mug in [6, 7] { twist(tab, mug, "clockwise") }
  for mug in [13, 11, 14] { twist(tab, mug, "counterclockwise") }
  twist(tab, 1, "clockwise")
  for mug in [1, 2] { twist(tab, mug, "counterclockwise") }
  twist(tab, 1, "clockwise")
  before = all_drawn(tab)

  // The tenth mug slides up to the right, and shoves the first into free cells. It also turns the
  // second, whose handle would turn the first.
  twist(tab, 8, "counterclockwise")
  expect message(tab) == "Jammed! The marked mug would have to move in two ways at once."
  expect marked(tab) == [1] and all_drawn(tab) == before and twists(tab) == "9"
}

// It takes thirty twists to get to this jam on a numbered shelf, and four on this day's.
test "a mug that would land on another is marked" with Clock = FakeClock { ms: 1_828_353_600_000 } {
  tab = open_game()
  choose(tab, "Today")
  expect title(tab) == "Shelf for 2027-12-09"
  for mug in [7, 13] { twist(tab, mug, "clockwise") }
  twist(tab, 9, "counterclockwise")
  before = all_drawn(tab)

  // The seventh mug slides into the free cell that the ninth one's handle is swinging to.
  twist(tab, 12, "clockwise")
  expect message(tab) == "Jammed! The marked mug would end up in the same cell as another."
  expect marked(tab) == [9] and all_drawn(tab) == before and twists(tab) == "3"
  expect tab.count(css(".doomed .slide[transform='translate(150.0 173.2) rotate(300)']")) == 1
  expect tab.count(css(".doomed .turn[transform='translate(250.0 0.0) rotate(60.0) scale(1 1)']"))
    == 1
}
