import test_tabs { css, wait }
import ./helpers/questions { drawn, marked, message, twists }
import ./helpers/steps { choose, open_game, pick, twist }

with test_tabs

test "the first shelf is drawn with its mugs and its gaps where they belong" {
  tab = open_game()
  expect tab.count(css(".piece")) == 4
  expect drawn(tab, 3) == "translate(300.0 86.6) rotate(180.0)"
  expect tab.count(css(".gap")) == 2
  expect tab.count(css(".gap[transform^='translate(100.0 86.6)']")) == 1
  expect tab.count(css(".gap[transform^='translate(250.0 173.2)']")) == 1
}

test "a twist swings the handle, moves the gap and is counted" {
  tab = open_game()
  expect message(tab) == "Pick a mug to twist." and tab.is_disabled("Twist clockwise")
  twist(tab, 3, "counterclockwise")
  expect drawn(tab, 3) == "translate(300.0 86.6) rotate(120.0)"
  expect tab.name_of(css("#mug-3")) == "Mug 3, row 2, column 7, handle down left"
  expect tab.count(css(".gap[transform^='translate(200.0 86.6)']")) == 1
  expect twists(tab) == "1" and message(tab) == "There's room for one more!"
}

test "a jam moves nothing, costs nothing, and marks the mug that caused it" {
  tab = open_game()
  before = List.filled_by(4, i => drawn(tab, i + 1))

  // The third mug's handle turns the first one's, which has nowhere to go.
  twist(tab, 3, "clockwise")
  expect message(tab) == "Jammed! The marked mug's handle would go off the shelf."
  expect marked(tab) == [1]
  expect List.filled_by(4, i => drawn(tab, i + 1)) == before
  expect twists(tab) == "0" and tab.is_disabled("Undo")

  pick(tab, 2)
  expect tab.count(css(".culprit")) == 0
}

test "Undo takes back one twist, and Restart all of them" {
  tab = open_game()
  twist(tab, 3, "counterclockwise")
  twist(tab, 2, "clockwise")
  expect twists(tab) == "2" and drawn(tab, 2) == "translate(0.0 86.6) rotate(0.0)"
  tab.click("Undo")
  wait(1s)
  expect twists(tab) == "1" and drawn(tab, 2) == "translate(0.0 86.6) rotate(300.0)"
  expect drawn(tab, 3) == "translate(300.0 86.6) rotate(120.0)"
  tab.click("Restart")
  wait(1s)
  expect twists(tab) == "0" and drawn(tab, 3) == "translate(300.0 86.6) rotate(180.0)"
  expect tab.is_disabled("Undo")
}

test "the keys twist the mug that has the focus, once for each press" {
  tab = open_game()
  tab.press("left")
  expect twists(tab) == "0"
  tab.focus(css("#mug-2"))
  tab.key_down("right")
  tab.key_repeat("right")
  tab.key_up("right")
  wait(1s)
  expect twists(tab) == "1" and drawn(tab, 2) == "translate(0.0 86.6) rotate(0.0)"
  expect tab.count(css(".culprit")) == 0
  tab.press("left")
  expect twists(tab) == "2"
  tab.press("z")
  expect twists(tab) == "1"
  tab.press("r")
  expect twists(tab) == "0"
}

test "the help's diagrams show two turns, a line of shoves and a jam" {
  tab = open_game()
  tab.click("How to play")
  counts = [1, 2, 3].map(
    lesson => [".turn", ".slide", ".doomed"].map(
      part => tab.count(css("figure:nth-child({lesson}) {part}"))
    )
  )
  expect counts == [[2, 0, 0], [1, 2, 0], [1, 2, 1]]
  expect tab.has_text(css(".small-print"), "or come within 2 for two.")
}

test "the help's picture of a jam marks the mug that would go off the shelf" {
  tab = open_game()
  tab.click("How to play")

  // This is the last mug of the line, which would be shoved off to the right.
  for mark in [".culprit .pot", "g:has(> .warning)"] {
    expect tab.count(css("figure {mark}")) == 1
    expect tab.attribute(css("figure {mark}"), "transform") == "translate(200.0 0.0)"
  }

  expect tab.attribute(css("figure .crossing"), "transform") == "translate(200.0 0.0) rotate(0)"
}

test "every picture on the page has a red mug and a warning just when its arrows end in a jam" {
  tab = open_game()
  twist(tab, 3, each("clockwise", "counterclockwise"))
  tab.click("How to play")
  expect tab.count(css("svg:has(.doomed)")) > 0
  for mark in [".culprit", ".warning"] {
    expect tab.count(css("svg:has(.doomed):not(:has({mark}))")) == 0
    expect tab.count(css(mark)) == tab.count(css(".doomed"))
  }
}

test "on a phone, the largest shelf and its controls fit on one screen" {
  tab = open_game()
  tab.resize(375, 667)
  choose(tab, "18.")
  expect not tab.overflows_horizontally(css("html"))
  undo = tab.bounding_box("Undo")
  expect undo.y + undo.height <= 667.0
  expect tab.bounding_box(css("#shelf")).height >= 300.0
}

test "a line of mugs is drawn where it's shoved to" {
  tab = open_game()
  choose(tab, "5.")
  twist(tab, 2, "counterclockwise")
  pick(tab, 4)
  tab.click("Hint")
  expect tab.count(css(".forecast .slide")) == 2
  twist(tab, 4, "clockwise")

  // The second and third mugs began at 100 and 300, and each has gone one cell to the right.
  expect List.filled_by(5, i => drawn(tab, i + 1)) == [
    "translate(350.0 0.0) rotate(180.0)",
    "translate(200.0 86.6) rotate(240.0)",
    "translate(400.0 86.6) rotate(180.0)",
    "translate(50.0 173.2) rotate(300.0)",
    "translate(350.0 173.2) rotate(180.0)",
  ]
}

test "pressing things at random breaks nothing" {
  set_time_limit(120s)
  tab = open_game()
  tab.set_frame_rate(4)
  tab.run_random_steps(80)
}
