// On the first shelf, the third mug's body is at (300, 87) and its handle is at (200, 87). The
// handle can swing down to (250, 173), and jams if it swings up.
import math { tau }
import random
import test_tabs { css, wait }
import ./helpers/questions { all_drawn, drawn, marked, message, picked, twists }
import ./helpers/steps {
  Pointer, board, choose, hold, lift, open_game, open_phone, pick, press, press_bricks, screen,
}

with test_tabs

const handle = (200.0, 87.0)
const untwisted = "translate(300.0 86.6) rotate(180.0)"
const twisted = "translate(300.0 86.6) rotate(120.0)"

test "a mug follows a drag, and is twisted when it's let go" {
  tab = open_game()
  hold(tab, :mouse, board, [handle, (229.3, 157.3)])
  wait(1s)
  expect drawn(tab, 3) != untwisted and drawn(tab, 3) != twisted and twists(tab) == "0"
  lift(tab, :mouse)
  expect drawn(tab, 3) == twisted and twists(tab) == "1"
}

test "a short drag springs back" {
  tab = open_game()
  hold(tab, :mouse, board, [handle, (204.0, 113.0)])
  wait(1s)
  expect drawn(tab, 3) != untwisted
  lift(tab, :mouse)
  expect drawn(tab, 3) == untwisted and twists(tab) == "0"
}

test "a drag of 25 degrees twists nothing, and one of 29 does" {
  (degrees, count) = each((25.0, "0"), (29.0, "1"))
  angle = (180.0 - degrees) * tau / 360.0
  tab = open_game()
  tab.resize(1280, 800)
  end = (300.0 + 100.0 * angle.cos(), 86.6 + 100.0 * angle.sin())
  hold(tab, :mouse, board, [(200.0, 86.6), end])
  lift(tab, :mouse)
  expect twists(tab) == count
}

test "a drag into a jam gives a little, and is refused" {
  tab = open_game()
  hold(tab, :mouse, board, [handle, (250.0, 0.0)])
  wait(1s)
  expect drawn(tab, 3) == "translate(300.0 86.6) rotate(192.0)"
  lift(tab, :mouse)
  expect drawn(tab, 3) == untwisted and twists(tab) == "0"
  expect message(tab) == "Jammed! The marked mug's handle would go off the shelf."
}

test "a drag is dropped if a key moves the mug meanwhile" {
  tab = open_game()
  hold(tab, :mouse, board, [handle, (250.0, 173.0)])
  wait(1s)
  tab.press("left")
  lift(tab, :mouse)
  expect drawn(tab, 3) == twisted and twists(tab) == "1" and tab.count(css(".culprit")) == 0
}

test "a drag is dropped if another mug is picked meanwhile" {
  tab = open_game()
  hold(tab, :mouse, board, [handle, (250.0, 0.0)])
  wait(1s)
  pick(tab, 2)
  lift(tab, :mouse)
  expect twists(tab) == "0" and tab.count(css(".culprit")) == 0
}

test "a long drag is one twist, and is drawn no further than that" {
  tab = open_game()

  // This takes the second mug's handle from up right to down right, which is two steps.
  hold(tab, :mouse, board, [(50.0, 0.0), (50.0, 173.0)])
  wait(1s)
  expect drawn(tab, 2) == "translate(0.0 86.6) rotate(360.0)"
  lift(tab, :mouse)
  expect drawn(tab, 2) == "translate(0.0 86.6) rotate(0.0)" and twists(tab) == "1"
}

test "a drag that goes more than halfway round twists the way that it went" {
  tab = open_game()

  // This takes the third mug's handle down, round the bottom and up to the top.
  hold(tab, :mouse, board, [handle, (300.0, 187.0), (390.0, 87.0), (300.0, -13.0)])
  lift(tab, :mouse)
  expect drawn(tab, 3) == twisted and twists(tab) == "1"
}

test "however a drag winds round a mug, it twists the way that it has gone in all" {
  set_time_limit(120s)
  tab = open_game()
  tab.set_frame_rate(4)
  var rng = random.new(1)
  for _ in 0..16 {
    // The second mug is at (0, 87), with its handle at 300 degrees. Its counterclockwise twist
    // jams.
    var path: List<(F64, F64)> = [(50.0, 0.0)], degrees = 0
    for _ in 0..1 + rng.below(8) {
      degrees += (rng.below(7) - 3) * 50
      angle = F64(300 + degrees) * tau / 360.0
      path.push((80.0 * angle.cos(), 86.6 + 80.0 * angle.sin()))
    }

    hold(tab, :mouse, board, path)
    lift(tab, :mouse)
    expect twists(tab) == if degrees > 0 { "1" } else { "0" }
    expect marked(tab) == if degrees < 0 { [2] } else { [] }
    tab.press("r")
    wait(1s)
  }
}

test "a touch that's canceled twists nothing, and the next one works" {
  tab = open_game()
  hold(tab, :finger, board, [handle, (250.0, 173.0)])
  tab.cancel_touch()
  wait(1s)
  expect drawn(tab, 3) == untwisted and twists(tab) == "0"

  // This one takes the mug by its middle, while a second finger rests on another mug.
  tab.finger_down(board, 300.0, 87.0)
  tab.finger_down(board, 0.0, 87.0, finger: 2)
  tab.finger_up(finger: 2)
  tab.finger_move(board, 300.0, 167.0)
  lift(tab, :finger)
  expect drawn(tab, 3) == twisted and twists(tab) == "1"
}

test "pressing a gap lets go of the selected mug" {
  tab = open_game()
  press(tab, :mouse, board, handle)
  expect tab.count(css(".knob")) == 2
  press(tab, :mouse, board, (100.0, 87.0))
  expect tab.count(css(".knob")) == 0
}

test "a tap that slips a little only picks the mug, and a drag still twists it" {
  tab = open_phone(320, 640)
  choose(tab, "18.")
  hold(tab, :finger, screen, [(128.0, 110.0), (128.0, each(103.0, 97.0, 96.0))])
  lift(tab, :finger)
  expect picked(tab) == [1] and twists(tab) == "0" and tab.stored(:local, "round/18") is none

  tab.reload()
  hold(tab, :finger, screen, [(179.0, 110.0), (160.0, 143.0)])
  lift(tab, :finger)
  expect twists(tab) == "1" and drawn(tab, 1).ends_with("rotate(60.0)")
}

// The point that's this far away, in a direction that's given in whole turns.
fn away(from: (F64, F64), pixels: F64, turns: F64) -> (F64, F64) {
  (from.0 + pixels * (turns * tau).cos(), from.1 + pixels * (turns * tau).sin())
}

test "a press that wanders up to 14 pixels moves no mug and marks no jam, on any screen" {
  set_time_limit(120s)
  pointer = each(Pointer.all)
  (width, height) = each((320, 640), (568, 320), (1280, 800))
  tab = open_game()
  tab.set_frame_rate(4)
  tab.resize(width, height)
  choose(tab, "18.")
  start = all_drawn(tab)
  var rng = random.new(width)
  for _ in 0..10 {
    mug = 1 + rng.below(start.size)
    hollow = tab.bounding_box(css("#mug-{mug} .hollow"))
    radius = hollow.width / 2.0
    from = away((hollow.x + radius, hollow.y + radius), radius * rng.float().sqrt(), rng.float())
    hold(tab, pointer, screen, [from] + List.filled_by(2, _ => away(from, 13.9, rng.float())))
    wait(1s)
    expect tab.count(css(".forecast, .culprit")) == 0 and drawn(tab, mug) == start[mug - 1]
    lift(tab, pointer)
    expect tab.count(css(".forecast, .culprit")) == 0 and twists(tab) == "0"
    press_bricks(tab, pointer)
  }

  expect all_drawn(tab) == start and tab.stored(:local, "round/18") is none
}

test "a press that has gone more than 14 pixels is a drag, even if it ends nearer" {
  pointer = each(Pointer.all)
  tab = open_phone(320, 640)
  choose(tab, "18.")
  hold(tab, pointer, screen, [(128.0, 110.0), (128.0, 95.0), (128.0, each(95.0, 100.0))])
  lift(tab, pointer)
  expect twists(tab) == "1"
}
