// What a press anywhere on the shelf may do, and what the focus picks.
import math { tau }
import random
import test_tabs { BrowserTab, css, wait }
import ./helpers/models { outline }
import ./helpers/questions { marked, message, picked, twists }
import ./helpers/steps {
  Pointer, board, choose, hold, lift, make_room_by_hints, open_game, open_phone, pick, press,
  press_bricks, screen, twist,
}
import ./rules/levels
import ./rules/solver

with test_tabs

test "while no mug is picked, a press on any part of one picks it and does nothing else" {
  set_time_limit(120s)
  pointer = each(Pointer.all)
  tab = open_game()
  tab.set_frame_rate(4)
  for number, mug in levels.all[0].shelf.mugs {
    for cell in [mug.body, mug.handle()] {
      // These are near the cell's six corners, which is where the knobs appear.
      for corner in 0..6 {
        angle = (F64(corner) + 0.5) * tau / 6.0
        middle = geometry.center(cell)
        press(tab, pointer, board, (middle.x + 42.0 * angle.cos(), middle.y + 42.0 * angle.sin()))
        expect picked(tab) == [number + 1]
        expect twists(tab) == "0" and marked(tab) == []
        press_bricks(tab, pointer)
        expect tab.count(css(".knob")) == 0
      }
    }
  }
}

test "on a phone, a tap near a mug's edge picks it, and not its neighbor" {
  (x, y, mug) = each((156.0, 189.0, 1), (211.0, 229.0, 4))
  tab = open_phone(390, 844)
  choose(tab, "18.")
  press(tab, :finger, screen, (x, y))
  expect picked(tab) == [mug] and tab.is_focused(css("#mug-{mug}"))
}

test "on a phone, a tap on a mug that's beside the last one's outline doesn't fire the kiln" {
  tab = open_phone(320, 640)
  choose(tab, "18.")
  make_room_by_hints(tab)
  press_bricks(tab, :finger)
  press(tab, :finger, screen, (177.1, 208.4))
  expect tab.count(css(".stage-cold")) == 1 and picked(tab) == [9]
}

// The third mug's handle leaves its body between (250, 58) and (250, 115), and is wider than that.
test "a press on the root of a handle picks its mug, though it's over a neighbor's cell" {
  tab = open_game()
  press(tab, each(Pointer.all), board, (250.0, 54.5))
  expect picked(tab) == [3]
}

test "on a phone, a tap anywhere round a mug's outline picks it and does nothing else" {
  set_time_limit(120s)
  (number, has_room) = each((18, false), (5, true))
  tab = open_phone(320, 640)
  choose(tab, "{number}.")
  var shelf = levels.all[number - 1].shelf, rng = random.new(number)
  if has_room and solver.solve(shelf) is :way(way) {
    for move in way {
      twist(tab, move.mug + 1, move.spin.name)
      _ = shelf.twist(move)
    }
  }

  before = twists(tab)
  for _ in 0..30 {
    press_bricks(tab, :finger)
    mug = rng.below(shelf.mugs.size)
    points = outline(shelf.mugs[mug])
    (x, y) = points[rng.below(points.size)]
    press(tab, :finger, board, (x, y))
    expect tab.count(css("#mug-{mug + 1}[aria-pressed=true]:focus")) == 1
    expect twists(tab) == before and tab.count(css(".culprit")) == 0
    expect tab.is_visible(css(".room")) == has_room
  }
}

test "a click that comes with no press, as a screen reader's may, picks its mug" {
  tab = open_game()
  press(tab, each(Pointer.all), board, (300.0, 87.0))
  tab.fire_event(css("#mug-2"), "click")
  expect picked(tab) == [2]
}

test "a control on the shelf does nothing unless a press both begins and ends on it" {
  control = css(each(".knob-clockwise", ".knob-counterclockwise", ".room circle"))
  (from, to) = each((control, css("h1")), (css("h1"), control))
  tab = open_game()
  twist(tab, 3, "counterclockwise")
  tab.hover(from)
  tab.pointer_down()
  tab.hover(to)
  tab.pointer_up()
  tab.hover(css("h2"))
  expect twists(tab) == "1" and marked(tab) == [] and tab.count(css(".stage-cold")) == 1
}

test "a tap that begins on a knob or on the outline does press it" {
  tab = open_game()
  tab.tap(css("#mug-3 .hollow"))
  wait(1s)
  tab.tap(css(".knob-counterclockwise"))
  wait(1s)
  expect twists(tab) == "1"
  tab.tap(css(".room circle"))
  expect tab.count(css(".piece")) == 5
}

test "on a phone, a tap that clears a jam while there's room twists nothing" {
  tab = open_game()
  tab.resize(375, 667)
  twist(tab, 3, "counterclockwise")
  twist(tab, 1, "counterclockwise")
  expect marked(tab) == [1]

  // This is the rim of the fourth mug, by its handle.
  press(tab, :finger, board, (110.0, 173.0))
  expect twists(tab) == "1" and picked(tab) == [4]
}

// This point is on the lower edge of the third mug's handle, and within its knob's reach.
test "a tap that picks a mug doesn't also press the knob that appears under the finger" {
  tab = open_game()
  press(tab, :finger, board, (205.0, 116.0))
  expect picked(tab) == [3] and twists(tab) == "0"
}

test "a press that's dragged off a knob doesn't twist that knob's way" {
  tab = open_game()
  pick(tab, 3)
  hold(tab, :mouse, board, [(205.0, 116.0), (250.0, 0.0)])
  lift(tab, :mouse)
  expect twists(tab) == "0"
}

test "a press on a knob leaves the focus on its mug" {
  tab = open_game()
  pick(tab, 3)
  tab.click(css(each(".knob-clockwise", ".knob-counterclockwise")))
  expect tab.is_focused(css("#mug-3"))
}

test "Enter or Space picks the focused mug again after a hint has picked another" {
  tab = open_game()
  pick(tab, 2)
  tab.press("h")
  expect picked(tab) == [3]
  tab.press(each("enter", "space"))
  expect picked(tab) == [2] and message(tab) == "Press an arrow, or drag the handle round."
}

// A browser sends these to the focused element when its window is left and come back to, and a
// test's `hide` and `show` don't.
fn go_away_and_return(tab: BrowserTab) {
  focused = css(":focus")
  tab.fire_event(focused, "blur")
  tab.fire_event(focused, "focus")
}

test "a hint is still there after a look at another window" {
  tab = open_game()
  pick(tab, 2)
  tab.press("h")
  go_away_and_return(tab)
  expect message(tab) == "Twist the ringed mug counterclockwise. Room is 1 twist away."
  tab.press("left")
  expect message(tab) == "There's room for one more!"
}

test "leaving the window and coming back changes nothing, whichever mug has the focus" {
  tab = open_game()
  tab.set_frame_rate(4)
  pick(tab, each(1..=4))
  for _ in 0..2 { tab.press(each("h", "right", "z")) }
  (shown, ringed) = (tab.screen(), tab.name_of(css(".piece[aria-pressed=true]")))
  go_away_and_return(tab)
  expect tab.screen() == shown and tab.name_of(css(".piece[aria-pressed=true]")) == ringed
}

test "a mug that lost the focus to something in the page is picked when it gets it back" {
  tab = open_game()
  pick(tab, 2)
  go_away_and_return(tab)
  tab.click("Hint")
  pick(tab, 2)
  expect picked(tab) == [2]
}
