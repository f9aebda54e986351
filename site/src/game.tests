import test_tabs { BrowserTab, css }
import ./helpers/models { places }
import ./helpers/questions {
  all_drawn, crossing, heard, is_warning_on_top, marked, message, picked, shelf_name, stars, title,
  twists,
}
import ./helpers/steps { choose, fire, follow_hint, open_game, pick, twist }
import ./rules/hex { Direction }
import ./rules/shelf { Shelf }

with test_tabs

test "a hint points out a twist without making it, and costs the third star" {
  tab = open_game()
  tab.click("Hint")
  expect message(tab) == "Twist the ringed mug counterclockwise. Room is 1 twist away."
  expect picked(tab) == [3] and twists(tab) == "0"
  expect tab.count(css(".hinted")) == 1 and tab.count(css(".knob-counterclockwise.hinted")) == 1
  tab.press("left")
  expect tab.is_disabled("Hint") and tab.count(css(".hinted")) == 0
  tab.press("h")
  fire(tab)
  expect tab.is_visible("You made room in 1 twist. Do it without a hint for the third star.")
  expect stars(tab) == "2 of 3 stars"

  tab.click("Play it again")
  twist(tab, 3, "counterclockwise")
  fire(tab)
  expect stars(tab) == "3 of 3 stars"
}

test "undoing a hinted twist doesn't win the third star back" {
  tab = open_game()
  choose(tab, "4.")
  follow_hint(tab)
  tab.click("Undo")
  twist(tab, 1, "counterclockwise")
  twist(tab, 3, "counterclockwise")
  fire(tab)
  expect tab.is_visible("You made room in 2 twists. Do it without a hint for the third star.")
  expect stars(tab) == "2 of 3 stars"
  expect tab.stored(:local, "progress") == `{"best":{"4":2}}`
}

test "a hint goes when another mug is picked" {
  tab = open_game()
  tab.click("Hint")
  pick(tab, 1)
  expect message(tab) == "Press an arrow, or drag the handle round."
  expect tab.count(css(".hinted")) == 0
}

test "a hint at a dead end says so, and Undo gets out of it" {
  tab = open_game()
  choose(tab, "18.")
  twist(tab, 3, "counterclockwise")
  tab.click("Hint")
  expect message(tab) == "There's no way to make room from here. Undo a twist or two."
  tab.click("Undo")
  tab.click("Hint")
  expect message(tab).ends_with("Room is 7 twists away.")
}

test "a hint finds its way after a twist that makes the search a long one" {
  tab = open_game()
  choose(tab, "18.")
  twist(tab, 16, "counterclockwise")
  tab.click("Hint")
  expect message(tab) == "Twist the ringed mug clockwise. Room is 8 twists away."
  expect picked(tab) == [1]
}

test "being told of a dead end costs no star" {
  tab = open_game()
  tab.set_frame_rate(4)
  choose(tab, "18.")
  twist(tab, 3, "counterclockwise")
  tab.click("Hint")
  tab.click("Undo")
  :way(steps) = solver.solve(levels.all[17].shelf) else panic("it can be done")
  for step in steps { twist(tab, step.mug + 1, step.spin.name) }
  fire(tab)
  expect stars(tab) == "3 of 3 stars"
}

test "a hint takes the place of a jam, even one in the same direction" {
  tab = open_game()
  twist(tab, 1, "counterclockwise")
  expect marked(tab) == [1]
  tab.click("Hint")
  expect message(tab) == "Twist the ringed mug counterclockwise. Room is 1 twist away."
  expect marked(tab) == []
}

test "another shelf starts with no mug picked and no jam, though it has fewer mugs" {
  tab = open_game()
  choose(tab, "18.")
  twist(tab, 17, "counterclockwise")
  expect marked(tab) == [17]
  choose(tab, "1.")
  expect title(tab) == "Shelf 1" and message(tab) == "Pick a mug to twist."
  expect marked(tab) == [] and all_drawn(tab) == places(levels.all[0].shelf)
}

test "following the hints fires every shelf at par" {
  set_time_limit(120s)
  tab = open_game()
  tab.set_frame_rate(4)
  for level in levels.all {
    expect shelf_name(tab) == level.name
    for _ in 0..level.par { follow_hint(tab) }
    expect twists(tab) == "{level.par}"
    tab.click("Add it and fire")
    expect tab.count(css(".gap")) == 0
    tab.click(if levels.after(level.id) is none { "See your dresser" } else { "Next shelf" })
  }

  expect tab.texts(css("#totals")) == ["18 of 18 shelves fired, with 36 of 54 stars."]
}

// The words, the picture and what's heard all have to agree with where the jam's mug would end up.
fn expect_jam_is_clear(tab: BrowserTab, shelf: Shelf, refused: Twist, jam: Jam) {
  expect is_warning_on_top(tab)
  expect heard(tab) == "{message(tab)} The marked mug is mug {jam.mug + 1}."
  if jam.cause != :off_shelf {
    expect crossing(tab) is none and not message(tab).contains("off the shelf")
    return
  }

  before = shelf.mugs[jam.mug]
  after = before.after(chain.follow(shelf, refused).motions[jam.mug])
  stays_on = shelf.cells.has(after.body)
  part = if stays_on { "mug's handle" } else { "mug" }
  expect message(tab) == "Jammed! The marked {part} would go off the shelf."

  // The side that's shown lies between the body's last cell on the shelf and the part that's off
  // it.
  (inside, outside) = if stays_on {
    (after.body, after.handle())
  } else {
    (before.body, after.body)
  }

  side = Direction.all.first_where(it => inside.step(it) == outside) else panic("they're neighbors")
  y = (F64(inside.row) * 86.6).to_fixed(1)
  expect crossing(tab) == "translate({inside.column * 50}.0 {y}) rotate({Int(side) * 60})"
}

test "the page makes or marks every twist of every shelf as the rules do" {
  set_time_limit(120s)
  chosen = each(levels.all)
  tab = open_game()
  tab.set_frame_rate(4)
  choose(tab, "{chosen.id.saved_name()}.")

  // Nothing is undone, so later twists are tried on arrangements that earlier ones made.
  var model = copy chosen.shelf, made = 0
  for spin in Spin.all {
    for mug in 0..model.mugs.size {
      refusal = model.twist(Twist { mug, spin })
      if refusal is none { made += 1 }
      twist(tab, mug + 1, spin.name)
      expect marked(tab) == if refusal is some(it) { [it.mug + 1] } else { [] }
      expect all_drawn(tab) == places(model) and twists(tab) == "{made}"
      if refusal is some(jam) {
        expect_jam_is_clear(tab, model, Twist { mug, spin }, jam)
      } else {
        expect crossing(tab) is none
      }
    }
  }
}
