import test_tabs { css }
import ../helpers/codes { easy_ring, like_18, ring }
import ../helpers/questions { handmade_labels, par, shelf_name, title, totals, twists }
import ../helpers/steps { choose, fire, open_game, open_link, open_with_stars, remove_shelf, twist }
import ../rules/handmade

with test_tabs

test "the dresser glazes the mugs of the shelves that were fired, and opens any shelf" {
  tab = open_with_stars(`{"best":{"1":3,"3":1,"4":2}}`)
  expect shelf_name(tab) == "Gears"
  expect totals(tab) == "3 of 18 shelves fired, with 6 of 54 stars."
  tab.click("Shelves")
  expect tab.count(css(".nook .glazed")) == 3 and tab.count(css(".nook .earned")) == 6
  expect tab.name_of(css(".nook[aria-current=true]")) == "2. Gears, 0 of 3 stars"
  tab.click("4. Two Steps, 2 of 3 stars")
  expect shelf_name(tab) == "Two Steps" and par(tab) == "2" and tab.count(css("dialog")) == 0
}

test "the shortcuts are off while the dresser is open" {
  tab = open_game()
  twist(tab, 3, "counterclockwise")
  tab.click("Shelves")
  tab.press("z")
  tab.press("escape")
  expect twists(tab) == "1"
}

test "removing a shelf leaves the others, and the open one gives way to the first unfired" {
  tab = open_game()
  twist(tab, 3, "counterclockwise")
  fire(tab)
  choose(tab, "2.")
  twist(tab, 2, "clockwise")
  for (code, name) in [(ring, "A"), (like_18, "B"), (easy_ring, "C")] {
    open_link(tab, code, name)
    twist(tab, 1, if code == like_18 { "clockwise" } else { "counterclockwise" })
  }

  remove_shelf(tab, "A")
  expect shelf_name(tab) == "C" and twists(tab) == "1"
  tab.click("Shelves")
  tab.click("Remove C")
  expect tab.is_focused(css("#handmade")) and tab.count(css(".cubby")) == 1
  tab.reload()
  expect title(tab) == "Shelf 2" and twists(tab) == "1"
  expect handmade_labels(tab) == ["B, 0 of 3 stars, 1 twist kept"]
  expect tab.stored(:local, "progress") == `{"best":{"1":3}}`
}

test "the handmade plank runs on from the last mug to the dresser's side" {
  set_time_limit(120s)
  tab = open_game()
  codes = levels.all[..7].filter_map(level => handmade.copy_of(level)?.code)
  for i, code in codes[..each(1, 6, 7)] {
    tab.store(:local, "handmade/{code}", "\{\"name\":\"{"W".repeat(24 - i)}\",\"rank\":{i}}")
  }

  tab.click("Shelves")
  for width in [1280, 320] {
    tab.resize(width, 800)
    plank = tab.bounding_box(css(".bare-plank"))
    tag = tab.bounding_box(css(".cubby:last-child .tag"))
    button = tab.bounding_box(css(".cubby:last-child .remove"))
    frame = tab.bounding_box(css("#handmade .dresser"))
    expect is_level(plank.x, tag.x + tag.width) and is_level(plank.y, tag.y)
    expect is_level(plank.y + plank.height, button.y + button.height)

    // The frame's side is 8 pixels thick.
    expect plank.x + plank.width > frame.x + frame.width - 8.5
    expect not tab.overflows_horizontally(css("dialog"))
  }
}

fn is_level(a: F64, b: F64) -> Bool { (a - b).abs() < 0.5 }
