import json
import test_tabs { BrowserTab, css, open_blank_tab, wait }
import ./helpers/models { places }
import ./helpers/questions { all_drawn, par, shelf_name, title, totals, twists }
import ./helpers/steps { choose, fire, follow_hint, open_game, twist }
import ./rules/picture { shelf_of }

with test_tabs

fn open_with(saved: Str) -> BrowserTab {
  tab = open_game()
  tab.store(:local, "progress", saved)
  tab.reload()
  tab
}

test "stars are saved as soon as the kiln is lit, and a new visit starts at the next shelf" {
  tab = open_game()
  expect totals(tab) == "0 of 18 shelves fired, with 0 of 54 stars."
  twist(tab, 3, "counterclockwise")
  tab.click("Add it and fire")
  tab.reload()
  expect shelf_name(tab) == "Gears"
  expect totals(tab) == "1 of 18 shelves fired, with 3 of 54 stars."
}

test "the dresser glazes the mugs of the shelves that were fired, and opens any shelf" {
  tab = open_with(`{"best":{"1":3,"3":1,"4":2}}`)
  expect shelf_name(tab) == "Gears"
  expect totals(tab) == "3 of 18 shelves fired, with 6 of 54 stars."
  tab.click("Shelves")
  expect tab.count(css(".nook .glazed")) == 3 and tab.count(css(".nook .earned")) == 6
  expect tab.name_of(css(".nook[aria-current=true]")) == "2. Gears, 0 of 3 stars"
  tab.click("4. Two Steps, 2 of 3 stars")
  expect shelf_name(tab) == "Two Steps" and par(tab) == "2" and tab.count(css("dialog")) == 0
}

test "once every shelf is fired, a visit starts at the first" {
  stars = List.filled_by(18, i => `"` + "{i + 1}" + `":1`).join(",")
  tab = open_with(`{"best":{` + stars + `}}`)
  expect totals(tab) == "18 of 18 shelves fired, with 18 of 54 stars."
  expect shelf_name(tab) == "First Firing"
}

test "the dresser has six days, each with the stars that were saved for its date" {
  tab = open_with(`{"best":{"2027-02-23":3,"2027-02-24":1,"2027-02-27":2}}`)
  tab.click("Shelves")
  expect tab.count(css(".nook")) == 18 + 6
  expect tab.is_visible("2 days ago, 2 of 3 stars") and tab.is_visible("3 days ago, 0 of 3 stars")
  tab.click("5 days ago, 1 of 3 stars")
  expect title(tab) == "Shelf for 2027-02-24"
}

test "a worse try doesn't replace a better one" {
  tab = open_with(`{"best":{"1":3}}`)
  tab.click("Shelves")
  tab.click("1. First Firing, 3 of 3 stars")
  for way in ["counterclockwise", "clockwise", "counterclockwise"] { twist(tab, 3, way) }
  fire(tab)
  expect totals(tab) == "1 of 18 shelves fired, with 3 of 54 stars."
}

test "two tabs keep each other's stars" {
  (first, second) = (open_game(), open_game())
  second.click("Shelves")
  second.click("2. Gears, 0 of 3 stars")
  twist(first, 3, "counterclockwise")
  twist(second, 2, "clockwise")
  first.click("Add it and fire")
  second.click("Add it and fire")
  expect totals(first) == "2 of 18 shelves fired, with 6 of 54 stars."
}

test "a save that makes no sense is set aside" {
  tab = open_with(each("nonsense", `{"best":{"1":99}}`))
  expect totals(tab) == "0 of 18 shelves fired, with 0 of 54 stars."
}

test "a result that isn't 1, 2 or 3 stars is dropped alone, and the rest outlast a firing" {
  tab = open_with(`{"best":{"1":3,"2":3,"3":` + each("4", "0", "2.5", `"x"`, "null") + "}}")
  expect title(tab) == "Shelf 3"
  expect totals(tab) == "2 of 18 shelves fired, with 6 of 54 stars."
  choose(tab, "4.")
  for mug in [1, 3] { twist(tab, mug, "counterclockwise") }
  fire(tab)
  tab.reload()
  expect totals(tab) == "3 of 18 shelves fired, with 9 of 54 stars."
}

type Entry = good(Stars) | spoiled(json.Sample)

test "whatever is saved beside a good result, it shows and outlasts a firing" (entries: [Entry]) {
  // Shelf 1 is left unfired, so that the visit opens it.
  var members = List<Text>(), good = Map<Text, Int>()
  for i, entry in entries[..min(entries.size, 17)] {
    text = match entry {
      :good(stars) => "{stars}"
      :spoiled(sample) => sample.tree().json()
    }

    members.push("\"{i + 2}\":{text}")
    for stars in 1..=3 {
      if text.to_float() == F64(stars) { good["{i + 2}"] = stars }
    }
  }

  tab = open_with(`{"best":{` + members.join(",") + "}}")
  expect totals(tab) == "{good.size} of 18 shelves fired, with {good.values().sum()} of 54 stars."
  twist(tab, 3, "counterclockwise")
  tab.click("Add it and fire")
  good["1"] = 3
  expect tab.stored(:local, "progress") == `{"best":` + json.encode(good) + "}"
}

test "saved stars that can't be read at all are set aside by the next firing" {
  saved = each("nonsense", "[3]", `{"best":[3]}`, `{"best":{"2":3,"3":`)
  tab = open_with(saved)
  twist(tab, 3, "counterclockwise")
  fire(tab)
  expect tab.stored(:local, "progress") == `{"best":{"1":3}}`
  expect tab.stored(:local, "progress.unread") == saved
}

test "the shortcuts are off while the dresser is open" {
  tab = open_game()
  twist(tab, 3, "counterclockwise")
  tab.click("Shelves")
  tab.press("z")
  tab.press("escape")
  expect twists(tab) == "1"
}

test "today's shelf can be fired, and is yesterday's a day later" {
  tab = open_game()
  tab.set_frame_rate(4)
  choose(tab, "Today")
  fired = title(tab)
  fewest = par(tab).to_int() else panic("par is a number")
  for _ in 0..fewest { follow_hint(tab) }
  fire(tab)
  expect tab.stored(:local, "progress") == `{"best":{"2027-03-01":2}}`
  wait(24h)
  expect totals(tab) == "0 of 18 shelves fired, with 0 of 54 stars."
  tab.click("See your dresser")
  expect tab.is_visible("Today, 0 of 3 stars")
  tab.click("Yesterday, 2 of 3 stars")
  expect title(tab) == fired
}

// The page packs this in JavaScript, which daily.tests doesn't run.
test "a date has the same shelf in every time zone, and Today is the player's own date" {
  // The clock starts at 09:00 UTC on March 1, which is still February 28 in Pago Pago.
  (zone, label) = each(("Europe/London", "Yesterday"), ("Pacific/Pago_Pago", "Today"))
  tab = open_blank_tab()
  tab.set_time_zone(zone)
  tab.visit("/")
  choose(tab, label)
  expect title(tab) == "Shelf for 2027-02-28" and par(tab) == "4"
  expected = shelf_of("""
     + + → + ↘
    . ↖ ↖ . + +
     ↘ . ↙ + ↖
    ↘ + + ↗ ↙ ↙
     + + ← + +
    """)

  // The packer doesn't number its mugs in reading order.
  expect all_drawn(tab).sorted() == places(expected).sorted()
}
