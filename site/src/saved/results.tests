import json
import test_tabs
import ../helpers/questions { shelf_name, title, totals }
import ../helpers/steps { choose, fire, open_game, open_with_stars, twist }

with test_tabs

test "stars are saved as soon as the kiln is lit, and a new visit starts at the next shelf" {
  tab = open_game()
  expect totals(tab) == "0 of 18 shelves fired, with 0 of 54 stars."
  twist(tab, 3, "counterclockwise")
  tab.click("Add it and fire")
  tab.reload()
  expect shelf_name(tab) == "Gears"
  expect totals(tab) == "1 of 18 shelves fired, with 3 of 54 stars."
}

test "once every shelf is fired, a visit starts at the first" {
  stars = List.filled_by(18, i => `"` + "{i + 1}" + `":1`).join(",")
  tab = open_with_stars(`{"best":{` + stars + `}}`)
  expect totals(tab) == "18 of 18 shelves fired, with 18 of 54 stars."
  expect shelf_name(tab) == "First Firing"
}

test "a worse try doesn't replace a better one" {
  tab = open_with_stars(`{"best":{"1":3}}`)
  tab.click("Shelves")
  tab.click("1. First Firing, 3 of 3 stars")
  for way in ["counterclockwise", "clockwise", "counterclockwise"] { twist(tab, 3, way) }
  fire(tab)
  expect totals(tab) == "1 of 18 shelves fired, with 3 of 54 stars."
}

test "two tabs keep each other's stars" {
  (first, second) = (open_game(), open_game())
  second.click("Shelves")
  second.click("2. Gears, 0 of 3 stars")
  twist(first, 3, "counterclockwise")
  twist(second, 2, "clockwise")
  first.click("Add it and fire")
  second.click("Add it and fire")
  expect totals(first) == "2 of 18 shelves fired, with 6 of 54 stars."
}

test "a result that isn't 1, 2 or 3 stars is dropped alone, and the rest outlast a firing" {
  tab = open_with_stars(`{"best":{"1":3,"2":3,"3":` + each("4", "0", "2.5", `"x"`, "null") + "}}")
  expect title(tab) == "Shelf 3"
  expect totals(tab) == "2 of 18 shelves fired, with 6 of 54 stars."
  choose(tab, "4.")
  for mug in [1, 3] { twist(tab, mug, "counterclockwise") }
  fire(tab)
  tab.reload()
  expect totals(tab) == "3 of 18 shelves fired, with 9 of 54 stars."
}

type Entry = good(Stars) | spoiled(json.Sample)

test "whatever is saved beside a good result, it shows and outlasts a firing" (entries: [Entry]) {
  // Shelf 1 is left unfired, so that the visit opens it.
  var members = List<Text>(), good = Map<Text, Int>()
  for i, entry in entries[..min(entries.size, 17)] {
    text = match entry {
      :good(stars) => "{stars}"
      :spoiled(sample) => sample.tree().json()
    }

    members.push("\"{i + 2}\":{text}")
    for stars in 1..=3 {
      if text.to_float() == F64(stars) { good["{i + 2}"] = stars }
    }
  }

  tab = open_with_stars(`{"best":{` + members.join(",") + "}}")
  expect totals(tab) == "{good.size} of 18 shelves fired, with {good.values().sum()} of 54 stars."
  twist(tab, 3, "counterclockwise")
  tab.click("Add it and fire")
  good["1"] = 3
  expect tab.stored(:local, "progress") == `{"best":` + json.encode(good) + "}"
}

test "a save whose only result is spoiled shows no stars, and isn't set aside" {
  tab = open_with_stars(`{"best":{"1":99}}`)
  expect totals(tab) == "0 of 18 shelves fired, with 0 of 54 stars."
  twist(tab, 3, "counterclockwise")
  fire(tab)
  expect tab.stored(:local, "progress") == `{"best":{"1":3}}`
  expect tab.stored(:local, "progress.unread") is none
}

test "a save that can't be read at all shows no stars, and is set aside by the next firing" {
  saved = each("nonsense", "[3]", `{"best":[3]}`, `{"best":{"2":3,"3":`)
  tab = open_with_stars(saved)
  expect totals(tab) == "0 of 18 shelves fired, with 0 of 54 stars."
  twist(tab, 3, "counterclockwise")
  fire(tab)
  expect tab.stored(:local, "progress") == `{"best":{"1":3}}`
  expect tab.stored(:local, "progress.unread") == saved
}
