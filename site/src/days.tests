// The daily shelves on the page, and the dresser's days as the date changes.
import clock { FakeClock }
import json
import random
import test_tabs { BrowserTab, css, open_blank_tab, wait }
import time
import ./helpers/models { places }
import ./helpers/questions { all_drawn, par, title, totals, twists }
import ./helpers/steps {
  choose, fire, follow_hint, make_room_by_hints, open_game, open_with_stars, twist,
}
import ./rules/daily
import ./rules/picture { shelf_of }
import ./rules/progress { Progress }
import ./rules/round { Round }
import ./rules/solver

with test_tabs

test "the dresser has six days, each with the stars that were saved for its date" {
  tab = open_with_stars(`{"best":{"2027-02-23":3,"2027-02-24":1,"2027-02-27":2}}`)
  tab.click("Shelves")
  expect tab.count(css(".nook")) == 18 + 6
  expect tab.is_visible("2 days ago, 2 of 3 stars") and tab.is_visible("3 days ago, 0 of 3 stars")
  tab.click("5 days ago, 1 of 3 stars")
  expect title(tab) == "Shelf for 2027-02-24"
}

test "today's shelf can be fired, and is yesterday's a day later" {
  tab = open_game()
  tab.set_frame_rate(4)
  choose(tab, "Today")
  fired = title(tab)
  fewest = par(tab).to_int() else panic("par is a number")
  for _ in 0..fewest { follow_hint(tab) }
  fire(tab)
  expect tab.stored(:local, "progress") == `{"best":{"2027-03-01":2}}`
  wait(24h)
  expect totals(tab) == "0 of 18 shelves fired, with 0 of 54 stars."
  tab.click("See your dresser")
  expect tab.is_visible("Today, 0 of 3 stars")
  tab.click("Yesterday, 2 of 3 stars")
  expect title(tab) == fired
}

// The page packs this in JavaScript, which daily.tests doesn't run.
test "a date has the same shelf in every time zone, and Today is the player's own date" {
  // The clock starts at 09:00 UTC on March 1, which is still February 28 in Pago Pago.
  (zone, label) = each(("Europe/London", "Yesterday"), ("Pacific/Pago_Pago", "Today"))
  tab = open_blank_tab()
  tab.set_time_zone(zone)
  tab.visit("/")
  choose(tab, label)
  expect title(tab) == "Shelf for 2027-02-28" and par(tab) == "4"
  expected = shelf_of("""
     + + → + ↘
    . ↖ ↖ . + +
     ↘ . ↙ + ↖
    ↘ + + ↗ ↙ ↙
     + + ← + +
    """)

  // The packer doesn't number its mugs in reading order.
  expect all_drawn(tab).sorted() == places(expected).sorted()
}

test "a daily shelf is reopened until its day has left the dresser" {
  tab = open_game()
  twist(tab, 3, "counterclockwise")
  choose(tab, "4 days ago")
  follow_hint(tab)
  wait(24h)
  left = all_drawn(tab)
  tab.reload()
  expect title(tab) == "Shelf for 2027-02-25" and all_drawn(tab) == left and twists(tab) == "1"
  wait(24h)
  tab.reload()
  expect title(tab) == "Shelf 1" and twists(tab) == "1"
}

// The tests below start at 23:50 on 2027-01-08.
const late_evening_ms = 1_799_452_200_000

// The labels of the open dresser's six days.
fn day_labels(tab: BrowserTab) -> List<Text> {
  List.filled_by(6, i => tab.name_of(css("h3 + .dresser > .nook:nth-child({i + 1})")))
}

test "a dresser that's left open overnight moves on a day"
    with Clock = FakeClock { ms: late_evening_ms } {
  is_in_view = each(false, true)
  tab = open_game()
  tab.set_frame_rate(4)
  choose(tab, "Yesterday")
  follow_hint(tab)
  choose(tab, "Today")
  make_room_by_hints(tab)
  fire(tab)
  tab.click("See your dresser")
  expect day_labels(tab)[..2] == ["Today, 2 of 3 stars", "Yesterday, 0 of 3 stars, 1 twist kept"]

  if is_in_view {
    wait(Moment.from_ms(1_799_452_860_000) - Clock.now())  // That's 00:01.
  } else {
    tab.hide()
    wait(8h)
    tab.show()
  }

  expect day_labels(tab)[..3]
    == ["Today, 0 of 3 stars", "Yesterday, 2 of 3 stars", "2 days ago, 0 of 3 stars, 1 twist kept"]
  tab.click("Today, 0 of 3 stars")
  expect title(tab) == "Shelf for 2027-01-09"
}

test "a daily round goes on past midnight, and its stars go to its own date"
    with Clock = FakeClock { ms: late_evening_ms } {
  tab = open_game()
  tab.set_frame_rate(4)
  choose(tab, "Today")
  follow_hint(tab)
  tab.click("Shelves")
  wait(20m)
  tab.click("Close")
  expect title(tab) == "Shelf for 2027-01-08" and twists(tab) == "1"
  make_room_by_hints(tab)
  fire(tab)
  expect tab.stored(:local, "progress") == `{"best":{"2027-01-08":2}}`
}

// These differ from one day to the next, so a day that shows its neighbor's is noticed.
fn stars_on(date: Date) -> Int { date.day % 4 }

fn twists_on(date: Date) -> Int { date.day % 3 }

fn store_january(tab: BrowserTab) {
  var results = Progress {}
  for day in 1..=20 {
    date = Date.parse("2027-01-{day.zero_pad(2)}") else panic("it's a date")
    if stars_on(date) > 0 { results.record("{date}", stars_on(date)) }
    var played = Round(daily.level(date).shelf)
    for _ in 0..twists_on(date) { _ = played.twist(solver.next_shelves(played.now.shelf)[0].0) }
    tab.store(:local, "round/{date}", json.encode(played.kept()))
  }

  tab.store(:local, "progress", json.encode(results))
}

fn labels_on(today: Date) -> List<Text> {
  names = ["Today", "Yesterday", "2 days ago", "3 days ago", "4 days ago", "5 days ago"]
  List.filled_by(6, ago => {
    date = today.plus_days(-ago) else panic("it's a date")
    kept = ["", ", 1 twist kept", ", 2 twists kept"][twists_on(date)]
    "{names[ago]}, {stars_on(date)} of 3 stars{kept}"
  })
}

test "however time passes, an open dresser has the player's own days, each with its own results"
    with Clock = FakeClock { ms: late_evening_ms } {
  set_time_limit(120s)
  (zone, offset) = each(("Asia/Kolkata", 330m), ("Pacific/Pago_Pago", -11h))
  tab = open_blank_tab()
  tab.set_time_zone(zone)
  store_january(tab)
  tab.visit("/")
  tab.click("Shelves")
  var rng = random.new(zone.size)
  for _ in 0..6 {
    to_midnight = 24h - Duration.from_ms((Clock.now() + offset).ms() % 24h.ms())
    if rng.below(2) == 0 {
      // A tab that's come back to is right at once, on either side of midnight.
      tab.hide()
      wait(to_midnight + [-2s, 1s, 30h][rng.below(3)])
      tab.show()
    } else {
      wait(to_midnight + 59s)
    }

    expect day_labels(tab) == labels_on(time.date(Clock.now() + offset))
  }

  tab.click(day_labels(tab)[0])
  expect title(tab) == "Shelf for {time.date(Clock.now() + offset)}"
}
