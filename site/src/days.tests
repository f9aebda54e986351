// The dresser's days, as the date changes.
import clock { FakeClock }
import test_tabs { BrowserTab, css, wait }
import ./helpers { choose, fire, follow_hint, make_room_by_hints, open_game, title, twists }

// The clock starts at 23:50 on 2027-01-08.
with test_tabs, Clock = FakeClock { ms: 1_799_452_200_000 }

// The labels of the open dresser's six days.
fn day_labels(tab: BrowserTab) -> List<Text> {
  List.filled_by(6, i => tab.name_of(css("h3 + .dresser > .nook:nth-child({i + 1})")))
}

test "a dresser that's left open overnight moves on a day" {
  is_in_view = each(false, true)
  tab = open_game()
  tab.set_frame_rate(4)
  choose(tab, "Yesterday")
  follow_hint(tab)
  choose(tab, "Today")
  make_room_by_hints(tab)
  fire(tab)
  tab.click("See your dresser")
  expect day_labels(tab)[..2] == ["Today, 2 of 3 stars", "Yesterday, 0 of 3 stars, 1 twist kept"]

  if is_in_view {
    wait(Moment.from_ms(1_799_452_860_000) - Clock.now())  // That's 00:01.
  } else {
    tab.hide()
    wait(8h)
    tab.show()
  }

  expect day_labels(tab)[..3]
    == ["Today, 0 of 3 stars", "Yesterday, 2 of 3 stars", "2 days ago, 0 of 3 stars, 1 twist kept"]
  tab.click("Today, 0 of 3 stars")
  expect title(tab) == "Shelf for 2027-01-09"
}

test "a daily round goes on past midnight, and its stars go to its own date" {
  tab = open_game()
  tab.set_frame_rate(4)
  choose(tab, "Today")
  follow_hint(tab)
  tab.click("Shelves")
  wait(20m)
  tab.click("Close")
  expect title(tab) == "Shelf for 2027-01-08" and twists(tab) == "1"
  make_room_by_hints(tab)
  fire(tab)
  expect tab.stored(:local, "progress") == `{"best":{"2027-01-08":2}}`
}
