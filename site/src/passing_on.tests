// Copying a numbered or daily shelf once it's fired.
import clock { FakeClock }
import test_tabs { BrowserTab, css, open_tab, wait }
import ./helpers/codes { like_18 }
import ./helpers/questions {
  draft_code, handmade_labels, offers, par, shelf_name, stars, title, totals, twists, worth,
}
import ./helpers/steps { choose, copy_link, fire, make_room_by_hints, open_game, twist, work_on }

with test_tabs

const like_1 = "xxxx-xxxxx-xo1oxx-x6oo4xx-xo4oxx-xxxxx-xxxx"

fn fire_by_hints(label: Str) -> BrowserTab {
  tab = open_game()
  tab.set_frame_rate(4)
  choose(tab, label)
  make_room_by_hints(tab)
  fire(tab)
  tab
}

test "shelf 1 offers its link from when the last mug is added until the round is left" {
  tab = open_game()
  expect offers(tab) == []
  twist(tab, 3, "counterclockwise")
  expect offers(tab) == []
  tab.click("Add it and fire")
  if each(false, true) { wait(6s) }
  expect offers(tab) == ["Copy link", "Edit a copy"] and tab.is_focused("Next shelf")
  expect copy_link(tab) == "/?shelf={like_1}&name=First%20Firing"
  expect handmade_labels(tab) == [] and offers(tab) == ["Copy link", "Edit a copy"]

  match each("Play it again", "Next shelf", "choose", "reload") {
    "choose" => choose(tab, "1.")
    "reload" => tab.reload()
    button => tab.click(button)
  }

  expect offers(tab) == [] and tab.count(css(".note")) == 1
}

test "a copy of shelf 4 is an edit that Undo takes back, and the shelf stays fired" {
  tab = open_game()
  tab.click("Workshop")
  work_on(tab, "Set or turn", 1, 4)
  tab.type("Name", "Mine")
  choose(tab, "4.")
  for mug in [1, 3] { twist(tab, mug, "counterclockwise") }
  fire(tab)
  tab.click("Edit a copy")
  expect draft_code(tab) == "xxxx-xooox-xo635x-xx5ooxx-xxo6xx-xxxxx-xxxx"
  expect tab.value("Name") == "Two Steps" and worth(tab) == "Par 2."
  tab.click("Undo")
  expect draft_code(tab) == "1ooo-ooooo-oooooo-ooooooo-oooooo-ooooo-oooo"
  expect tab.value("Name") == "Mine"
  tab.click("Back to the kiln")
  expect title(tab) == "Shelf 4"
    and stars(tab) == "3 of 3 stars"
    and offers(tab) == ["Copy link", "Edit a copy"]
}

test "shelf 9's link opens a handmade shelf, with stars and a round of its own" {
  tab = open_game()
  choose(tab, "9.")
  twist(tab, 1, "clockwise")
  for mug in [5, 7] { twist(tab, mug, "counterclockwise") }
  fire(tab)
  address = copy_link(tab)
  expect address == "/?shelf=xxxx-xo1ox-xo5o4x-xo5ooox-x2635x-xooox-xxxx&name=Honeycomb"
  tab.visit(address)
  expect title(tab) == "Handmade" and shelf_name(tab) == "Honeycomb" and par(tab) == "3"
  expect twists(tab) == "0" and handmade_labels(tab) == ["Honeycomb, 0 of 3 stars"]
  make_room_by_hints(tab)
  fire(tab)
  expect handmade_labels(tab) == ["Honeycomb, 2 of 3 stars"]
  expect totals(tab) == "1 of 18 shelves fired, with 3 of 54 stars."
}

// The clock starts at noon on 2027-01-09.
test "a daily shelf's link outlasts its day" with Clock = FakeClock { ms: 1_799_496_000_000 } {
  tab = fire_by_hints("Today")
  expect tab.is_focused("See your dresser")
  address = copy_link(tab)
  expect address
    == "/?shelf=1oox-1o6ox-22o32x-2ooo3ox-o1oo3x-1o2ox-o4ox&name=Daily%20Firing%202027-01-09"
  tab.close()

  wait(24h * 51)
  friend = open_tab(address, browser: "friend")
  friend.store(:local, "sound", "false")
  expect shelf_name(friend) == "Daily Firing 2027-01-09" and par(friend) == "4"
  twist(friend, 3, "clockwise")
  for mug in [5, 10] { twist(friend, mug, "counterclockwise") }
  twist(friend, 3, "clockwise")
  fire(friend)
  expect stars(friend) == "3 of 3 stars"
  choose(friend, "Today")
  expect title(friend) == "Shelf for 2027-03-01"
}

test "an earlier day's copy has that day's date, and not today's" {
  tab = fire_by_hints("Yesterday")
  tab.click("Edit a copy")
  expect tab.value("Name") == "Daily Firing 2027-02-28"
}

test "shelf 18's link has the whole hexagon" {
  tab = fire_by_hints("18.")
  expect tab.is_focused("See your dresser")
  expect copy_link(tab) == "/?shelf={like_18}&name=Master%20Potter"
}

test "a shelf that the hexagon can't hold says so, and offers no copy" {
  tab = fire_by_hints(each("13.", "15."))
  expect offers(tab) == [] and tab.is_focused("Next shelf")
  expect tab.texts(css(".note"))
    == ["This shelf doesn't fit in the workshop's hexagon, so it can't be copied."]
}

fn all_but_the_draft(tab: BrowserTab) -> List<(Text, Text?)> {
  tab.stored_keys(:local).filter(key => key != "draft").map(key => (key, tab.stored(:local, key)))
}

test "copying stores nothing but the draft, even while another tab plays the shelf and its copy" {
  (tab, other) = (open_game(), open_game())
  twist(tab, 3, "counterclockwise")
  tab.click("Add it and fire")
  other.visit("/?shelf={like_1}&name=Mine")
  twist(other, 4, "clockwise")

  // Once this tab heard of a new round of its own shelf, it would show that, with no buttons.
  tab.store(:local, "round/1", other.stored(:local, "round/handmade/{like_1}"), is_heard: false)
  before = all_but_the_draft(tab)
  expect before.count(((key, _)) => key.starts_with("round/")) == 2
  for button in ["Copy link", "Edit a copy"] { tab.click(button) }
  wait(6s)
  expect draft_code(tab) == like_1 and all_but_the_draft(tab) == before
  tab.click("Back to the kiln")
  expect twists(tab) == "1" and stars(tab) == "3 of 3 stars"
}
