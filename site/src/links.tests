import test_tabs { css, open_tab, role, wait }
import ./helpers/codes {
  like_18, no_cells, ring, ring_over_hole, ring_with_no_way, ring_with_overlap, ring_with_room,
}
import ./helpers/questions {
  all_drawn, crossing, handmade_labels, marked, message, offers, par, shelf_name, stars, title,
  totals, twists,
}
import ./helpers/steps { choose, copy_link, fire, make_room_by_hints, open_game, open_link, twist }

with test_tabs

test "a link opens its shelf, which jams and fires like any other" {
  tab = open_game()
  tab.visit("/?shelf={ring}&name=Ring&par=9#top")
  expect shelf_name(tab) == "Ring" and par(tab) == "3" and tab.address() == "/"
  expect tab.name_of(css("#mug-1")) == "Mug 1, row 1, column 5, handle left"
  expect tab.count(css(".gap")) == 2
  for column in [3, 7] {
    expect tab.count(role(:img, "Free cell, row 3, column {column}")) == 1
  }

  // The hole is at (300, 259.8), and this is the upper right side of the cell to its lower left.
  twist(tab, 8, "clockwise")
  expect marked(tab) == [6] and message(tab) == "Jammed! The marked mug would go off the shelf."
  expect crossing(tab) == "translate(250.0 346.4) rotate(300)"

  for mug in [1, 5, 1] { twist(tab, mug, "counterclockwise") }
  fire(tab)
  expect stars(tab) == "3 of 3 stars" and handmade_labels(tab) == ["Ring, 3 of 3 stars"]
  expect totals(tab) == "0 of 18 shelves fired, with 0 of 54 stars."
}

test "a link that can't be played says why, and the visit goes as if there were none" {
  tab = open_game()
  choose(tab, "4.")
  twist(tab, 1, "counterclockwise")
  keys = tab.stored_keys(:local)
  (code, words) = each(
    ("", "That link isn't a shelf."),
    ("%ff%", "That link isn't a shelf."),
    (ring[..42], "That link isn't a shelf."),
    (ring.replace("5", "7"), "That link isn't a shelf."),
    (ring_with_overlap, "That link isn't a shelf."),
    (ring_over_hole, "That link isn't a shelf."),
    (ring_with_room, "There's room already."),
    (ring_with_no_way, "There's no way to make room."),
    (no_cells, "There's no way to make room."),
  )
  open_link(tab, code, "Ring")
  expect tab.count(css(".toast")) == 1 and tab.is_visible(words) and tab.address() == "/"
  expect title(tab) == "Shelf 4" and twists(tab) == "1" and tab.stored_keys(:local) == keys
  expect handmade_labels(tab) == []
}

test "a link's name is decoded, trimmed and cut" {
  (query, name) = each(
    ("", "Handmade Shelf"),
    ("&name=%20+", "Handmade Shelf"),
    ("&name=+Two+words%2B", "Two words+"),
    ("&name=100%", "100%"),
    ("&name=WWWWWWWWWWWWWWWWWWWWWWWWWWWWWW", "WWWWWWWWWWWWWWWWWWWWWWWW"),
  )
  tab = open_game()
  tab.visit("/?from=mail&shelf={ring}{query}")
  expect shelf_name(tab) == name
}

test "a link's shelf is the last open one, with its round, until another is chosen" {
  tab = open_game()
  open_link(tab, ring, "Ring")
  twist(tab, 1, "counterclockwise")
  tab.reload()
  expect shelf_name(tab) == "Ring" and title(tab) == "Handmade" and twists(tab) == "1"
  choose(tab, "2.")
  tab.reload()
  expect title(tab) == "Shelf 2"
}

test "a handmade shelf with the mugs of shelf 18 has its own round and stars" {
  tab = open_game()
  tab.set_frame_rate(4)
  choose(tab, "18.")
  twist(tab, 1, "clockwise")
  tab.visit("/?shelf={like_18}")
  expect shelf_name(tab) == "Handmade Shelf" and par(tab) == "7" and twists(tab) == "0"
  twist(tab, 1, "clockwise")
  for mug in [1, 7, 5] { twist(tab, mug, "counterclockwise") }
  twist(tab, 3, "clockwise")
  for mug in [9, 15] { twist(tab, mug, "counterclockwise") }
  fire(tab)
  expect stars(tab) == "3 of 3 stars"
  tab.click("See your dresser")
  tab.click("18. Master Potter, 0 of 3 stars, 1 twist kept")
  expect twists(tab) == "1"
}

test "a copied link gives another browser the same start and name, before and after firing" {
  name = each("Tom & Zoë's <b>#1", "1+1=2? 100% ☕ &shelf=x")
  tab = open_game()
  open_link(tab, ring, name)
  start = all_drawn(tab)
  for mug in [1, 5, 1] { twist(tab, mug, "counterclockwise") }
  if each(false, true) { fire(tab) }
  address = copy_link(tab)
  expect tab.has_text("Copy link", "Copied") and tab.count(role(:dialog)) == 0
  wait(3s)
  expect not tab.has_text("Copy link", "Copied")

  friend = open_tab(address, browser: "friend")
  expect shelf_name(friend) == name and all_drawn(friend) == start and twists(friend) == "0"
}

test "before firing, only a handmade shelf offers its link or a copy" {
  tab = open_game()
  open_link(tab, ring, "Ring")
  expect offers(tab) == ["Copy link", "Edit a copy"]
  choose(tab, each("1.", "Today"))
  expect offers(tab) == []
}

data RefusingCopier {}

RefusingCopier is Copier {
  fn write(self, _text: Str) -> Copier.write { :refused }
}

test "the link is shown if the browser won't copy it" with Copier = RefusingCopier {} {
  tab = open_game()
  open_link(tab, ring, "Ring")
  if each(false, true) { tab.click("Edit a copy") }
  tab.click("Copy link")
  expect tab.value(css("#link")).ends_with("/?shelf={ring}&name=Ring") and tab.copied() is none
  tab.click("Close")
  expect tab.count(css("#link")) == 0 and not tab.has_text("Copy link", "Copied")
}

test "a fired shelf's link is shown too, and stays as the kiln cools"
    with Copier = RefusingCopier {} {
  tab = open_game()
  tab.set_frame_rate(4)
  choose(tab, "18.")
  make_room_by_hints(tab)
  tab.click("Add it and fire")
  tab.click("Copy link")
  wait(6s)
  expect tab.value(css("#link")).ends_with("/?shelf={like_18}&name=Master%20Potter")
  expect tab.is_focused(css("#link")) and tab.copied() is none
}
