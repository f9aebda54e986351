import test_tabs { css }
import ../helpers/codes {
  easy_ring, like_18, ring, ring_with_no_way, ring_with_overlap, ring_with_room,
}
import ../helpers/questions { handmade_labels, shelf_name, stars, title, twists }
import ../helpers/steps { choose, fire, open_game, open_link, remove_shelf, twist }

with test_tabs

test "a shelf takes the name that it's last opened with, and its stars outlast its removal" {
  name = "Tom & Zoë's <b>#1"
  tab = open_game()
  open_link(tab, ring, "Ring")
  tab.click("Hint")
  twist(tab, 1, "counterclockwise")
  choose(tab, "2.")
  tab.reload()
  expect title(tab) == "Shelf 2"

  open_link(tab, ring, name)
  expect handmade_labels(tab) == ["{name}, 0 of 3 stars, 1 twist kept"]
  expect shelf_name(tab) == name and twists(tab) == "1"
  for mug in [5, 1] { twist(tab, mug, "counterclockwise") }
  fire(tab)
  expect stars(tab) == "2 of 3 stars"

  tab.click("Play it again")
  twist(tab, 1, "counterclockwise")
  remove_shelf(tab, name)
  expect title(tab) == "Shelf 1" and handmade_labels(tab) == []
  open_link(tab, ring, name)
  expect twists(tab) == "0" and handmade_labels(tab) == ["{name}, 2 of 3 stars"]
}

test "shelves are listed last added first, and opening one again doesn't move it" {
  tab = open_game()
  for (code, name) in [(ring, "A"), (like_18, "B"), (easy_ring, "C"), (ring, "D")] {
    open_link(tab, code, name)
  }

  choose(tab, "B,")
  expect shelf_name(tab) == "B" and tab.count(css(".piece")) == 17
  expect handmade_labels(tab).map(label => label[..1]) == ["C", "B", "D"]
  remove_shelf(tab, "D")
  open_link(tab, ring, "E")
  expect handmade_labels(tab).map(label => label[..1]) == ["E", "C", "B"]
}

test "two tabs keep each other's additions, and an open dresser follows them" {
  (first, second, watcher) = (open_game(), open_game(), open_game())
  watcher.click("Shelves")
  expect watcher.has_text(css("#handmade"), "is kept here.")
  open_link(first, ring, "A")
  open_link(second, like_18, "B")
  open_link(first, easy_ring, "C")
  expect watcher.texts(css(".cubby .tag")) == ["C", "B", "A"]

  // Playing on in another tab doesn't bring a shelf back.
  watcher.click("Remove B")
  twist(second, 1, "clockwise")
  second.reload()
  expect title(second) == "Shelf 1" and watcher.texts(css(".cubby .tag")) == ["C", "A"]
}

test "a shelf that another tab removes goes back to its start, and can be played on" {
  first = open_game()
  open_link(first, ring, "Ring")
  twist(first, 1, "counterclockwise")
  second = open_game()
  choose(second, "2.")
  remove_shelf(second, "Ring")
  expect shelf_name(first) == "Ring" and twists(first) == "0" and first.is_disabled("Undo")

  twist(first, 1, "counterclockwise")
  expect twists(first) == "1" and handmade_labels(first) == []
  open_link(first, ring, "Ring")
  expect twists(first) == "1"
}

test "a stored shelf that's spoiled is dropped alone" {
  tab = open_game()
  open_link(tab, ring, "Ring")
  twist(tab, 1, "counterclockwise")
  kept = `{"name":"Ring","rank":1}`
  expect tab.stored(:local, "handmade/{ring}") == kept
  (code, text) = each(
    (like_18, "nonsense"),
    (like_18, `{"name":"No rank"}`),
    ("nonsense", kept),
    (ring_with_overlap, kept),
    (ring_with_room, kept),
    (ring_with_no_way, kept),
  )
  tab.store(:local, "handmade/{code}", text)
  tab.store(:local, "open", "handmade/{code}")
  tab.reload()
  expect title(tab) == "Shelf 1" and handmade_labels(tab) == ["Ring, 0 of 3 stars, 1 twist kept"]
}

test "an odd name or rank in storage doesn't stop another shelf from being added" {
  tab = open_game()
  tab.store(:local, "handmade/{ring}", `{"name":"  ","rank":9223372036854775807}`)
  open_link(tab, like_18, "B")
  expect handmade_labels(tab).sorted() == ["B, 0 of 3 stars", "Handmade Shelf, 0 of 3 stars"]
}

test "a shelf that the browser won't store is warned of, and lasts for the visit" {
  tab = open_game()
  tab.set_storage_full(true)
  open_link(tab, ring, "Ring")
  expect tab.count(css(".toast", showing: "can't save this shelf")) == 1
  twist(tab, 1, "counterclockwise")
  choose(tab, "2.")
  choose(tab, "Ring, 0 of 3 stars, 1 twist kept")
  expect twists(tab) == "1"
  remove_shelf(tab, "Ring")
  expect handmade_labels(tab) == []
}
