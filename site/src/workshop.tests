import test_tabs { BrowserTab, css, open_blank_tab, wait }
import ./helpers/codes { easy_ring, ring, ring_with_overlap }
import ./helpers/questions {
  contents, draft_code, handmade_labels, heard, offers, par, refusal, shelf_name, spot, title,
  twists, worth,
}
import ./helpers/steps { choose, fire, open_game, open_link, twist, work_on }

with test_tabs

const blank = "oooo-ooooo-oooooo-ooooooo-oooooo-ooooo-oooo"

fn open_workshop() -> BrowserTab {
  tab = open_game()
  tab.click("Workshop")
  tab
}

fn open_with_draft(draft_text: Str) -> BrowserTab {
  tab = open_workshop()
  tab.store(:local, "draft", json.encode(KeptDraft { code: draft_text }))
  tab
}

test "two mugs are set, the rest is packed and undone, and the draft outlasts a reload" {
  tab = open_workshop()
  expect draft_code(tab) == blank and tab.is_disabled("Undo")
  for column in [4, 10] { work_on(tab, "Set or turn", 1, column) }
  two = "1oo2-ooooo-oooooo-ooooooo-oooooo-ooooo-oooo"
  expect draft_code(tab) == two and contents(tab, 1, 8) == "free"
  expect contents(tab, 2, 11) == "handle of the mug at row 1, column 10"
  expect heard(tab) == "Cell in row 1, column 10: mug, handle down right. There's room already."

  work_on(tab, "Cut or mend", 1, 6)
  expect heard(tab) == "A handle is there, so it can't be cut away. There's room already."
  expect draft_code(tab) == two and worth(tab) == "There's room already."
  expect offers(tab) == []

  tab.click("Pack the rest")
  packed = code.read(draft_code(tab)) else panic("it's a shelf")
  expect packed.find_room() is none and packed.cells.size == 37 and refusal(tab) == ""
  expect contents(tab, 1, 4) == "mug, handle right"
    and contents(tab, 1, 10) == "mug, handle down right"

  tab.click("Undo")
  expect draft_code(tab) == two
  tab.type("Name", "Two mugs")
  tab.reload()
  tab.click("Workshop")
  expect draft_code(tab) == two and tab.value("Name") == "Two mugs"
}

test "a copy of the ring is edited, sent and played" {
  tab = open_game()
  open_link(tab, ring, "Ring")
  tab.click("Edit a copy")
  expect worth(tab) == "Par 3."
    and offers(tab) == ["Play it", "Copy link"]
    and tab.value("Name") == "Ring"
  work_on(tab, "Set or turn", 4, 5)
  expect refusal(tab) == "A mug's handle would have no place there." and draft_code(tab) == ring

  work_on(tab, "Set or turn", 5, 10)
  expect contents(tab, 5, 10) == "mug, handle up left"
  expect worth(tab) == "There's no way to make room." and offers(tab) == []
  work_on(tab, "Set or turn", 5, 10)
  expect worth(tab) == "Par 3."
  work_on(tab, "Cut or mend", 4, 7)
  expect worth(tab) == "There's room already."
  tab.click("Undo")
  work_on(tab, "Set or turn", 3, 4)
  expect worth(tab) == "Par 2."

  tab.click("Copy link")
  expect (tab.copied() else "").ends_with("/?shelf={easy_ring}&name=Ring")
  expect handmade_labels(tab).size == 1
  tab.type("Name", "Easy")
  tab.click("Play it")
  expect shelf_name(tab) == "Easy" and par(tab) == "2"
  expect handmade_labels(tab) == ["Easy, 0 of 3 stars", "Ring, 0 of 3 stars"]
}

test "a full shelf keeps its par when packing is refused, and is played under the default name" {
  tab = open_game()
  open_link(tab, ring, "Ring")
  for button in ["Edit a copy", "Pack the rest"] { tab.click(button) }
  expect refusal(tab) == "There's no room for another mug." and worth(tab) == "Par 3."
  tab.type("Name", "   ")
  tab.click("Play it")
  expect shelf_name(tab) == "Handmade Shelf"
  expect handmade_labels(tab) == ["Handmade Shelf, 0 of 3 stars"]
}

test "Edit a copy takes the starting arrangement, and Undo brings back the draft and its name" {
  tab = open_game()
  open_link(tab, ring, "Ring")
  tab.click("Workshop")
  work_on(tab, "Set or turn", 1, 4)
  tab.type("Name", "Mine")
  tab.click("Back to the kiln")
  for mug in [1, 5, 1] { twist(tab, mug, "counterclockwise") }
  if each(false, true) { fire(tab) }

  // The second copy changes nothing, so one Undo takes back both.
  for target in ["Edit a copy", "Back to the kiln", "Edit a copy"] { tab.click(target) }
  expect draft_code(tab) == ring and tab.value("Name") == "Ring" and tab.is_focused(spot(1, 4))
  tab.click("Undo")
  expect draft_code(tab) == "1" + blank[1..] and tab.value("Name") == "Mine"
  tab.click("Undo")
  expect draft_code(tab) == blank and tab.value("Name") == "Mine"
  tab.click("Back to the kiln")
  expect shelf_name(tab) == "Ring" and twists(tab) == "3"
}

test "the mugs, the free cells and the holes are drawn where they are" {
  tab = open_with_draft(ring)
  work_on(tab, "Set or turn", 5, 10)
  wait(1s)
  expect [".pot", ".gap", ".chalk"].map(part => tab.count(css(part))) == [8, 2, 19]
  expect tab.attribute(css(".pot[transform='translate(450.0 346.4)'] .turning"), "transform")
    == "rotate(240.0)"
  expect tab.count(css(".chalk[transform^='translate(300.0 259.8)']")) == 1
  expect tab.count(css(".gap[transform^='translate(200.0 259.8)']")) == 1
}

test "every kind of edit is undone in turn, and a refusal or a name isn't one" {
  tab = open_with_draft(ring)
  var earlier: List<Text> = [ring]
  for (tool, row, column) in [
    ("Set or turn", 3, 4), ("Take off", 2, 5), ("Cut or mend", 2, 7), ("Cut or mend", 4, 7),
    ("Set or turn", 4, 7),
  ] {
    work_on(tab, tool, row, column)
    earlier.push(draft_code(tab))
  }

  expect earlier[5] == "xxxx-xox3x-x2ooox-x2o1o5x-xo1o3x-xo4ox-xxxx"
  tab.type("Name", "Kept")
  tab.click("Clear")
  expect draft_code(tab) == blank
  tab.click("Clear")
  expect refusal(tab) == "The hexagon is clear already."
  for before in reverse earlier {
    tab.click("Undo")
    expect draft_code(tab) == before
  }

  expect tab.is_disabled("Undo") and tab.value("Name") == "Kept" and worth(tab) == "Par 3."
}

test "the name is trimmed and cut once it's been typed" {
  tab = open_workshop()
  tab.type("Name", " Two ")
  expect tab.value("Name") == " Two "
  tab.type("Name", " " + "W".repeat(30))
  tab.press("enter")
  expect tab.value("Name") == "W".repeat(24)
}

test "a mouse or a finger uses the chosen tool on the cell that's pressed" {
  is_touch = each(false, true)
  tab = open_blank_tab()
  if is_touch { tab.add_touch_screen() }
  tab.visit("/")
  tab.resize(320, 640)
  presses = [
    "Workshop", spot(1, 4), spot(1, 4), spot(7, 10), "Take off", spot(7, 8), "Cut or mend",
    spot(4, 7), spot(4, 9), spot(4, 7),
  ]
  for target in presses {
    if is_touch { tab.tap(target) } else { tab.click(target) }
  }

  expect draft_code(tab) == "2ooo-ooooo-oooooo-ooooxoo-oooooo-ooooo-oooo"
}

test "a stored draft that's spoiled gives way to the empty hexagon" {
  tab = open_with_draft(each("nonsense", ring_with_overlap))
  expect draft_code(tab) == blank
  tab.store(:local, "draft", "nonsense")
  work_on(tab, "Set or turn", 1, 4)
  expect draft_code(tab) == "1" + blank[1..]
}

test "two tabs share the draft, and neither can undo the other's work" {
  (first, second) = (open_workshop(), open_workshop())
  work_on(first, "Set or turn", 1, 4)
  work_on(second, "Set or turn", 1, 10)
  expect draft_code(first) == "1oo2" + blank[4..] and first.is_disabled("Undo")
  second.click("Undo")
  expect draft_code(first) == "1" + blank[1..] and second.is_disabled("Undo")
}

test "the workshop works for the visit in a browser that won't store its draft" {
  tab = open_workshop()
  tab.set_storage_full(true)
  for column in [4, 10] { work_on(tab, "Set or turn", 1, column) }
  expect draft_code(tab) == "1oo2" + blank[4..]
  tab.click("Undo")
  expect draft_code(tab) == "1" + blank[1..]
}

test "How to play explains the workshop and its keys" {
  tab = open_workshop()
  tab.click("How to play")
  for words in ["Choose a tool, and press a cell", "copy its link", "Cut or mend a cell"] {
    expect tab.has_text(css("#workshop-help"), words)
  }
}

test "How to play says that a fired shelf can be passed on" {
  tab = open_game()
  tab.click("How to play")
  expect tab.has_text(css("#workshop-help"), "Once you've fired a numbered or daily shelf")
}

test "pressing things at random in the workshop breaks nothing" {
  set_time_limit(120s)
  tab = open_game()
  tab.set_frame_rate(4)
  open_link(tab, ring, "Ring")
  tab.click("Edit a copy")
  tab.run_random_steps(80)
}

test "choosing a shelf in the dresser leaves the workshop" {
  tab = open_workshop()
  choose(tab, "4.")
  expect title(tab) == "Shelf 4" and twists(tab) == "0" and tab.count(css("#draft")) == 0
}
