import test_tabs { BrowserTab, css }
import ../helpers/questions { message }
import ../helpers/steps { board, choose, open_game, pick }

with test_tabs

// A drag is measured against the shelf, so a shelf that moves under a still finger twists a mug.
test "the shelf stays where it is, whatever the bench has to say" {
  set_time_limit(120s)
  (width, height) = each((280, 653), (320, 640), (375, 667), (768, 1024), (844, 390), (1280, 800))
  tab = open_game()
  tab.set_frame_rate(4)
  tab.resize(width, height)
  choose(tab, "4.")
  start = place_of_shelf(tab)

  // These bring up a jam and a hint, and then make room and jam again.
  var said = Set<Text>()
  for (mug, key) in [(4, "right"), (1, "h"), (1, "left"), (3, "left"), (4, "left")] {
    pick(tab, mug)
    expect place_of_shelf(tab) == start
    tab.press(key)
    expect place_of_shelf(tab) == start
    said.add(message(tab))
  }

  expect said.size == 5 and tab.is_visible("Add it and fire") and tab.is_visible(css(".jammed"))
}

// This is measured from the heading, since the page may have scrolled.
fn place_of_shelf(tab: BrowserTab) -> List<Int> {
  (shelf, heading) = (tab.bounding_box(board), tab.bounding_box(css("h1")))
  [shelf.x - heading.x, shelf.y - heading.y, shelf.width, shelf.height].map(
    pixels => pixels.round().to_int() else panic("it's a size on the screen")
  )
}
