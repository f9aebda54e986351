// The bench and the shelf have to share one screen.
import test_tabs { BoundingBox, BrowserTab, css, wait }
import ../helpers { choose, follow_hint, marked, open_game, twist }

with test_tabs

// Nothing needs a scroll, nothing covers anything else, and the shelf is large enough to play.
fn expect_all_in_sight(tab: BrowserTab, width: Int, height: Int) {
  expect tab.bounding_box(css("html")).height <= F64(height)
  expect not tab.overflows_horizontally(css("html"))
  expect tab.count(css("#shelf, #twists, #par, .advice, #verdict")) == 4
  parts = tab.bounding_boxes(css("#shelf, #twists, #par, .advice, #verdict, .outcome, button"))
  for i, part in parts {
    expect part.x >= 0.0 and part.x + part.width <= F64(width)
    expect part.y >= 0.0 and part.y + part.height <= F64(height)
    expect not parts[..i].any(other => other.overlaps(part))
  }

  // app.css promises the kiln 17rem, unless the screen is too small for that.
  shelf = tab.bounding_box(css("#shelf"))
  expect min(shelf.width, shelf.height) >= min(0.6 * F64(min(width, height)), 17.0 * 16.0)
}

type Step = look | jam | hint | make_room | jam_with_room | light | cool

// No step may move the shelf. `jamming` is a mug that can't be twisted counterclockwise.
fn expect_round_fits(label: Str, jamming: Int, sizes: [(Int, Int)]) {
  tab = open_game()
  tab.set_frame_rate(4)
  choose(tab, label)
  var starts = List<BoundingBox>()
  for step in Step.all {
    match step {
      :look => {}
      :jam | :jam_with_room => {
        twist(tab, jamming, "counterclockwise")
        expect marked(tab).size == 1
      }
      :hint => tab.click("Hint")
      :make_room => while not tab.is_visible("Add it and fire") { follow_hint(tab) }
      :light => tab.click("Add it and fire")
      :cool => wait(6s)
    }

    for i, (width, height) in sizes {
      tab.resize(width, height)
      expect_all_in_sight(tab, width, height)
      shelf = tab.bounding_box(css("#shelf"))
      if step == :look { starts.push(shelf) }
      expect shelf == starts[i]
    }
  }
}

test "on a phone that's held sideways, nothing needs a scroll" {
  set_time_limit(120s)
  (label, jamming) = each(("4.", 4), ("18.", 17))
  expect_round_fits(label, jamming, [(844, 390), (667, 375)])
}

// Besides phones, these have a size on each side of every height and width at which the styles
// change. Shelf 4 has the longest note.
test "nothing needs a scroll on any screen, from a small phone to a desktop" {
  set_time_limit(120s)
  sideways_phones = [(568, 320), (667, 320), (740, 360), (932, 430)]
  windows = [(800, 608), (800, 609), (801, 608), (801, 609), (801, 704), (801, 705), (1280, 800)]
  upright = [(320, 640), (375, 667), (768, 1024)]
  expect_round_fits("4.", 4, sideways_phones[..] + windows + upright)
}
