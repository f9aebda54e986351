// The bench and the shelf have to share one screen.
import test_tabs { BoundingBox, BrowserTab, css, wait }
import ../helpers/codes { like_18 }
import ../helpers/questions { marked, refusal, shelf_name }
import ../helpers/steps { choose, make_room_by_hints, open_game, open_link, twist, work_on }

with test_tabs

// Nothing needs a scroll, nothing covers anything else, and the shelf is large enough to play.
fn expect_all_in_sight(tab: BrowserTab, width: Int, height: Int) {
  expect tab.count(css("#shelf, #twists, #par, .advice, #verdict")) == 4
  others = "#twists, #par, .advice, #verdict, .outcome, .handmade h2, .handmade dt"
  expect_laid_out(tab, width, height, "#shelf", others)
}

fn expect_laid_out(tab: BrowserTab, width: Int, height: Int, drawing: Str, others: Str) {
  expect tab.bounding_box(css("html")).height <= F64(height)
  expect not tab.overflows_horizontally(css("html"))
  parts = tab.bounding_boxes(css("{drawing}, {others}, h1, button"))
  for i, part in parts {
    expect part.x >= 0.0 and part.x + part.width <= F64(width)
    expect part.y >= 0.0 and part.y + part.height <= F64(height)
    expect not parts[..i].any(other => other.overlaps(part))
  }

  // app.css promises the kiln 17rem, unless the screen is too small for that.
  shelf = tab.bounding_box(css(drawing))
  expect min(shelf.width, shelf.height) >= min(0.6 * F64(min(width, height)), 17.0 * 16.0)
}

type Step = look | jam | hint | make_room | jam_with_room | light | cool

// No step may move the shelf. `jamming` is a mug that can't be twisted counterclockwise.
fn expect_round_fits(tab: BrowserTab, jamming: Int, sizes: [(Int, Int)]) {
  tab.set_frame_rate(4)
  var starts = List<BoundingBox>()
  for step in Step.all {
    match step {
      :look => {}
      :jam | :jam_with_room => {
        twist(tab, jamming, "counterclockwise")
        expect marked(tab).size == 1
      }
      :hint => tab.click("Hint")
      :make_room => make_room_by_hints(tab)
      :light => tab.click("Add it and fire")
      :cool => wait(6s)
    }

    for i, (width, height) in sizes {
      tab.resize(width, height)
      expect_all_in_sight(tab, width, height)
      shelf = tab.bounding_box(css("#shelf"))
      if step == :look { starts.push(shelf) }
      expect shelf == starts[i]
    }
  }
}

test "on a phone that's held sideways, nothing needs a scroll" {
  set_time_limit(120s)
  (label, jamming) = each(("4.", 4), ("18.", 17))
  tab = open_game()
  choose(tab, label)
  expect_round_fits(tab, jamming, [(844, 390), (667, 375)])
}

// Besides phones, these have a size on each side of every height and width at which the styles
// change.
fn every_size() -> List<(Int, Int)> {
  sideways_phones = [(568, 320), (667, 320), (740, 360), (932, 430)]
  windows = [(800, 608), (800, 609), (801, 608), (801, 609), (801, 704), (801, 705), (1280, 800)]
  upright = [(320, 640), (375, 667), (768, 1024)]
  sideways_phones[..] + windows + upright
}

// Shelf 4 has the longest note.
test "nothing needs a scroll on any screen, from a small phone to a desktop" {
  set_time_limit(120s)
  tab = open_game()
  choose(tab, "4.")
  expect_round_fits(tab, 4, every_size())
}

// Shelf 13 has a sentence in place of the two buttons, and a daily shelf has the widest title.
test "a fired shelf's buttons fit, and move neither the shelf nor the score" {
  set_time_limit(240s)
  (label, buttons) = each(("18.", 2), ("13.", 0), ("Today", 2))
  tab = open_game()
  tab.set_frame_rate(4)
  choose(tab, label)
  make_room_by_hints(tab)
  var starts = List<List<BoundingBox>>()
  for step in [Step.look, :light, :cool] {
    if step == :light { tab.click("Add it and fire") }
    if step == :cool { wait(6s) }
    expect tab.count(css(".sharing > button")) == if step == :look { 0 } else { buttons }
    for i, (width, height) in [(320, 640), (568, 320), (1280, 800)] {
      tab.resize(width, height)
      boxes = tab.bounding_boxes(css("#shelf, #twists, #par"))
      if step == :look {
        starts.push(boxes)
      } else {
        expect boxes == starts[i]
        expect_laid_out(tab, width, height, "#shelf", "#twists, #par, #verdict, .outcome, .note")
      }
    }
  }
}

// These are the widest name that's set small, and the widest that isn't.
test "a handmade shelf with a wide name fits on any screen" {
  set_time_limit(240s)
  (given, kept) = each((30, 24), (14, 14))
  tab = open_game()
  open_link(tab, like_18, "W".repeat(given))
  expect shelf_name(tab) == "W".repeat(kept)
  expect_round_fits(tab, 17, every_size())
}

test "the workshop fits on any screen, and no message moves its shelf" {
  set_time_limit(240s)
  tab = open_game()
  tab.set_frame_rate(4)
  open_link(tab, like_18, "W".repeat(30))
  tab.click("Edit a copy")
  var starts = List<BoundingBox>()

  // After the first look there's a par with a refusal, then no par, and then no par with a refusal.
  edits = [("Set or turn", 4, 1), ("Take off", 7, 4), ("Cut or mend", 7, 8)]
  for step in 0..=edits.size {
    if edits.get(step - 1) is some((tool, row, column)) { work_on(tab, tool, row, column) }
    expect (refusal(tab) != "") == (step % 2 == 1) and tab.is_visible("Play it") == (step < 2)
    for i, (width, height) in every_size() + [(844, 390), (667, 375), (801, 768), (801, 769)] {
      tab.resize(width, height)
      expect_laid_out(tab, width, height, "#draft", "input, #worth, #refusal, .caption")
      draft = tab.bounding_box(css("#draft"))
      if step == 0 { starts.push(draft) }
      expect draft == starts[i]
    }
  }
}
