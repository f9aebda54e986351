import test_tabs { css, wait }
import ../helpers/steps { open_game, pick }

test "a handle glides round, unless the browser asks for reduced motion" with test_tabs {
  is_reduced = each(false, true)
  tab = open_game()
  tab.set_reduced_motion(is_reduced)
  pick(tab, 3)
  tab.press("left")

  // These looks come faster than frames do, and it began at 180 degrees.
  var angles: List<Text> = ["rotate(180.0)"]
  for _ in 0..80 {
    angle = tab.attribute(css("#mug-3 .turning"), "transform") else "unturned"
    if angles.last() != angle { angles.push(angle) }
    wait(10ms)
  }

  expect angles.last() == "rotate(120.0)" and (angles.size == 2) == is_reduced
}
