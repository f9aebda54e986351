import test_tabs { css, open_tab }
import ./helpers { fire, twist }

with test_tabs

test "a shelf can be jammed, twisted and fired with the sound on" {
  set_time_limit(120s)
  tab = open_tab("/")
  tab.set_frame_rate(4)
  twist(tab, 3, "clockwise")
  twist(tab, 3, "counterclockwise")
  fire(tab)
  expect tab.count(css(".stage-done")) == 1
}

test "the sound stays off once it's turned off" {
  tab = open_tab("/")
  expect tab.attribute("Sound", "aria-pressed") == "true"
  tab.click("Sound")
  tab.reload()
  expect tab.attribute("Sound", "aria-pressed") == "false"
}
