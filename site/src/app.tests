import test_tabs { css, open_tab }

with test_tabs

test "the first shelf is drawn with its mugs and its gaps where they belong" {
  tab = open_tab("/")
  expect tab.count(css(".piece")) == 4
  expect tab.attribute(css("[aria-label^='Mug 3,'] .pot"), "transform") == "translate(300.0 86.6)"
  expect tab.attribute(css("[aria-label^='Mug 3,'] .turning"), "transform") == "rotate(180.0)"
  expect tab.count(css(".gap")) == 2
  expect tab.count(css(".gap[transform^='translate(100.0 86.6)']")) == 1
  expect tab.count(css(".gap[transform^='translate(250.0 173.2)']")) == 1
}
