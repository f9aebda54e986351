// Which shelf a visit opens.
import test_tabs { css }
import ../helpers/questions { message, title, twists }
import ../helpers/steps { choose, fire, open_game, twist }

with test_tabs

test "a visit opens the shelf that was last open, with nothing picked or marked" {
  tab = open_game()
  choose(tab, "4.")
  if each(false, true) { twist(tab, 2, "clockwise") } else { tab.click("Hint") }
  tab.reload()
  expect title(tab) == "Shelf 4" and message(tab) == "Pick a mug to twist."
  expect tab.count(css(".piece[aria-pressed=true], .culprit, .forecast")) == 0
}

test "a fired shelf is the open one again once it's played again" {
  tab = open_game()
  twist(tab, 3, "counterclockwise")
  fire(tab)
  tab.click("Play it again")
  tab.reload()
  expect title(tab) == "Shelf 1" and twists(tab) == "0"
}

test "a visit starts at the first unfired shelf if the open one isn't in the dresser" {
  tab = open_game()
  tab.store(:local, "progress", `{"best":{"1":3}}`)
  tab.store(:local, "open", each("", "0", "19", "nonsense", "2027-03-02"))
  tab.reload()
  expect title(tab) == "Shelf 2"
}
