// What a screen reader finds.
import test_tabs { BrowserTab, css, role }
import ../helpers/questions { heard }
import ../helpers/steps { choose, open_game, twist }
import ../rules/picture { shelf_of }

fn free_cells(tab: BrowserTab) -> List<Text> {
  List.filled_by(tab.count(css(".gap")), i => tab.name_of(css("polygon.gap:nth-of-type({i + 1})")))
}

test "a shelf can be played by ear" with test_tabs {
  tab = open_game()
  choose(tab, "4.")
  expect tab.count(role(:button, "Mug 1, row 2, column 3, handle up right")) == 1
  expect tab.count(role(:img, "Free cell, row 1, column 2")) == 1
  expect free_cells(tab) == ["Free cell, row 1, column 2", "Free cell, row 4, column 3"]

  twist(tab, 2, "clockwise")
  expect heard(tab)
    == "Jammed! The marked mug's handle would go off the shelf. The marked mug is mug 1."
  tab.click("Hint")
  expect heard(tab)
    == "Twist the ringed mug counterclockwise. Room is 2 twists away. The ringed mug is mug 1."

  for mug in [1, 3] { twist(tab, mug, "counterclockwise") }
  expect tab.name_of(css("#mug-2")).starts_with("Mug 2, row 3, column 4, ")
  expect free_cells(tab) == ["Free cell, row 1, column 4", "Free cell, row 1, column 6"]
  expect heard(tab) == "There's room for one more!"
}

test "a jam that's foretold over a hint names its own mug, and not the hint's" with test_tabs {
  tab = open_game()
  tab.click("Hint")
  tab.hover(css(".knob-clockwise"))
  expect heard(tab)
    == "That way jams. The marked mug's handle would go off the shelf. The marked mug is mug 1."
  tab.hover(css("h1"))
  expect heard(tab).ends_with("away. The ringed mug is mug 3.")
}

test "the help explains rows and columns, on a phone too" with test_tabs {
  tab = open_game()
  tab.resize(375, 667)
  tab.click("How to play")
  expect tab.has_text(css(".small-print"), "Rows count from 1 at the top.")
  expect tab.has_text(css(".small-print"), "so neighbors in a row are two apart.")
}

test "places count from the shelf's own top and left, wherever it's drawn" {
  shelf = shelf_of("\n\n     . .\n    . . .")
  expect shelf.cells.map(cell => place_of(cell, shelf)) == [
    "row 1, column 2", "row 1, column 4", "row 2, column 1", "row 2, column 3", "row 2, column 5",
  ]
}
