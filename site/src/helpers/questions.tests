// What the page shows and says. Mugs count from 1, as their labels do.
import test_tabs { BrowserTab, css, role }

pub fn title(tab: BrowserTab) -> Text { tab.texts(css(".kicker")).join("") }

pub fn shelf_name(tab: BrowserTab) -> Text { tab.texts(css(".bench h2")).join("") }

pub fn par(tab: BrowserTab) -> Text { tab.texts(css("#par")).join("") }

pub fn stars(tab: BrowserTab) -> Text { tab.name_of(css(".outcome .stars")) }

pub fn twists(tab: BrowserTab) -> Text { tab.texts(css("#twists")).join("") }

pub fn message(tab: BrowserTab) -> Text { tab.texts(css("#message")).join("") }

// What a screen reader is told as it changes.
pub fn heard(tab: BrowserTab) -> Text { tab.texts(role(:status)).join("") }

// Which of the buttons that play or pass on a shelf are showing.
pub fn offers(tab: BrowserTab) -> List<Text> {
  buttons: List<Text> = ["Play it", "Copy link", "Edit a copy"]
  buttons.filter(button => tab.is_visible(role(:button, button)))
}

// Where a mug is drawn, as in "translate(50.0 0.0) rotate(60.0)".
pub fn drawn(tab: BrowserTab, mug: Int) -> Text {
  place = tab.attribute(css("#mug-{mug} .pot"), "transform") else "nowhere"
  angle = tab.attribute(css("#mug-{mug} .turning"), "transform") else "unturned"
  "{place} {angle}"
}

pub fn all_drawn(tab: BrowserTab) -> List<Text> {
  List.filled_by(tab.count(css(".piece")), i => drawn(tab, i + 1))
}

pub fn picked(tab: BrowserTab) -> List<Int> {
  List
    .filled_by(tab.count(css(".piece")), i => i + 1)
    .filter(mug => tab.count(css("#mug-{mug}[aria-pressed=true]")) == 1)
}

// The mugs that are marked as the cause of a jam. Each is red, and has a "!" on its body's cell.
pub fn marked(tab: BrowserTab) -> List<Int> {
  mugs = List
    .filled_by(tab.count(css(".piece")), i => i + 1)
    .filter(mug => tab.count(css("#mug-{mug}.culprit")) == 1)
  expect tab.count(css(".culprit")) == mugs.size and tab.count(css(".warning")) == mugs.size
  for mug in mugs {
    place = tab.attribute(css("#mug-{mug} .pot"), "transform")
    expect tab.attribute(css("g:has(> .warning)"), "transform") == place
  }

  mugs
}

// The cell and the side at which the shelf shows a mug going over the edge.
pub fn crossing(tab: BrowserTab) -> Text? {
  if tab.count(css("#shelf .crossing")) == 0 { return none }
  tab.attribute(css("#shelf .crossing"), "transform")
}

// Whether the shelf has a "!", and no arrow is drawn after it, and so over it.
pub fn is_warning_on_top(tab: BrowserTab) -> Bool {
  earlier = "#shelf :is(.warning, :has(.warning))"
  arrow = ":is(.turn, .slide, .crossing)"
  tab.count(css("#shelf .warning")) == 1
    and tab.count(css("{earlier} ~ {arrow}, {earlier} ~ * {arrow}")) == 0
}

// This and `handmade_labels` open the dresser, and close it again.
pub fn totals(tab: BrowserTab) -> Text {
  tab.click("Shelves")
  text = tab.texts(css("#totals")).join("")
  tab.click("Close")
  text
}

// The labels of the dresser's handmade shelves.
pub fn handmade_labels(tab: BrowserTab) -> List<Text> {
  tab.click("Shelves")
  count = tab.count(css(".cubby"))
  labels = List.filled_by(count, i => tab.name_of(css(".cubby:nth-child({i + 1}) .nook")))
  tab.click("Close")
  labels
}

// A cell of the workshop, whose rows and columns count from 1 on the whole hexagon.
pub fn spot(row: Int, column: Int) -> Text {
  css(".spot[aria-label^='Cell in row {row}, column {column}:']")
}

// What a screen reader is told is in a cell.
pub fn contents(tab: BrowserTab, row: Int, column: Int) -> Text {
  tab.name_of(spot(row, column)).cut_text(": ").1 else "unlabeled"
}

// The workshop's shelf as a link's code, worked out from its labels alone.
pub fn draft_code(tab: BrowserTab) -> Text {
  facings = ["right", "down right", "down left", "left", "up left", "up right"]
  var rows = List<Text>()
  for i, length in [4, 5, 6, 7, 6, 5, 4] {
    marks = List.filled_by(length, j => {
      said = contents(tab, i + 1, 8 - length + 2 * j)
      facing = facings.find_where(it => said == "mug, handle {it}")
      if facing is some(way) { "{way + 1}" } else if said == "cut away" { "x" } else { "o" }
    })

    rows.push(marks.join(""))
  }

  rows.join("-")
}

pub fn worth(tab: BrowserTab) -> Text { tab.texts(css("#worth")).join("") }

pub fn refusal(tab: BrowserTab) -> Text { tab.texts(css("#refusal")).join("") }
