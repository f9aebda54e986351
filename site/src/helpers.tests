// Steps and questions that the page's tests share. Mugs count from 1, as their labels do.
import math { tau }
import test_tabs { BrowserTab, css, open_blank_tab, open_tab, role, wait }
import ./rules/mug { Mug }
import ./rules/shelf { Shelf }

// Eight mugs around a hole, with a par of 3.
pub const ring = "xxxx-xo43x-x1ooox-x2oxo5x-xo1o3x-xo4ox-xxxx"

// The ring with one mug turned, which has a par of 2.
pub const easy_ring = "xxxx-xo43x-x2ooox-x2oxo5x-xo1o3x-xo4ox-xxxx"

// This has the same mugs as shelf 18.
pub const like_18 = "o1oo-353o5-o2o61o-ooo1o1o-622o1o-ooo5o-1oo4"

// The sound is turned off, because it needs a real browser, which is much slower.
pub fn open_game() -> BrowserTab {
  tab = open_tab("/")
  tab.store(:local, "sound", "false")
  tab
}

pub fn open_phone(width: Int, height: Int) -> BrowserTab {
  tab = open_blank_tab()
  tab.add_touch_screen()
  tab.resize(width, height)
  tab.store(:local, "sound", "false")
  tab.visit("/")
  tab
}

pub fn open_link(tab: BrowserTab, code: Str, name: Str) {
  tab.visit("/?shelf={code}&name={name.percent_encode()}")
}

// Presses "Copy link", and gives what's copied, without its site.
pub fn copy_link(tab: BrowserTab) -> Text {
  tab.click("Copy link")
  link = tab.copied() else "nothing"
  (_, some(address)) = link.cut_text("://") else panic("a link has to name its site")
  address.trim_prefix(address.cut('/').0)
}

// This uses the focus, because a pointer on the shelf needs a real browser too.
pub fn pick(tab: BrowserTab, mug: Int) { tab.focus(css("#mug-{mug}")) }

pub fn picked(tab: BrowserTab) -> List<Int> {
  List
    .filled_by(tab.count(css(".piece")), i => i + 1)
    .filter(mug => tab.count(css("#mug-{mug}[aria-pressed=true]")) == 1)
}

pub type Pointer = mouse | finger

// Presses at the first point, and goes through the others without letting go.
pub fn hold(tab: BrowserTab, pointer: Pointer, target: Str, path: [(F64, F64)]) {
  for i, (x, y) in path {
    match pointer {
      :mouse => {
        tab.point_at(target, x, y)
        if i == 0 { tab.pointer_down() }
      }
      :finger => if i == 0 { tab.finger_down(target, x, y) } else { tab.finger_move(target, x, y) }
    }
  }
}

pub fn lift(tab: BrowserTab, pointer: Pointer) {
  if pointer == :mouse { tab.pointer_up() } else { tab.finger_up() }
  wait(1s)
}

// The way is "clockwise" or "counterclockwise".
pub fn twist(tab: BrowserTab, mug: Int, way: Str) {
  pick(tab, mug)
  tab.click("Twist {way}")
  wait(1s)
}

// Opens one of the dresser's shelves, by the start of its label.
pub fn choose(tab: BrowserTab, label: Str) {
  tab.click("Shelves")
  tab.click(css(".nook[aria-label^='{label}']"))
}

// The labels of the dresser's handmade shelves.
pub fn handmade_labels(tab: BrowserTab) -> List<Text> {
  tab.click("Shelves")
  count = tab.count(css(".cubby"))
  labels = List.filled_by(count, i => tab.name_of(css(".cubby:nth-child({i + 1}) .nook")))
  tab.click("Close")
  labels
}

// Asks for a hint, and does what it says.
pub fn follow_hint(tab: BrowserTab) {
  tab.click("Hint")
  ringed = tab.attribute(css(".piece[aria-pressed=true]"), "id") else "none"
  expect heard(tab).ends_with("The ringed mug is {ringed.replace("-", " ")}.")
  is_back = message(tab).contains("counterclockwise")
  tab.click(if is_back { "Twist counterclockwise" } else { "Twist clockwise" })
}

pub fn make_room_by_hints(tab: BrowserTab) {
  while not tab.is_visible("Add it and fire") { follow_hint(tab) }
}

// Adds the last mug, and waits for the kiln to cool.
pub fn fire(tab: BrowserTab) {
  tab.click("Add it and fire")
  wait(6s)
}

// Where a mug is drawn, as in "translate(50.0 0.0) rotate(60.0)".
pub fn drawn(tab: BrowserTab, mug: Int) -> Text {
  place = tab.attribute(css("#mug-{mug} .pot"), "transform") else "nowhere"
  angle = tab.attribute(css("#mug-{mug} .turning"), "transform") else "unturned"
  "{place} {angle}"
}

pub fn all_drawn(tab: BrowserTab) -> List<Text> {
  List.filled_by(tab.count(css(".piece")), i => drawn(tab, i + 1))
}

// What `all_drawn` should give for this shelf, worked out without geometry.stet.
pub fn places(shelf: Shelf) -> List<Text> {
  shelf.mugs.map(mug => {
    y = (F64(mug.body.row) * 86.6).to_fixed(1)
    "translate({mug.body.column * 50}.0 {y}) rotate({Int(mug.facing) * 60}.0)"
  })
}

// Points just inside a mug's outline, all round its body and along both sides of its handle.
// They're worked out from top_mug.stet's shapes, without geometry.stet.
pub fn outline(mug: Mug) -> List<(F64, F64)> {
  var points = List.filled_by(24, i => {
    angle = F64(i) * tau / 24.0
    (48.5 * angle.cos(), 48.5 * angle.sin())
  })

  for i in 1..=20 {
    t = F64(i) / 20.0
    (x, y) = on_handle(t)
    (dx, dy) = (on_handle(t + 0.001).0 - x, on_handle(t + 0.001).1 - y)
    for side in [-7.5, 7.5] {
      (edge_x, edge_y) = (x + side * dy / dx.hypot(dy), y - side * dx / dx.hypot(dy))
      points += [(edge_x, edge_y), (edge_x, -edge_y)]
    }
  }

  angle = F64(Int(mug.facing)) * tau / 6.0
  points.map(
    ((x, y)) => (
      F64(mug.body.column) * 50.0 + x * angle.cos() - y * angle.sin(),
      F64(mug.body.row) * 86.6 + x * angle.sin() + y * angle.cos(),
    )
  )
}

// Half of a handle's curve, from the body at 0 to the tip at 1.
fn on_handle(t: F64) -> (F64, F64) {
  u = 1.0 - t
  (a, b, c, d) = (u * u * u, 3.0 * u * u * t, 3.0 * u * t * t, t * t * t)
  (38.0 * a + 68.0 * b + 99.0 * (c + d), -22.0 * a - 33.0 * b - 28.0 * c)
}

// The mugs that are marked as the cause of a jam. Each is red, and has a "!" on its body's cell.
pub fn marked(tab: BrowserTab) -> List<Int> {
  mugs = List
    .filled_by(tab.count(css(".piece")), i => i + 1)
    .filter(mug => tab.count(css("#mug-{mug}.culprit")) == 1)
  expect tab.count(css(".culprit")) == mugs.size and tab.count(css(".warning")) == mugs.size
  for mug in mugs {
    place = tab.attribute(css("#mug-{mug} .pot"), "transform")
    expect tab.attribute(css("g:has(> .warning)"), "transform") == place
  }

  mugs
}

// The cell and the side at which the shelf shows a mug going over the edge.
pub fn crossing(tab: BrowserTab) -> Text? {
  if tab.count(css("#shelf .crossing")) == 0 { return none }
  tab.attribute(css("#shelf .crossing"), "transform")
}

// Whether the shelf has a "!", and no arrow is drawn after it, and so over it.
pub fn is_warning_on_top(tab: BrowserTab) -> Bool {
  earlier = "#shelf :is(.warning, :has(.warning))"
  arrow = ":is(.turn, .slide, .crossing)"
  tab.count(css("#shelf .warning")) == 1
    and tab.count(css("{earlier} ~ {arrow}, {earlier} ~ * {arrow}")) == 0
}

pub fn title(tab: BrowserTab) -> Text { tab.texts(css(".kicker")).join("") }

pub fn shelf_name(tab: BrowserTab) -> Text { tab.texts(css(".bench h2")).join("") }

pub fn par(tab: BrowserTab) -> Text { tab.texts(css("#par")).join("") }

pub fn stars(tab: BrowserTab) -> Text { tab.name_of(css(".outcome .stars")) }

pub fn twists(tab: BrowserTab) -> Text { tab.texts(css("#twists")).join("") }

pub fn message(tab: BrowserTab) -> Text { tab.texts(css("#message")).join("") }

// What a screen reader is told as it changes.
pub fn heard(tab: BrowserTab) -> Text { tab.texts(role(:status)).join("") }

// A cell of the workshop, whose rows and columns count from 1 on the whole hexagon.
pub fn spot(row: Int, column: Int) -> Text {
  css(".spot[aria-label^='Cell in row {row}, column {column}:']")
}

// This uses the keyboard, for the same reason as `pick`.
pub fn work_on(tab: BrowserTab, tool: Str, row: Int, column: Int) {
  tab.click(tool)
  tab.focus(spot(row, column))
  tab.press("enter")
}

// What a screen reader is told is in a cell.
pub fn contents(tab: BrowserTab, row: Int, column: Int) -> Text {
  tab.name_of(spot(row, column)).cut_text(": ").1 else "unlabeled"
}

// The workshop's shelf as a link's code, worked out from its labels alone.
pub fn draft_code(tab: BrowserTab) -> Text {
  facings = ["right", "down right", "down left", "left", "up left", "up right"]
  var rows = List<Text>()
  for i, length in [4, 5, 6, 7, 6, 5, 4] {
    marks = List.filled_by(length, j => {
      said = contents(tab, i + 1, 8 - length + 2 * j)
      facing = facings.find_where(it => said == "mug, handle {it}")
      if facing is some(way) { "{way + 1}" } else if said == "cut away" { "x" } else { "o" }
    })

    rows.push(marks.join(""))
  }

  rows.join("-")
}

pub fn worth(tab: BrowserTab) -> Text { tab.texts(css("#worth")).join("") }

pub fn refusal(tab: BrowserTab) -> Text { tab.texts(css("#refusal")).join("") }
