// What a player does to the page. Mugs count from 1, as their labels do.
import test_tabs { BrowserTab, css, open_blank_tab, open_tab, wait }
import ./questions { heard, message, spot }

// The sound is turned off, because it needs a real browser, which is much slower.
pub fn open_game() -> BrowserTab {
  tab = open_tab("/")
  tab.store(:local, "sound", "false")
  tab
}

pub fn open_phone(width: Int, height: Int) -> BrowserTab {
  tab = open_blank_tab()
  tab.add_touch_screen()
  tab.resize(width, height)
  tab.store(:local, "sound", "false")
  tab.visit("/")
  tab
}

// A visit that finds this text where the stars are saved.
pub fn open_with_stars(saved: Str) -> BrowserTab {
  tab = open_game()
  tab.store(:local, "progress", saved)
  tab.reload()
  tab
}

pub fn open_link(tab: BrowserTab, code: Str, name: Str) {
  tab.visit("/?shelf={code}&name={name.percent_encode()}")
}

// Opens one of the dresser's shelves, by the start of its label.
pub fn choose(tab: BrowserTab, label: Str) {
  tab.click("Shelves")
  tab.click(css(".nook[aria-label^='{label}']"))
}

// Takes a handmade shelf out of the dresser.
pub fn remove_shelf(tab: BrowserTab, name: Str) {
  tab.click("Shelves")
  tab.click("Remove {name}")
  tab.click("Close")
}

// This uses the focus, because a pointer on the shelf needs a real browser too.
pub fn pick(tab: BrowserTab, mug: Int) { tab.focus(css("#mug-{mug}")) }

// The way is "clockwise" or "counterclockwise".
pub fn twist(tab: BrowserTab, mug: Int, way: Str) {
  pick(tab, mug)
  tab.click("Twist {way}")
  wait(1s)
}

// Asks for a hint, and does what it says.
pub fn follow_hint(tab: BrowserTab) {
  tab.click("Hint")
  ringed = tab.attribute(css(".piece[aria-pressed=true]"), "id") else "none"
  expect heard(tab).ends_with("The ringed mug is {ringed.replace("-", " ")}.")
  is_back = message(tab).contains("counterclockwise")
  tab.click(if is_back { "Twist counterclockwise" } else { "Twist clockwise" })
}

pub fn make_room_by_hints(tab: BrowserTab) {
  while not tab.is_visible("Add it and fire") { follow_hint(tab) }
}

// Adds the last mug, and waits for the kiln to cool.
pub fn fire(tab: BrowserTab) {
  tab.click("Add it and fire")
  wait(6s)
}

// Presses "Copy link", and gives what's copied, without its site.
pub fn copy_link(tab: BrowserTab) -> Text {
  tab.click("Copy link")
  link = tab.copied() else "nothing"
  (_, some(address)) = link.cut_text("://") else panic("a link has to name its site")
  address.trim_prefix(address.cut('/').0)
}

pub type Pointer = mouse | finger

// A point on the board is in the drawing's units, and one on the screen is in CSS pixels.
pub const board = css("#shelf")
pub const screen = css("html")

// Presses at the first point, and goes through the others without letting go.
pub fn hold(tab: BrowserTab, pointer: Pointer, target: Str, path: [(F64, F64)]) {
  for i, (x, y) in path {
    match pointer {
      :mouse => {
        tab.point_at(target, x, y)
        if i == 0 { tab.pointer_down() }
      }
      :finger => if i == 0 { tab.finger_down(target, x, y) } else { tab.finger_move(target, x, y) }
    }
  }
}

pub fn lift(tab: BrowserTab, pointer: Pointer) {
  if pointer == :mouse { tab.pointer_up() } else { tab.finger_up() }
  wait(1s)
}

pub fn press(tab: BrowserTab, pointer: Pointer, target: Str, point: (F64, F64)) {
  hold(tab, pointer, target, [point])
  lift(tab, pointer)
}

// The bricks are beside the shelf, so this leaves no mug picked, and takes the arrows away.
pub fn press_bricks(tab: BrowserTab, pointer: Pointer) {
  press(tab, pointer, board, (-90.0, -70.0))
}

// This uses the keyboard, for the same reason as `pick`.
pub fn work_on(tab: BrowserTab, tool: Str, row: Int, column: Int) {
  tab.click(tool)
  tab.focus(spot(row, column))
  tab.press("enter")
}
