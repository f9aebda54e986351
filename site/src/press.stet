// Which mug a press on the shelf picks, and which presses go to a control instead.
//
// The browser tells of one tap in four steps, which this file takes in the same order:
//
// 1. `pointerdown`: a `Pressable` may keep the press. Otherwise `begin` picks the mug that's under
//    the pointer, and drag.stet follows it until it lifts.
// 2. `mousedown`, which for a finger comes after it lifts: the picked mug is given the focus.
// 3. `blur` and `focus`: a mug that gets the focus is picked, which is how Tab picks one too.
// 4. `click`: a `Pressable` that kept the press acts on it, and the press is over.
//
// A browser may send a finger's events to anything that's near it. So a press picks by where the
// pointer is, and the later steps must leave that pick alone.
import ./drag
import ./game
import ./geometry

// True from when a press picks a mug until its click.
var has_picked = false

// The mug that had the focus when the window was left.
var kept_focus: Int? = none

pub fn id_of(mug: Int) -> HtmlName { "mug-{mug + 1}" }

pub fn begin(event: PointerEvent) {
  // Only the main button counts, and only the first finger.
  if event.button != 0 or drag.is_held_by_another(event.id) { return }

  mug = mug_under(event)
  game.select(mug)
  @has_picked = mug is not none
  drag.grab(mug, event)
}

fn mug_under(event: PointerEvent) -> Int? {
  geometry.mug_number_at(game.shelf, drag.on_shelf(event))
}

// The browser might give the focus to a neighbor, which would pick that one.
pub fn focus_the_pick(mouse_down: PointerEvent) {
  if @has_picked and game.selected is some(mug) {
    mouse_down.prevent_default()
    Window.focus(id_of(mug))
  }
}

// When the window is left, a mug gets a blur but keeps the focus.
pub fn note_blur(mug: Int) {
  has_focus = Window.find("#{id_of(mug)}", "id").any(((_, is_focused)) => is_focused)
  @kept_focus = if has_focus { mug } else { none }
}

// The focus event on the way back to the window isn't a pick, and mustn't undo a hint's.
pub fn pick_by_focus(mug: Int) {
  if @kept_focus != mug { game.select(mug) }
  @kept_focus = none
}

// This is for a click that comes with no press, as a screen reader's may.
pub fn pick_by_click(mug: Int) {
  if not @has_picked { game.select(mug) }
}

pub fn end() { @has_picked = false }

// A knob is drawn over the mugs, and takes any press that reaches it. The last mug's outline lies
// between them, so a press that's on a mug was only sent to it for being near.
pub type Control = knob | outline

// A control that's drawn on the shelf. It answers only a press that both begins and ends on it.
//
// Don't give it an `on.pointermove`. It would then follow the pointer, and get the click wherever
// that was let go.
pub view Pressable(control: Control, on.press, children: view()) {
  // A tap's click goes to whatever is under the finger as it lifts, and that may be a control which
  // the same tap has just brought up.
  var was_pressed = false

  fn keep_or_pass_on(event: PointerEvent) {
    @was_pressed = control == :knob or mug_under(event) is none
    if @was_pressed { event.stop_propagation() }
  }

  // A knob can't take the focus, so the browser would take it from the mug and give it to nothing.
  fn leave_the_focus(mouse_down: PointerEvent) {
    if control == :knob { mouse_down.prevent_default() }
  }

  <g
    role="presentation"
    on.pointerdown={keep_or_pass_on(event)}
    on.mousedown={leave_the_focus(event)}
    on.click={if @was_pressed { on.press() }}
  >
    children()
  </g>
}
