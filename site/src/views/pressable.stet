import ../drag

// A control that's drawn on the shelf. It answers only a press that both begins and ends on it. A
// browser may send it a press that's on a mug nearby, which it passes on if it `yields_to_mugs`.
//
// Don't give it an `on.pointermove`. It would then follow the pointer, and get the click wherever
// that was let go.
pub view Pressable(yields_to_mugs: Bool = false, on.press, children: view()) {
  // A tap's click goes to whatever is under the finger as it lifts, and that may be a control which
  // the same tap has just brought up.
  var was_pressed = false

  <g
    role="presentation"
    on.pointerdown={
      @was_pressed = not (yields_to_mugs and drag.mug_under(event) is not none)
      if @was_pressed { event.stop_propagation() }
    }
    on.click={if @was_pressed { on.press() }}
  >
    children()
  </g>
}
