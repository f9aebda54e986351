// A control that's drawn on the shelf. It answers only a press that both begins and ends on it.
//
// Don't give it an `on.pointermove`. It would then follow the pointer, and get the click wherever
// that was let go.
pub view Pressable(on.press, children: view()) {
  // A tap's click goes to whatever is under the finger as it lifts, and that may be a control which
  // the same tap has just brought up.
  var was_pressed = false

  <g
    role="presentation"
    on.pointerdown={
      event.stop_propagation()
      @was_pressed = true
    }
    on.click={if @was_pressed { on.press() }}
  >
    children()
  </g>
}
