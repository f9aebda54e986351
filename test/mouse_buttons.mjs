#!/usr/bin/env node
// Only the mouse's main button drags a mug.
import { run } from "./support/chromium.mjs"

// Drags the handle of shelf 1's third mug through 60 degrees, counterclockwise.
async function expectDrag(tab, button, twists) {
  await tab.visit("/")
  await tab.drag(button, "#shelf", [200, 86.6], [250, 173.2])
  await tab.ask("requestAnimationFrame(() => window.wasDrawn = true)")
  await tab.expect("window.wasDrawn")
  await tab.expectText("#twists", `${twists}`)
  await tab.expect("'round/1' in localStorage", twists > 0)
}

await run({
  "a drag with the left button is a twist": tab => expectDrag(tab, "left", 1),
  "a drag with the right button twists nothing, and keeps no round": tab => expectDrag(tab, "right", 0),
  "a drag with the middle button twists nothing, and keeps no round": tab => expectDrag(tab, "middle", 0),
})
