#!/usr/bin/env node
// Back and Forward, where they bring back a page that has missed all that was played since.
import { find, run } from "./support/chromium.mjs"

const ring = "/?shelf=xxxx-xo43x-x1ooox-x2oxo5x-xo1o3x-xo4ox-xxxx&name=Ring"
const [clockwise, counterclockwise] = ["ArrowRight", "ArrowLeft"]

async function openRing(tab) {
  await tab.visit(ring)
  await tab.expectText(".bench h2", "Ring")
}

async function choose(tab, number) {
  await tab.click("[aria-label=Shelves]")
  await tab.click(`.nook[aria-label^='${number}.']`)
  await tab.expectText(".kicker", `Shelf ${number}`)
}

async function twist(tab, way, ...mugs) {
  for (const mug of mugs) {
    await tab.focus(`#mug-${mug}`)
    await tab.press(way)
  }
}

function expectLabel(tab, selector, label) { return tab.expect(`${find(selector)}.ariaLabel`, label) }

await run({
  async "Back shows the twists that were made since, and Undo takes one back"(tab) {
    await tab.visit("/")
    await choose(tab, 18)
    await twist(tab, clockwise, 1)
    await openRing(tab)
    await choose(tab, 18)
    await twist(tab, counterclockwise, 1, 7, 5)
    await tab.go(-1)
    await tab.expectText("#twists", "4")
    await tab.press("z")
    await tab.reload()
    await tab.expectText("#twists", "3")
  },

  async "Back remembers a hint that was taken since"(tab) {
    await tab.visit("/")
    await choose(tab, 4)
    await openRing(tab)
    await choose(tab, 4)
    await tab.press("h")
    await tab.go(-1)
    await twist(tab, counterclockwise, 1, 3)
    await tab.press("f")
    await expectLabel(tab, ".outcome .stars", "2 of 3 stars")
  },

  async "Back doesn't bring back a round that was fired since"(tab) {
    await tab.visit("/")
    await choose(tab, 4)
    await twist(tab, counterclockwise, 1)
    await openRing(tab)
    await choose(tab, 4)
    await twist(tab, counterclockwise, 3)
    await tab.press("f")
    await tab.go(-1)
    await tab.expectText("#twists", "0")
    await tab.click("[aria-label=Shelves]")
    await expectLabel(tab, ".nook[aria-current=true]", "4. Two Steps, 3 of 3 stars")
  },

  async "Forward shows the latest round too, and so does a dresser that was left open"(tab) {
    await tab.visit("/")
    await choose(tab, 18)
    await openRing(tab)
    await choose(tab, 18)
    await tab.click("[aria-label=Shelves]")
    await tab.go(-1)
    await twist(tab, clockwise, 1)
    await tab.go(1)
    await expectLabel(tab, ".nook[aria-current=true]", "18. Master Potter, 0 of 3 stars, 1 twist kept")
    await tab.expectText("#twists", "1")
  },
})
