#!/usr/bin/env node
// A card lands only on a slot that's in sight, though a mouse can drag it out of the window.
import assert from "node:assert/strict"
import { withBrowser } from "./support/browser.mjs"

await withBrowser(async open => {
  const tab = await open({ width: 800, height: 600 })
  await tab.press("Play Dex")
  const cards = () => tab.run(() => [...document.querySelectorAll(".yours .slot")].map(slot => slot.ariaLabel))
  const middleOf = slot => tab.run(slot => {
    const box = document.getElementById(`slot-${slot}`).getBoundingClientRect()
    return { x: box.x + box.width / 2, y: box.y + box.height / 2 }
  }, slot)

  // From the middle row: up out of the window, down out of it, and to the next slot.
  for (const { scroll, to, lands } of [
    { scroll: 340, to: 0, lands: false },
    { scroll: 40, to: 10, lands: false },
    { scroll: 200, to: 6, lands: true },
  ]) {
    await tab.run(top => scrollTo(0, top), scroll)
    const [expected, target] = [await cards(), await middleOf(to)]
    assert.equal(0 < target.y && target.y < 600, lands)
    await tab.mouse("mousePressed", await middleOf(5))
    await tab.mouse("mouseMoved", target)
    await tab.waitFor(".carried")
    await tab.mouse("mouseReleased", target)
    if (lands) [expected[5], expected[to]] = [expected[to], expected[5]]
    assert.deepEqual(await cards(), expected)
  }
})
