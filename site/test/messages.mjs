#!/usr/bin/env node
// Every message and its buttons can be read, with the contrast that WCAG asks of text.
import assert from "node:assert/strict"
import { withBrowser } from "./support/browser.mjs"

// Runs in the page, and gives the contrast of each match and each button in one, with its words.
function contrasts(selector) {
  const pen = new OffscreenCanvas(1, 1).getContext("2d", { willReadFrequently: true })

  // How light it is where these colors are painted in turn.
  function luminance(colors) {
    for (const color of colors) {
      pen.fillStyle = color
      pen.fillRect(0, 0, 1, 1)
    }

    const [red, green, blue] = [...pen.getImageData(0, 0, 1, 1).data]
      .map(byte => byte / 255)
      .map(share => share <= 0.04045 ? share / 12.92 : ((share + 0.055) / 1.055) ** 2.4)
    return 0.2126 * red + 0.7152 * green + 0.0722 * blue
  }

  // The page's own background is a gradient, of which this is the lightest part.
  const behind = element => element === document.body
    ? ["#1a5c55"]
    : [...behind(element.parentElement), getComputedStyle(element).backgroundColor]

  return [...document.querySelectorAll(`${selector}, ${selector} button`)].map(element => {
    const ground = luminance(behind(element)) + 0.05
    const ink = luminance([...behind(element), getComputedStyle(element).color]) + 0.05
    return { words: element.textContent, ratio: Math.max(ink / ground, ground / ink) }
  })
}

const faults = []

async function check(tab, where, selector) {
  await tab.waitFor(selector)
  for (const { words, ratio } of await tab.run(contrasts, selector)) {
    if (ratio < 4.5) faults.push(`${where}, "${words}" has a contrast of ${ratio.toFixed(2)}`)
  }
}

await withBrowser(async open => {
  for (const scheme of ["light", "dark"]) {
    const tab = await open({ width: 1280, height: 720, scheme, saved: "damaged" })
    await check(tab, "With a damaged save", ".alert")

    await tab.fillStorage()
    await tab.press("Play Dex")
    await check(tab, "At the table", "[role=alert]")
    await tab.press("Leave")
    await check(tab, "On leaving", "dialog")
    await tab.press("Resign")
    await tab.waitFor(".lobby")
    await check(tab, "In the lobby", "[role=alert]")
    await tab.close()
  }
})

assert.equal(faults.join("\n"), "")
