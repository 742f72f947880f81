#!/usr/bin/env node
// A lane is tinted for the side that took it, and the row that lost is greyed, both on the table
// and in a look back.
import assert from "node:assert/strict"
import { withBrowser } from "./support/browser.mjs"
import { handOf } from "./support/saves.mjs"

// Both sides check and stay. The top row is tied, the middle is yours and the bottom is Dex's.
const handAt = (phase, exposed) => handOf(
  "Ks Kd 9c 5h 2s  Qh Qc 8d 4s 3h  Js 7d 6c 4d --",
  "Kh Kc 9d 5s 2d  Th Tc 8s 7c 3d  Jh 7h 6s 5c --",
  phase,
  exposed,
)

const hand = handAt("showdown", 5)
const history = [...[1, 2, 3, 4].flatMap(exposed => [handAt("betting", exposed), handAt("sliding", exposed)]), hand]
const saved = JSON.stringify({ game: { rival: "dex", hand, histories: [history, [], [], [], []] } })

// Runs in the page, and gives each lane's tint, and the cards and gaps that are greyed.
function readColors(screen) {
  function tintOf(lane) {
    const [red, green] = getComputedStyle(lane).backgroundColor.match(/\d+/g).map(Number)
    return red === green ? "none" : red > green ? "red" : "green"
  }

  const isGreyed = part => part !== null && (getComputedStyle(part).filter !== "none" || isGreyed(part.parentElement))
  const all = selector => [...document.querySelectorAll(`${screen} ${selector}`)]
  return {
    tints: all(".lane").map(tintOf),
    greyed: all(".lanes svg text").filter(isGreyed).map(text => text.textContent).sort(),
  }
}

const undecided = { tints: ["none", "none", "none"], greyed: [] }
const decided = { tints: ["none", "green", "red"], greyed: "10 10 8 7 3 J 7 6 4 gap".split(" ").sort() }

await withBrowser(async open => {
  const tab = await open({ width: 1280, height: 720, saved })
  assert.deepEqual(await tab.run(readColors, "main"), decided)
  await tab.press("Look back")
  for (let moment = 1; moment <= 9; moment++) {
    assert.deepEqual(await tab.run(readColors, ".look-back"), undecided)
    await tab.press("Next moment")
  }

  assert.deepEqual(await tab.run(readColors, ".look-back"), decided)
})
