#!/usr/bin/env node
// On a phone that's 390 wide, every screen fits at each of the browser's font sizes up to 24.
import assert from "node:assert/strict"
import { setTimeout as sleep } from "node:timers/promises"
import { withBrowser } from "./support/browser.mjs"
import { handOf } from "./support/saves.mjs"

const fontSizes = [16, 17, 18, 19, 20, 21, 22, 23, 24]

// Runs in the page, and lists whatever is wrong with the screen that's on top.
function findFaults() {
  const screen = [...document.querySelectorAll("dialog")].at(-1) ?? document.documentElement
  const all = selector => [...screen.querySelectorAll(selector)].filter(it => it.checkVisibility())
  const boxOf = element => element.getBoundingClientRect()
  const isWithin = (a, b) => a.left > b.left - 1 && a.right < b.right + 1 && a.top > b.top - 1 && a.bottom < b.bottom + 1
  const overlap = (a, b) => a.left + 1 < b.right && b.left + 1 < a.right && a.top + 1 < b.bottom && b.top + 1 < a.bottom

  // A bar or a warning is meant to lie over what scrolls behind it.
  const layerOf = element => element.closest("#dock, .bar, #notices")

  // Each button, and each line of words. A line's box is trimmed to the height of its letters.
  const things = all("button:not(.slot)").map(element => ({ element, box: boxOf(element), name: element.textContent }))
  for (const element of all(":not(svg, svg *, .sr-only, caption)")) {
    const height = 0.8 * parseFloat(getComputedStyle(element).fontSize)
    for (const node of element.childNodes) {
      if (node.nodeType !== Node.TEXT_NODE || node.data.trim() === "") continue
      const range = new Range()
      range.selectNode(node)
      for (const line of range.getClientRects()) {
        const box = new DOMRect(line.x, line.y + (line.height - height) / 2, line.width, height)
        things.push({ element, box, name: node.data })
      }
    }
  }

  const faults = []
  const scrollers = [screen, ...all("*").filter(it => getComputedStyle(it).overflowX === "auto")]
  for (const scroller of scrollers.filter(it => it.scrollWidth > it.clientWidth)) {
    faults.push(`<${scroller.localName}> scrolls sideways, to ${scroller.scrollWidth}`)
  }

  const cards = all(".slot, .example svg")
  for (const { element, box, name } of things) {
    const frame = element.closest("button, li, td, th, .verdict, .lane, #dock, article, header")
    if (box.left < 0 || box.right > innerWidth || (frame && !isWithin(box, boxOf(frame)))) {
      faults.push(`"${name}" is cut off, or spills out`)
    }

    if (!layerOf(element) && cards.some(card => overlap(box, boxOf(card)))) faults.push(`"${name}" lies over a card`)
    for (const other of things) {
      const isApart = !element.contains(other.element) && !other.element.contains(element)
      if (isApart && layerOf(element) === layerOf(other.element) && overlap(box, other.box)) {
        faults.push(`"${name}" lies over "${other.name}"`)
      }
    }
  }

  return faults
}

const faults = new Map()

async function check(tab, screen) {
  for (const size of fontSizes) {
    await tab.setFontSize(size)
    for (const fault of await tab.run(findFaults)) {
      if (!faults.has(fault)) faults.set(fault, `${screen}, at a font size of ${size}: ${fault}`)
    }
  }
}

// A match against Prudence at its last deal, in which the earlier hands' figures are wide.
function lastDeal(yours, rivals) {
  const sweep = winner => [25, 23, 22].map(stake => ({ winner, is_by_fold: false, stake }))
  const hand = handOf(yours, rivals)
  return JSON.stringify({ game: { rival: "prudence", hand, earlier_hands: ["you", "rival", "rival", "you"].map(sweep) } })
}

// `keys` are pressed at each step, to choose the bets and the answers.
async function playHand(tab, keys) {
  for (;;) {
    const title = await tab.text("#dock h2")
    for (const key of keys(title)) await tab.type(key)
    await check(tab, title)
    if (await tab.text("#advance") === "Finish the match") return
    await tab.type("n")

    // The main button ignores a second press for half a second.
    await sleep(550)
  }
}

async function lookBack(tab) {
  await tab.press("Look back")
  const moments = Number((await tab.text(".look-back small")).split(" of ")[1])
  for (let moment = 1; moment <= moments; moment++) {
    await check(tab, `Moment ${moment}`)
    await tab.press("Next moment")
  }

  await tab.press("Close")
}

async function checkLastHand(open, saved, keys) {
  const tab = await open({ width: 390, height: 664, saved })
  await playHand(tab, keys)
  await lookBack(tab)
  await tab.press("Finish the match")
  assert.equal(await tab.text("thead"), "HandTopMiddleBottomTotal")
  await check(tab, "The summary")
  await tab.press("Look back at hand 1")
  await check(tab, "No look back")
}

async function checkLobbyAndDialogs(open) {
  const tab = await open({ width: 390, height: 664 })
  await check(tab, "The lobby")
  await tab.fillStorage()
  for (const label of ["Rules", "Ranking", "Keys", "Close", "Play Prudence", "Leave", "Resign"]) {
    await tab.press(label)
    await check(tab, `After ${label}`)
  }
}

await withBrowser(open => Promise.all([
  checkLobbyAndDialogs(open),

  // The hands have long names. You bet the limit, which she calls or folds to.
  checkLastHand(
    open,
    lastDeal("3s 7s 7h 3h 7c  Qs Qh 8s 8h --  2c 9d 4c Td Jd", "9c Tc Jc Qc Kc  Ad Ah As Ac 2s  5d 4h 6s 3d --"),
    title => title.startsWith("Wager") ? "112233" : "",
  ),

  // She outbids you, and fills a gap that's exposed. You fold one row, and call the others.
  checkLastHand(
    open,
    lastDeal("2s 7s 9h 3h Jc  Qs 4h 8s 2h --  2c 9d 4c 7h Jd", "Ad Ah As Ac Kc  3d -- 5d 6d 7d  Ts Th Tc Td 4d"),
    title => title === "Prudence outbid you on 3 rows" ? "1" : "",
  ),
]))

assert.equal([...faults.values()].join("\n"), "")
