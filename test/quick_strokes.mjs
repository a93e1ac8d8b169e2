#!/usr/bin/env node
// The same points give the same figure, however quickly they reach the browser.
import assert from "node:assert/strict"
import { sleep, withChromium } from "./support/chromium.mjs"

const tau = 2 * Math.PI

// Six loops like a joined-up "llllll", in meters from the rink's center.
function loops(steps) {
  return Array.from({ length: steps + 1 }, (_, i) => {
    const s = 6 * i / steps
    return [-9 + 3 * s + 1.5 * Math.sin(tau * s), -3 * Math.cos(tau * s)]
  })
}

function touch(tab, step, point) {
  const type = { down: "touchStart", move: "touchMove", up: "touchEnd" }[step]
  return tab.send("Input.dispatchTouchEvent", { type, touchPoints: step === "up" ? [] : [point] })
}

// Each of these sends a stroke's moves in its own way.
const overSeconds = seconds => async moves => {
  const start = performance.now(), sent = []
  for (const [i, move] of moves.entries()) {
    await sleep(start + 1_000 * seconds * (i + 1) / moves.length - performance.now())
    sent.push(move())
  }

  await Promise.all(sent)
}

// Gives the figure's summary, and its text as it's saved, which is also its link's.
async function draw(tab, pointer, places, pace) {
  const rink = await tab.run(`document.querySelector("canvas").getBoundingClientRect().toJSON()`)
  const points = places.map(([x, y]) => ({
    x: rink.x + (600 + 37.5 * x) * rink.width / 1_200,
    y: rink.y + (380 - 33 * y) * rink.width / 1_200,
  }))

  await pointer(tab, "down", points[0])
  await pace(points.slice(1).map(point => () => pointer(tab, "move", point)), tab)
  await pointer(tab, "up", points.at(-1))
  await tab.until(`Object.keys(localStorage).length > 0`)
  const figure = await tab.run(`({
    summary: document.querySelector(".summary").textContent,
    text: Object.values(localStorage).join(),
  })`)

  await tab.close()
  return figure
}

await withChromium(async open => {
  for (const perSecond of [120, 240]) {
    const places = loops(1.2 * perSecond)
    const slow = await draw(await open(390, 800), touch, places, overSeconds(7.2))
    const quick = await draw(await open(390, 800), touch, places, overSeconds(1.2))
    assert.match(slow.summary, / · 6 edges · 0 turns · 6 pushes$/)
    assert.deepEqual(quick, slow)
  }
})
