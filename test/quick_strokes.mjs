#!/usr/bin/env node
// The same points give the same figure, however quickly they reach the browser.
import assert from "node:assert/strict"
import { sleep, withChromium } from "./support/chromium.mjs"

const tau = 2 * Math.PI

// Six loops like a joined-up "llllll", in meters from the rink's center.
function loops(steps) {
  return Array.from({ length: steps + 1 }, (_, i) => {
    const s = 6 * i / steps
    return [-9 + 3 * s + 1.5 * Math.sin(tau * s), -3 * Math.cos(tau * s)]
  })
}

// The same seed gives the same numbers, each from 0 to 1.
function randomFrom(seed) {
  return () => (seed = (seed * 48_271 + 11) % 2_147_483_647) / 2_147_483_647
}

// A wandering line with sharp points and pauses, which may leave the rink.
function scribble(random) {
  const places = [[0, 0]]
  let heading = 0, curl = 0
  for (let i = 0; i < 50; i++) {
    curl = 0.8 * curl + 0.4 * (random() - 0.5)
    heading += random() < 0.08 ? tau * random() : curl
    const [x, y] = places.at(-1), step = 0.7 * random()
    places.push([x + step * Math.cos(heading), y + step * Math.sin(heading)])
    if (random() < 0.05) places.push([x, y], [x + 0.08, y], [x, y])
  }

  return places
}

// It reaches 400 meters with several points still to come.
const endless = Array.from({ length: 24 }, (_, i) => [i % 2 ? 13 : -13, i / 3])

const mouseOrPen = pointerType => (tab, step, point) => {
  const type = { down: "mousePressed", move: "mouseMoved", up: "mouseReleased" }[step]
  const buttons = step === "up" ? 0 : 1
  return tab.send("Input.dispatchMouseEvent", { type, ...point, button: "left", buttons, pointerType })
}

function touch(tab, step, point) {
  const type = { down: "touchStart", move: "touchMove", up: "touchEnd" }[step]
  return tab.send("Input.dispatchTouchEvent", { type, touchPoints: step === "up" ? [] : [point] })
}

// Each of these sends a stroke's moves in its own way.
async function oneByOne(moves, tab) {
  for (const move of moves) {
    await move()
    await tab.run(`new Promise(requestAnimationFrame)`)
  }
}

// The page is kept busy while each burst arrives, as it would be on a slow phone.
const inBursts = random => async (moves, tab) => {
  while (moves.length > 0) {
    const busy = tab.run(`for (const end = Date.now() + 60; Date.now() < end;) {}`)
    await Promise.all([busy, ...moves.splice(0, 2 + 20 * random()).map(move => move())])
  }
}

const overSeconds = seconds => async moves => {
  const start = performance.now(), sent = []
  for (const [i, move] of moves.entries()) {
    await sleep(start + 1_000 * seconds * (i + 1) / moves.length - performance.now())
    sent.push(move())
  }

  await Promise.all(sent)
}

// Gives the figure's summary, and its text as it's saved, which is also its link's.
async function draw(tab, pointer, places, pace) {
  const rink = await tab.run(`document.querySelector("canvas").getBoundingClientRect().toJSON()`)
  const points = places.map(([x, y]) => ({
    x: rink.x + (600 + 37.5 * x) * rink.width / 1_200,
    y: rink.y + (380 - 33 * y) * rink.width / 1_200,
  }))

  await pointer(tab, "down", points[0])
  await pace(points.slice(1).map(point => () => pointer(tab, "move", point)), tab)
  await pointer(tab, "up", points.at(-1))
  await tab.until(`Object.keys(localStorage).length > 0`)
  const figure = await tab.run(`({
    summary: document.querySelector(".summary").textContent,
    text: Object.values(localStorage).join(),
  })`)

  await tab.close()
  return figure
}

await withChromium(async open => {
  for (const perSecond of [120, 240]) {
    const places = loops(1.2 * perSecond)
    const slow = await draw(await open(390, 800), touch, places, overSeconds(7.2))
    const quick = await draw(await open(390, 800), touch, places, overSeconds(1.2))
    assert.match(slow.summary, / · 6 edges · 0 turns · 6 pushes$/)
    assert.deepEqual(quick, slow)
  }

  const random = randomFrom(2027)
  for (const pointer of [touch, mouseOrPen("mouse"), mouseOrPen("pen")]) {
    for (const [places, width] of [[scribble(random), 320], [scribble(random), 1_400], [endless, 700]]) {
      const slow = await draw(await open(width, 850), pointer, places, oneByOne)
      const quick = await draw(await open(width, 850), pointer, places, inBursts(random))
      assert.deepEqual(quick, slow)
    }
  }

  // A browser that doesn't give back the moves that it folded together can still be drawn in.
  const whole = await draw(await open(390, 800), touch, loops(60), oneByOne)
  for (const answer of ["undefined", "() => []"]) {
    const tab = await open(390, 800)
    await tab.run(`void (PointerEvent.prototype.getCoalescedEvents = ${answer})`)
    assert.deepEqual(await draw(tab, touch, loops(60), oneByOne), whole)
  }
})
