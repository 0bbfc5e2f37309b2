#!/usr/bin/env node
// Touching a page to stop its glide paints nothing. A page test's finger can't start a glide.
import assert from "node:assert/strict"
import { setTimeout as sleep } from "node:timers/promises"
import { withTab } from "./chromium.mjs"

await withTab(async ({ send, run, visit, middleOf }) => {
  await send("Emulation.setDeviceMetricsOverride", { width: 390, height: 800, deviceScaleFactor: 1, mobile: true })
  await send("Emulation.setTouchEmulationEnabled", { enabled: true })

  const touch = (type, point, timestamp) =>
    send("Input.dispatchTouchEvent", { type, touchPoints: point ? [point] : [], timestamp })
  const tap = point => Promise.all([touch("touchStart", point), touch("touchEnd")])
  const saved = () => run(() => localStorage.casebook)
  const sum = () => run(() => document.querySelector(".sum").textContent)

  const press = label => run(label => {
    [...document.querySelectorAll("button")].find(it => it.textContent === label).click()
  }, label)

  // Returns how far the page and the hotel are scrolled, once that has held for 20 frames.
  const comeToRest = () => run(async () => {
    const scrolled = () => scrollY + document.querySelector(".scroller").scrollLeft
    for (let still = 0; still < 20; ) {
      const before = scrolled()
      await new Promise(requestAnimationFrame)
      still = scrolled() === before ? still + 1 : 0
    }
    return scrolled()
  })

  // This moves 100 pixels in 70 ms by the events' own times, however slow the machine is. Like a
  // real finger, it doesn't wait for the page to answer before it does what's next.
  async function flick(from, [right, down], next) {
    const start = Date.now() / 1000
    const sent = [touch("touchStart", from, start)]
    for (let step = 1; step <= 7; step++) {
      await sleep(10)
      const point = { x: from.x + right * step * 100 / 7, y: from.y + down * step * 100 / 7 }
      sent.push(touch("touchMove", point, start + step / 100))
    }
    await Promise.all([...sent, touch("touchEnd", null, start + 0.07), next?.()])
  }

  // A try counts if the touch cut a glide short, which on a busy machine it may come too late to do.
  async function expectStopToPaintNothing(setUp, from, direction, stop) {
    async function glide(next) {
      await setUp()
      const start = await comeToRest()
      await run(() => addEventListener("pointerdown", it => window.touched = it.target))
      const before = await saved()
      await flick(from, direction, next)
      return { length: Math.abs(await comeToRest() - start), hasChanged: await saved() !== before }
    }

    for (let round = 0; round < 5; round++) {
      const whole = await glide()
      for (const delay of [100, 70, 40, 20]) {
        const { length, hasChanged } = await glide(() => sleep(delay).then(stop))
        if (length < 110 || length > whole.length - 20) continue
        assert(!hasChanged, "stopping a glide changed the case")
        if (await run(() => window.touched.closest(".room") !== null)) return
      }
    }
    assert.fail("no touch stopped a glide on a room")
  }

  async function openExample() {
    await visit()
    await press("Quiet")
  }

  async function startHotel(floors) {
    await visit()
    await press("Start your own")
    for (const [at, value] of [`${floors}`, "20"].entries()) {
      await run(at => document.querySelectorAll("dialog [inputmode]")[at].select(), at)
      await send("Input.insertText", { text: value })
    }
    await press("Start")
  }

  await openExample()
  const { x } = await middleOf("#room-416")
  await expectStopToPaintNothing(openExample, { x, y: 600 }, [0, -1], () => tap({ x, y: 280 }))
  assert.equal(await sum(), "33 explained + 1 unexplained = 34 complaints")
  assert(await run(() => document.querySelector("[aria-label=Undo]").disabled))

  await run(() => scrollTo(0, 0))
  await sleep(1000)
  await tap(await middleOf("#room-515"))
  await comeToRest()
  assert.equal(await run(() => document.querySelector("#room-515").dataset.mark), "quiet")
  assert.match(await sum(), /= 33 complaints$/)

  await startHotel(3)
  const { y } = await middleOf("#room-302")
  await expectStopToPaintNothing(() => startHotel(3), { x: 300, y }, [-1, 0], () => tap({ x: 200, y }))
  assert.equal(await run(() => document.querySelectorAll(".room[data-mark]").length), 0)

  // Nor does it matter which way the page was gliding, or how long the finger stays.
  await startHotel(12)
  for (const [direction, hold] of [[[0, 1], 0], [[1, 0], 0], [[0, -1], 800], [[-1, 0], 800]]) {
    // A sideways glide needs the hotel's whole width.
    const setUp = () => run(left => {
      document.querySelector("#room-620").scrollIntoView({ block: "center" })
      document.querySelector(".scroller").scrollLeft = left
    }, direction[0] > 0 ? 1000 : 0)

    await setUp()
    const point = { x: 195, y: (await middleOf("#room-620")).y }
    await expectStopToPaintNothing(setUp, point, direction, async () => {
      await touch("touchStart", point)
      await sleep(hold)
      await touch("touchEnd")
    })
  }
})
