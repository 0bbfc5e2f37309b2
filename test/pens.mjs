#!/usr/bin/env node
// A pen on a drawing tablet paints by a tap or by a drag. A page test has no pen.
import assert from "node:assert/strict"
import { setTimeout as sleep } from "node:timers/promises"
import { withTab } from "./chromium.mjs"

await withTab(async ({ send, run, visit, middleOf }) => {
  await send("Emulation.setDeviceMetricsOverride", { width: 1280, height: 800, deviceScaleFactor: 1, mobile: false })

  const pen = async (type, number) => send("Input.dispatchMouseEvent", {
    type, ...await middleOf(`#room-${number}`), pointerType: "pen", button: "left", clickCount: 1,
  })

  const savedComplaints = () => run(() => document.querySelector(".sum").textContent.split("= ")[1])

  await visit()
  for (const [from, to, expected] of [[502, 502, "35 complaints"], [506, 510, "38 complaints"]]) {
    await pen("mousePressed", from)
    await pen("mouseMoved", to)
    await pen("mouseReleased", to)
    for (let tries = 0; tries < 100 && await savedComplaints() !== expected; tries++) await sleep(50)
    assert.equal(await savedComplaints(), expected)
  }
})
