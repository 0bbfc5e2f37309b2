// Opens the built site in a Chromium that runs in real time, for what a page test can't do.
import { spawn } from "node:child_process"
import { once } from "node:events"
import { mkdtemp, readFile, rm } from "node:fs/promises"
import { createServer } from "node:http"
import { tmpdir } from "node:os"
import { extname, join } from "node:path"
import { setTimeout as sleep } from "node:timers/promises"

const contentTypes = { ".html": "text/html", ".css": "text/css", ".js": "text/javascript" }

async function serve(folder) {
  const server = createServer(async (request, response) => {
    const path = request.url === "/" ? "/index.html" : request.url
    const body = await readFile(join(folder, path)).catch(() => null)
    response.writeHead(body ? 200 : 404, { "content-type": contentTypes[extname(path)] ?? "" })
    response.end(body)
  })
  await once(server.listen(0, "127.0.0.1"), "listening")
  return server
}

// Returns a function that sends one command of the DevTools protocol, and gives its result.
function connect(chromium) {
  const waiting = new Map()
  let lastId = 0, unread = ""
  chromium.stdio[4].setEncoding("utf8").on("data", text => {
    const messages = (unread + text).split("\0")
    unread = messages.pop()
    for (const reply of messages.map(it => JSON.parse(it))) waiting.get(reply.id)?.(reply)
  })

  return (method, params, sessionId) => new Promise((resolve, reject) => {
    waiting.set(++lastId, it => it.error ? reject(Error(it.error.message)) : resolve(it.result))
    chromium.stdio[3].write(JSON.stringify({ id: lastId, method, params, sessionId }) + "\0")
  })
}

async function openTab(command, address) {
  const { targetId } = await command("Target.createTarget", { url: "about:blank" })
  const { sessionId } = await command("Target.attachToTarget", { targetId, flatten: true })
  const send = (method, params) => command(method, params, sessionId)

  // Calls a function in the page.
  async function run(code, ...values) {
    const expression = `(${code})(...${JSON.stringify(values)})`
    const reply = await send("Runtime.evaluate", { expression, awaitPromise: true, returnByValue: true })
    if (reply.exceptionDetails) throw Error(reply.result.description)
    return reply.result.value
  }

  // Loads the page as on a first visit.
  async function visit() {
    await send("Page.navigate", { url: "about:blank" })
    await send("Storage.clearDataForOrigin", { origin: address, storageTypes: "local_storage" })
    await send("Page.navigate", { url: address })
    while (!await run(() => document.querySelector(".room") !== null)) await sleep(50)
  }

  const middleOf = selector => run(selector => {
    const box = document.querySelector(selector).getBoundingClientRect()
    return { x: box.x + box.width / 2, y: box.y + box.height / 2 }
  }, selector)

  return { send, run, visit, middleOf }
}

export async function withTab(steps) {
  const server = await serve(process.env.SITE)
  const profile = await mkdtemp(join(tmpdir(), "hotel-noise-"))
  const chromium = spawn(
    process.env.CHROME_PATH ?? "chromium",
    ["--headless", "--no-sandbox", "--remote-debugging-pipe", `--user-data-dir=${profile}`],
    { stdio: ["ignore", "ignore", "ignore", "pipe", "pipe"], timeout: 240_000 },
  )
  const exited = once(chromium, "exit")
  const command = connect(chromium)
  try {
    await Promise.race([
      openTab(command, `http://127.0.0.1:${server.address().port}`).then(steps),
      exited.then(() => { throw Error("Chromium ended early") }),
    ])
  } finally {
    command("Browser.close")
    await exited
    server.close()
    await rm(profile, { recursive: true, force: true, maxRetries: 5 })
  }
}
