// Serves the built page, and opens it in Chromium. Stet's own page tests wait for the page to take
// each event, so they can't show what happens when events come faster than that.
import { spawn } from "node:child_process"
import { once } from "node:events"
import { existsSync, mkdtempSync, readFileSync, rmSync, writeFileSync } from "node:fs"
import { createServer } from "node:http"
import { tmpdir } from "node:os"
import { delimiter, join } from "node:path"

const { SITE, SKIP_FILE, CHROME, CHROME_PATH, PATH } = process.env

function findChromium() {
  const names = ["chromium", "chromium-browser", "google-chrome"]
  const onPath = PATH.split(delimiter).flatMap(folder => names.map(name => join(folder, name)))
  return CHROME ?? CHROME_PATH ?? onPath.find(existsSync)
}

async function serve() {
  const server = createServer((request, response) => {
    const file = join(SITE, request.url === "/" ? "index.html" : request.url)
    if (!existsSync(file)) return response.writeHead(404).end()
    response.setHeader("content-type", file.endsWith(".js") ? "text/javascript" : "text/html")
    response.end(readFileSync(file))
  })

  await once(server.listen(0, "127.0.0.1"), "listening")
  return server
}

// Gives a function that sends one command of the DevTools protocol, and waits for its answer.
function connect(chromium) {
  const waiting = new Map()
  let count = 0, unread = ""
  chromium.stdio[4].setEncoding("utf8").on("data", text => {
    const messages = (unread + text).split("\0")
    unread = messages.pop()
    for (const message of messages.map(JSON.parse)) waiting.get(message.id)?.(message)
  })

  return (method, params, sessionId) => new Promise((resolve, reject) => {
    waiting.set(++count, ({ result, error }) => error ? reject(Error(error.message)) : resolve(result))
    chromium.stdio[3].write(JSON.stringify({ id: count, method, params, sessionId }) + "\0")
  })
}

export const sleep = ms => new Promise(resolve => setTimeout(resolve, ms))

// Each tab has a browser's storage to itself.
async function openTab(command, url, width, height) {
  const { browserContextId } = await command("Target.createBrowserContext")
  const { targetId } = await command("Target.createTarget", { url: "about:blank", browserContextId })
  const { sessionId } = await command("Target.attachToTarget", { targetId, flatten: true })
  const send = (method, params) => command(method, params, sessionId)
  const run = async expression => {
    const { result, exceptionDetails } =
      await send("Runtime.evaluate", { expression, awaitPromise: true, returnByValue: true })
    if (exceptionDetails) throw Error(result.description)
    return result.value
  }

  const until = async expression => {
    for (let tries = 0; tries < 1_000; tries++) {
      if (await run(expression)) return
      await sleep(20)
    }

    throw Error(`the page never had ${expression}`)
  }

  await send("Emulation.setDeviceMetricsOverride", { width, height, deviceScaleFactor: 1, mobile: false })
  await send("Emulation.setTouchEmulationEnabled", { enabled: true })
  await send("Page.navigate", { url })
  await until(`!!document.querySelector(".invitation")`)
  await run(`new Promise(done => requestAnimationFrame(() => requestAnimationFrame(done)))`)
  return { send, run, until, close: () => command("Target.disposeBrowserContext", { browserContextId }) }
}

// Calls `steps` with a function that opens a tab of a given width and height.
export async function withChromium(steps) {
  const program = findChromium()
  if (!program) return writeFileSync(SKIP_FILE, "there's no Chromium")
  const profile = mkdtempSync(join(tmpdir(), "skater-")), server = await serve()
  const url = `http://127.0.0.1:${server.address().port}/`
  const flags = ["--headless", "--no-sandbox", "--remote-debugging-pipe", `--user-data-dir=${profile}`]
  const chromium = spawn(program, flags, {
    stdio: ["ignore", "ignore", "ignore", "pipe", "pipe"],
    timeout: 300_000,
  })

  const command = connect(chromium), exit = once(chromium, "exit")
  try {
    const stopped = exit.then(() => Promise.reject(Error("Chromium stopped")))
    await Promise.race([steps((width, height) => openTab(command, url, width, height)), stopped])
  } finally {
    server.close()
    command("Browser.close")
    await exit
    rmSync(profile, { recursive: true, force: true, maxRetries: 10 })
  }
}
