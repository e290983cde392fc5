// Opens the built site in headless Chromium, and runs functions inside its page.
import { spawn } from "node:child_process"
import { once } from "node:events"
import { mkdtemp, readFile, rm } from "node:fs/promises"
import { createServer } from "node:http"
import { tmpdir } from "node:os"
import { extname, join } from "node:path"

const types = { ".html": "text/html", ".js": "text/javascript", ".css": "text/css", ".svg": "image/svg+xml" }

async function serve(folder) {
  const server = createServer(async (request, response) => {
    const { pathname } = new URL(request.url, "http://localhost")
    const file = join(folder, pathname === "/" ? "index.html" : pathname)
    const body = await readFile(file).catch(() => null)
    response.writeHead(body ? 200 : 404, { "content-type": types[extname(file)] ?? "text/plain" })
    response.end(body)
  })
  await once(server.listen(0, "127.0.0.1"), "listening")
  return server
}

// Chromium's pipe carries JSON messages, each of which ends in a zero byte.
function connect(chromium) {
  const waiting = new Map()
  let lastId = 0, unread = ""
  chromium.stdio[4].setEncoding("utf8").on("data", text => {
    const messages = (unread + text).split("\0")
    unread = messages.pop()
    for (const message of messages.map(each => JSON.parse(each))) {
      waiting.get(message.id ?? `${message.sessionId} ${message.method}`)?.(message)
    }
  })

  const ended = once(chromium, "close")
  const next = key => Promise.race([
    new Promise(resolve => waiting.set(key, resolve)),
    ended.then(() => { throw new Error("Chromium has stopped") }),
  ])
  async function send(method, params = {}, sessionId) {
    chromium.stdio[3].write(JSON.stringify({ id: ++lastId, method, params, sessionId }) + "\0")
    const { result, error } = await next(lastId)
    if (error) throw new Error(`${method}: ${error.message}`)
    return result
  }

  return { send, next, ended }
}

// `prepare` runs in each new page before the page's own script.
export async function openSite(folder, prepare) {
  const server = await serve(folder)
  const profile = await mkdtemp(join(tmpdir(), "thunder-"))
  const flags = ["--headless", "--remote-debugging-pipe", `--user-data-dir=${profile}`]
  // Chromium can't have its own sandbox as root.
  if (process.getuid?.() === 0 || process.env.STET_NO_BROWSER_SANDBOX) flags.push("--no-sandbox")
  const chromium = spawn(process.env.CHROME_PATH ?? "chromium", flags, {
    stdio: ["ignore", "ignore", "ignore", "pipe", "pipe"],
    timeout: 300_000,
  })
  const { send, next, ended } = connect(chromium)

  // Gives what `use` makes of a new page, which has its own storage.
  async function visit({ width, height }, use) {
    const { browserContextId } = await send("Target.createBrowserContext")
    const { targetId } = await send("Target.createTarget", { url: "about:blank", browserContextId })
    const { sessionId } = await send("Target.attachToTarget", { targetId, flatten: true })
    const tell = (method, params) => send(method, params, sessionId)
    await tell("Page.enable")
    await tell("Emulation.setDeviceMetricsOverride", { width, height, deviceScaleFactor: 1, mobile: false })
    await tell("Page.addScriptToEvaluateOnNewDocument", { source: `(${prepare})()` })
    await Promise.all([
      next(`${sessionId} Page.loadEventFired`),
      tell("Page.navigate", { url: `http://127.0.0.1:${server.address().port}/` }),
    ])

    async function run(steps, ...args) {
      const { result, exceptionDetails } = await tell("Runtime.evaluate", {
        expression: `(${steps})(...${JSON.stringify(args)})`,
        awaitPromise: true,
        returnByValue: true,
      })
      if (exceptionDetails) throw new Error(result.description)
      return result.value
    }

    // A PNG of the window, in base 64.
    const picture = async () => (await tell("Page.captureScreenshot")).data

    try {
      return await use({ run, picture, tell })
    } finally {
      await send("Target.disposeBrowserContext", { browserContextId })
    }
  }

  return {
    visit,

    // Gives what `steps` returns inside a new page.
    run: (steps, ...args) => visit({ width: 800, height: 600 }, page => page.run(steps, ...args)),

    async close() {
      chromium.kill()
      await ended
      server.close()
      await rm(profile, { recursive: true, force: true, maxRetries: 10 })
    },
  }
}
