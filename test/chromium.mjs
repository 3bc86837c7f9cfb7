// Serves the built site, and drives it in Chromium, for what a page test can't emulate.
import { spawn } from "node:child_process"
import { once } from "node:events"
import { mkdtemp, readFile, rm } from "node:fs/promises"
import { createServer } from "node:http"
import { tmpdir } from "node:os"
import { extname, join } from "node:path"
import { setTimeout as sleep } from "node:timers/promises"

const types = { ".html": "text/html", ".js": "text/javascript", ".svg": "image/svg+xml" }

async function serve(request, response) {
  const { pathname } = new URL(request.url, "http://site")
  const file = join(process.env.SITE, pathname === "/" ? "index.html" : pathname)
  const body = await readFile(file).catch(() => null)
  response.writeHead(body ? 200 : 404, { "content-type": types[extname(file)] ?? "text/plain" })
  response.end(body)
}

// Returns a function that sends one DevTools command, and gives its result.
function connect(chromium) {
  const waiting = []
  let unread = ""
  chromium.stdio[4].setEncoding("utf8").on("data", chunk => {
    const messages = (unread + chunk).split("\0")
    unread = messages.pop()
    for (const message of messages.map(text => JSON.parse(text))) waiting[message.id]?.(message)
  })

  return async (method, params, sessionId) => {
    const { error, result } = await new Promise(resolve => {
      const id = waiting.push(resolve) - 1
      chromium.stdio[3].write(JSON.stringify({ id, method, params, sessionId }) + "\0")
    })

    if (error) throw new Error(`${method}: ${error.message}`)
    return result
  }
}

async function openTab(command, url, media, { width, height, query = "", firstScript }) {
  const { browserContextId } = await command("Target.createBrowserContext")
  const { targetId } = await command("Target.createTarget", { url: "about:blank", browserContextId })
  const { sessionId } = await command("Target.attachToTarget", { targetId, flatten: true })
  const send = (method, params) => command(method, params, sessionId)

  // Runs a function in the page, which sees only its arguments.
  async function run(code, ...values) {
    const expression = `(${code})(...${JSON.stringify(values)})`
    const reply = await send("Runtime.evaluate", { expression, awaitPromise: true, returnByValue: true })
    if (reply.exceptionDetails) throw new Error(reply.exceptionDetails.exception.description)
    return reply.result.value
  }

  const resize = (width, height) =>
    send("Emulation.setDeviceMetricsOverride", { width, height, deviceScaleFactor: 1, mobile: false })

  await resize(width, height)
  await send("Emulation.setEmulatedMedia", { features: Object.entries(media).map(([name, value]) => ({ name, value })) })
  await send("Page.enable")
  await send("Page.addScriptToEvaluateOnNewDocument", { source: firstScript })
  await send("Page.navigate", { url: url + query })
  while (!(await run(() => document.querySelector("main") !== null))) await sleep(50)
  return { send, run, resize, close: () => command("Target.disposeBrowserContext", { browserContextId }) }
}

// `use` is given a function that opens the page with some media features and options, and nothing saved.
export async function withChromium(use) {
  const server = createServer(serve).listen(0, "127.0.0.1")
  await once(server, "listening")
  const profile = await mkdtemp(join(tmpdir(), "chromium-"))
  const flags = ["--headless", "--remote-debugging-pipe", `--user-data-dir=${profile}`]
  if (process.env.STET_NO_BROWSER_SANDBOX === "1") flags.push("--no-sandbox")
  const chromium = spawn(process.env.CHROME_PATH ?? "chromium", flags, {
    stdio: ["ignore", "ignore", "ignore", "pipe", "pipe"],
    timeout: 300_000,
  })

  const ended = once(chromium, "exit")
  const command = connect(chromium)
  try {
    await Promise.race([
      use((media, options) => openTab(command, `http://127.0.0.1:${server.address().port}`, media, options)),
      ended.then(() => Promise.reject(new Error("Chromium ended too soon"))),
    ])
  } finally {
    command("Browser.close")
    await ended
    server.close()
    await rm(profile, { recursive: true, force: true, maxRetries: 5 })
  }
}
