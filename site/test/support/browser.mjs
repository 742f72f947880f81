// Shows the built site in Chromium, for what a page test can't do: change the browser's font size,
// measure words and colors, and take the pointer out of the window.
import { spawn } from "node:child_process"
import { once } from "node:events"
import { mkdtemp, readFile, rm } from "node:fs/promises"
import { createServer } from "node:http"
import { tmpdir } from "node:os"
import { extname, join } from "node:path"

const contentTypes = { ".html": "text/html", ".js": "text/javascript", ".svg": "image/svg+xml" }

// Calls `use` with a function that opens a tab, and then stops the browser and the server.
export async function withBrowser(use) {
  const server = createServer(serveSite).listen(0, "127.0.0.1")
  await once(server, "listening")
  const profile = await mkdtemp(join(tmpdir(), "one-card-short-"))
  const flags = ["--headless", "--remote-debugging-pipe", "--mute-audio", `--user-data-dir=${profile}`]

  // Chromium's own sandbox refuses to start as root.
  if (process.getuid?.() === 0) flags.push("--no-sandbox")
  const chromium = spawn(process.env.CHROME_PATH ?? "chromium", flags, {
    stdio: ["ignore", "ignore", "ignore", "pipe", "pipe"],
  })

  const send = connect(chromium.stdio[3], chromium.stdio[4])
  try {
    await use(settings => openTab(send, `http://127.0.0.1:${server.address().port}/`, settings))
  } finally {
    await Promise.all([once(chromium, "exit"), send("Browser.close")])
    server.close()
    await rm(profile, { recursive: true, force: true, maxRetries: 5 })
  }
}

async function serveSite(request, response) {
  const path = request.url === "/" ? "/index.html" : request.url
  const body = await readFile(join(process.env.SITE, path)).catch(() => undefined)
  response.writeHead(body ? 200 : 404, { "content-type": contentTypes[extname(path)] ?? "text/plain" })
  response.end(body)
}

// The DevTools protocol, in which each message is JSON and ends with a zero byte.
function connect(requests, replies) {
  const waiting = new Map()
  let lastId = 0, unread = ""
  replies.setEncoding("utf8").on("data", text => {
    const messages = (unread + text).split("\0")
    unread = messages.pop()
    for (const message of messages.map(text => JSON.parse(text))) waiting.get(message.id)?.(message)
  })

  return (method, params = {}, sessionId) => new Promise((resolve, reject) => {
    waiting.set(++lastId, ({ result, error }) => error ? reject(Error(error.message)) : resolve(result))
    requests.write(JSON.stringify({ id: lastId, method, params, sessionId }) + "\0")
  })
}

// Each tab has storage of its own, which begins with `saved` if that's given.
async function openTab(sendToBrowser, address, { width, height, scheme = "light", saved }) {
  const { browserContextId } = await sendToBrowser("Target.createBrowserContext")
  const { targetId } = await sendToBrowser("Target.createTarget", { url: "about:blank", browserContextId })
  const { sessionId } = await sendToBrowser("Target.attachToTarget", { targetId, flatten: true })
  const send = (method, params) => sendToBrowser(method, params, sessionId)

  // Runs a function in the page, and gives its result.
  async function run(code, ...values) {
    const expression = `(${code})(...${JSON.stringify(values)})`
    const reply = await send("Runtime.evaluate", { expression, awaitPromise: true, returnByValue: true })
    if (reply.exceptionDetails) throw Error(reply.exceptionDetails.exception.description)
    return reply.result.value
  }

  const waitFor = selector => run(async selector => {
    const deadline = Date.now() + 30_000
    while (!document.querySelector(selector)) {
      if (Date.now() > deadline) throw Error(`Nothing matches ${selector}`)
      await new Promise(requestAnimationFrame)
    }
  }, selector)

  await send("Page.enable")
  await send("Emulation.setDeviceMetricsOverride", { width, height, deviceScaleFactor: 1, mobile: false })
  await send("Emulation.setScrollbarsHidden", { hidden: true })
  await send("Emulation.setEmulatedMedia", {
    features: [{ name: "prefers-reduced-motion", value: "reduce" }, { name: "prefers-color-scheme", value: scheme }],
  })
  if (saved) {
    const source = `localStorage.setItem("one-card-short", ${JSON.stringify(saved)})`
    await send("Page.addScriptToEvaluateOnNewDocument", { source })
  }

  await send("Page.navigate", { url: address })
  await waitFor("main")
  return {
    send,
    run,
    waitFor,
    text: selector => run(selector => document.querySelector(selector).textContent, selector),
    setFontSize: size => send("Page.setFontSizes", { fontSizes: { standard: size } }),
    fillStorage: () => run(() => {
      for (let size = 2 ** 22; size >= 1; size /= 2) {
        try {
          for (;;) localStorage.setItem(localStorage.length, "x".repeat(size))
        } catch {
          // There's no room for another of this size.
        }
      }
    }),
    // `type` is mousePressed, mouseMoved or mouseReleased.
    mouse: (type, { x, y }) => send("Input.dispatchMouseEvent", { type, x, y, button: "left", clickCount: 1 }),
    async type(key) {
      for (const type of ["keyDown", "keyUp"]) await send("Input.dispatchKeyEvent", { type, key })
    },
    // Presses the last button that has this label, as Enter would.
    press: label => run(async label => {
      const buttons = [...document.querySelectorAll("button")]
      buttons.findLast(button => (button.ariaLabel ?? button.textContent) === label).click()
      await new Promise(requestAnimationFrame)
    }, label),
    close: () => sendToBrowser("Target.disposeBrowserContext", { browserContextId }),
  }
}
