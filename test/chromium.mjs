// Drives the built site in an ordinary Chromium. Unlike a test's tab, that keeps a page that she
// has left, and brings it back without loading it again.
import { spawn } from "node:child_process"
import { once } from "node:events"
import { mkdtempSync, readFile, rmSync } from "node:fs"
import { createServer } from "node:http"
import { tmpdir } from "node:os"
import { extname, join } from "node:path"
import { setTimeout as sleep } from "node:timers/promises"

const patience_ms = 120_000
const types = { ".html": "text/html", ".js": "text/javascript", ".svg": "image/svg+xml" }

function serve_site(request, response) {
  const path = new URL(request.url, "http://127.0.0.1").pathname.replace(/\/$/, "/index.html")
  readFile(join(process.env.SITE, path), (error, body) => {
    response.writeHead(error ? 404 : 200, { "content-type": types[extname(path)] ?? "text/css" })
    response.end(body)
  })
}

// Gives a function that sends a DevTools command, and waits for its result. A page that's being
// replaced has none to give.
function connect(browser) {
  const waiting = []
  let unread = ""
  browser.stdio[4].setEncoding("utf8").on("data", text => {
    const messages = (unread + text).split("\0")
    unread = messages.pop()
    for (const { id, result } of messages.map(message => JSON.parse(message))) waiting[id]?.(result)
  })

  return (method, params, sessionId) => new Promise(answer => {
    const id = waiting.push(answer) - 1
    browser.stdio[3].write(JSON.stringify({ id, method, params, sessionId }) + "\0")
  })
}

async function open_tab(send, origin) {
  const { targetId } = await send("Target.createTarget", { url: "about:blank" })
  const { sessionId } = await send("Target.attachToTarget", { targetId, flatten: true })
  const window = { width: 1280, height: 720, deviceScaleFactor: 0.25, mobile: false }
  await send("Emulation.setDeviceMetricsOverride", window, sessionId)

  // `step` runs in the page, so it can use only its arguments.
  async function run(step, ...values) {
    const expression = `(${step})(...${JSON.stringify(values)})`
    const reply = await send("Runtime.evaluate", { expression, returnByValue: true }, sessionId)
    return reply?.exceptionDetails ? undefined : reply?.result.value
  }

  async function until(step, ...values) {
    const deadline = Date.now() + patience_ms
    while (!await run(step, ...values)) {
      if (Date.now() > deadline) throw new Error(`It never came true: ${step} of ${values}`)
      await sleep(50)
    }
  }

  // Waits until another page is showing. That may be one that the browser had kept.
  async function leave_by(step) {
    const name = `${Math.random()}`
    await run(name => { window.left_as = name }, name)
    await step()
    await until(name => window.left_as != name && !!document.querySelector("main button"), name)
  }

  return {
    run,
    until,
    visit: address => leave_by(() => send("Page.navigate", { url: origin + address }, sessionId)),
    reload: () => leave_by(() => send("Page.reload", {}, sessionId)),
    back: () => leave_by(() => run(() => history.back())),
    forward: () => leave_by(() => run(() => history.forward())),
    click: label => until(label => {
      const buttons = [...document.querySelectorAll("button")]
      const button = buttons.find(button => (button.ariaLabel ?? button.textContent) == label)
      button?.click()
      return !!button
    }, label),
  }
}

// Gives `steps` the one tab of a new browser.
export async function in_chromium(steps) {
  const server = createServer(serve_site).listen(0, "127.0.0.1")
  await once(server, "listening")
  const profile = mkdtempSync(join(tmpdir(), "night-drift-"))
  const browser = spawn(
    process.env.CHROME_PATH ?? "chromium",
    ["--headless", "--no-sandbox", "--remote-debugging-pipe", `--user-data-dir=${profile}`],
    { stdio: ["ignore", "ignore", "ignore", "pipe", "pipe"] },
  )

  const [send, exit] = [connect(browser), once(browser, "exit")]
  try {
    await steps(await open_tab(send, `http://127.0.0.1:${server.address().port}`))
  } finally {
    send("Browser.close")
    await exit
    server.close()
    server.closeAllConnections()
    rmSync(profile, { recursive: true, force: true, maxRetries: 10 })
  }
}
