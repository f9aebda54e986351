// Drives the built site in Chromium as a player has it, for what Stet's test tabs can't do. They
// load a page again on Back, and drag with only the mouse's main button.
import { spawn } from "node:child_process"
import { once } from "node:events"
import { mkdtemp, readFile, rm } from "node:fs/promises"
import { createServer } from "node:http"
import { tmpdir } from "node:os"
import { extname, join } from "node:path"
import { setTimeout as sleep } from "node:timers/promises"

const types = { ".html": "text/html", ".js": "text/javascript", ".css": "text/css", ".svg": "image/svg+xml" }
const flags = ["--headless", "--no-sandbox", "--mute-audio", "--disable-background-networking"]

async function serve(folder) {
  const server = createServer(async (request, response) => {
    const path = new URL(request.url, "http://site").pathname.replace(/\/$/, "/index.html")
    const body = await readFile(join(folder, path)).catch(() => null)
    response.writeHead(body ? 200 : 404, { "content-type": types[extname(path)] ?? "text/plain" })
    response.end(body)
  })
  await once(server.listen(0, "127.0.0.1"), "listening")
  return server
}

// Gives a function that sends a command of the DevTools protocol, and waits for its answer.
function connect(chromium) {
  const waiting = new Map()
  let lastId = 0, unread = ""
  chromium.stdio[4].setEncoding("utf8").on("data", text => {
    const messages = (unread + text).split("\0")
    unread = messages.pop()
    for (const message of messages.map(JSON.parse)) waiting.get(message.id)?.(message)
  })

  return (method, params = {}, sessionId) => new Promise((resolve, reject) => {
    waiting.set(++lastId, ({ result, error }) => error ? reject(Error(error.message)) : resolve(result))
    chromium.stdio[3].write(JSON.stringify({ id: lastId, method, params, sessionId }) + "\0")
  })
}

class Tab {
  constructor(send, origin) { Object.assign(this, { send, origin }) }

  async ask(expression) {
    const answer = await this.send("Runtime.evaluate", { expression, returnByValue: true })
    if (answer.exceptionDetails) throw Error(`${expression}: ${answer.result.description}`)
    return answer.result.value
  }

  // Waits for an expression to have a value. A page that's loading may fail to answer meanwhile.
  async expect(expression, wanted = true) {
    let found
    for (const end = Date.now() + 15_000; Date.now() < end; await sleep(20)) {
      found = await this.ask(expression).catch(error => error.message)
      if (found === wanted) return
    }

    throw Error(`${expression} is ${JSON.stringify(found)}, and not ${JSON.stringify(wanted)}`)
  }

  expectText(selector, wanted) { return this.expect(`${find(selector)}.textContent`, wanted) }

  async visit(address) {
    const left = await this.ask("performance.timeOrigin")
    await this.send("Page.navigate", { url: this.origin + address })
    await this.expect(`performance.timeOrigin != ${left} && !!${find("#shelf")}`)
  }

  async reload() {
    const left = await this.ask("performance.timeOrigin")
    await this.send("Page.reload")
    await this.expect(`performance.timeOrigin != ${left} && !!${find("#shelf")}`)
  }

  // Goes Back by -1 or Forward by 1, and fails unless that brings back a page without loading it.
  async go(step) {
    const left = await this.ask("performance.timeOrigin")
    const now = await this.ask("performance.timeOrigin + performance.now()")
    const { currentIndex, entries } = await this.send("Page.getNavigationHistory")
    await this.send("Page.navigateToHistoryEntry", { entryId: entries[currentIndex + step].id })
    await this.expect(`performance.timeOrigin != ${left} && performance.timeOrigin < ${now}`)
  }

  async click(selector) { await this.expect(`(${find(selector)}.click(), true)`) }

  async focus(selector) { await this.expect(`(${find(selector)}.focus(), true)`) }

  async press(key) {
    for (const type of ["keyDown", "keyUp"]) await this.send("Input.dispatchKeyEvent", { type, key })
  }

  // Drags with the "left", "middle" or "right" button, between two points of an <svg>'s drawing.
  async drag(button, svg, from, to) {
    for (const [type, point] of [["mousePressed", from], ["mouseMoved", to], ["mouseReleased", to]]) {
      const { x, y } = await this.ask(`new DOMPoint(${point}).matrixTransform(${find(svg)}.getScreenCTM()).toJSON()`)
      await this.send("Input.dispatchMouseEvent", { type, x, y, button, clickCount: 1 })
    }
  }
}

export function find(selector) { return `document.querySelector(${JSON.stringify(selector)})` }

// Runs each case in a tab of its own, at 1280 by 800 and with nothing stored.
export async function run(cases) {
  const server = await serve(process.env.SITE)
  const profile = await mkdtemp(join(tmpdir(), "handles-"))
  const chromium = spawn(
    process.env.CHROME_PATH || process.env.CHROME || "chromium",
    [...flags, "--remote-debugging-pipe", `--user-data-dir=${profile}`],
    { stdio: ["ignore", "ignore", "ignore", "pipe", "pipe"], timeout: 300_000 },
  )
  const send = connect(chromium)
  for (const [name, steps] of Object.entries(cases)) {
    const { browserContextId } = await send("Target.createBrowserContext")
    const { targetId } = await send("Target.createTarget", { url: "about:blank", browserContextId })
    const { sessionId } = await send("Target.attachToTarget", { targetId, flatten: true })
    const origin = `http://127.0.0.1:${server.address().port}`
    try {
      const screen = { width: 1280, height: 800, deviceScaleFactor: 1, mobile: false }
      await send("Emulation.setDeviceMetricsOverride", screen, sessionId)
      await steps(new Tab((method, params) => send(method, params, sessionId), origin))
      console.log(`passed: ${name}`)
    } catch (error) {
      console.log(`failed: ${name}\n  ${error.message}`)
      process.exitCode = 1
    }

    await send("Target.disposeBrowserContext", { browserContextId })
  }

  send("Browser.close")
  await once(chromium, "exit")
  server.close()
  await rm(profile, { recursive: true, maxRetries: 5 })
}
