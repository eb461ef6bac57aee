// Drives the built page in a real Chromium, for what a page test can't do: windows that run at the
// same time, a slow processor, and a browser that's killed.
import { spawn } from "node:child_process"
import { mkdtempSync, rmSync } from "node:fs"
import { readFile } from "node:fs/promises"
import { createServer } from "node:http"
import { tmpdir } from "node:os"
import { extname, join } from "node:path"

export const sleep = milliseconds => new Promise(done => setTimeout(done, milliseconds))

const types = { ".html": "text/html", ".js": "text/javascript", ".css": "text/css" }

// Serves the site until the script ends, and gives its address.
export async function serve(site) {
  const server = createServer(async (request, response) => {
    const path = request.url === "/" ? "index.html" : request.url
    const body = await readFile(join(site, path)).catch(() => null)
    response.writeHead(body ? 200 : 404, { "content-type": types[extname(path)] ?? "text/plain" })
    response.end(body)
  })

  await new Promise(done => server.listen(0, "127.0.0.1", done).unref())
  return `http://127.0.0.1:${server.address().port}/`
}

const scratch = mkdtempSync(join(tmpdir(), "portrait-"))
const running = new Set()

export const new_profile = () => mkdtempSync(join(scratch, "profile-"))

// However the script ends, it leaves no browser and no profile behind.
process.on("exit", () => {
  for (const browser of running) browser.kill()
  rmSync(scratch, { recursive: true, force: true, maxRetries: 10 })
})

setTimeout(() => { throw new Error("the script has taken over 20 minutes") }, 20 * 60_000).unref()

export class Browser {
  #calls = new Map()
  #next = 0

  constructor(profile = new_profile()) {
    const flags = ["--headless", "--no-sandbox", "--remote-debugging-pipe", "--window-size=1280,900"]
    const program = process.env.CHROME_PATH || process.env.CHROME || "chromium"
    this.process = spawn(program, [...flags, `--user-data-dir=${profile}`], {
      stdio: ["ignore", "ignore", "ignore", "pipe", "pipe"],
      detached: true,
    })

    running.add(this)
    this.ended = new Promise(done => this.process.on("exit", done)).then(() => running.delete(this))
    let unread = ""
    this.process.stdio[4].setEncoding("utf8").on("error", () => {}).on("data", text => {
      const messages = (unread + text).split("\0")
      unread = messages.pop()
      for (const reply of messages.map(JSON.parse)) this.#calls.get(reply.id)?.(reply)
    })
  }

  call(method, params = {}, sessionId) {
    const id = ++this.#next
    this.process.stdio[3].write(JSON.stringify({ id, method, params, sessionId }) + "\0")
    return new Promise((done, fail) =>
      this.#calls.set(id, reply => reply.error ? fail(new Error(reply.error.message)) : done(reply.result)))
  }

  async window() {
    const { targetId } = await this.call("Target.createTarget", { url: "about:blank", newWindow: true })
    const { sessionId } = await this.call("Target.attachToTarget", { targetId, flatten: true })
    const window = new Window((method, params) => this.call(method, params, sessionId))
    await window.call("Emulation.setFocusEmulationEnabled", { enabled: true })
    return window
  }

  async quit() {
    this.call("Browser.close").catch(() => {})
    await this.ended
  }

  // This ends the browser's own process group, with no chance to write anything.
  async kill() {
    process.kill(-this.process.pid, "SIGKILL")
    await this.ended
  }
}

class Window {
  constructor(call) { this.call = call }

  // Runs a function in the page.
  async run(code, ...values) {
    const expression = `(${code})(...${JSON.stringify(values)})`
    const reply = await this.call("Runtime.evaluate", { expression, returnByValue: true, awaitPromise: true })
    if (reply.exceptionDetails) throw new Error(reply.exceptionDetails.exception.description)
    return reply.result.value
  }

  slow(rate) { return this.call("Emulation.setCPUThrottlingRate", { rate }) }

  async visit(url) {
    await this.call("Page.navigate", { url })
    while (!await this.run(() => !!document.getElementById("word"))) await sleep(20)
    await this.settle()
  }

  // Waits until the page has had nothing to do for half a second.
  settle() {
    return this.run(async () => {
      for (let calm = 0; calm < 10; calm++) {
        const before = performance.now()
        await new Promise(done => setTimeout(done, 50))
        if (performance.now() - before > 90) calm = 0
      }
    })
  }

  // Keys and clicks go in at once, as a person's do, even if the page is busy.
  press(key) {
    const text = key === "Enter" ? "\r" : key.length === 1 ? key : undefined
    return Promise.all(["keyDown", "keyUp"].map(type =>
      this.call("Input.dispatchKeyEvent", { type, key, text })))
  }

  async type(text) { for (const key of text) await this.press(key) }

  async click(label) {
    const place = await this.run(label => {
      const box = [...document.querySelectorAll("button")]
        .find(button => (button.ariaLabel ?? button.textContent.trim()) === label)
        .getBoundingClientRect()
      return { x: box.x + box.width / 2, y: box.y + box.height / 2 }
    }, label)

    await Promise.all(["mousePressed", "mouseReleased"].map(type =>
      this.call("Input.dispatchMouseEvent", { type, ...place, button: "left", clickCount: 1 })))
  }

  text() { return this.run(() => document.body.innerText) }
}
