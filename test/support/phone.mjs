// Drives the built page in Chromium, with a touch screen, for what a page test can't do. There a
// zoom ends as the last finger lifts, and the browser's text has only its usual size.
import { spawn } from "node:child_process"
import { mkdtempSync, readFileSync, rmSync } from "node:fs"
import { createServer } from "node:http"
import { tmpdir } from "node:os"
import { extname, join } from "node:path"
import { setTimeout as sleep } from "node:timers/promises"

const types = { ".html": "text/html", ".js": "text/javascript", ".css": "text/css", ".svg": "image/svg+xml" }

function serve(request, response) {
  const path = new URL(request.url, "http://site").pathname.replace(/\/$/, "/index.html")
  try {
    const body = readFileSync(join(process.env.SITE, path))
    response.writeHead(200, { "content-type": types[extname(path)] ?? "text/plain" }).end(body)
  } catch {
    response.writeHead(404).end()
  }
}

// Gives `use` a way to open phones, and stops the browser and the server once it's done.
export async function withChromium(use) {
  const server = createServer(serve)
  await new Promise(done => server.listen(0, "127.0.0.1", done))
  const address = `http://127.0.0.1:${server.address().port}/?scrub=1`
  const profile = mkdtempSync(join(tmpdir(), "eggs-"))
  const chromium = spawn(
    process.env.CHROME_PATH ?? "chromium",
    ["--headless", "--no-sandbox", "--disable-gpu", "--remote-debugging-pipe", `--user-data-dir=${profile}`],
    { stdio: ["ignore", "ignore", "ignore", "pipe", "pipe"] },
  )

  const exited = new Promise(done => chromium.on("exit", done))
  const waiting = new Map()
  let unread = "", lastId = 0
  chromium.stdio[4].setEncoding("utf8").on("data", text => {
    const messages = (unread + text).split("\0")
    unread = messages.pop()
    for (const reply of messages.map(message => JSON.parse(message))) waiting.get(reply.id)?.(reply)
  })

  const send = (method, params, sessionId) => new Promise((resolve, reject) => {
    waiting.set(++lastId, ({ result, error }) => error ? reject(Error(`${method}: ${error.message}`)) : resolve(result))
    chromium.stdio[3].write(JSON.stringify({ id: lastId, method, params, sessionId }) + "\0")
  })

  try {
    await use((width, height) => Phone.open(send, address, width, height))
  } finally {
    await send("Browser.close")
    await exited
    server.close()
    rmSync(profile, { recursive: true, force: true, maxRetries: 10 })
  }
}

// Places are [x, y] on the screen, however the page is zoomed.
class Phone {
  fingers = new Map()

  static async open(send, address, width, height) {
    const { browserContextId } = await send("Target.createBrowserContext")
    const { targetId } = await send("Target.createTarget", { url: "about:blank", browserContextId })
    const { sessionId } = await send("Target.attachToTarget", { targetId, flatten: true })
    const phone = Object.assign(new Phone(), { send: (method, params) => send(method, params, sessionId) })
    await phone.resize(width, height)
    await phone.send("Emulation.setTouchEmulationEnabled", { enabled: true, maxTouchPoints: 5 })
    await phone.send("Page.navigate", { url: address })
    await phone.shows(".title")
    return phone
  }

  async resize(width, height) {
    Object.assign(this, { width, height })
    await this.send("Emulation.setDeviceMetricsOverride", { width, height, deviceScaleFactor: 1, mobile: true })
    await this.frames(3)
  }

  async ask(expression) {
    const reply = await this.send("Runtime.evaluate", { expression, returnByValue: true, awaitPromise: true })
    if (reply.exceptionDetails) throw Error(reply.exceptionDetails.exception.description)
    return reply.result.value
  }

  async frames(count) {
    await this.ask(`(async () => { for (let i = 0; i < ${count}; i++) await new Promise(requestAnimationFrame) })()`)
  }

  async shows(selector) {
    for (let tries = 0; tries < 2000; tries++) {
      if (await this.ask(`document.querySelector("${selector}") != null`)) return this.frames(3)
      await sleep(100)
    }

    throw Error(`${selector} never showed`)
  }

  zoom() { return this.ask("visualViewport.scale") }

  // The left, top, right and bottom of each match.
  boxes(selector) {
    return this.ask(`[...document.querySelectorAll("${selector}")].map(element => {
      const box = element.getBoundingClientRect(), { offsetLeft: x, offsetTop: y, scale } = visualViewport
      return [box.left - x, box.top - y, box.right - x, box.bottom - y].map(side => side * scale)
    })`)
  }

  async middleOf(selector) {
    const [[left, top, right, bottom]] = await this.boxes(selector)
    return [(left + right) / 2, (top + bottom) / 2]
  }

  async touch(type, ids) {
    const zoom = await this.zoom()
    const touchPoints = ids.map(id => ({ id, x: this.fingers.get(id)[0] / zoom, y: this.fingers.get(id)[1] / zoom }))
    await this.send("Input.dispatchTouchEvent", { type, touchPoints })
  }

  async down(id, place) {
    this.fingers.set(id, place)
    await this.touch("touchStart", [...this.fingers.keys()])
  }

  async up(id) {
    await this.touch("touchEnd", [id])
    this.fingers.delete(id)
    await this.frames(3)
  }

  // Slides fingers together, each to its place in `goals`, which is keyed by their ids.
  async slide(goals) {
    for (let left = 6; left > 0; left--) {
      for (const [id, goal] of Object.entries(goals)) {
        this.fingers.set(+id, this.fingers.get(+id).map((at, axis) => at + (goal[axis] - at) / left))
      }

      await this.touch("touchMove", [...this.fingers.keys()])
    }
  }

  async pinch([firstFrom, firstTo], [secondFrom, secondTo]) {
    await this.down(1, firstFrom)
    await this.down(2, secondFrom)
    await this.slide({ 1: firstTo, 2: secondTo })
    await this.up(1)
    await this.up(2)
  }

  // Brings it into view, as a person would by dragging the page.
  async reveal(selector) {
    await this.ask(`document.querySelector("${selector}").scrollIntoView({ block: "nearest", inline: "nearest" })`)
    await this.frames(3)
  }

  async tap(selector) {
    await this.reveal(selector)
    await this.down(9, await this.middleOf(selector))
    await this.up(9)
  }
}
