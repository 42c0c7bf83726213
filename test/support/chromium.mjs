// Drives the built site in a real Chromium, for what a page test can't do: kill the browser, and
// read the pixels that it paints.
import { spawn } from "node:child_process"
import { once } from "node:events"
import { existsSync, mkdtempSync, readFileSync, rmSync } from "node:fs"
import { createServer } from "node:http"
import { tmpdir } from "node:os"
import { extname, join } from "node:path"
import { setTimeout as sleep } from "node:timers/promises"

const types = { ".html": "text/html", ".js": "text/javascript", ".css": "text/css", ".svg": "image/svg+xml" }
const keys = { "↖": "q", "↗": "e", "←": "a", "→": "d", "↙": "z", "↘": "c" }

// Runs `work` with a browser that has never been used, and leaves nothing behind.
export async function withBrowser(work) {
  const server = createServer((request, response) => {
    const file = join(process.env.SITE, request.url === "/" ? "index.html" : request.url)
    if (!existsSync(file)) return response.end()
    response.setHeader("content-type", types[extname(file)] ?? "text/plain").end(readFileSync(file))
  })

  await once(server.listen(0, "127.0.0.1"), "listening")
  const browser = new Browser(`http://127.0.0.1:${server.address().port}`)
  try {
    await browser.start()
    await work(browser)
  } finally {
    await browser.kill()
    server.close()
    rmSync(browser.profile, { recursive: true, maxRetries: 10 })
  }
}

// Chromium writes a site's first texts to disk after five seconds, and then about once a minute.
// So what's done after this pause is what a kill can take.
export const afterFirstWrite = () => sleep(6000)

export async function killAndRestart(browser) {
  await sleep(5000)
  await browser.kill()
  await browser.start()
}

let lastId = 0

class Browser {
  profile = mkdtempSync(join(tmpdir(), "curd-pot-"))
  waiting = new Map()

  constructor(origin) { this.origin = origin }

  // Starts on a blank page of the site, from which its storage can be set up.
  async start() {
    const flags = ["--headless", "--remote-debugging-pipe", "--mute-audio", `--user-data-dir=${this.profile}`]
    if (process.getuid() === 0) flags.push("--no-sandbox")
    this.child = spawn(process.env.CHROME_PATH ?? process.env.CHROME ?? "chromium", flags, {
      detached: true,
      env: { ...process.env, TMPDIR: this.profile },
      stdio: ["ignore", "ignore", "ignore", "pipe", "pipe"],
    })

    this.ended = once(this.child, "close")
    let unread = ""
    this.child.stdio[4].setEncoding("utf8").on("data", text => {
      const messages = (unread + text).split("\0")
      unread = messages.pop()
      for (const message of messages.map(it => JSON.parse(it))) this.waiting.get(message.id)?.(message)
    })

    this.session = undefined
    const { targetId } = await this.send("Target.createTarget", { url: "about:blank" })
    this.session = (await this.send("Target.attachToTarget", { targetId, flatten: true })).sessionId
    await this.resize(1280, 800)

    // Nothing is then measured halfway through a move.
    await this.send("Emulation.setEmulatedMedia", { features: [{ name: "prefers-reduced-motion", value: "reduce" }] })
    await this.send("Page.navigate", { url: `${this.origin}/pot.svg` })
    await this.until(() => location.pathname === "/pot.svg")
  }

  // Opens another tab in the background, and doesn't wait for its page. A tab has all of a Browser's
  // ways to drive it.
  async newTab(path = "") {
    const tab = Object.assign(Object.create(this), { session: undefined })
    const { targetId } = await tab.send("Target.createTarget", { url: `${this.origin}/${path}`, background: true })
    const { sessionId } = await tab.send("Target.attachToTarget", { targetId, flatten: true })
    return Object.assign(tab, { session: sessionId, close: () => tab.send("Target.closeTarget", { targetId }) })
  }

  // Ends all of its processes at once, with no chance to write anything.
  async kill() {
    if (this.child.exitCode === null && this.child.signalCode === null) process.kill(-this.child.pid, "SIGKILL")
    await this.ended
  }

  async send(method, params = {}) {
    const id = ++lastId
    const reply = new Promise(resolve => this.waiting.set(id, resolve))
    this.child.stdio[3].write(JSON.stringify({ id, method, params, sessionId: this.session }) + "\0")
    const { result, error } = await Promise.race([reply, sleep(60_000, { error: "no reply" }, { ref: false })])
    if (error) throw new Error(`${method}: ${JSON.stringify(error)}`)
    return result
  }

  // Calls a function in the page.
  async run(code, ...values) {
    const expression = `(${code})(...${JSON.stringify(values)})`
    const reply = await this.send("Runtime.evaluate", { expression, awaitPromise: true, returnByValue: true })
    if (reply.exceptionDetails) throw new Error(reply.result.description)
    return reply.result.value
  }

  async runAtEachLoad(code) {
    await this.send("Page.enable")
    await this.send("Page.addScriptToEvaluateOnNewDocument", { source: `(${code})()` })
  }

  async until(code, ...values) {
    // A page that's replaced as it's asked gives no answer, and the next one is asked instead.
    const isSo = () => this.run(code, ...values).catch(error => {
      if (!error.message.includes("navigated or closed")) throw error
    })

    for (const deadline = Date.now() + 20_000; !(await isSo()); await sleep(20)) {
      if (Date.now() > deadline) {
        const shown = await this.run(() => document.body?.innerText)
        throw new Error(`waited in vain for ${code} with ${values}, and the page shows:\n${shown}`)
      }
    }
  }

  // Puts a text where the page keeps its saves.
  store(key, text) { return this.run((key, text) => localStorage.setItem(`stet-account/:unsent/${key}`, text), key, text) }

  // Saves these as the player's own pots. Each has two tiers on places 2 and 3, under a noon sky, and
  // is a draft with no game unless it has a `route` or `steps`.
  storeShelf(pots) {
    const saved = pots.map(({ title, places, ...played }) => {
      const setup = { places: places.map(name => ["empty", "cow"].includes(name) ? name : { person: name }), tiers: 2, base: 1 }
      return { design: { title, sky: "noon", setup }, route: "", steps: "", stars: 0, ...played }
    })

    return this.store("shelf", JSON.stringify({ shelf: { pots: saved }, revision: 1, has_notice: false }))
  }

  resize(width, height) {
    return this.send("Emulation.setDeviceMetricsOverride", { width, height, deviceScaleFactor: 1, mobile: false })
  }

  // With a fragment, this is like putting a link in the address bar.
  async open(fragment = "") {
    await this.send("Page.navigate", { url: `${this.origin}/${fragment}` })
    await this.shows(".climber")
  }

  async reload() {
    await this.run(() => { window.isOld = true })
    await this.send("Page.reload")
    await this.until(() => !window.isOld && document.querySelector(".climber") !== null)
  }

  // Waits for an element, or for one with just this text.
  shows(selector, text) {
    return this.until(
      (selector, text) => [...document.querySelectorAll(selector)].some(it => !text || it.textContent === text),
      selector,
      text,
    )
  }

  count(selector) { return this.run(selector => document.querySelectorAll(selector).length, selector) }

  texts(selector) { return this.run(selector => [...document.querySelectorAll(selector)].map(it => it.textContent), selector) }

  async click(selector) {
    await this.shows(selector)
    await this.run(it => document.querySelector(it).dispatchEvent(new MouseEvent("click", { bubbles: true })), selector)
  }

  async press(key) {
    for (const type of ["keyDown", "keyUp"]) await this.send("Input.dispatchKeyEvent", { type, key })
  }

  async pointAt(selector) {
    const { x, y, width, height } = await this.box(selector)
    await this.send("Input.dispatchMouseEvent", { type: "mouseMoved", x: x + width / 2, y: y + height / 2 })
    await this.shows(`${selector}:hover`)
  }

  box(selector) { return this.run(it => document.querySelector(it).getBoundingClientRect().toJSON(), selector) }

  // The red, green and blue of each pixel that's painted in a box of the window.
  async pixels({ x, y, width, height }) {
    const clip = { x: Math.round(x), y: Math.round(y), width: Math.round(width), height: Math.round(height), scale: 1 }
    const { data } = await this.send("Page.captureScreenshot", { clip })
    const bytes = Buffer.from(await this.run(async png => {
      const picture = await createImageBitmap(new Blob([Uint8Array.from(atob(png), it => it.charCodeAt(0))]))
      const pen = new OffscreenCanvas(picture.width, picture.height).getContext("2d")
      pen.drawImage(picture, 0, 0)
      return btoa(Array.from(pen.getImageData(0, 0, picture.width, picture.height).data, it => String.fromCharCode(it)).join(""))
    }, data), "base64")

    return Array.from({ length: bytes.length / 4 }, (_, i) => [bytes[4 * i], bytes[4 * i + 1], bytes[4 * i + 2]])
  }

  async openList() {
    await this.click(".current button")
    await this.shows(".own")
  }

  closeList() { return this.click("dialog[aria-label='Choose a pot'] > footer button") }

  async clickInList(selector) {
    await this.openList()
    await this.click(selector)
  }

  // The text of each match while the list of pots is open. With a `count`, it first waits for that
  // many, since a tab hears of another's save a moment later.
  async readList(selector, count) {
    await this.openList()
    if (count) await this.until((selector, count) => document.querySelectorAll(selector).length === count, selector, count)
    const texts = await this.texts(selector)
    await this.closeList()
    return texts
  }

  async choosePot(number) {
    await this.clickInList(`.choice:nth-child(${number})`)
    await this.shows(".current button", `Pot ${number} of 10`)
  }

  // This leaves the list open.
  async deletePot(title) {
    await this.clickInList(`[aria-label='Delete ${title}']`)
    await this.click(".confirm .danger")
  }

  async makePot(fields) {
    await this.clickInList(".own header button")
    await this.hang(fields)
  }

  // Sets the maker's fields, as in { "Title": "Our Lane", "Place 1": "raju" }, and hangs the pot.
  async hang(fields) {
    await this.shows(".maker")
    for (const [name, value] of Object.entries(fields)) {
      await this.run((name, value) => {
        const label = [...document.querySelectorAll(".maker label")].find(it => it.firstChild.textContent === name)
        label.control.value = value
        for (const type of ["input", "change"]) label.control.dispatchEvent(new Event(type, { bubbles: true }))
      }, name, value)
    }

    await this.click(".maker .primary")
    await this.shows(".brief h2", fields.Title)
  }

  // Plays a route such as "Chotu ↗→, Lata →", by the keys.
  async play(route) {
    for (const [name, arrows] of route.split(", ").map(part => part.split(" "))) {
      await this.click(`.climber[aria-label=${name}]`)
      for (const arrow of arrows) await this.press(keys[arrow])
    }
  }
}
