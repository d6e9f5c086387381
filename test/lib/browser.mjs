// Opens the built site in Chromium. A page test can save a screenshot but can't read one, so the
// scripts that judge pixels drive the browser themselves, over its DevTools pipe.
import { spawn } from "node:child_process"
import { once } from "node:events"
import { mkdtemp, readFile, rm } from "node:fs/promises"
import { createServer } from "node:http"
import { tmpdir } from "node:os"
import { extname, join } from "node:path"
import * as inPage from "./in-page.mjs"
import { decodePng } from "./picture.mjs"
import { report } from "./report.mjs"

export const laptop = { width: 1280, height: 800, deviceScaleFactor: 1, mobile: false }
export const phone = { width: 390, height: 800, deviceScaleFactor: 2, mobile: true }

// These name a bill and a window in a report.
export const nameOfBill = bill => bill.order ?? `seed ${bill}`
export const nameOfWindow = ({ width, height, mobile }) =>
  `${width}x${height} on a ${mobile ? "phone" : "laptop"}`

const contentTypes = { ".html": "text/html", ".js": "text/javascript", ".svg": "image/svg+xml" }

const helpers = Object.entries(inPage).map(([name, code]) => `const ${name} = ${code};`).join("")

// Runs `steps` with a tab, and then stops the browser and the server.
export async function withTab(steps, { isForPhotographs = true } = {}) {
  const server = await serve(process.env.SITE)
  const profile = await mkdtemp(join(tmpdir(), "penny-"))
  const chromium = launch(profile, isForPhotographs)
  const closed = once(chromium, "close")
  try {
    await steps(new Tab(connect(chromium), `http://127.0.0.1:${server.address().port}`))
  } finally {
    chromium.kill()
    await closed
    server.close()
    await rm(profile, { recursive: true, force: true, maxRetries: 5 })
  }
}

async function serve(site) {
  const server = createServer(async (request, response) => {
    const { pathname } = new URL(request.url, "http://127.0.0.1")
    const file = join(site, pathname === "/" ? "index.html" : pathname)
    const body = await readFile(file).catch(() => null)
    if (body === null) return response.writeHead(404).end()
    response.writeHead(200, { "content-type": contentTypes[extname(file)] }).end(body)
  })
  await once(server.listen(0, "127.0.0.1"), "listening")
  return server
}

function launch(profile, isForPhotographs) {
  const flags = ["--headless", "--remote-debugging-pipe", `--user-data-dir=${profile}`]
  flags.push("--disable-background-networking", "--disable-dev-shm-usage", "--disable-gpu")

  // Without this, an emulated screen's drawings snap to whole CSS pixels, away from their boxes.
  // It makes every frame slower.
  if (isForPhotographs) flags.push("--force-device-scale-factor=4")

  // Chromium has no sandbox for root. It's only given this project's own page.
  if (process.getuid?.() === 0) flags.push("--no-sandbox")
  const stdio = ["ignore", "ignore", "ignore", "pipe", "pipe"]
  return spawn(process.env.CHROME_PATH ?? "chromium", flags, { stdio })
}

// Returns a function that sends a command and gives its result. Each message ends in a zero byte.
function connect(chromium) {
  const waiting = new Map()
  let lastId = 0
  let unread = ""
  chromium.stdio[4].setEncoding("utf8").on("data", chunk => {
    const messages = (unread + chunk).split("\0")
    unread = messages.pop()
    for (const { id, result, error } of messages.map(message => JSON.parse(message))) {
      if (error) waiting.get(id)?.reject(new Error(error.message))
      else waiting.get(id)?.resolve(result)
      waiting.delete(id)
    }
  })
  chromium.on("close", () => waiting.forEach(call => call.reject(new Error("Chromium quit"))))

  return (method, params, sessionId) => new Promise((resolve, reject) => {
    waiting.set(++lastId, { resolve, reject })
    chromium.stdio[3].write(JSON.stringify({ id: lastId, method, params, sessionId }) + "\0")
  })
}

class Tab {
  constructor(sendToBrowser, origin) {
    this.sendToBrowser = sendToBrowser
    this.origin = origin
  }

  send(method, params) {
    return this.sendToBrowser(method, params, this.session)
  }

  // With reduced motion the ring cuts to where it's scrolled, and holds still to be photographed.
  // A bill is a seed, or else `{ order }` in its form for the address.
  async open(bill, device, motion = "reduce") {
    const query = bill.order ? `order=${encodeURIComponent(bill.order)}` : `seed=${bill}`
    const { targetId } = await this.sendToBrowser("Target.createTarget", { url: "about:blank" })
    if (this.targetId) await this.sendToBrowser("Target.closeTarget", { targetId: this.targetId })
    this.targetId = targetId
    const attached = await this.sendToBrowser("Target.attachToTarget", { targetId, flatten: true })
    this.session = attached.sessionId
    await this.resize(device)
    await this.setMotion(motion)
    await this.send("Page.navigate", { url: `${this.origin}/?${query}` })
    await this.run(async () => {
      while (!document.querySelector(".stage")) await new Promise(requestAnimationFrame)
    })
  }

  resize(device) {
    return this.send("Emulation.setDeviceMetricsOverride", device)
  }

  // This is the browser's own setting, which is 16 px unless the visitor has changed it.
  setFontSize(standard) {
    return this.send("Page.setFontSizes", { fontSizes: { standard } })
  }

  setMotion(value) {
    const features = [{ name: "prefers-reduced-motion", value }]
    return this.send("Emulation.setEmulatedMedia", { features })
  }

  // Forced colours are a high-contrast theme. This also reduces motion.
  setColours(scheme, forced) {
    const features = [
      { name: "prefers-color-scheme", value: scheme },
      { name: "forced-colors", value: forced },
      { name: "prefers-reduced-motion", value: "reduce" },
    ]
    return this.send("Emulation.setEmulatedMedia", { features })
  }

  // Calls `code` in the page, where it can use what in-page.mjs exports.
  async run(code, ...values) {
    const { result, exceptionDetails } = await this.send("Runtime.evaluate", {
      expression: `{ ${helpers} (${code})(...${JSON.stringify(values)}) }`,
      awaitPromise: true,
      returnByValue: true,
    })
    if (exceptionDetails) throw new Error(exceptionDetails.exception.description)
    return result.value
  }

  // Calls `check(expect, ...values)` in the page, and reports the faults that it finds.
  async check(where, check, ...values) {
    const faults = await this.run(`(...values) => faultsIn(${check}, ...values)`, ...values)
    if (faults.length > 0) report(where, faults.join(", "))
  }

  settle(frames = 10) {
    return this.run(async frames => {
      for (let frame = 0; frame < frames; frame++) await new Promise(requestAnimationFrame)
    }, frames)
  }

  // Presses each control in turn, wherever it is, and lets the page settle after each.
  async press(...selectors) {
    for (const selector of selectors) {
      await this.run(selector => {
        document.querySelector(selector).focus()
        document.querySelector(selector).click()
      }, selector)
      await this.settle()
    }
  }

  async photograph() {
    const { data } = await this.send("Page.captureScreenshot", { optimizeForSpeed: true })
    return decodePng(Buffer.from(data, "base64"))
  }

  addStyles(rules) {
    return this.run(rules => {
      const sheet = new CSSStyleSheet()
      sheet.replaceSync(rules)
      document.adoptedStyleSheets.push(sheet)
    }, rules)
  }

  // Photographs the page as it would be if these elements weren't painted.
  async photographWithout(selector) {
    await this.addStyles(`${selector} { visibility: hidden !important }`)
    const picture = await this.photograph()
    await this.run(() => void document.adoptedStyleSheets.pop())
    return picture
  }

  // Returns each match's text, its box in a photograph's pixels, and the boxes of its `parts`.
  find(selector, parts) {
    return this.run((selector, parts) => {
      const boxOf = element => {
        const { x, y, width, height } = element.getBoundingClientRect()
        const scale = devicePixelRatio
        return { x: x * scale, y: y * scale, width: width * scale, height: height * scale }
      }
      return [...document.querySelectorAll(selector)].map(element => ({
        text: element.textContent,
        box: boxOf(element),
        parts: [...element.querySelectorAll(parts)].map(boxOf),
      }))
    }, selector, parts)
  }
}
