// The built site in a Chromium tab, for the scripts that need forced colors, which `test_tabs` can't
// turn on.
import { spawn } from "node:child_process"
import { once } from "node:events"
import { mkdtemp, readFile, rm } from "node:fs/promises"
import { createServer } from "node:http"
import { tmpdir } from "node:os"
import { extname, join } from "node:path"

const contentTypes = { ".html": "text/html", ".js": "text/javascript", ".svg": "image/svg+xml" }

async function serve(folder) {
  const server = createServer(async (request, response) => {
    const file = join(folder, request.url === "/" ? "index.html" : request.url)
    const body = await readFile(file).catch(() => null)
    response.writeHead(body ? 200 : 404, { "content-type": contentTypes[extname(file)] ?? "text/plain" })
    response.end(body)
  })

  await once(server.listen(0, "127.0.0.1"), "listening")
  return server
}

// Returns a function that sends a DevTools command. On Chromium's pipes, a zero byte ends a message.
function connect(chromium) {
  const waiting = new Map()
  let unread = ""
  chromium.stdio[4].setEncoding("utf8").on("data", text => {
    const messages = (unread + text).split("\0")
    unread = messages.pop()
    for (const reply of messages.map(JSON.parse)) waiting.get(reply.id)?.(reply)
  })

  return async (method, params = {}, sessionId) => {
    const id = waiting.size + 1
    chromium.stdio[3].write(JSON.stringify({ id, method, params, sessionId }) + "\0")
    const reply = await new Promise(resolve => waiting.set(id, resolve))
    if (reply.error) throw new Error(`${method}: ${reply.error.message}`)
    return reply.result
  }
}

class Tab {
  constructor(send, address) { Object.assign(this, { send, address }) }

  // Calls a function in the page.
  async run(code, ...values) {
    const expression = `(${code})(...${JSON.stringify(values)})`
    const reply = await this.send("Runtime.evaluate", { expression, awaitPromise: true, returnByValue: true })
    if (reply.exceptionDetails) throw new Error(reply.exceptionDetails.exception.description)
    return reply.result.value
  }

  // Calls a function in each page that's opened from now on, before the page's own scripts.
  async runBeforeEachPage(code) {
    await this.send("Page.enable")
    await this.send("Page.addScriptToEvaluateOnNewDocument", { source: `(${code})()` })
  }

  // Waits until the page has been drawn, and nothing is fading or sliding.
  settle() {
    return this.run(async () => {
      // A busy button's spinner never ends.
      const moving = () => document.getAnimations().filter(it => it.effect.getTiming().iterations < Infinity)
      do {
        for (const animation of moving()) animation.finish()
        await new Promise(requestAnimationFrame)
      } while (!document.querySelector(".progress") || moving().length > 0)
    })
  }

  // Opens the game on this save. `theme` is a high-contrast one, "light" or "dark", or else left out.
  async open({ theme, save = {}, isTouch = false }) {
    const features = {
      "forced-colors": theme ? "active" : "none",
      "prefers-color-scheme": theme ?? "light",
      "prefers-reduced-motion": "reduce",
    }

    await this.send("Emulation.setEmulatedMedia", {
      features: Object.entries(features).map(([name, value]) => ({ name, value })),
    })
    await this.send("Emulation.setTouchEmulationEnabled", { enabled: isTouch })

    // The icon has the game's storage, and no game to save over it.
    await this.send("Page.navigate", { url: `${this.address}/icon.svg` })
    await this.run(text => localStorage.setItem("two-words-flying-south", text), JSON.stringify(save))
    await this.send("Page.navigate", { url: this.address })
    await this.settle()
  }

  async resize(width, height, deviceScaleFactor = 1) {
    await this.send("Emulation.setDeviceMetricsOverride", { width, height, deviceScaleFactor, mobile: false })
    await this.settle()
  }

  // A string is typed, and a list has the names of keys.
  async press(keys) {
    for (const key of keys) {
      for (const type of ["keyDown", "keyUp"]) await this.send("Input.dispatchKeyEvent", { type, key })
    }

    await this.settle()
  }

  // Moves the mouse to the last control that has this label, or else matches this selector.
  async hover(target) {
    const point = await this.run(target => {
      const control = [...document.querySelectorAll("button, summary")]
        .findLast(it => (it.ariaLabel ?? it.innerText) === target) ?? document.querySelector(target)
      control.scrollIntoView({ block: "nearest" })
      const box = control.getBoundingClientRect()
      return { x: box.x + box.width / 2, y: box.y + box.height / 2 }
    }, target)

    await this.send("Input.dispatchMouseEvent", { type: "mouseMoved", ...point })
    await this.settle()
    return point
  }

  async click(target) {
    const point = await this.hover(target)
    for (const type of ["mousePressed", "mouseReleased"]) {
      await this.send("Input.dispatchMouseEvent", { type, button: "left", clickCount: 1, ...point })
    }

    await this.settle()
  }

  // A PNG, in base 64.
  async screenshot() { return (await this.send("Page.captureScreenshot", { optimizeForSpeed: true })).data }
}

// `check` is given a tab, and returns what it found wrong. The script fails if there's anything.
export async function checkInChromium(check) {
  const server = await serve(process.env.SITE)
  const profile = await mkdtemp(join(tmpdir(), "two-words-"))
  const flags = ["--headless", "--remote-debugging-pipe", "--disable-background-networking", `--user-data-dir=${profile}`]
  if (process.env.STET_NO_BROWSER_SANDBOX) flags.push("--no-sandbox")
  const chromium = spawn(process.env.CHROME_PATH ?? process.env.CHROME ?? "chromium", flags, {
    stdio: ["ignore", "ignore", "ignore", "pipe", "pipe"],
    timeout: 5 * 60_000,
  })

  const ended = once(chromium, "exit")
  try {
    const send = connect(chromium)
    const checking = (async () => {
      const { targetId } = await send("Target.createTarget", { url: "about:blank" })
      const { sessionId } = await send("Target.attachToTarget", { targetId, flatten: true })
      const address = `http://127.0.0.1:${server.address().port}`
      return check(new Tab((method, params) => send(method, params, sessionId), address))
    })()

    const faults = await Promise.race([checking, ended.then(() => ["Chromium ended early"])])
    for (const fault of faults) console.error(fault)
    if (faults.length > 0) process.exitCode = 1
  } finally {
    chromium.kill()
    await ended
    server.close()
    await rm(profile, { recursive: true, force: true, maxRetries: 5 })
  }
}
