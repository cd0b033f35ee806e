#!/usr/bin/env node
// Ends Chromium's GPU process under the built page, as a fault in a graphics driver would. A page
// test has no step that wipes a 2D canvas.
import assert from "node:assert/strict"
import { spawn } from "node:child_process"
import { once } from "node:events"
import { mkdtemp, readFile, rm } from "node:fs/promises"
import { createServer } from "node:http"
import { tmpdir } from "node:os"
import { extname, join } from "node:path"
import { setTimeout as sleep } from "node:timers/promises"

const types = {
  ".html": "text/html",
  ".css": "text/css",
  ".js": "text/javascript",
  ".wasm": "application/wasm",
}

const server = createServer(async (request, response) => {
  const path = join(process.env.SITE, request.url === "/" ? "index.html" : request.url)
  const body = await readFile(path).catch(() => null)
  response.writeHead(body ? 200 : 404, { "content-type": types[extname(path)] ?? "text/plain" })
  response.end(body)
})

await once(server.listen(0, "127.0.0.1"), "listening")

// The canvases have to be on the GPU to be lost with it, so this gives Chromium one in software.
const profile = await mkdtemp(join(tmpdir(), "graphics-reset-"))
const browser = spawn(
  process.env.CHROME_PATH ?? "chromium",
  [
    "--headless",
    "--remote-debugging-pipe",
    `--user-data-dir=${profile}`,
    "--ignore-gpu-blocklist",
    "--enable-gpu-rasterization",
    "--use-angle=swiftshader",
    "--enable-unsafe-swiftshader",
    "--disable-gpu-process-crash-limit",
    "--disable-gpu-watchdog",
    // Chromium won't start as root with its sandbox.
    ...(process.getuid() === 0 ? ["--no-sandbox"] : []),
  ],
  { stdio: ["ignore", "ignore", "ignore", "pipe", "pipe"], timeout: 300_000 },
)

// DevTools' messages are JSON, and each ends with a zero byte.
const waiting = []
let unread = ""
browser.stdio[4].setEncoding("utf8").on("data", text => {
  const messages = (unread + text).split("\0")
  unread = messages.pop()
  for (const message of messages.map(it => JSON.parse(it))) waiting[message.id]?.(message)
})

async function send(method, params, sessionId) {
  const id = waiting.length
  browser.stdio[3].write(JSON.stringify({ id, method, params, sessionId }) + "\0")
  const { result, error } = await new Promise(resolve => waiting.push(resolve))
  assert.ifError(error ?? result.exceptionDetails)
  return result
}

const { targetId } = await send("Target.createTarget", { url: "about:blank" })
const { sessionId } = await send("Target.attachToTarget", { targetId, flatten: true })

async function inPage(code, ...args) {
  const expression = `(${code})(...${JSON.stringify(args)})`
  const params = { expression, returnByValue: true, awaitPromise: true }
  return (await send("Runtime.evaluate", params, sessionId)).result.value
}

async function until(what, seconds, condition) {
  const deadline = Date.now() + seconds * 1000
  while (!(await condition())) {
    assert(Date.now() < deadline, `after ${seconds} s, it still isn't so that ${what}`)
    await sleep(200)
  }
}

// This waits for the page to draw the change.
const click = label => inPage(async label => {
  [...document.querySelectorAll("button")].find(it => it.innerText.trim() === label).click()
  for (let frame = 0; frame < 3; frame++) await new Promise(requestAnimationFrame)
}, label)

const beams = () => inPage(() => document.querySelectorAll(".gauge dd")[2]?.innerText)

// These read copies, since Chromium takes a canvas off the GPU if its pixels are often read.
const isMiddleWhite = () => inPage(() => {
  const star = document.querySelector(".sky canvas")
  const pen = new OffscreenCanvas(1, 1).getContext("2d", { willReadFrequently: true })
  pen.drawImage(star, -star.width / 2, -star.height / 2)
  return pen.getImageData(0, 0, 1, 1).data.every(level => level > 250)
})

// A digest of all the pixels of every canvas.
const pictures = () => inPage(async () => {
  const digests = [...document.querySelectorAll("canvas")].map(async canvas => {
    const { width, height } = canvas
    const pen = new OffscreenCanvas(width, height).getContext("2d", { willReadFrequently: true })
    pen.drawImage(canvas, 0, 0)
    const digest = await crypto.subtle.digest("SHA-256", pen.getImageData(0, 0, width, height).data)
    return new Uint32Array(digest).join()
  })

  return (await Promise.all(digests)).join(" ")
})

// It waits for the browser to give the star's canvas back, so the loss is known to be real.
async function resetGraphics() {
  await inPage(() => {
    window.isRestored = false
    document.querySelector(".sky canvas").oncontextrestored = () => (window.isRestored = true)
  })

  await send("Browser.crashGpuProcess")
  await until("the canvas is restored", 60, () => inPage(() => window.isRestored))
}

// Not every browser tells the page.
const wipeSilently = () => inPage(() => {
  for (const canvas of document.querySelectorAll("canvas")) canvas.getContext("2d").reset()
})

async function expectToComeBack(scene) {
  const before = await pictures()
  for (const wipe of [resetGraphics, wipeSilently]) {
    await wipe()
    await until(`${scene} is as it was before ${wipe.name}`, 10, async () => {
      assert.equal(await beams(), "18 of 18")
      return (await pictures()) === before
    })
  }
}

try {
  await send("Page.navigate", { url: `http://127.0.0.1:${server.address().port}/` }, sessionId)
  await until("the page has loaded", 60, beams)
  for (const label of ["Still", "Start over"]) await click(label)
  for (const view of ["the wide view", "the close-up"]) {
    await expectToComeBack(view)
    assert(await isMiddleWhite())
    await click("Close-up")
  }

  // Undo leaves the scramble at rest.
  for (const label of ["18", "Raise", "Undo"]) await click(label)
  await expectToComeBack("a challenge")
} finally {
  await send("Browser.close")
  await once(browser, "close")
  server.close()
  await rm(profile, { recursive: true, maxRetries: 5 })
}
