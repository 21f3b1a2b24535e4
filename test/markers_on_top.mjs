#!/usr/bin/env node
// Every marker shows on top of every caption. A page test can't see what's painted over what, so
// this takes pictures of the built site in Chromium. Each caption is made green and as large as the
// map, so that it meets every marker, and no marker may have any green in it.
import { spawn } from "node:child_process"
import { once } from "node:events"
import { mkdtempSync, readFileSync, rmSync } from "node:fs"
import { createServer } from "node:http"
import { tmpdir } from "node:os"
import { extname, join } from "node:path"
import { setTimeout as sleep } from "node:timers/promises"

const plans = [
  "3.5.6.5.4-6.3.0-108.45-88.45-98.55", // All four stops are crowded round the top.
  "3.5.6.5.4-6.3.0-auto.nolake.hut.nosummit-22.96-52.62-128.45",
  "3.5.6.5.4-16.3.0-22.96-52.62-98.62",
]

const types = { ".html": "text/html", ".js": "text/javascript", ".wasm": "application/wasm" }
const server = createServer((request, response) => {
  const path = request.url.split("?")[0].replace(/^\/$/, "/index.html")
  try {
    const body = readFileSync(join(process.env.SITE, path))
    response.writeHead(200, { "content-type": types[extname(path)] ?? "" }).end(body)
  } catch {
    response.writeHead(404).end()
  }
})
await once(server.listen(0, "127.0.0.1"), "listening")
const site = `http://127.0.0.1:${server.address().port}`

const profile = mkdtempSync(join(tmpdir(), "markers-"))
const chromium = spawn(
  process.env.CHROME_PATH ?? process.env.CHROME ?? "chromium",
  ["--headless", "--no-sandbox", "--remote-debugging-pipe", `--user-data-dir=${profile}`],
  { stdio: ["ignore", "ignore", "ignore", "pipe", "pipe"] },
)
setTimeout(() => { throw new Error("this took over three minutes") }, 180_000).unref()

// The DevTools protocol is JSON, with a zero byte after each message.
const awaited = {}
let unread = "", lastId = 0, sessionId
chromium.stdio[4].setEncoding("utf8").on("data", text => {
  const messages = (unread + text).split("\0")
  unread = messages.pop()
  for (const message of messages.map(it => JSON.parse(it))) awaited[message.id ?? message.method]?.(message)
})

const next = idOrEvent => new Promise(resolve => { awaited[idOrEvent] = resolve })

async function send(method, params = {}) {
  const id = ++lastId
  chromium.stdio[3].write(JSON.stringify({ id, sessionId, method, params }) + "\0")
  const { result, error } = await next(id)
  if (error || result.exceptionDetails) throw new Error(JSON.stringify(error ?? result))
  return result
}

async function inPage(code, argument) {
  const expression = `(${code})(${JSON.stringify(argument)})`
  return (await send("Runtime.evaluate", { expression, awaitPromise: true, returnByValue: true })).result.value
}

function floodCaptions() {
  for (const caption of document.querySelectorAll(".caption")) {
    caption.style.outline = "1000px solid lime"
  }
}

// The markers that have green in them, leaving out a little at each one's soft edge.
async function greenMarkers(png) {
  const picture = await createImageBitmap(new Blob([Uint8Array.from(atob(png), it => it.charCodeAt(0))]))
  const pen = new OffscreenCanvas(picture.width, picture.height).getContext("2d")
  pen.drawImage(picture, 0, 0)
  const isGreen = (x, y) => {
    const [red, green, blue] = pen.getImageData(x, y, 1, 1).data
    return green - Math.max(red, blue) > 90
  }

  const frame = document.querySelector(".zoomable").getBoundingClientRect()
  if (!isGreen(frame.left + 5, frame.top + 5)) throw new Error("the captions don't cover the map")
  return [...document.querySelectorAll(".handle, .peak")].filter(marker => {
    const { left, top, width, height } = marker.getBoundingClientRect()
    for (let y = 0; y < height; y++) {
      for (let x = 0; x < width; x++) {
        const isInside = marker.matches(".peak")
          ? y < height - 2 && Math.abs(x - width / 2) < y * width / height / 2 - 2
          : Math.hypot(x - width / 2, y - height / 2) < width / 2 - 2
        if (isInside && isGreen(left + x, top + y)) return true
      }
    }
  }).map(marker => marker.ariaLabel ?? "the peak")
}

async function check(situation) {
  await sleep(200)
  const hidden = await inPage(greenMarkers, (await send("Page.captureScreenshot")).data)
  if (hidden.length > 0) {
    console.error(`${situation}: a caption shows over or through ${hidden.join(", ")}`)
    process.exitCode = 1
  }
}

function middles() {
  return [...document.querySelectorAll(".handle, .peak")].map(marker => {
    const box = marker.getBoundingClientRect()
    return { x: box.left + box.width / 2, y: box.top + box.height / 2 }
  })
}

const mouse = (type, at) => send("Input.dispatchMouseEvent", { type, ...at, button: "left", clickCount: 1 })

const { targetId } = await send("Target.createTarget", { url: "about:blank" })
sessionId = (await send("Target.attachToTarget", { targetId, flatten: true })).sessionId
await send("Page.enable")
await send("Emulation.setFocusEmulationEnabled", { enabled: true })
await send("Emulation.setDeviceMetricsOverride", { width: 390, height: 800, deviceScaleFactor: 1, mobile: true })

for (const plan of plans) {
  await Promise.all([next("Page.loadEventFired"), send("Page.navigate", { url: `${site}/?plan=${plan}` })])
  while (!await inPage(() => document.querySelector(".peak") !== null)) await sleep(50)
  await inPage(floodCaptions)
  await check(plan)
  for (const handle of [0, 1, 2]) {
    await inPage(it => document.querySelectorAll(".handle")[it].focus(), handle)
    await check(`${plan}, with the focus on marker ${handle + 1}`)
  }

  const [trailhead, ...others] = await inPage(middles)
  await mouse("mousePressed", trailhead)
  for (const other of others) {
    await mouse("mouseMoved", { x: other.x - 8, y: other.y })
    await check(`${plan}, while the trailhead is dragged`)
  }

  await mouse("mouseReleased", trailhead)
}

chromium.on("exit", () => rmSync(profile, { recursive: true, force: true, maxRetries: 5 }))
sessionId = undefined
await send("Browser.close")
server.close()
