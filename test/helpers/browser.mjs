// Opens the built site in Chromium, for the few things that a page test can't observe.
import { spawn } from "node:child_process"
import { once } from "node:events"
import fs from "node:fs"
import http from "node:http"
import os from "node:os"
import path from "node:path"
import { setTimeout as sleep } from "node:timers/promises"

const content_types = { ".html": "text/html", ".js": "text/javascript", ".svg": "image/svg+xml" }

// Calls `work` with a function that opens a page, and stops all that it started afterward. An address
// may name any site and folder, and the game is served there, with no request leaving the machine.
export async function with_browser(work) {
  const program = find_chromium()
  const server = await serve(process.env.SITE)
  const profile = fs.mkdtempSync(path.join(os.tmpdir(), "whale-song-"))
  const flags = ["--headless", "--remote-debugging-pipe", `--user-data-dir=${profile}`]
  if (process.env.STET_NO_BROWSER_SANDBOX) flags.push("--no-sandbox")
  const chromium = spawn(program, flags, { stdio: ["ignore", "ignore", "ignore", "pipe", "pipe"] })
  const exited = once(chromium, "exit")
  const site = `http://127.0.0.1:${server.address().port}`
  const send = connect(chromium, ({ method, params, sessionId }) => {
    if (method === "Fetch.requestPaused") answer_as_host(send, site, params, sessionId).catch(() => {})
  })
  try {
    await work((address, prepare) => open_page(send, site, address, prepare))
  } finally {
    send("Browser.close").catch(() => {})
    await exited
    server.close()
    fs.rmSync(profile, { recursive: true, force: true, maxRetries: 10 })
  }
}

// A missing browser fails the script, as it does the page tests, so that a check isn't lost quietly.
function find_chromium() {
  const names = ["chromium", "chromium-browser", "google-chrome", "chrome-headless-shell"]
  const on_path = process.env.PATH.split(path.delimiter).flatMap(folder =>
    names.map(name => path.join(folder, name)),
  )
  const found = process.env.CHROME_PATH ?? on_path.find(file => fs.existsSync(file))
  if (!found) throw new Error("This needs Chromium, on PATH or named by CHROME_PATH.")
  return found
}

async function serve(folder) {
  const server = http.createServer((request, response) => {
    const name = new URL(request.url, "http://site").pathname.replace(/\/$/, "/index.html")
    fs.readFile(path.join(folder, name), (error, body) => {
      const type = content_types[path.extname(name)] ?? "text/plain"
      response.writeHead(error ? 404 : 200, { "content-type": type }).end(body)
    })
  })
  await once(server.listen(0, "127.0.0.1"), "listening")
  return server
}

// Answers a request to another site with the built site's file, whichever folder it's asked for in.
async function answer_as_host(send, site, { requestId, request }, sessionId) {
  const [file] = new URL(request.url).pathname.match(/(\/assets)?\/[^/]*$/)
  const response = await fetch(site + file)
  const answer = {
    requestId,
    responseCode: response.status,
    responseHeaders: [{ name: "content-type", value: response.headers.get("content-type") }],
    body: Buffer.from(await response.arrayBuffer()).toString("base64"),
  }
  await send("Fetch.fulfillRequest", answer, sessionId)
}

// Speaks the DevTools protocol, in which each message is JSON followed by a zero byte.
function connect(chromium, on_event) {
  const waiting = new Map()
  let last_id = 0
  let unread = ""
  chromium.stdio[4].setEncoding("utf8").on("data", text => {
    const pieces = text.split("\0")
    pieces[0] = unread + pieces[0]
    unread = pieces.pop()
    for (const reply of pieces.map(piece => JSON.parse(piece))) {
      if (reply.method) on_event(reply)
      waiting.get(reply.id)?.(reply)
      waiting.delete(reply.id)
    }
  })
  chromium.on("exit", () => {
    for (const answer of waiting.values()) answer({ error: { message: "Chromium has gone" } })
  })

  return async (method, params = {}, sessionId = undefined) => {
    const id = ++last_id
    chromium.stdio[3].write(JSON.stringify({ id, method, params, sessionId }) + "\0")
    const { result, error } = await new Promise(answer => waiting.set(id, answer))
    if (error) throw new Error(`${method}: ${error.message}`)
    return result
  }
}

// Each page has storage of its own. `prepare` runs in it before any of the site's code.
async function open_page(send, site, address, prepare) {
  const url = new URL(address, site)
  const { browserContextId } = await send("Target.createBrowserContext")
  const { targetId } = await send("Target.createTarget", { url: "about:blank", browserContextId })
  const { sessionId } = await send("Target.attachToTarget", { targetId, flatten: true })
  await send("Page.enable", {}, sessionId)
  if (url.origin !== site) await send("Fetch.enable", {}, sessionId)
  await send("Page.addScriptToEvaluateOnNewDocument", { source: `(${prepare})()` }, sessionId)
  await send("Page.navigate", { url }, sessionId)

  // Runs a function in the page. It can use only its arguments and the page's globals.
  async function run(action, ...args) {
    const expression = `(${action})(...${JSON.stringify(args)})`
    const options = { expression, awaitPromise: true, returnByValue: true }
    const { result, exceptionDetails } = await send("Runtime.evaluate", options, sessionId)
    if (exceptionDetails) throw new Error(exceptionDetails.exception.description)
    return result.value
  }

  async function wait_until(condition, ...args) {
    for (let tries = 0; !(await run(condition, ...args)); tries++) {
      if (tries === 3000) throw new Error(`The page never got to ${condition}, with [${args}]`)
      await sleep(20)
    }
  }

  const click = label => run(label => document.querySelector(`[aria-label="${label}"]`).click(), label)
  const is_singing = () => document.querySelector(".singing") !== null
  const is_quiet = () => !document.querySelector(".prompt").textContent.includes("Hush")

  const next_frame = () => run(() => new Promise(requestAnimationFrame))

  // Unlike `click`, this presses the screen, at the middle of an element, whatever lies over it.
  // A mouse's `count` is 2 for the second half of a double press, and so on.
  async function press(selector, { pointer = "mouse", count = 1 } = {}) {
    const point = await run(selector => {
      const { x, y, width, height } = document.querySelector(selector).getBoundingClientRect()
      return { x: x + width / 2, y: y + height / 2 }
    }, selector)
    if (pointer === "finger") {
      await send("Input.dispatchTouchEvent", { type: "touchStart", touchPoints: [point] }, sessionId)
      await send("Input.dispatchTouchEvent", { type: "touchEnd", touchPoints: [] }, sessionId)
    } else {
      for (const type of ["mousePressed", "mouseReleased"]) {
        const event = { type, ...point, button: "left", clickCount: count }
        await send("Input.dispatchMouseEvent", event, sessionId)
      }
    }

    await next_frame()
  }

  // The stop has to be empty, and the whale off the route.
  async function place(name, stop) {
    const before = await run(() => document.querySelectorAll(".token").length)
    await click(`Put ${name} at stop ${stop}`)
    await wait_until(count => document.querySelectorAll(".token").length === count, before + 1)
  }

  async function reveal() {
    await run(() => document.querySelector(".prompt .primary").click())
    await wait_until(() => document.querySelector("#verdict") !== null)
  }

  // The page has followed a link once it has cleared the address's query.
  await wait_until(() => document.querySelector(".singer") !== null && location.search === "")
  return {
    run,
    wait_until,
    next_frame,
    click,
    press,
    place,
    reveal,
    async place_and_reveal(route) {
      for (const [index, name] of route.entries()) await place(name, index + 1)
      await reveal()
    },
    async resize_to_a_phone() {
      const phone = { width: 360, height: 740, deviceScaleFactor: 1, mobile: true }
      await send("Emulation.setDeviceMetricsOverride", phone, sessionId)
    },
    is_quiet: () => run(is_quiet),
    // Picks a moan or a count of clicks for one part of a sketch.
    async pick(part, choice) {
      await click(part)
      await wait_until(() => document.querySelector("[role=option]") !== null)
      await run(choice => {
        const options = [...document.querySelectorAll("[role=option]")]
        options.find(option => option.textContent === choice).click()
      }, choice)
      await wait_until(() => document.querySelector("[role=option]") === null)
    },
    async begin_listen(name) {
      await click(`Listen to ${name}`)
      await wait_until(is_singing)
    },
    // The song may have ended by itself, on a slow machine.
    async hush() {
      await run(() => document.querySelector(".prompt button:not(.primary, .pause)")?.click())
      await wait_until(is_quiet)
    },
  }
}
