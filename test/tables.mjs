#!/usr/bin/env node
// Reads what Chromium gives a screen reader for the tables, from a small phone's width to a
// desktop's. A scene can't, since it sees the markup and not the browser's accessibility tree.
import assert from "node:assert/strict"
import { spawn } from "node:child_process"
import { randomUUID } from "node:crypto"
import { once } from "node:events"
import { writeFileSync } from "node:fs"
import { setTimeout as sleep } from "node:timers/promises"

const { PROGRAM, SKIP_FILE, URL: site, CHROME_PATH = "chromium" } = process.env
const admin = { email: "admin@example.com", password: "a-password" }
const widths = [390, 767, ...Array.from({ length: 31 }, (_, i) => 320 + 32 * i)]

// ## The server and the browser

const server = spawn(PROGRAM, {
  env: { ...process.env, ADMIN_EMAIL: admin.email, ADMIN_PASSWORD: admin.password },
  stdio: "ignore",
})

// It only opens this app's own pages, and a build machine may not allow it a sandbox.
const browser = spawn(
  CHROME_PATH,
  ["--headless", "--no-sandbox", "--remote-debugging-pipe", "--user-data-dir=profile"],
  { stdio: ["ignore", "ignore", "ignore", "pipe", "pipe"] },
)

process.on("exit", () => [server, browser].forEach(child => child.kill()))
setTimeout(() => assert.fail("this took over five minutes"), 300_000)
await once(browser, "spawn").catch(() => {
  writeFileSync(SKIP_FILE, "Chromium wasn't found.")
  process.exit(0)
})

const waiting = new Map()
let unread = "", lastId = 0, sessionId

browser.stdio[4].setEncoding("utf8").on("data", text => {
  const messages = (unread + text).split("\0")
  unread = messages.pop()
  for (const message of messages.map(it => JSON.parse(it))) waiting.get(message.id)?.(message)
})

async function send(method, params = {}) {
  const id = ++lastId
  browser.stdio[3].write(JSON.stringify({ id, method, params, sessionId }) + "\0")
  const { result, error } = await new Promise(resolve => waiting.set(id, resolve))
  if (error) throw Error(`${method}: ${error.message}`)
  return result
}

// Runs a function in the page.
async function run(code, ...values) {
  const expression = `(${code})(...${JSON.stringify(values)})`
  const reply = await send("Runtime.evaluate", { expression, awaitPromise: true, returnByValue: true })
  if (reply.exceptionDetails) throw Error(reply.result.description)
  return reply.result.value
}

async function until(isReady) {
  while (!(await isReady().catch(() => false))) await sleep(50)
}

// Waits for the script to take the screen over, as the skip link shows by working.
async function visit(path) {
  await run(() => document.body?.replaceChildren())
  await send("Page.navigate", { url: site + path })
  await until(() => run(() => {
    document.querySelector(".skip-link").click()
    return document.activeElement.matches("main:has(h1)")
  }))
}

function call(name, values) {
  return run(async (name, body, key) => {
    const headers = { "Content-Type": "application/json", "Idempotency-Key": key }
    const reply = await fetch(`/_calls/${name}`, { method: "POST", headers, body })
    if (!reply.ok) throw Error(await reply.text())
    return reply.json()
  }, name, JSON.stringify(values), randomUUID())
}

// ## What a screen reader is given

// Each row of every table on the screen, with each value after its column's heading.
async function heardRows() {
  const { nodes } = await send("Accessibility.getFullAXTree")
  const byId = new Map(nodes.map(node => [node.nodeId, node]))
  const within = (node, role) => {
    if (!node.ignored && node.role.value === role) return [node]
    return node.childIds.flatMap(id => byId.has(id) ? within(byId.get(id), role) : [])
  }

  // Some screen readers speak a header's name, and others the text inside it.
  const textOf = node => within(node, "StaticText").map(it => it.name.value).join(" ")
  return within(nodes[0], "table").flatMap(table => {
    const headers = within(table, "columnheader")
    for (const header of headers) assert.equal(textOf(header), header.name.value)
    return within(table, "row")
      .map(row => within(row, "cell").map((cell, i) => `${headers[i]?.name.value}: ${textOf(cell)}`))
      .filter(cells => cells.length > 0)
  })
}

// Whatever scrolls sideways, a header that's drawn over a cell, and a control in a table that takes
// the focus where it can't be seen.
function layoutFaults() {
  const all = selector => [...document.querySelectorAll(selector)]
  const drawnAt = element => {
    element.scrollIntoView({ block: "center", behavior: "instant" })
    const lines = element.getClientRects()
    if (lines.length === 0) return []
    const { x, y, width, height } = lines[lines.length >> 1]
    return document.elementsFromPoint(x + width / 2, y + height / 2)
  }

  const scrolls = box => box.scrollWidth > box.clientWidth
  const overlaps = header =>
    drawnAt(header).includes(header) && drawnAt(header).some(it => it.matches("tbody"))
  const isUnseen = control => {
    control.focus()
    return document.activeElement === control && !control.contains(drawnAt(control)[0])
  }

  return [
    ...all("html, .data-table").filter(scrolls).map(it => `${it.tagName} scrolls`),
    ...all("th").filter(overlaps).map(it => `${it.textContent} is over a row`),
    ...all("table :is(a, button)").filter(isUnseen).map(it => `${it.textContent} can't be seen`),
  ]
}

async function expectRows(path, rows) {
  await visit(path)
  for (const width of widths) {
    const screen = { width, height: 800, deviceScaleFactor: 1, mobile: false }
    await send("Emulation.setDeviceMetricsOverride", screen)
    assert.deepEqual(
      { path, width, faults: await run(layoutFaults), rows: await heardRows() },
      { path, width, faults: [], rows },
    )
  }
}

// ## The screens

const { targetId } = await send("Target.createTarget", { url: "about:blank" })
sessionId = (await send("Target.attachToTarget", { targetId, flatten: true })).sessionId
await until(async () => (await fetch(`${site}/healthz`)).ok)
await visit("/")
await call("account/sign_in", admin)

// The second has as long a name and address as a store can.
const quill = { name: "Quill Books", website: "quill.example", category: "books" }
const longest = { name: "W".repeat(80), website: `${"w".repeat(48)}.`.repeat(5) + "examples" }
const id = await call("stores/add", { listing: quill })
await call("stores/add", { listing: longest })
const [search, product, basket, payment] =
  ["easy", "awkward", "impossible", "easy"].map(verdict => ({ verdict }))
const answers = { software: "voiceover_iphone", steps: { search, product, basket, payment } }
await call("reports/file", { store_id: id, answers })

await expectRows("/manage", [[quill, "Books and music"], [longest, "A bit of everything"]].map(
  ([{ name, website }, sells]) => [
    `Store: ${name}`,
    `Address: ${website}`,
    `Sells: ${sells}`,
    "Status: On the list",
    "Actions: Edit Take off",
  ],
))

const comparison = [[
  "Screen reader: VoiceOver on iPhone",
  "Search: Easy",
  "Product page: Awkward",
  "Basket: Impossible",
  "Payment: Easy",
]]

await expectRows(`/stores/${id}?using=nvda`, comparison)
await send("Network.clearBrowserCookies")
await expectRows(`/stores/${id}`, comparison)

// So that Chromium isn't still writing its profile when this folder is removed.
send("Browser.close")
await once(browser, "close")
process.exit(0)
