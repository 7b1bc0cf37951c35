// Starts the built server and Chromium, for the scripts that import this. They're skipped if there's
// no Chromium.
import assert from "node:assert/strict"
import { spawn } from "node:child_process"
import { randomUUID } from "node:crypto"
import { once } from "node:events"
import { writeFileSync } from "node:fs"
import { setTimeout as sleep } from "node:timers/promises"

const { PROGRAM, SKIP_FILE, URL: site, CHROME_PATH = "chromium" } = process.env
export const admin = { email: "admin@example.com", password: "a-password" }

const server = spawn(PROGRAM, {
  env: { ...process.env, ADMIN_EMAIL: admin.email, ADMIN_PASSWORD: admin.password, SMTP: "log" },
  stdio: ["ignore", "ignore", "pipe"],
})

let log = ""
server.stderr.setEncoding("utf8").on("data", text => log += text)

// It only opens this app's own pages, and a build machine may not allow it a sandbox.
const browser = spawn(
  CHROME_PATH,
  ["--headless", "--no-sandbox", "--remote-debugging-pipe", "--user-data-dir=profile"],
  { stdio: ["ignore", "ignore", "ignore", "pipe", "pipe"] },
)

process.on("exit", () => [server, browser].forEach(child => child.kill()))
setTimeout(() => assert.fail("this took over five minutes"), 300_000)
await once(browser, "spawn").catch(() => {
  writeFileSync(SKIP_FILE, "Chromium wasn't found.")
  process.exit(0)
})

const waiting = new Map()
let unread = "", lastId = 0, sessionId

browser.stdio[4].setEncoding("utf8").on("data", text => {
  const messages = (unread + text).split("\0")
  unread = messages.pop()
  for (const message of messages.map(it => JSON.parse(it))) waiting.get(message.id)?.(message)
})

export async function send(method, params = {}) {
  const id = ++lastId
  browser.stdio[3].write(JSON.stringify({ id, method, params, sessionId }) + "\0")
  const { result, error } = await new Promise(resolve => waiting.set(id, resolve))
  if (error) throw Error(`${method}: ${error.message}`)
  return result
}

// Runs a function in the page.
export async function run(code, ...values) {
  const expression = `(${code})(...${JSON.stringify(values)})`
  const reply = await send("Runtime.evaluate", { expression, awaitPromise: true, returnByValue: true })
  if (reply.exceptionDetails) throw Error(reply.result.description)
  return reply.result.value
}

export async function until(isReady) {
  while (!(await isReady().catch(() => false))) await sleep(50)
}

// Waits for the script to take the screen over, as the skip link shows by working.
export async function visit(path) {
  await run(() => document.body?.replaceChildren())
  await send("Page.navigate", { url: site + path })
  await until(() => run(() => {
    document.querySelector(".skip-link").click()
    return document.activeElement.matches("main:has(h1)")
  }))
}

export function call(name, values) {
  return run(async (name, body, key) => {
    const headers = { "Content-Type": "application/json", "Idempotency-Key": key }
    const reply = await fetch(`/_calls/${name}`, { method: "POST", headers, body })
    if (!reply.ok) throw Error(await reply.text())
    return reply.json()
  }, name, JSON.stringify(values), randomUUID())
}

export function shows(selector) {
  return until(() => run(selector => document.querySelector(selector) !== null, selector))
}

// Presses the first control that has this text or label, and waits until something matches `shown`.
export async function press(text, shown) {
  await run(text => {
    const controls = [...document.querySelectorAll("a, button, label, summary")]
    controls.find(it => it.textContent === text || it.ariaLabel === text).click()
  }, text)
  await shows(shown)
}

// ## People and stores

export async function signIn(person) {
  await send("Network.clearBrowserCookies")
  await visit("/")
  if (person) await call("account/sign_in", { email: person.email, password: person.password })
}

// This leaves them signed in.
export async function join(name, email) {
  const person = { name, email, password: "a-long-password" }
  const mailedCode = () => log.split(`to "${email}"`)[1]?.match(/mail: +(\S+)\n/)?.[1]
  await signIn(null)
  await call("account/join", person)
  await until(async () => mailedCode())
  await call("account/join", { ...person, code: mailedCode() })
  return person
}

// `verdicts` is like "easy - awkward impossible", where "-" is a step that wasn't tried.
export function fileReport(store_id, software, verdicts, remarks = {}) {
  const [search, product, basket, payment] =
    verdicts.split(" ").map(verdict => verdict === "-" ? {} : { verdict, ...remarks })
  const answers = { software, steps: { search, product, basket, payment } }
  return call("reports/file", { store_id, answers })
}

// ## The window

// A desktop's scroll bar takes 15 pixels of the width, and a phone's takes none.
export function resize(width, device) {
  const screen = { width, height: 800, deviceScaleFactor: 1, mobile: device === "phone" }
  return send("Emulation.setDeviceMetricsOverride", screen)
}

// This waits, so that Chromium isn't still writing its profile when the script's folder is removed.
export async function finish() {
  send("Browser.close")
  await once(browser, "close")
  process.exit()
}

const { targetId } = await send("Target.createTarget", { url: "about:blank" })
sessionId = (await send("Target.attachToTarget", { targetId, flatten: true })).sessionId
await until(async () => (await fetch(`${site}/healthz`)).ok)
await visit("/")
