#!/usr/bin/env node
// Opens every screen in Chromium, with its dialogs and messages, and checks that each word there can
// be read, from a small phone's width to a desktop's. WIDTHS=320-440 tries each pixel of that range.
import assert from "node:assert/strict"
import {
  admin, call, fileReport, finish, join, press, run, send, shows, signIn, visit,
} from "./browser.mjs"
import { atEachWidth, range } from "./screen.mjs"
import { unreadable } from "./unreadable.mjs"

// A layout is tightest just where it changes, and tighter still beside a desktop's scroll bar.
const chosen = process.env.WIDTHS?.split("-").map(Number)
const widths = chosen ? { phone: range(...chosen), desktop: range(...chosen) } : {
  phone: [...range(320, 560, 16), ...range(600, 920, 40), 1280],
  desktop: [320, 360, 384, 400, 480, 640, 768, 769, 800, 960, 1120],
}

async function check(screen) {
  await run(() => document.getAnimations().forEach(it => it.cancel()))
  await atEachWidth(screen, widths, () => run(unreadable))
}

async function open(...paths) {
  for (const path of paths) {
    await visit(path)
    await check(path.replace(/[0-9a-f]{32}/, "ID"))
  }
}

async function type(selector, text) {
  await run(selector => document.querySelector(selector).focus(), selector)
  await send("Input.insertText", { text })
}

// ## What people type

const ordinary = {
  store: { name: "Bloomingdale's", website: "bloomingdales.com", category: "electronics" },
  suggestion: { name: "Marks & Spencer", website: "marksandspencer.example" },
  shopper: ["Bo Featherstone", "bo.feather@example.com"],
  invitee: { name: "Christopher", email: "chris@example.com" },
  remark: "Ring 555 0100, and ask for the accessibility desk.",
}

const host = letter => `${letter.repeat(48)}.`.repeat(5) + "examples"
const longest = {
  store: { name: "W".repeat(80), website: host("w") },
  suggestion: { name: "M".repeat(80), website: host("m") },
  shopper: ["W".repeat(100), `${"w".repeat(64)}@${"w".repeat(60)}.example`],
  invitee: { name: "M".repeat(100), email: `${"m".repeat(64)}@${"m".repeat(60)}.example` },
  remark: "W".repeat(500),
}

// ## The screens

await open("/", "/nowhere", "/forgot-password", "/reset", "/sign-in")
await press("Create an account", "[name=name]")
await type("[name=email]", "cy@example.com")
await type("[name=name]", "Cy")
await type("[name=password]", "a-long-password")
await press("Join", "input[name=code]")
await check("Joining")

await signIn(admin)
await open("/", "/reports", "/following", "/manage")
for (const name of ["Boots", "Sainsbury's", "Waterstones"]) {
  await call("stores/add", { listing: { name, website: `${name.slice(0, 5)}.example` } })
}

// The second round keeps what the first added, so its lists have both kinds side by side.
for (const { store, suggestion, shopper, invitee, remark } of [ordinary, longest]) {
  await signIn(admin)
  const id = await call("stores/add", { listing: store })
  await call("people/invite", { ...invitee, role: "moderator" })

  const bo = await join(...shopper), remarks = { note: remark, workaround: remark }
  const software = "voiceover_iphone"
  await call("profile/set_software", { software })
  await call("suggestions/suggest", { typed: suggestion })
  await fileReport(id, "supernova", "impossible impossible awkward -")
  await fileReport(id, software, "awkward awkward impossible impossible", remarks)
  const report = await fileReport(id, software, "- awkward impossible -", remarks)
  await fileReport(id, "chromevox", "easy - - -")
  await call("follows/begin", { store_id: id, software, shown: "passable" })

  await signIn(admin)
  await open("/people")
  await press(`Take down all reports by ${bo.email}`, "dialog[open]")
  await check("Taking down all reports")
  await open("/manage/reports")
  await press("Take down", "dialog[open]")
  await check("Taking down a report")
  await type("dialog textarea", remark)
  await press("Take it down", "[data-kind]")

  await open("/account", "/manage")
  await type(".full-width input", store.name)
  await type("[inputmode=url]", "other.example")
  await press("Add store", "[aria-invalid=true]")
  await check("A name that's taken")
  await type("[name=reason]", remark)
  await press("Decline", "#waiting + p")

  await signIn(bo)
  await open("/account", "/suggest", "/following", "/")
  await press("Check another screen reader", "details[open]")
  await check("Choosing another screen reader")
  await open(`/reports/${report}`, `/stores/${id}/report`, `/stores/${id}/reports`, "/reports")
  await press("Delete", "dialog[open]")
  await check("Deleting a report")

  // A toast stays while it has the focus.
  await open(`/stores/${id}`)
  await press(`Stop following ${store.name} with VoiceOver on iPhone`, "[data-kind]")
  await run(() => document.querySelector("[data-kind] button").focus())
  await check("A toast")
  assert(await run(() => document.querySelector("[data-kind]") !== null), "the toast went too soon")

  await send("Network.clearBrowserCookies")
  await press(`Follow ${store.name} with VoiceOver on iPhone`, ".sign-in-again")
  await check("Signing in again")
  await open(`/stores/${id}`)

  // While a form is open, someone else changes its store, and then takes that off the list.
  await signIn(admin)
  await open(`/manage/stores/${id}`)
  await type("[inputmode=url]", "x")
  const { listing } = await call("stores/one", { id })
  const now = { ...listing, website: listing.website.slice(1) }
  await call("stores/update", { id, change: { was: listing, now } })
  await press("Save changes", ".field-error button")
  await check("Two edits at once")

  await visit(`/stores/${id}/report`)
  await press("Awkward. I managed alone, with effort.", "textarea")
  await type("textarea", remark)
  await call("stores/set_listed", { seen: await call("stores/one", { id }), is_listed: false })
  await open(`/stores/${id}`)
  await visit(`/stores/${id}/report`)
  await shows(".draft")
  await check("A draft that has lost its form")
}

// A long value in a table may squeeze a short one and its label, so here are many lengths side by
// side, and enough stores for many pages.
let id
for (const i of range(0, 299)) {
  const name = `Zoo ${100 + i} ${"Anthropologies".slice(0, 1 + i % 14)}`
  const listing = { name, website: `${"zoo".repeat(10).slice(0, 1 + i % 29)}${i}.uk` }
  id = await call("stores/add", { listing })
}

for (const [i, software] of ["jaws", "nvda", "narrator", "orca"].entries()) {
  await fileReport(id, software, Array(4).fill("impossible").with(i, "easy").join(" "))
}

await open(`/stores/${id}`, "/manage")
await send("Network.enable")
await send("Network.setBlockedURLs", { urls: ["*"] })
await press("Take off", "#notices p")
await check("A lost connection")
await finish()
