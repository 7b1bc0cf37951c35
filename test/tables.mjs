#!/usr/bin/env node
// Reads what Chromium gives a screen reader for the tables, from a small phone's width to a
// desktop's. A scene can't, since it sees the markup and not the browser's accessibility tree.
import assert from "node:assert/strict"
import { admin, call, finish, resize, run, send, visit } from "./browser.mjs"

const everyFew = Array.from({ length: 31 }, (_, i) => 320 + 32 * i)
const widths = [344, 360, 375, 390, 412, 430, 540, 767, ...everyFew]

// ## What a screen reader is given

// Each row of every table on the screen, with each value after its column's heading.
async function heardRows() {
  const { nodes } = await send("Accessibility.getFullAXTree")
  const byId = new Map(nodes.map(node => [node.nodeId, node]))
  const within = (node, role) => {
    if (!node.ignored && node.role.value === role) return [node]
    return node.childIds.flatMap(id => byId.has(id) ? within(byId.get(id), role) : [])
  }

  // Some screen readers speak a header's name, and others the text inside it.
  const textOf = node => within(node, "StaticText").map(it => it.name.value).join(" ")
  return within(nodes[0], "table").flatMap(table => {
    const headers = within(table, "columnheader")
    for (const header of headers) assert.equal(textOf(header), header.name.value)
    return within(table, "row")
      .map(row => within(row, "cell").map((cell, i) => `${headers[i]?.name.value}: ${textOf(cell)}`))
      .filter(cells => cells.length > 0)
  })
}

// Whatever scrolls sideways, a header that's drawn over a cell, and a control in a table that takes
// the focus where it can't be seen.
function layoutFaults() {
  const all = selector => [...document.querySelectorAll(selector)]
  const drawnAt = element => {
    element.scrollIntoView({ block: "center", behavior: "instant" })
    const lines = element.getClientRects()
    if (lines.length === 0) return []
    const { x, y, width, height } = lines[lines.length >> 1]
    return document.elementsFromPoint(x + width / 2, y + height / 2)
  }

  const scrolls = box => box.scrollWidth > box.clientWidth
  const overlaps = header =>
    drawnAt(header).includes(header) && drawnAt(header).some(it => it.matches("tbody"))
  const isUnseen = control => {
    control.focus()
    return document.activeElement === control && !control.contains(drawnAt(control)[0])
  }

  return [
    ...all("html, .data-table").filter(scrolls).map(it => `${it.tagName} scrolls`),
    ...all("th").filter(overlaps).map(it => `${it.textContent} is over a row`),
    ...all("table :is(a, button)").filter(isUnseen).map(it => `${it.textContent} can't be seen`),
  ]
}

async function expectRows(path, rows) {
  await visit(path)
  for (const width of widths) {
    await resize(width)
    assert.deepEqual(
      { path, width, faults: await run(layoutFaults), rows: await heardRows() },
      { path, width, faults: [], rows },
    )
  }
}

// ## The screens

await call("account/sign_in", admin)

// The second has as long a name and address as a store can.
const quill = { name: "Quill Books", website: "quill.example", category: "books" }
const longest = { name: "W".repeat(80), website: `${"w".repeat(48)}.`.repeat(5) + "examples" }
const id = await call("stores/add", { listing: quill })
await call("stores/add", { listing: longest })
const [search, product, basket, payment] =
  ["easy", "awkward", "impossible", "easy"].map(verdict => ({ verdict }))
const answers = { software: "voiceover_iphone", steps: { search, product, basket, payment } }
await call("reports/file", { store_id: id, answers })

await expectRows("/manage", [[quill, "Books and music"], [longest, "A bit of everything"]].map(
  ([{ name, website }, sells]) => [
    `Store: ${name}`,
    `Address: ${website}`,
    `Sells: ${sells}`,
    "Status: On the list",
    "Actions: Edit Take off",
  ],
))

const comparison = [[
  "Screen reader: VoiceOver on iPhone",
  "Search: Easy",
  "Product page: Awkward",
  "Basket: Impossible",
  "Payment: Easy",
]]

await expectRows(`/stores/${id}?using=nvda`, comparison)
await send("Network.clearBrowserCookies")
await expectRows(`/stores/${id}`, comparison)
await finish()
