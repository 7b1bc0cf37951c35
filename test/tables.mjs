#!/usr/bin/env node
// Reads what Chromium gives a screen reader for the tables, from a small phone's width to a
// desktop's. A scene can't, since it sees the markup and not the browser's accessibility tree.
import assert from "node:assert/strict"
import { admin, call, fileReport, finish, run, signIn, visit } from "./browser.mjs"
import { accessibilityTree, atEachWidth, range, textsIn, within } from "./screen.mjs"

const widths = { desktop: [344, 360, 375, 390, 412, 430, 540, 767, ...range(320, 1280, 32)] }

// ## What a screen reader is given

// Each row of every table on the screen, with each value after its column's heading.
async function heardRows() {
  // Some screen readers speak a header's name, and others the text inside it.
  const textOf = node => textsIn(node).join(" ")
  return within(await accessibilityTree(), "table").flatMap(table => {
    const headers = within(table, "columnheader")
    for (const header of headers) assert.equal(textOf(header), header.name.value)
    return within(table, "row")
      .map(row => within(row, "cell").map((cell, i) => `${headers[i]?.name.value}: ${textOf(cell)}`))
      .filter(cells => cells.length > 0)
  })
}

// A header that's drawn over a cell, and a control in a table that takes the focus where it can't be
// seen.
function layoutFaults() {
  const all = selector => [...document.querySelectorAll(selector)]
  const drawnAt = element => {
    element.scrollIntoView({ block: "center", behavior: "instant" })
    const lines = element.getClientRects()
    if (lines.length === 0) return []
    const { x, y, width, height } = lines[lines.length >> 1]
    return document.elementsFromPoint(x + width / 2, y + height / 2)
  }

  const overlaps = header =>
    drawnAt(header).includes(header) && drawnAt(header).some(it => it.matches("tbody"))
  const isUnseen = control => {
    control.focus()
    return document.activeElement === control && !control.contains(drawnAt(control)[0])
  }

  return [
    ...all("th").filter(overlaps).map(it => `${it.textContent} is over a row`),
    ...all("table :is(a, button)").filter(isUnseen).map(it => `${it.textContent} can't be seen`),
  ]
}

async function expectRows(path, rows) {
  await visit(path)
  await atEachWidth(path, widths, async () => {
    assert.deepEqual(await run(layoutFaults), [])
    assert.deepEqual(await heardRows(), rows)
  })
}

// ## The screens

await signIn(admin)

// The second has as long a name and address as a store can.
const quill = { name: "Quill Books", website: "quill.example", category: "books" }
const longest = { name: "W".repeat(80), website: `${"w".repeat(48)}.`.repeat(5) + "examples" }
const id = await call("stores/add", { listing: quill })
await call("stores/add", { listing: longest })
await fileReport(id, "voiceover_iphone", "easy awkward impossible easy")

await expectRows("/manage", [[quill, "Books and music"], [longest, "A bit of everything"]].map(
  ([{ name, website }, sells]) => [
    `Store: ${name}`,
    `Address: ${website}`,
    `Sells: ${sells}`,
    "Status: On the list",
    "Actions: Edit Take off",
  ],
))

const comparison = [[
  "Screen reader: VoiceOver on iPhone",
  "Search: Easy",
  "Product page: Awkward",
  "Basket: Impossible",
  "Payment: Easy",
]]

await expectRows(`/stores/${id}?using=nvda`, comparison)
await signIn(null)
await expectRows(`/stores/${id}`, comparison)
await finish()
