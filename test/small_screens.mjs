#!/usr/bin/env node
// Reads the lines that Chromium draws for the buttons beside a heading, for the picture of the four
// steps, and for the longest name. A scene can't, since its browser has no layout.
import assert from "node:assert/strict"
import {
  admin, call, fileReport, finish, join, press, run, signIn, until, visit,
} from "./browser.mjs"
import { accessibilityTree, atEachWidth, textsIn, within } from "./screen.mjs"

const common = [320, 344, 360, 375, 390, 412, 430, 480, 540, 768, 1280]
const widths = { phone: common, desktop: common }

// ## What is drawn, and what is heard

// For each element that matches, its text, the size of its type, and each line with its edges.
function drawn(selector) {
  return [...document.querySelectorAll(selector)].map(element => {
    const lines = [], range = document.createRange()
    const nodes = document.createTreeWalker(element, NodeFilter.SHOW_TEXT)
    for (let node; node = nodes.nextNode();) {
      for (const { 0: letter, index } of node.data.matchAll(/ *\S/g)) {
        range.setStart(node, index + letter.length - 1)
        range.setEnd(node, index + letter.length)
        const { left, right, top, bottom } = range.getBoundingClientRect(), line = lines.at(-1)
        if (line?.top === top) Object.assign(line, { text: line.text + letter, right })
        else lines.push({ text: letter.trim(), left, right, top, bottom })
      }
    }

    const { fontSize } = getComputedStyle(element), box = element.getBoundingClientRect().toJSON()
    return { text: element.textContent, size: parseFloat(fontSize), box, lines }
  })
}

// The text that a screen reader is given in the content, in order.
const heard = async () => textsIn(within(await accessibilityTree(), "main")[0])

const spelled = ({ lines }) => lines.map(line => line.text).join(" / ")

async function expectButtons(labels) {
  const buttons = await run(drawn, "main > header > :is(a, button)")
  assert.deepEqual(buttons.map(button => button.text), labels)
  for (const button of buttons) {
    const isWhole = button.lines.map(line => line.text).join(" ") === button.text
    assert(isWhole && button.lines.length <= 2, `a button reads ${spelled(button)}`)
  }
}

// ## The stores

const names = ["Quill Books", "Boots", "Best Buy", "Sainsbury's", "Marks & Spencer"]
const longest = "W".repeat(80), ids = {}

await signIn(admin)
for (const [i, name] of [...names, longest].entries()) {
  ids[name] = await call("stores/add", { listing: { name, website: `shop${i}.example` } })
}

const bo = await join("Bo", "bo@example.com")
for (const [name, id] of Object.entries(ids)) {
  const boots = "impossible impossible impossible impossible"
  await fileReport(id, "nvda", name === "Boots" ? boots : "easy awkward easy impossible")
}

// ## The way back from a store's reports

await signIn(null)
for (const name of names) {
  const page = `/stores/${ids[name]}?using=nvda`
  await visit(page)
  await press("Read 1 report in full", ".report")
  await atEachWidth(`${name}: its reports`, widths, () => expectButtons([`Back to ${name}`]))
  await press(`Back to ${name}`, ".answer")
  await until(() => run(page => location.pathname + location.search === page, page))
  assert.equal((await heard())[0], name)
  assert((await heard()).includes("Step by step with NVDA"))
}

// ## The picture of the four steps

for (const path of ["/", `/stores/${ids["Quill Books"]}`, `/stores/${ids.Boots}`]) {
  await visit(`${path}?using=nvda`)
  await atEachWidth(`The picture at ${path}`, widths, async width => {
    const verdicts = await run(drawn, ".stop-verdict")
    assert.equal(verdicts.length, path === "/" ? 24 : 4)
    for (const verdict of verdicts) {
      assert(verdict.lines.length === 1, `a verdict reads ${spelled(verdict)}`)
      assert(verdict.size >= (width < 480 ? 12.8 : 15.2), `a verdict's type is ${verdict.size}px`)
    }

    const lines = verdicts.flatMap(verdict => verdict.lines)
    for (const [i, one] of lines.entries()) {
      for (const other of lines.slice(i + 1)) {
        const isClear = other.left >= one.right + 6 || other.top >= one.bottom
        assert(isClear, `${one.text} runs into ${other.text}`)
      }
    }

    // Only the picture has a step's name by itself.
    assert(!(await heard()).includes("Product page"), "a screen reader is given the picture")
  })
}

// ## The longest name

for (const [path, selector, texts] of [
  ["/", `h3:has([href*="${ids[longest]}"])`, [longest]],
  [`/stores/${ids[longest]}`, "h1", [longest]],
  [`/stores/${ids[longest]}/reports`, "main > header > *", ["Reports on", "Back to"].map(
    words => `${words} ${longest}`,
  )],
]) {
  await visit(`${path}?using=nvda`)
  await atEachWidth(`The longest name at ${path}`, widths, async width => {
    const found = await run(drawn, selector)
    assert.deepEqual(found.map(it => it.text), texts)
    for (const { text, box, lines } of found) {
      const words = lines.flatMap(line => line.text.split(" "))
      assert.deepEqual(words.filter(word => !/^W+$/.test(word)), text.split(" ").slice(0, -1))
      assert(words.filter(word => /^W+$/.test(word)).length > 1, "the name is on one line")
      assert(box.left >= 0 && box.right <= width, "the name is off the screen")
      assert(lines.every(({ left, right, top, bottom }) => {
        const middle = (top + bottom) / 2
        return box.left <= left && right <= box.right + 1 && box.top < middle && middle < box.bottom
      }), "the name is outside its box")
    }
  })
}

// ## Account and Manage

const mo = await join("Mo", "mo@example.com")
await signIn(admin)
const { id } = (await call("people/list", {})).find(person => person.email === mo.email)
await call("people/set_role", { id, role: "moderator" })

for (const [person, buttons] of [[bo, ["Sign out"]], [mo, ["Manage people", "Sign out"]]]) {
  await signIn(person)
  await visit("/account")
  await atEachWidth(`${person.name}'s account`, widths, async () => {
    await expectButtons(buttons)
    const texts = await heard(), top = texts.slice(0, texts.indexOf("Your screen reader"))
    assert.deepEqual(top, ["Your account", `You're signed in as ${person.name}.`, ...buttons])
  })
}

// tables.mjs checks the headings of the table here.
await visit("/manage")
await atEachWidth("Manage", widths, () =>
  expectButtons(["Read the latest reports", "Manage people"]))

await finish()
