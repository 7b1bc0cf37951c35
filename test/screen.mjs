// Reads the screen that browser.mjs has open: what a screen reader is given, and how it fares at
// each width.
import { resize, run, send } from "./browser.mjs"

// ## What a screen reader is given

// The top of Chromium's accessibility tree. Each node has its `children`.
export async function accessibilityTree() {
  const { nodes } = await send("Accessibility.getFullAXTree")
  const byId = new Map(nodes.map(node => [node.nodeId, node]))
  for (const node of nodes) node.children = node.childIds.flatMap(id => byId.get(id) ?? [])
  return nodes[0]
}

// The outermost nodes with this role that a screen reader is given, in order.
export function within(node, role) {
  if (!node.ignored && node.role.value === role) return [node]
  return node.children.flatMap(child => within(child, role))
}

export const textsIn = node => within(node, "StaticText").map(it => it.name.value)

// ## Widths

export const range = (from, to, step = 1) =>
  Array.from({ length: (to - from) / step + 1 }, (_, i) => from + step * i)

// Runs in the page.
function sidewaysScrolling() {
  const mayScroll = box =>
    box.matches("html, .data-table") || /auto|scroll/.test(getComputedStyle(box).overflowX)
  return [...document.querySelectorAll(":not(textarea)")]
    .filter(box => box.scrollWidth > box.clientWidth && mayScroll(box))
    .map(box => `a <${box.localName}> scrolls sideways`)
}

// `widths` is like { phone: [320, 360], desktop: [1280] }. At each, nothing may scroll sideways, and
// `check` may throw a fault or return a list of them. Any fault fails the script, but it goes on, so
// that one run shows them all.
export async function atEachWidth(what, widths, check) {
  for (const [device, deviceWidths] of Object.entries(widths)) {
    const seenAt = new Map()
    for (const width of deviceWidths) {
      await resize(width, device)
      const faults = await run(sidewaysScrolling)
      faults.push(...await check(width).catch(error => [error.message]) ?? [])
      for (const fault of faults) seenAt.set(fault, [...seenAt.get(fault) ?? [], width])
    }

    for (const [fault, at] of seenAt) {
      console.error(`${what}, at ${Math.min(...at)} to ${Math.max(...at)} on a ${device}: ${fault}`)
      process.exitCode = 1
    }
  }
}
