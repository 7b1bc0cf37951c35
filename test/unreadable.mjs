// Runs in the page, and says what can't be read there: a word that's split, and text that's cut
// short or runs into other text. With a dialog open, it looks only at that.
export function unreadable() {
  const root = [...document.querySelectorAll("dialog[open]")].at(-1) ?? document.body
  const page = document.documentElement, found = new Set()
  const cached = (ask, answers = new Map()) => it => answers.get(it) ?? answers.set(it, ask(it)).get(it)
  const style = cached(element => getComputedStyle(element))
  const rect = cached(element => element.getBoundingClientRect())
  const upFrom = element => element ? [element, ...upFrom(element.parentElement)] : []
  const isBox = cached(it => !/^(inline|contents)$/.test(style(it).display))
  const isLayer = cached(it => /fixed|sticky/.test(style(it).position))
  const isOnlyHeard = cached(it => style(it).clipPath === "inset(50%)" || style(it).clip !== "auto")
  const isDrawn = it => it.checkVisibility({ visibilityProperty: true }) && !upFrom(it).some(isOnlyHeard)
  const all = selector => [...root.querySelectorAll(selector)].filter(isDrawn)
  const sum = numbers => numbers.reduce((total, it) => total + parseFloat(it), 0)
  const edges = it => sum([it.paddingLeft, it.paddingRight, it.borderLeftWidth, it.borderRightWidth])

  // A word has a part on each line that it's on.
  const range = document.createRange()
  function partsOf(node, start, end) {
    range.setStart(node, start)
    range.setEnd(node, end)
    return [...range.getClientRects()].filter(part => part.width > 0)
  }

  // How long a line could be with nothing beside it. The text's own box is no guide, since that's
  // what gets crushed. In a table a column has a right to a fifth.
  function room(boxes) {
    const cell = boxes.find(it => style(it).display === "table-cell")
    if (cell) return cell.closest("table").clientWidth / 5
    const frame = boxes.findIndex(it => it.matches(".card, .alert, [data-kind], dialog, main, body"))
    const margins = sum(boxes.slice(0, frame + 1).map(it => edges(style(it))))
    return rect(boxes[frame]).width - margins
  }

  // The app's own words and ordinary names are never excused.
  const isAddressOrHuge = word => /\w[.@]\w/.test(word) || word.length >= 40

  const pieces = [], nodes = document.createTreeWalker(root, NodeFilter.SHOW_TEXT)
  for (let node; node = nodes.nextNode();) {
    if (!node.data.trim() || !isDrawn(node.parentElement)) continue
    const boxes = upFrom(node.parentElement).filter(isBox)

    // A bar, a toast or a dialog is meant to be drawn over what's behind it.
    const layer = boxes.find(isLayer) ?? page
    const around = [...boxes.slice(0, boxes.indexOf(layer) + 1), page].map(rect)

    for (const { 0: whole, index } of node.data.matchAll(/[^\s-]+/g)) {
      const word = whole.slice(0, 40), parts = partsOf(node, index, index + whole.length)
      const isTooLong = () => isAddressOrHuge(word) && sum(parts.map(it => it.width)) > room(boxes)
      if (parts.length > 1 && !isTooLong()) found.add(`"${word}" is split`)

      for (const { left, right, y, height } of parts) {
        // The lines of a heading are set so close that their tops and bottoms overlap.
        const top = y + height / 4, bottom = y + height * 3 / 4
        pieces.push({ word, box: boxes[0], layer, left, right, top, bottom })
        const isInside = around.every(box => box.left - 1 <= left && right <= box.right + 1)
          && around[0].top <= top && bottom <= around[0].bottom
        if (!isInside) found.add(`"${word}" is cut short, or outside its box`)
      }
    }
  }

  // Words that don't belong together need more than a space between them.
  for (const [i, one] of pieces.sort((a, b) => a.top - b.top).entries()) {
    for (const other of pieces.slice(i + 1)) {
      if (other.top >= one.bottom) break
      const areStrangers = one.box !== other.box && one.layer === other.layer
      if (areStrangers && one.left < other.right + 5 && other.left < one.right + 5) {
        found.add(`"${one.word}" runs into "${other.word}"`)
      }
    }
  }

  // A select's options, a placeholder and the labels in a table's cards have no lines to read.
  const pen = document.createElement("canvas").getContext("2d")
  function measure(texts, box) {
    pen.font = `${box.fontWeight} ${box.fontSize} ${box.fontFamily}`
    const fits = text => pen.measureText(text).width <= parseFloat(box.width) - edges(box) + 1
    for (const text of texts) if (text && !fits(text)) found.add(`"${text}" doesn't fit`)
  }

  for (const select of all("select")) measure([select.selectedOptions[0].text], style(select))
  for (const input of all("[placeholder]")) measure([input.placeholder], style(input))
  for (const label of all("td").map(cell => getComputedStyle(cell, "::before"))) {
    const text = label.content.match(/^"(.*?)"/)?.[1] ?? ""
    measure(label.whiteSpace === "nowrap" ? [text] : text.split(" "), label)
  }

  return [...found]
}
