// Measures what the page has drawn. This runs inside it.

// While a dialog is open, the page behind it isn't meant to be read.
const screenInFront = () => [...document.querySelectorAll("dialog:modal")].at(-1) ?? document.body

const isShown = element =>
  element.checkVisibility({ visibilityProperty: true, opacityProperty: true })
  && !element.closest("svg, .sr-only")

const pen = new OffscreenCanvas(1, 1).getContext("2d")

// Lists each line of text, with the box round its ink.
function linesOfText() {
  const lines = [], range = new Range()
  const walker = document.createTreeWalker(screenInFront(), NodeFilter.SHOW_TEXT)
  while (walker.nextNode()) {
    const text = walker.currentNode.data.trim(), element = walker.currentNode.parentElement
    if (!text || !isShown(element)) continue
    const style = getComputedStyle(element)
    pen.font = `${style.fontWeight} ${style.fontSize} ${style.fontFamily}`
    const ink = pen.measureText(style.textTransform == "uppercase" ? text.toUpperCase() : text)
    range.selectNode(walker.currentNode)
    for (const { left, right, top, bottom } of range.getClientRects()) {
      if (right - left < 1) continue
      lines.push({
        text: text.slice(0, 30), node: walker.currentNode, element, left, right,
        top: top + ink.fontBoundingBoxAscent - ink.actualBoundingBoxAscent,
        bottom: bottom - ink.fontBoundingBoxDescent + ink.actualBoundingBoxDescent,
      })
    }
  }
  return lines
}

function luminance(pixels, at) {
  const [r, g, b] = [0, 1, 2].map(part => pixels[at + part] / 255)
    .map(it => it <= 0.04045 ? it / 12.92 : ((it + 0.055) / 1.055) ** 2.4)
  return 0.2126 * r + 0.7152 * g + 0.0722 * b
}

// Lists the text whose pixels, in a picture of the window, have less than WCAG's contrast.
async function faintText(picture) {
  const bitmap = await createImageBitmap(new Blob([Uint8Array.from(atob(picture), it => it.charCodeAt(0))]))
  const canvas = new OffscreenCanvas(bitmap.width, bitmap.height).getContext("2d", { willReadFrequently: true })
  canvas.drawImage(bitmap, 0, 0)
  return linesOfText().filter(({ element, left, right, top, bottom }) => {
    // The rest of a list that scrolls isn't in the picture.
    const list = element.closest(".names, dialog")?.getBoundingClientRect()
    if (list && (top < list.top || bottom > list.bottom)) return false
    const { data } = canvas.getImageData(...[left, top, right - left, bottom - top].map(it => it * devicePixelRatio))
    let darkest = 1, lightest = 0
    for (let at = 0; at < data.length; at += 4) {
      const shade = luminance(data, at)
      darkest = Math.min(darkest, shade)
      lightest = Math.max(lightest, shade)
    }
    return (lightest + 0.05) / (darkest + 0.05) < 4.5
  }).map(line => line.text)
}

const isClear = color => /^rgba\(.*, 0\)$/.test(color)

function backdrop(element) {
  const color = element ? getComputedStyle(element).backgroundColor : "none"
  return isClear(color) ? backdrop(element.parentElement) : color
}

// Describes how an element is set apart from the one that it's in.
function lookOf(element) {
  const own = getComputedStyle(element), outer = getComputedStyle(element.parentElement)
  const line = side => own[`${side}Style`] != "none" && !isClear(own[`${side}Color`])
    && `${own[`${side}Width`]} ${own[`${side}Style`]} ${own[`${side}Color`]}`
  return [
    own.color != outer.color && own.color,
    backdrop(element) != backdrop(element.parentElement) && backdrop(element),
    line("borderTop"), line("borderBottom"), !element.matches(":focus") && line("outline"),
    own.boxShadow, own.textDecorationLine, own.opacity,
  ].join("|")
}

const mainClass = element => [...element.classList].find(it => it != "plain") ?? ""

// An element's place is the tags that lead to it from its list, its dialog or the page.
const placeOf = element => element.matches("ul, ol, dialog, body")
  ? mainClass(element) || element.localName
  : `${placeOf(element.parentElement)}/${element.localName}`

// Lists each element's place, its main class, a few of its words and its look.
const looks = () => [...screenInFront().querySelectorAll(":not(:focus)")].filter(isShown).map(element => [
  placeOf(element),
  mainClass(element),
  `${element.className} ${element.textContent.slice(0, 12)}`,
  lookOf(element),
])

const sides = ["Left", "Right", "Top", "Bottom"]

// How much room there has to be between words and a line.
const clearance = 2

const overlaps = (a, b, room = 0) =>
  a.left < b.right + room && b.left < a.right + room && a.top < b.bottom + room && b.top < a.bottom + room

const scrolls = element => /auto|scroll/.test(getComputedStyle(element).overflowY)

// Toasts and tooltips are meant to lie over the page, and a list that scrolls hides its own ends.
const layerOf = element => element.parentElement?.closest("[popover], .names") ?? null

// Returns an element's box, with the width of the line on each side, or null if nothing shows it.
function outlineOf(element) {
  const style = getComputedStyle(element)
  const lines = sides.map(side => isClear(style[`border${side}Color`]) ? 0 : parseFloat(style[`border${side}Width`]))
  const isPainted = element.localName == "svg" || !isClear(style.backgroundColor) || lines.some(it => it > 0)
  return isPainted ? { element, lines, box: element.getBoundingClientRect(), layer: layerOf(element) } : null
}

function isInside(words, { element, lines, box }) {
  const [left, right, top, bottom] = lines.map(width => width && width + clearance)
  return words.left >= box.left + left - 0.5 && words.right <= box.right - right + 0.5
    && (scrolls(element) || words.top >= box.top + top - 0.5 && words.bottom <= box.bottom - bottom + 0.5)
}

// Lists what scrolls sideways, and the words that are covered, cut off or touching a line.
function layoutFaults() {
  // At the foot of the page, the toolbar has nothing under it.
  scrollTo(0, document.documentElement.scrollHeight)
  const faults = [], front = screenInFront(), page = document.documentElement
  const elements = [front, ...front.querySelectorAll("*")].filter(it => it.checkVisibility({ opacityProperty: true }) && !it.ownerSVGElement)
  for (const element of [page, ...elements.filter(scrolls)]) {
    if (element.scrollWidth > element.clientWidth) faults.push(`${mainClass(element) || element.localName} scrolls sideways`)
  }

  const outlines = elements.map(outlineOf).filter(it => it && it.element != document.body)
  const lines = linesOfText().map(line => ({ ...line, layer: line.element.closest("[popover], .names") }))
  for (const [at, words] of lines.entries()) {
    if (words.left < 0 || words.right > page.clientWidth) faults.push(`"${words.text}" is off the window`)
    for (const outline of outlines) {
      // The letter box's plate is meant to lie across its edge.
      if (outline.layer != words.layer || words.element.matches(".plate") && outline.element.matches(".tray")) continue
      const hasRoom = outline.element.contains(words.element)
        ? isInside(words, outline)
        : !overlaps(words, outline.box, outline.lines.some(it => it > 0) ? clearance : 0)
      if (!hasRoom) faults.push(`"${words.text}" runs into ${mainClass(outline.element) || outline.element.localName}`)
    }
    for (const other of lines.slice(0, at)) {
      if (other.element != words.element && other.layer == words.layer && overlaps(words, other, -0.5)) {
        faults.push(`"${words.text}" runs into "${other.text}"`)
      }
    }
  }

  const buttons = outlines.filter(it => it.element.matches("button"))
  for (const [at, { element, box, layer }] of buttons.entries()) {
    if (buttons.slice(0, at).some(other => other.layer == layer && overlaps(box, other.box, -0.5))) {
      faults.push(`the button "${element.textContent}" runs into another`)
    }
  }

  // A count in the calendar is an icon and a number.
  for (const icon of front.querySelectorAll(".day svg")) {
    if (!isInside(icon.getBoundingClientRect(), outlineOf(icon.closest(".day")))) faults.push("a count's icon runs into its day")
  }

  for (const field of front.querySelectorAll("input:placeholder-shown")) {
    const style = getComputedStyle(field)
    pen.font = `${style.fontWeight} ${style.fontSize} ${style.fontFamily}`
    const room = field.clientWidth - parseFloat(style.paddingLeft) - parseFloat(style.paddingRight)
    if (pen.measureText(field.placeholder).width > room) faults.push(`"${field.placeholder}" is cut off`)
  }

  // The shop's toolbar mustn't cover whatever has just been scrolled into view.
  if (front.querySelector(".bench") && front.querySelector(".toolbar").offsetHeight > parseFloat(getComputedStyle(page).scrollPaddingBottom)) {
    faults.push("the toolbar is taller than the room that's left for it")
  }

  return [...new Set([...faults, ...brokenWords(lines)])]
}

function* brokenWords(lines) {
  const range = new Range()
  for (const node of new Set(lines.map(line => line.node))) {
    for (const word of node.data.slice(0, 400).matchAll(/\w+/g)) {
      range.setStart(node, word.index)
      range.setEnd(node, word.index + word[0].length)
      if (range.getClientRects().length > 1) yield `"${word[0]}" is broken across lines`
    }
  }
}

// Lists some words of each text, with its size.
const textSizes = () => [...new Map(linesOfText().map(line => [line.node, line])).values()]
  .map(line => [line.text, parseFloat(getComputedStyle(line.element).fontSize)])

// Lists the widths, in pixels, on each side of which the style sheets change the layout.
function breakpoints(fontSize) {
  const queries = [...document.styleSheets].flatMap(sheet => [...sheet.cssRules])
    .map(rule => rule.media?.mediaText ?? "").filter(query => query.includes("width"))
  return [...queries.join().matchAll(/([\d.]+)(px|r?em)/g)].map(([, count, unit]) => count * (unit == "px" ? 1 : fontSize))
}
