// Measures what the page has drawn. This runs inside it.

// While a dialog is open, the page behind it isn't meant to be read.
const screenInFront = () => [...document.querySelectorAll("dialog:modal")].at(-1) ?? document.body

const isShown = element =>
  element.checkVisibility({ visibilityProperty: true, opacityProperty: true })
  && !element.closest("svg, .sr-only")

const pen = new OffscreenCanvas(1, 1).getContext("2d")

// Lists each line of text, with the box round its ink.
function linesOfText() {
  const lines = [], range = new Range()
  const walker = document.createTreeWalker(screenInFront(), NodeFilter.SHOW_TEXT)
  while (walker.nextNode()) {
    const text = walker.currentNode.data.trim(), element = walker.currentNode.parentElement
    if (!text || !isShown(element)) continue
    const style = getComputedStyle(element)
    pen.font = `${style.fontWeight} ${style.fontSize} ${style.fontFamily}`
    const ink = pen.measureText(style.textTransform == "uppercase" ? text.toUpperCase() : text)
    range.selectNode(walker.currentNode)
    for (const { left, right, top, bottom } of range.getClientRects()) {
      if (right - left < 1) continue
      lines.push({
        text: text.slice(0, 30), element, left, right,
        top: top + ink.fontBoundingBoxAscent - ink.actualBoundingBoxAscent,
        bottom: bottom - ink.fontBoundingBoxDescent + ink.actualBoundingBoxDescent,
      })
    }
  }
  return lines
}

function luminance(pixels, at) {
  const [r, g, b] = [0, 1, 2].map(part => pixels[at + part] / 255)
    .map(it => it <= 0.04045 ? it / 12.92 : ((it + 0.055) / 1.055) ** 2.4)
  return 0.2126 * r + 0.7152 * g + 0.0722 * b
}

// Lists the text whose pixels, in a picture of the window, have less than WCAG's contrast.
async function faintText(picture) {
  const bitmap = await createImageBitmap(new Blob([Uint8Array.from(atob(picture), it => it.charCodeAt(0))]))
  const canvas = new OffscreenCanvas(bitmap.width, bitmap.height).getContext("2d", { willReadFrequently: true })
  canvas.drawImage(bitmap, 0, 0)
  return linesOfText().filter(({ element, left, right, top, bottom }) => {
    // The rest of a list that scrolls isn't in the picture.
    const list = element.closest(".names, dialog")?.getBoundingClientRect()
    if (list && (top < list.top || bottom > list.bottom)) return false
    const { data } = canvas.getImageData(...[left, top, right - left, bottom - top].map(it => it * devicePixelRatio))
    let darkest = 1, lightest = 0
    for (let at = 0; at < data.length; at += 4) {
      const shade = luminance(data, at)
      darkest = Math.min(darkest, shade)
      lightest = Math.max(lightest, shade)
    }
    return (lightest + 0.05) / (darkest + 0.05) < 4.5
  }).map(line => line.text)
}

const isClear = color => /^rgba\(.*, 0\)$/.test(color)

function backdrop(element) {
  const color = element ? getComputedStyle(element).backgroundColor : "none"
  return isClear(color) ? backdrop(element.parentElement) : color
}

// Describes how an element is set apart from the one that it's in.
function lookOf(element) {
  const own = getComputedStyle(element), outer = getComputedStyle(element.parentElement)
  const line = side => own[`${side}Style`] != "none" && !isClear(own[`${side}Color`])
    && `${own[`${side}Width`]} ${own[`${side}Style`]} ${own[`${side}Color`]}`
  return [
    own.color != outer.color && own.color,
    backdrop(element) != backdrop(element.parentElement) && backdrop(element),
    line("borderTop"), line("borderBottom"), !element.matches(":focus") && line("outline"),
    own.boxShadow, own.textDecorationLine, own.opacity,
  ].join("|")
}

const mainClass = element => [...element.classList].find(it => it != "plain") ?? ""

// An element's place is the tags that lead to it from its list, its dialog or the page.
const placeOf = element => element.matches("ul, ol, dialog, body")
  ? mainClass(element) || element.localName
  : `${placeOf(element.parentElement)}/${element.localName}`

// Lists each element's place, its main class, a few of its words and its look.
const looks = () => [...screenInFront().querySelectorAll(":not(:focus)")].filter(isShown).map(element => [
  placeOf(element),
  mainClass(element),
  `${element.className} ${element.textContent.slice(0, 12)}`,
  lookOf(element),
])
