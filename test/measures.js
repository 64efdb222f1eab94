// What the scripts ask of the page. chromium.py puts these functions in it.

const all = (selector, within = document) =>
  [...within.querySelectorAll(selector)].filter(element => element.checkVisibility())

const nameOf = element => (element.ariaLabel ?? element.textContent).trim()

const nextFrame = () => new Promise(requestAnimationFrame)

async function drawn() {
  do await nextFrame(); while (!document.querySelector(".page"))
}

// The kettle never stops singing, but every other animation has an end.
const passingAnimations = () =>
  document.getAnimations().filter(animation => isFinite(animation.effect.getComputedTiming().endTime))

const settle = () => passingAnimations().forEach(animation => animation.finish())

function control(label) {
  const found = all("button, input, [role=button]").filter(it => nameOf(it) == label)
  if (found.length != 1) throw Error(`${found.length} controls are called "${label}"`)
  return found[0]
}

async function press(label) {
  control(label).dispatchEvent(new MouseEvent("click", { bubbles: true }))
  await nextFrame()
}

const focusOn = label => control(label).focus({ focusVisible: true })

function nameTenant(name) {
  const doorbell = document.querySelector(".dossier input")
  doorbell.value = name
  doorbell.dispatchEvent(new InputEvent("input", { bubbles: true }))
}

const openStandings = () => all("details").forEach(standing => standing.open = true)

// An open dialog is all that a player can use, and the rest is dimmed.
const screenOnShow = () => document.querySelector("dialog[open]") ?? document.body

// Each word on show, with its element and a box for each line that it's on.
function words() {
  const found = [], texts = document.createTreeWalker(screenOnShow(), NodeFilter.SHOW_TEXT)
  while (texts.nextNode()) {
    const text = texts.currentNode, element = text.parentElement
    if (!element.checkVisibility() || element.closest(".sr-only")) continue
    for (const { 0: word, index } of text.data.matchAll(/[^\s-]+/g)) {
      const range = new Range()
      range.setStart(text, index)
      range.setEnd(text, index + word.length)
      found.push({ word, element, boxes: [...range.getClientRects()] })
    }
  }
  return found
}

// Colors. These go by a picture of the window, so they see just what a player does.

const pictures = {}

async function keepPicture(name, png) {
  const text = atob(png), bytes = new Uint8Array(text.length)
  for (let at = 0; at < text.length; at++) bytes[at] = text.charCodeAt(at)
  const image = await createImageBitmap(new Blob([bytes]))
  const canvas = new OffscreenCanvas(image.width, image.height).getContext("2d", { willReadFrequently: true })
  canvas.drawImage(image, 0, 0)
  pictures[name] = canvas.getImageData(0, 0, image.width, image.height)
}

function colorAt(name, x, y) {
  const { data, width } = pictures[name], at = 4 * (Math.floor(y) * width + Math.floor(x))
  return data[at] << 16 | data[at + 1] << 8 | data[at + 2]
}

function colorsIn(name, { left, top, right, bottom }) {
  const colors = []
  for (let y = top; y < bottom; y++) {
    for (let x = left; x < right; x++) colors.push(colorAt(name, x, y))
  }
  return colors
}

function commonest(colors) {
  const counts = new Map()
  for (const color of colors) counts.set(color, (counts.get(color) ?? 0) + 1)
  return [...counts].reduce((most, next) => next[1] > most[1] ? next : most)[0]
}

const linear = Array.from({ length: 256 }, (_, n) => n <= 10 ? n / 3295 : ((n + 14) / 269) ** 2.4)

const luminance = color =>
  0.2126 * linear[color >> 16] + 0.7152 * linear[color >> 8 & 255] + 0.0722 * linear[color & 255]

// WCAG asks for a contrast of 3 to 1 between a graphic and what's around it.
function contrasts(one, other) {
  const ratio = (luminance(one) + 0.05) / (luminance(other) + 0.05)
  return ratio >= 3 || ratio <= 1 / 3
}

// How many of a box's pixels stand out from one that's a little further along.
function inkIn(name, { left, top, right, bottom }) {
  const further = colorsIn(name, { left: left + 2, top, right, bottom })
  return colorsIn(name, { left, top, right: right - 2, bottom })
    .filter((color, at) => contrasts(color, further[at])).length
}

const canBeSeen = (name, selector) => all(selector).map(it => inkIn(name, it.getBoundingClientRect()) >= 10)

// Each row of dots, as in "●●○○○".
const dots = (name, selector) => all(`${selector} .pips`).map(row => all("i", row).map(dot => {
  const box = dot.getBoundingClientRect(), y = box.top + box.height / 2
  const around = colorAt(name, box.left + box.width / 2, box.top - 1.5)
  if (!colorsIn(name, box).some(color => contrasts(color, around))) return " "
  return contrasts(colorAt(name, box.left + box.width / 2, y), around) ? "●" : "○"
}).join(""))

// The tiles that are filled with a color that stands out from the panel.
function filledTiles(name) {
  const panel = commonest(colorsIn(name, document.querySelector(".toolbar").getBoundingClientRect()))
  return all(".choice").filter(tile => {
    const { left, right, bottom } = tile.getBoundingClientRect()
    return contrasts(commonest(colorsIn(name, { left, right, top: bottom - 3, bottom: bottom - 2 })), panel)
  }).map(tile => nameOf(tile.querySelector("input")))
}

// How much of each word and drawing on show stands out from what's behind it. A note counts as
// one drawing, since its smallest words blur.
function inkOfEverything(name) {
  const drawings = all("svg", screenOnShow()).map(drawing =>
    [`<svg class="${drawing.classList}">`, drawing.getBoundingClientRect()])
  return words().filter(({ element }) => !element.closest(".sheet, .hall > svg"))
    .map(({ word, boxes }) => [word, boxes[0]]).concat(drawings)
    .map(([what, box]) => [what, inkIn(name, box)])
}

// A mark is a class or a state that sets an element apart, given as a selector. This takes one off
// every element that has it, until the function that it returns is called.
function takeOff(mark) {
  const marked = all(mark, screenOnShow())
  const set = isOn => marked.forEach(element => {
    if (mark == ":checked") element.checked = isOn
    else if (mark.startsWith(".")) element.classList.toggle(mark.slice(1), isOn)
    else element.setAttribute(mark.match(/[\w-]+/)[0], isOn)
  })
  set(false)
  return () => set(true)
}

// How much an element differs between two pictures. A black line around it, one pixel wide on
// white, would give 1.
function difference(one, other, element) {
  const { left, top, right, bottom, width, height } = element.getBoundingClientRect()
  const around = { left: left - 6, top: top - 6, right: right + 6, bottom: bottom + 6 }
  const before = colorsIn(one, around), after = colorsIn(other, around)
  const gap = (at, shift) => Math.abs((before[at] >> shift & 255) - (after[at] >> shift & 255))
  const total = before.reduce((sum, _, at) => sum + Math.max(gap(at, 0), gap(at, 8), gap(at, 16)), 0)
  return total / (255 * 2 * (width + height))
}

const markStrengths = (marked, unmarked, mark) =>
  all(mark, screenOnShow()).map(element => difference(marked, unmarked, element))

// Layout.

// A phone widens its window to take in whatever sticks out.
const pageWidth = () => Math.max(innerWidth, document.documentElement.scrollWidth)

// Each width that the page has, frame by frame, until its animations are over.
async function widthsUntilSettled() {
  const widths = new Set([pageWidth()])
  do {
    await nextFrame()
    widths.add(pageWidth())
  } while (passingAnimations().length)
  return [...widths]
}

// The widest that the page gets as its animations are stepped through.
function widestInMotion() {
  const animations = document.getAnimations()
  let widest = 0
  for (let step = 0; step <= 10; step++) {
    for (const animation of animations) {
      const { delay, duration } = animation.effect.getComputedTiming()
      animation.pause()
      animation.currentTime = delay + duration * step / 10
    }
    widest = Math.max(widest, pageWidth())
  }
  return widest
}

const fontSizeOf = element => parseFloat(getComputedStyle(element).fontSize)

const defaultFontSize = () => fontSizeOf(document.documentElement)

// These two overlook less than a pixel.
const isInside = (box, frame) =>
  box.left > frame.left - 1 && box.right < frame.right + 1 && box.top > frame.top - 1 && box.bottom < frame.bottom + 1

const overlap = (one, other) =>
  Math.min(one.right, other.right) - Math.max(one.left, other.left) > 1
  && Math.min(one.bottom, other.bottom) - Math.max(one.top, other.top) > 1

const scrollsSideways = element => element.scrollWidth > element.clientWidth

// What the desk has to get right at any size of text.
function deskFacts() {
  const box = element => element.getBoundingClientRect(), onShow = words()
  const boxesOf = wanted => onShow.find(({ word }) => word == wanted).boxes
  const lobby = control("Lobby, 5 readers").parentElement
  return {
    "buttons in the panel": ["Pin it up", "Think it over"]
      .every(label => isInside(box(control(label)), box(document.querySelector(".panel")))),
    "whole words": ["Sympathize", "Letterhead", "Questioning"].every(word => boxesOf(word).length == 1),
    "strangers apart": ["seafarer", "phantom"]
      .every(word => isInside(boxesOf(word)[0], box(control(`Write like A ${word}`)))),
    "five faces in the lobby": all(".portrait", lobby).filter(face => isInside(box(face), box(lobby))).length == 5,
    "no scrolling sideways": !scrollsSideways(document.documentElement),
  }
}

const textSizes = () =>
  [...document.querySelectorAll(".panel :not(svg, svg *)")].filter(it => it.textContent).map(fontSizeOf)

// Whatever is out of place on the screen. Only the tenant's name may break in the middle of a word.
function misfits(tenantName) {
  scrollTo(0, 0)

  // The box around a thing that's askew is larger than the thing, so the Noticeboard is straightened.
  for (const note of all(".cork li")) note.style.rotate = "none"

  const screen = document.querySelector("dialog[open]") ?? document.querySelector(".panel")
  const found = [], box = element => element.getBoundingClientRect()
  for (const element of [document.documentElement, screen, ...all(":not(svg, svg *)", screen)]) {
    const scrolls = element == document.documentElement || /auto|scroll/.test(getComputedStyle(element).overflowX)
    if (scrolls && scrollsSideways(element)) found.push(`<${element.localName}> scrolls sideways`)
  }
  if (box(screen).left < 0 || box(screen).right > document.documentElement.clientWidth) {
    found.push("the screen leaves the window")
  }

  const pieces = all("button, .choice, svg", screen).map(element =>
    ({ name: `<${element.localName} class="${element.classList}">`, frame: element.parentElement, element, box: box(element) }))
  for (const { word, element, boxes } of words().filter(it => !it.element.closest("svg"))) {
    if (boxes.length > 1 && !(tenantName && word.includes(tenantName))) found.push(`"${word}" breaks`)

    // A word's box has room above and below its letters, which the next line may share.
    for (const { x, y, width, height } of boxes) {
      pieces.push({ name: `"${word}"`, frame: element, box: new DOMRect(x, y + height / 4, width, height / 2) })
    }
  }

  for (const [at, piece] of pieces.entries()) {
    if (!framesAround(piece.frame, screen).every(frame => isInside(piece.box, frame))) found.push(`${piece.name} spills`)
    for (const other of pieces.slice(0, at)) {
      if (overlap(piece.box, other.box) && !other.element?.contains(piece.frame) && !isStuckOn(piece, other)) {
        found.push(`${piece.name} overlaps ${other.name}`)
      }
    }
  }
  return [...new Set(found)]
}

// The boxes that an element has to keep within: each control around it, and all that has a visible
// edge or cuts things off. The screen itself can scroll up and down.
function framesAround(element, screen) {
  if (element.closest(".owner")) return []
  const { left, right } = screen.getBoundingClientRect(), frames = [{ left, right, top: -Infinity, bottom: Infinity }]
  for (let around = element; around != screen; around = around.parentElement) {
    const { backgroundColor, borderLeftWidth, overflowX } = getComputedStyle(around)
    const hasEdge = backgroundColor != "rgba(0, 0, 0, 0)" || borderLeftWidth != "0px" || overflowX != "visible"
    if (hasEdge || around.matches("button, li")) frames.push(around.getBoundingClientRect())
  }
  return frames
}

// The small face on a tile's corner is meant to overlap the tile and its sample, but not its words.
const isStuckOn = (...pieces) => pieces.some(it => it.frame.closest(".owner")) && pieces.every(it => it.element)
