// Measures of where things are on the page, and whether they fit. These build on controls.js.

// A phone widens its window to take in whatever sticks out.
const pageWidth = () => Math.max(innerWidth, document.documentElement.scrollWidth)

// Each width that the page has, frame by frame, until its animations are over.
async function widthsUntilSettled() {
  const widths = new Set([pageWidth()])
  do {
    await nextFrame()
    widths.add(pageWidth())
  } while (passingAnimations().length)
  return [...widths]
}

// The widest that the page gets as its animations are stepped through.
function widestInMotion() {
  const animations = document.getAnimations()
  let widest = 0
  for (let step = 0; step <= 10; step++) {
    for (const animation of animations) {
      const { delay, duration } = animation.effect.getComputedTiming()
      animation.pause()
      animation.currentTime = delay + duration * step / 10
    }
    widest = Math.max(widest, pageWidth())
  }
  return widest
}

const fontSizeOf = element => parseFloat(getComputedStyle(element).fontSize)

const defaultFontSize = () => fontSizeOf(document.documentElement)

// These two overlook less than a pixel.
const isInside = (box, frame) =>
  box.left > frame.left - 1 && box.right < frame.right + 1 && box.top > frame.top - 1 && box.bottom < frame.bottom + 1

const overlap = (one, other) =>
  Math.min(one.right, other.right) - Math.max(one.left, other.left) > 1
  && Math.min(one.bottom, other.bottom) - Math.max(one.top, other.top) > 1

const scrollsSideways = element => element.scrollWidth > element.clientWidth

const textSizes = () =>
  [...document.querySelectorAll(".panel :not(svg, svg *)")].filter(it => it.textContent).map(fontSizeOf)

// Whatever is out of place on the screen. Only the tenant's name may break in the middle of a word.
function misfits(tenantName) {
  scrollTo(0, 0)

  // The box around a thing that's askew is larger than the thing, so the Noticeboard is straightened.
  for (const note of all(".cork li")) note.style.rotate = "none"

  const screen = document.querySelector("dialog[open]") ?? document.querySelector(".panel")
  const found = [], box = element => element.getBoundingClientRect()
  for (const element of [document.documentElement, screen, ...all(":not(svg, svg *)", screen)]) {
    const scrolls = element == document.documentElement || /auto|scroll/.test(getComputedStyle(element).overflowX)
    if (scrolls && scrollsSideways(element)) found.push(`<${element.localName}> scrolls sideways`)
  }
  if (box(screen).left < 0 || box(screen).right > document.documentElement.clientWidth) {
    found.push("the screen leaves the window")
  }

  const pieces = all("button, .choice, svg", screen).map(element =>
    ({ name: `<${element.localName} class="${element.classList}">`, frame: element.parentElement, element, box: box(element) }))
  for (const { word, element, boxes } of words().filter(it => !it.element.closest("svg"))) {
    if (boxes.length > 1 && !(tenantName && word.includes(tenantName))) found.push(`"${word}" breaks`)

    // A word's box has room above and below its letters, which the next line may share.
    for (const { x, y, width, height } of boxes) {
      pieces.push({ name: `"${word}"`, frame: element, box: new DOMRect(x, y + height / 4, width, height / 2) })
    }
  }

  for (const [at, piece] of pieces.entries()) {
    if (!framesAround(piece.frame, screen).every(frame => isInside(piece.box, frame))) found.push(`${piece.name} spills`)
    for (const other of pieces.slice(0, at)) {
      if (overlap(piece.box, other.box) && !other.element?.contains(piece.frame) && !isStuckOn(piece, other)) {
        found.push(`${piece.name} overlaps ${other.name}`)
      }
    }
  }
  return [...new Set(found)]
}

// The boxes that an element has to keep within: each control around it, and all that has a visible
// edge or cuts things off. The screen itself can scroll up and down.
function framesAround(element, screen) {
  if (element.closest(".owner")) return []
  const { left, right } = screen.getBoundingClientRect(), frames = [{ left, right, top: -Infinity, bottom: Infinity }]
  for (let around = element; around != screen; around = around.parentElement) {
    const { backgroundColor, borderLeftWidth, overflowX } = getComputedStyle(around)
    const hasEdge = backgroundColor != "rgba(0, 0, 0, 0)" || borderLeftWidth != "0px" || overflowX != "visible"
    if (hasEdge || around.matches("button, li")) frames.push(around.getBoundingClientRect())
  }
  return frames
}

// The small face on a tile's corner is meant to overlap the tile and its sample, but not its words.
const isStuckOn = (...pieces) => pieces.some(it => it.frame.closest(".owner")) && pieces.every(it => it.element)
