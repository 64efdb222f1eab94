// Measures of color. These go by a picture of the window, so they see just what a player does. They
// build on controls.js.

const pictures = {}

async function keepPicture(name, png) {
  const text = atob(png), bytes = new Uint8Array(text.length)
  for (let at = 0; at < text.length; at++) bytes[at] = text.charCodeAt(at)
  const image = await createImageBitmap(new Blob([bytes]))
  const canvas = new OffscreenCanvas(image.width, image.height).getContext("2d", { willReadFrequently: true })
  canvas.drawImage(image, 0, 0)
  pictures[name] = canvas.getImageData(0, 0, image.width, image.height)
}

function colorAt(name, x, y) {
  const { data, width } = pictures[name], at = 4 * (Math.floor(y) * width + Math.floor(x))
  return data[at] << 16 | data[at + 1] << 8 | data[at + 2]
}

function colorsIn(name, { left, top, right, bottom }) {
  const colors = []
  for (let y = top; y < bottom; y++) {
    for (let x = left; x < right; x++) colors.push(colorAt(name, x, y))
  }
  return colors
}

// The share of an element's pixels that are close to a color, since typed letters are a little faint.
// Unlike the other measures, this allows for any pixel ratio.
function shareOfColor(name, selector, wanted) {
  const box = document.querySelector(selector).getBoundingClientRect(), { width, height } = pictures[name]
  const [left, top, right, bottom] = [box.left, box.top, box.right, box.bottom].map(it => it * devicePixelRatio)
  if (left < 0 || top < 0 || right > width || bottom > height) throw Error(`${selector} isn't all in the picture`)
  const isClose = color => [0, 8, 16].every(shift => Math.abs((color >> shift & 255) - (wanted >> shift & 255)) <= 12)
  const colors = colorsIn(name, { left, top, right, bottom })
  return colors.filter(isClose).length / colors.length
}

function commonest(colors) {
  const counts = new Map()
  for (const color of colors) counts.set(color, (counts.get(color) ?? 0) + 1)
  return [...counts].reduce((most, next) => next[1] > most[1] ? next : most)[0]
}

const linear = Array.from({ length: 256 }, (_, n) => n <= 10 ? n / 3295 : ((n + 14) / 269) ** 2.4)

const luminance = color =>
  0.2126 * linear[color >> 16] + 0.7152 * linear[color >> 8 & 255] + 0.0722 * linear[color & 255]

// WCAG asks for a contrast of 3 to 1 between a graphic and what's around it.
function contrasts(one, other) {
  const ratio = (luminance(one) + 0.05) / (luminance(other) + 0.05)
  return ratio >= 3 || ratio <= 1 / 3
}

// How many of a box's pixels stand out from one that's a little further along.
function inkIn(name, { left, top, right, bottom }) {
  const further = colorsIn(name, { left: left + 2, top, right, bottom })
  return colorsIn(name, { left, top, right: right - 2, bottom })
    .filter((color, at) => contrasts(color, further[at])).length
}

const canBeSeen = (name, selector) => all(selector).map(it => inkIn(name, it.getBoundingClientRect()) >= 10)

// Each row of dots, as in "●●○○○".
const dots = (name, selector) => all(`${selector} .pips`).map(row => all("i", row).map(dot => {
  const box = dot.getBoundingClientRect(), y = box.top + box.height / 2
  const around = colorAt(name, box.left + box.width / 2, box.top - 1.5)
  if (!colorsIn(name, box).some(color => contrasts(color, around))) return " "
  return contrasts(colorAt(name, box.left + box.width / 2, y), around) ? "●" : "○"
}).join(""))

// The tiles that are filled with a color that stands out from the panel.
function filledTiles(name) {
  const panel = commonest(colorsIn(name, document.querySelector(".toolbar").getBoundingClientRect()))
  return all(".choice").filter(tile => {
    const { left, right, bottom } = tile.getBoundingClientRect()
    return contrasts(commonest(colorsIn(name, { left, right, top: bottom - 3, bottom: bottom - 2 })), panel)
  }).map(tile => nameOf(tile.querySelector("input")))
}

// How much of each word and drawing on show stands out from what's behind it. A note counts as
// one drawing, since its smallest words blur.
function inkOfEverything(name) {
  const drawings = all("svg", screenOnShow()).map(drawing =>
    [`<svg class="${drawing.classList}">`, drawing.getBoundingClientRect()])
  return words().filter(({ element }) => !element.closest(".sheet, .hall > svg"))
    .map(({ word, boxes }) => [word, boxes[0]]).concat(drawings)
    .map(([what, box]) => [what, inkIn(name, box)])
}

// A mark is a class or a state that sets an element apart, given as a selector. This takes one off
// every element that has it, until the function that it returns is called.
function takeOff(mark) {
  const marked = all(mark, screenOnShow())
  const set = isOn => marked.forEach(element => {
    if (mark == ":checked") element.checked = isOn
    else if (mark.startsWith(".")) element.classList.toggle(mark.slice(1), isOn)
    else element.setAttribute(mark.match(/[\w-]+/)[0], isOn)
  })
  set(false)
  return () => set(true)
}

// How much an element differs between two pictures. A black line around it, one pixel wide on
// white, would give 1.
function difference(one, other, element) {
  const { left, top, right, bottom, width, height } = element.getBoundingClientRect()
  const around = { left: left - 6, top: top - 6, right: right + 6, bottom: bottom + 6 }
  const before = colorsIn(one, around), after = colorsIn(other, around)
  const gap = (at, shift) => Math.abs((before[at] >> shift & 255) - (after[at] >> shift & 255))
  const total = before.reduce((sum, _, at) => sum + Math.max(gap(at, 0), gap(at, 8), gap(at, 16)), 0)
  return total / (255 * 2 * (width + height))
}

const markStrengths = (marked, unmarked, mark) =>
  all(mark, screenOnShow()).map(element => difference(marked, unmarked, element))
