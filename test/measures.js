// What the scripts ask of the page. chromium.py puts these functions in it.

const all = (selector, within = document) =>
  [...within.querySelectorAll(selector)].filter(element => element.checkVisibility())

const nameOf = element => (element.ariaLabel ?? element.textContent).trim()

const nextFrame = () => new Promise(requestAnimationFrame)

async function drawn() {
  do await nextFrame(); while (!document.querySelector(".page"))
}

function control(label) {
  const found = all("button, input, [role=button]").filter(it => nameOf(it) == label)
  if (found.length != 1) throw Error(`${found.length} controls are called "${label}"`)
  return found[0]
}

async function press(label) {
  control(label).dispatchEvent(new MouseEvent("click", { bubbles: true }))
  await nextFrame()
}

// Colors. These go by a picture of the window, so they see just what a player does.

const pictures = {}

async function keepPicture(name, png) {
  const image = await createImageBitmap(new Blob([Uint8Array.from(atob(png), c => c.charCodeAt(0))]))
  const canvas = new OffscreenCanvas(image.width, image.height).getContext("2d")
  canvas.drawImage(image, 0, 0)
  pictures[name] = canvas.getImageData(0, 0, image.width, image.height)
}

function colorAt(name, x, y) {
  const { data, width } = pictures[name], at = 4 * (Math.floor(y) * width + Math.floor(x))
  return data[at] << 16 | data[at + 1] << 8 | data[at + 2]
}

function colorsIn(name, { left, top, right, bottom }) {
  const colors = []
  for (let y = top; y < bottom; y++) for (let x = left; x < right; x++) colors.push(colorAt(name, x, y))
  return colors
}

function commonest(colors) {
  const counts = new Map()
  for (const color of colors) counts.set(color, (counts.get(color) ?? 0) + 1)
  return [...counts].reduce((most, next) => next[1] > most[1] ? next : most)[0]
}

const linear = Array.from({ length: 256 }, (_, n) => n <= 10 ? n / 3295 : ((n + 14) / 269) ** 2.4)

const luminance = color =>
  0.2126 * linear[color >> 16] + 0.7152 * linear[color >> 8 & 255] + 0.0722 * linear[color & 255]

// WCAG asks for a contrast of 3 to 1 between a graphic and what's around it.
function contrasts(one, other) {
  const ratio = (luminance(one) + 0.05) / (luminance(other) + 0.05)
  return ratio >= 3 || ratio <= 1 / 3
}

// How many of a box's pixels stand out from its background.
function inkIn(name, box) {
  const colors = colorsIn(name, box), background = commonest(colors)
  return colors.filter(color => contrasts(color, background)).length
}

const canBeSeen = (name, selector) => all(selector).map(it => inkIn(name, it.getBoundingClientRect()) >= 10)

// Each row of dots, as in "●●○○○".
const dots = (name, selector) => all(`${selector} .pips`).map(row => all("i", row).map(dot => {
  const box = dot.getBoundingClientRect(), y = box.top + box.height / 2
  const around = colorAt(name, box.left + box.width / 2, box.top - 1.5)
  if (!colorsIn(name, box).some(color => contrasts(color, around))) return " "
  return contrasts(colorAt(name, box.left + box.width / 2, y), around) ? "●" : "○"
}).join(""))

// The tiles that are filled with a color that stands out from the panel.
function filledTiles(name) {
  const panel = commonest(colorsIn(name, document.querySelector(".toolbar").getBoundingClientRect()))
  return all(".choice").filter(tile => {
    const { left, right, bottom } = tile.getBoundingClientRect()
    return contrasts(commonest(colorsIn(name, { left, right, top: bottom - 3, bottom: bottom - 2 })), panel)
  }).map(tile => nameOf(tile.querySelector("input")))
}
