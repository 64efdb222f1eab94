// Finds what's on the page, and works its controls. chromium.py puts these functions in the page.

const all = (selector, within = document) =>
  [...within.querySelectorAll(selector)].filter(element => element.checkVisibility())

const nameOf = element => (element.ariaLabel ?? element.textContent).trim()

const nextFrame = () => new Promise(requestAnimationFrame)

async function drawn() {
  do await nextFrame(); while (!document.querySelector(".page"))
}

// The kettle never stops singing, but every other animation has an end.
const passingAnimations = () =>
  document.getAnimations().filter(animation => isFinite(animation.effect.getComputedTiming().endTime))

const settle = () => passingAnimations().forEach(animation => animation.finish())

function control(label) {
  const found = all("button, input, [role=button]").filter(it => nameOf(it) == label)
  if (found.length != 1) throw Error(`${found.length} controls are called "${label}"`)
  return found[0]
}

async function press(label) {
  control(label).dispatchEvent(new MouseEvent("click", { bubbles: true }))
  await nextFrame()
}

const focusOn = label => control(label).focus({ focusVisible: true })

function nameTenant(name) {
  const doorbell = document.querySelector(".dossier input")
  doorbell.value = name
  doorbell.dispatchEvent(new InputEvent("input", { bubbles: true }))
}

const openStandings = () => all("details").forEach(standing => standing.open = true)

// An open dialog is all that a player can use, and the rest is dimmed.
const screenOnShow = () => document.querySelector("dialog[open]") ?? document.body

// Each word on show, with its element and a box for each line that it's on.
function words() {
  const found = [], texts = document.createTreeWalker(screenOnShow(), NodeFilter.SHOW_TEXT)
  while (texts.nextNode()) {
    const text = texts.currentNode, element = text.parentElement
    if (!element.checkVisibility() || element.closest(".sr-only")) continue
    for (const { 0: word, index } of text.data.matchAll(/[^\s-]+/g)) {
      const range = new Range()
      range.setStart(text, index)
      range.setEnd(text, index + word.length)
      found.push({ word, element, boxes: [...range.getClientRects()] })
    }
  }
  return found
}
