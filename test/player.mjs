// Sets a scene for a script, plays it with real keys and a real pointer, and looks for the focus in
// pictures of it.
import { withChromium } from "./chromium.mjs"
import { forMarks, photograph, preparePictures } from "./pictures.mjs"

export const monday = fill("Monday", "Ben 2nd, Gus 3rd, Ivy 4th, Start Pip, Beats 4")
export const tuesday = fill("Tuesday", "Ivy 3rd, Fay 4th, Start Ben, Beats 3")
export const wednesday = fill("Wednesday", "Ben 1st, Ivy 2nd, Fay 4th, Start Pip, Beats 8")
export const week = [...monday, ...tuesday, ...wednesday]
export const lastHint = week.filter(step => !step.startsWith("Start on Wednesday"))

export const forcedColors = theme => ({ "forced-colors": "active", "prefers-color-scheme": theme })

// Gives the steps that fill in cells of a day's row.
export function fill(day, cells) {
  return cells.split(", ").map(cell => cell.replace(" ", ` on ${day}: `))
}

// The functions from here to the next such line run in the page.

// This runs before the page does. Timers wait for `runTimers`, so a show holds still for a picture.
function preparePage(saved) {
  if (saved) localStorage.tables = saved
  const timers = new Map()
  let lastTimer = 0
  window.setTimeout = action => timers.set(++lastTimer, action) && lastTimer
  window.clearTimeout = timer => timers.delete(timer)
  window.nextFrame = () => new Promise(requestAnimationFrame)
  window.settle = async () => {
    await nextFrame()
    await nextFrame()
    for (const animation of document.getAnimations()) animation.finish()
  }

  window.runTimers = async () => {
    for (const [timer, action] of timers) {
      timers.delete(timer)
      action()
      await nextFrame()
    }
  }

  window.nameOf = element => (element.ariaLabel ?? (element.labels?.[0] ?? element).textContent).split(",")[0].slice(0, 40)
  window.controls = () => [...document.querySelectorAll("button, input, select, [tabindex]:not([popover])")].filter(it => it.checkVisibility())
  window.control = name => controls().find(it => nameOf(it) === name)

  // Controls that do the same job for different days, children or games are of one kind.
  window.kindOf = element =>
    element.closest(".levels, .tools, .ring") ?? element.className.match(/day|turn|length|starter|square/)?.[0] ?? element
}

// A step is a control's name, or a cell's name and its option, as in "Start on Monday: Pip". These
// come from neither keys nor a pointer, and don't move the focus.
async function takeSteps(steps) {
  for (const [name, option] of steps.map(step => step.split(": "))) {
    const target = control(name)
    if (option) target.value = [...target.options].find(it => it.text === option).value
    target.dispatchEvent(option ? new Event("change", { bubbles: true }) : new MouseEvent("click", { bubbles: true }))
    await nextFrame()
  }
}

function findFocus() {
  const holder = document.activeElement
  if (holder === document.body) return { name: "nothing" }
  const box = holder.getBoundingClientRect().toJSON()
  const [x, y] = [Math.max(0, Math.floor(box.left) - 8), Math.max(0, Math.floor(box.top) - 8)]
  const [width, height] = [Math.min(innerWidth, box.right + 8) - x, Math.min(innerHeight, box.bottom + 8) - y]
  return {
    name: nameOf(holder),
    isCell: holder.matches("select"),
    isInSight: box.top > -1 && box.bottom < innerHeight + 1 && box.height > 0,
    box: { ...box, x: box.x - x, y: box.y - y },
    clip: { x: x + scrollX, y: y + scrollY, width: Math.ceil(width), height: Math.ceil(height), scale: 1 },
  }
}

// Takes the focus away, and says whether that moved anything.
async function putFocusAside() {
  const layout = () => JSON.stringify(controls().map(it => it.getBoundingClientRect()))
  const before = layout()
  window.holder = document.activeElement
  holder.blur()
  await nextFrame()
  for (const animation of document.getAnimations()) animation.finish()
  return layout() !== before
}

// Counts the pixels that differ by at least some contrast, and those of them that are well inside
// the box.
async function countChanges(box, least, ...pngs) {
  const pictures = await Promise.all(pngs.map(decodePicture))
  const [front, back] = pictures.map(picture => luminances(picture))
  const { width } = pictures[0].canvas
  const counts = { marked: 0, covered: 0 }
  for (let i = 0; i < front.length; i++) {
    if (contrast(front[i], back[i]) < least) continue
    const [x, y] = [i % width - box.x, Math.floor(i / width) - box.y]
    counts.marked++
    if (Math.min(x, y, box.width - x, box.height - y) > 4) counts.covered++
  }

  return counts
}

// The rest runs here.

const keyCodes = { Tab: 9, Enter: 13, Escape: 27, " ": 32, ArrowLeft: 37, ArrowDown: 40, t: 84, z: 90 }
const modifierBits = { Alt: 1, Control: 2, Shift: 8 }

class Player {
  constructor(tab, title) {
    Object.assign(this, tab, { title })
  }

  check(holds, fault) {
    if (holds) return
    console.error(`${this.title}: ${fault}`)
    process.exitCode = 1
  }

  settle() {
    return this.run(() => settle())
  }

  // A chord is written as "Control+Shift+z".
  async press(...chords) {
    for (const [key, ...held] of chords.map(chord => chord.split("+").reverse())) {
      const modifiers = held.reduce((bits, name) => bits | modifierBits[name], 0)
      const event = { key, modifiers, windowsVirtualKeyCode: keyCodes[key] }
      await this.send("Input.dispatchKeyEvent", { ...event, type: "keyDown", text: key === "Enter" ? "\r" : "" })
      await this.send("Input.dispatchKeyEvent", { ...event, type: "keyUp" })
      await this.settle()
    }
  }

  // Goes to a control as if by Tab, without visiting those on the way.
  async goTo(name) {
    await this.press("Tab")
    await this.run(name => control(name).focus(), name)
    await this.settle()
  }

  // Presses a control with the "mouse" or a "finger".
  async point(name, pointer = "mouse") {
    await this.run(name => control(name).scrollIntoView({ block: "nearest" }), name)
    await this.settle()
    const box = await this.run(name => control(name).getBoundingClientRect().toJSON(), name)
    const at = { x: box.x + box.width / 2, y: box.y + box.height / 2 }
    if (pointer === "finger") {
      await this.send("Input.dispatchTouchEvent", { type: "touchStart", touchPoints: [at] })
      await this.send("Input.dispatchTouchEvent", { type: "touchEnd", touchPoints: [] })
    } else {
      for (const type of ["mousePressed", "mouseReleased"]) {
        await this.send("Input.dispatchMouseEvent", { ...at, type, button: "left", clickCount: 1 })
      }
    }

    await this.settle()
  }

  async waitForShow() {
    await this.run(() => runTimers())
    await this.settle()
  }

  async checkSays(words) {
    this.check(await this.run(words => document.body.textContent.includes(words), words), `the page doesn't say ${words}`)
  }

  async checkRingInSight() {
    const { top, bottom } = await this.run(() => document.querySelector(".ring").getBoundingClientRect().toJSON())
    this.check(top >= 0 && bottom <= await this.run(() => innerHeight), "the ring isn't in sight")
  }

  // Compares the page with how it looks when nothing has the focus.
  async lookAtFocus() {
    const focus = await this.run(findFocus)
    if (!focus.isInSight) return focus
    const picture = await photograph(this, focus.clip)
    const movesThings = await this.run(putFocusAside)
    const counts = await this.run(countChanges, focus.box, forMarks, picture, await photograph(this, focus.clip))
    await this.run(() => holder.focus({ preventScroll: true }))
    return { ...focus, ...counts, movesThings }
  }

  // A mark needs as many pixels as a line all round its element. Returns what has the focus.
  async checkFocusShows(expected) {
    const { name, box, isCell, isInSight, marked, covered, movesThings } = await this.lookAtFocus()
    this.check(name === (expected ?? name), `the focus is on ${name}, and not on ${expected}`)
    this.check(isInSight, box ? `${name} has the focus, out of sight` : "nothing has the focus")
    if (!isInSight) return name
    this.check(marked >= 2 * (box.width + box.height), `${name} has the focus, but no mark`)
    this.check(!isCell || covered === 0, `the mark on ${name} covers its writing`)
    this.check(!movesThings, `the mark on ${name} moves something`)
    return name
  }

  // The page may have gone to the ring for a show, but only where that's below the notebook.
  async checkFocusOrRingShows() {
    if (await this.run(() => innerWidth < 900 && document.querySelector(".pointed_at") !== null)) {
      if (!(await this.run(findFocus)).isInSight) await this.checkRingInSight()
      await this.run(() => document.activeElement.scrollIntoView({ block: "center" }))
    }

    await this.checkFocusShows()
  }

  async checkNoMark() {
    await this.run(() => document.activeElement.scrollIntoView({ block: "nearest" }))
    const { name, marked } = await this.lookAtFocus()
    this.check(!marked, `${name} has a mark`)
  }
}

// `use` is given a function that sets a scene in a new tab, and plays it.
export function withPlayer(use) {
  return withChromium(open => use(async (title, scene, play) => {
    const { width = 1280, height = 800, media = {}, query, saved, steps = [] } = scene
    const firstScript = `(${preparePage})(${JSON.stringify(saved)}); (${preparePictures})()`
    const tab = await open(media, { width, height, query, firstScript })
    await tab.run(takeSteps, steps)
    const player = new Player(tab, `${title}, at ${width} by ${height}`)
    await player.settle()
    const result = await play(player)
    await tab.close()
    return result
  }))
}
