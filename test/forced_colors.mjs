#!/usr/bin/env node
// Looks at the page's pixels with forced colors, light and dark.
import { withChromium } from "./chromium.mjs"

// These are WCAG's least contrasts.
const forWriting = 4.5
const forMarks = 3

// What's drawn in the ring, apart from its writing and its children.
const marks = [
  "circle.line:not(.retraced)", "path.line", ".chosen circle", ".hand", ".pointed_at .halo", ".ring .crown",
]

// Between them, these have all that the ring can show. The hand is stopped on its first beat.
const stages = {
  "a new row": [],
  "a row with no start": ["Wednesday"],
  "a row with exits": ["Start on Monday: Pip", "Ben on Monday: 2nd", "3rd count", "5 beats from Gus", "Cross off 7"],
  "a try's first beat": ["Sound", "Try a game", "5 beats from Gus"],
  "a try that fails": ["Try a game", "3 beats from Ben", "Skip"],
  "a solved row": ["Try a game", "4 beats from Pip", "Skip", "Write it in"],
}

// The functions from here to the next such line run in the page.

// A step is a control's name, or a cell's name and its option, as in "Start on Monday: Pip".
async function takeSteps(steps) {
  window.setTimeout = () => 0
  for (const [name, option] of steps.map(step => step.split(": "))) {
    const control = [...document.querySelectorAll("button, select, [role=button]")]
      .find(it => (it.ariaLabel ?? it.textContent).split(",")[0] === name)
    if (option) {
      control.value = [...control.options].find(it => it.text === option).value
      control.dispatchEvent(new Event("change", { bubbles: true }))
    } else {
      control.dispatchEvent(new MouseEvent("click", { bubbles: true }))
    }

    await new Promise(requestAnimationFrame)
  }
}

function find(selector) {
  return [...document.querySelectorAll(selector)].map(element => ({
    name: element.ariaLabel ?? `${element.tagName} ${element.textContent}`,
    box: element.getBoundingClientRect().toJSON(),
  }))
}

// Finds the words outside the ring, except on a button that's faded out.
function findWords() {
  const faded = "button:is(:disabled, [aria-disabled=true]):not(.turn)"
  return [...document.querySelectorAll("main *")]
    .filter(element => element.checkVisibility() && !element.closest(`svg, select, .sr-only, ${faded}`))
    .flatMap(element => [...element.childNodes].filter(node => node instanceof Text && node.data.trim()))
    .map(text => {
      const range = new Range()
      range.selectNode(text)
      return { name: text.data, box: range.getBoundingClientRect().toJSON() }
    })
}

function setVisibility(selector, visibility) {
  for (const element of document.querySelectorAll(selector)) element.style.visibility = visibility
}

// For each box, the most that any pixel differs from the one in `without`. If there's no such
// picture, it's how much the lightest pixel differs from the darkest.
async function contrasts(boxes, picture, without) {
  async function decode(png) {
    const bitmap = await createImageBitmap(new Blob([Uint8Array.from(atob(png), c => c.charCodeAt(0))]))
    const pen = new OffscreenCanvas(bitmap.width, bitmap.height).getContext("2d")
    pen.drawImage(bitmap, 0, 0)
    return pen
  }

  function luminances(pen, { x, y, width, height }) {
    const { data } = pen.getImageData(x, y, Math.ceil(width), Math.ceil(height))
    const linear = i => (data[i] <= 10 ? data[i] / 3294 : (data[i] / 269 + 0.0521) ** 2.4)
    return Array.from({ length: data.length / 4 }, (_, i) =>
      0.2126 * linear(4 * i) + 0.7152 * linear(4 * i + 1) + 0.0722 * linear(4 * i + 2))
  }

  const ratio = (a, b) => (Math.max(a, b) + 0.05) / (Math.min(a, b) + 0.05)
  const [front, back] = [await decode(picture), without && (await decode(without))]
  return boxes.map(box => {
    const seen = luminances(front, box)
    if (!back) return ratio(Math.min(...seen), Math.max(...seen))
    return luminances(back, box).reduce((most, behind, i) => Math.max(most, ratio(behind, seen[i])), 1)
  })
}

// The rest runs here.

let scene = ""

function check(holds, fault) {
  if (holds) return
  console.error(`${scene}: ${fault}`)
  process.exitCode = 1
}

function checkContrasts(found, ratios, least) {
  ratios.forEach((ratio, i) => check(ratio >= least, `${found[i].name} has a contrast of ${ratio.toFixed(1)}`))
}

const photograph = async tab => (await tab.send("Page.captureScreenshot")).data

// Each match has to stand out from whatever shows when it's hidden. Returns how many there are.
async function checkSeen(tab, selector, least) {
  const [found, picture] = [await tab.run(find, selector), await photograph(tab)]
  await tab.run(setVisibility, selector, "hidden")
  const ratios = await tab.run(contrasts, found.map(it => it.box), picture, await photograph(tab))
  await tab.run(setVisibility, selector, "")
  checkContrasts(found, ratios, least)
  return found.length
}

// Returns the words that it has looked at.
async function checkWords(tab) {
  const found = await tab.run(findWords)
  checkContrasts(found, await tab.run(contrasts, found.map(it => it.box), await photograph(tab)), forWriting)
  return found.map(it => it.name)
}

// Inside its edges, a square has to be blank just if it's still in. Returns how many are marked.
async function checkSquares(tab) {
  const squares = await tab.run(find, ".square")
  const insides = squares.map(({ box }) => ({ x: box.x + 6, y: box.y + 6, width: box.width - 12, height: box.height - 12 }))
  const ratios = await tab.run(contrasts, insides, await photograph(tab))
  squares.forEach(({ name }, i) => {
    if (name.endsWith("still in")) check(ratios[i] === 1, `${name}, but has a mark`)
    else check(ratios[i] >= forMarks, `${name}, but has no mark`)
  })

  return ratios.filter(ratio => ratio >= forMarks).length
}

async function setScene(open, theme, title, steps) {
  scene = `${theme}, ${title}`
  const tab = await open({ "forced-colors": "active", "prefers-color-scheme": theme })
  await tab.run(takeSteps, steps)
  await tab.run(() => document.getAnimations().forEach(animation => animation.finish()))
  return tab
}

await withChromium(async open => {
  for (const theme of ["light", "dark"]) {
    const crosses = ["Cross off 3", "Cross off 5", "Cross off Ben"]
    const tab = await setScene(open, theme, "6 beats from Pip", [...crosses, "Start on Monday: Pip", "Beats on Monday: 6"])
    check(await checkSeen(tab, ".beats text", forWriting) === 12, "the chalk isn't 1 to 12")
    check(await checkSeen(tab, "circle.line:not(.retraced)", forMarks) === 1, "the ring has no line")
    check(await checkSeen(tab, "path.line", forMarks) === 5, "the ring hasn't five arrows")
    check((await checkWords(tab)).join().includes("1st out,Fay"), "Fay isn't under 1st out")
    check(await checkSquares(tab) === 18, "there aren't 18 squares with a mark")

    for (const [title, steps] of Object.entries(stages)) {
      const tab = await setScene(open, theme, title, steps)
      check((await checkWords(tab)).length > 40, "there are too few words")
      check(await checkSeen(tab, ".ring text", forWriting) >= 5, "the ring has too little writing")
      for (const mark of marks) await checkSeen(tab, mark, forMarks)
      await checkSquares(tab)
    }
  }
})
