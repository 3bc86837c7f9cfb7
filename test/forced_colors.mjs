#!/usr/bin/env node
// Looks at the page's pixels with forced colors, light and dark.
import { forMarks, forWriting, photograph } from "./pictures.mjs"
import { forcedColors, withPlayer } from "./player.mjs"

// What's drawn in the ring, apart from its writing and its children.
const marks = [
  "circle.line:not(.retraced)", "path.line", ".chosen circle", ".hand", ".pointed_at .halo", ".ring .crown",
]

// Between them, these have all that the ring can show. The hand is stopped on its first beat.
const stages = {
  "a new row": [],
  "a row with no start": ["Wednesday"],
  "a row with exits": ["Start on Monday: Pip", "Ben on Monday: 2nd", "3rd count", "5 beats from Gus", "Cross off 7"],
  "a try's first beat": ["Sound", "Try a game", "5 beats from Gus"],
  "a try that fails": ["Try a game", "3 beats from Ben", "Skip"],
  "a solved row": ["Try a game", "4 beats from Pip", "Skip", "Write it in"],
}

// The functions from here to the next such line run in the page.

function find(selector) {
  return [...document.querySelectorAll(selector)].map(element => ({
    name: element.ariaLabel ?? `${element.tagName} ${element.textContent}`,
    box: element.getBoundingClientRect().toJSON(),
  }))
}

// Finds the words outside the ring, except on a button that's faded out.
function findWords() {
  const faded = "button:is(:disabled, [aria-disabled=true]):not(.turn)"
  return [...document.querySelectorAll("main *")]
    .filter(element => element.checkVisibility() && !element.closest(`svg, select, .sr-only, ${faded}`))
    .flatMap(element => [...element.childNodes].filter(node => node instanceof Text && node.data.trim()))
    .map(text => {
      const range = new Range()
      range.selectNode(text)
      return { name: text.data, box: range.getBoundingClientRect().toJSON() }
    })
}

function setVisibility(selector, visibility) {
  for (const element of document.querySelectorAll(selector)) element.style.visibility = visibility
}

// For each box, the most that any pixel differs from the one in `without`. If there's no such
// picture, it's how much the lightest pixel differs from the darkest.
async function contrasts(boxes, picture, without) {
  const [front, back] = [await decodePicture(picture), without && (await decodePicture(without))]
  return boxes.map(box => {
    const seen = luminances(front, box)
    if (!back) return contrast(Math.min(...seen), Math.max(...seen))
    return luminances(back, box).reduce((most, behind, i) => Math.max(most, contrast(behind, seen[i])), 1)
  })
}

// The rest runs here.

function checkContrasts(player, found, ratios, least) {
  ratios.forEach((ratio, i) => player.check(ratio >= least, `${found[i].name} has a contrast of ${ratio.toFixed(1)}`))
}

// Each match has to stand out from whatever shows when it's hidden. Returns how many there are.
async function checkSeen(player, selector, least) {
  const [found, picture] = [await player.run(find, selector), await photograph(player)]
  await player.run(setVisibility, selector, "hidden")
  const ratios = await player.run(contrasts, found.map(it => it.box), picture, await photograph(player))
  await player.run(setVisibility, selector, "")
  checkContrasts(player, found, ratios, least)
  return found.length
}

// Returns the words that it has looked at.
async function checkWords(player) {
  const found = await player.run(findWords)
  checkContrasts(player, found, await player.run(contrasts, found.map(it => it.box), await photograph(player)), forWriting)
  return found.map(it => it.name)
}

// Inside its edges, a square has to be blank just if it's still in. Returns how many are marked.
async function checkSquares(player) {
  const squares = await player.run(find, ".square")
  const insides = squares.map(({ box }) => ({ x: box.x + 6, y: box.y + 6, width: box.width - 12, height: box.height - 12 }))
  const ratios = await player.run(contrasts, insides, await photograph(player))
  squares.forEach(({ name }, i) => {
    if (name.endsWith("still in")) player.check(ratios[i] === 1, `${name}, but has a mark`)
    else player.check(ratios[i] >= forMarks, `${name}, but has no mark`)
  })

  return ratios.filter(ratio => ratio >= forMarks).length
}

const crossedRow = ["Cross off 3", "Cross off 5", "Cross off Ben", "Start on Monday: Pip", "Beats on Monday: 6"]

await withPlayer(async play => {
  for (const theme of ["light", "dark"]) {
    const scene = { height: 1000, media: forcedColors(theme) }
    await play(`${theme}, 6 beats from Pip`, { ...scene, steps: crossedRow }, async player => {
      player.check(await checkSeen(player, ".beats text", forWriting) === 12, "the chalk isn't 1 to 12")
      player.check(await checkSeen(player, "circle.line:not(.retraced)", forMarks) === 1, "the ring has no line")
      player.check(await checkSeen(player, "path.line", forMarks) === 5, "the ring hasn't five arrows")
      player.check((await checkWords(player)).join().includes("1st out,Fay"), "Fay isn't under 1st out")
      player.check(await checkSquares(player) === 18, "there aren't 18 squares with a mark")
    })

    for (const [title, steps] of Object.entries(stages)) {
      await play(`${theme}, ${title}`, { ...scene, steps }, async player => {
        player.check((await checkWords(player)).length > 40, "there are too few words")
        player.check(await checkSeen(player, ".ring text", forWriting) >= 5, "the ring has too little writing")
        for (const mark of marks) await checkSeen(player, mark, forMarks)
        await checkSquares(player)
      })
    }
  }
})
