#!/usr/bin/env node
// Presses each kind of control. After a key the focus has to show. After a mouse or a finger, no
// part of the page that has taken it may be marked, even if keys were used just before.
import { lastHint, monday, withPlayer } from "./player.mjs"

const size = { width: 800, height: 600 }
const trying = ["Try a game", "5 beats from Gus"]

// Each has a selector for the controls to press.
const scenes = [
  [{ saved: "[oops", steps: ["Cross off 3", "Cross off 4", "Undo"] }, ":is(button, [role=button])"],
  [{ steps: lastHint }, ".hint button"],
  [{ steps: [...monday, ...trying] }, ".buttons button"],
  [{ steps: [...trying, "Skip"] }, ".buttons .bright"],
  [{ steps: [...lastHint, "Try a game", "8 beats from Pip", "Skip"] }, ".buttons .bright"],
]

// A press on one of these leaves the focus on a part of the page that isn't a control.
const handingOn = {
  "How to play": {},
  "Dismiss": { saved: "[oops" },
  "Hint": { steps: lastHint },
  "On to Tuesday": { steps: monday },
}

function nameOneOfEachKind(selector) {
  return [...new Map(controls().filter(it => it.matches(selector)).map(it => [kindOf(it), nameOf(it)])).values()]
}

await withPlayer(async play => {
  let presses = 0
  for (const [scene, selector] of scenes) {
    for (const name of await play(selector, { ...size, ...scene }, player => player.run(nameOneOfEachKind, selector))) {
      presses++
      await play(`Enter on ${name}`, { ...size, ...scene }, async player => {
        await player.goTo(name)
        await player.press("Enter")
        await player.checkFocusOrRingShows()
      })
    }
  }

  if (presses < 20) throw new Error(`only ${presses} controls were pressed`)

  for (const [name, scene] of Object.entries(handingOn)) {
    for (const pointer of ["mouse", "finger"]) {
      await play(`a ${pointer} on ${name}`, scene, async player => {
        await player.goTo(name)
        await player.point(name, pointer)
        await player.checkNoMark()
      })
    }
  }
})
