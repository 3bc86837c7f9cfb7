#!/usr/bin/env node
// Finds the controls that go without being pressed, and has the focus on each kind as it goes.
import { monday, week, withPlayer } from "./player.mjs"

const undo = player => player.press("Control+z")
const trying = ["Try a game", "5 beats from Gus"]

// Each has the steps before it, and something that takes controls away without their being pressed.
const changes = {
  "a try ends out of sight": [trying, player => player.run(() => scrollTo(0, 0)).then(() => player.waitForShow())],
  "Undo ends a try on a solved row": [[...monday, ...trying], undo],
  "Undo ends a try that fits": [["Cross off 3", ...trying, "Skip"], undo],
  "Undo opens another day": [["Cross off 3", "Wednesday"], undo],
  "Undo spoils the week": [week, undo],
  "Redo solves the week": [[...week, "Undo"], player => player.press("Control+Shift+z")],
  "the window widens": [[], player => player.resize(1280, 600).then(() => player.settle())],
}

// Names one control of each kind that a change takes away. The rough book's all go together.
async function findGone(player, change) {
  await player.run(() => { window.before = controls().map(it => [it, it.closest(".rough-book") ?? kindOf(it), nameOf(it)]) })
  await change(player)
  return player.run(() => {
    const gone = before.filter(([element]) => !element.checkVisibility() || element.disabled)
    return [...new Map(gone.map(([, kind, name]) => [kind, name])).values()]
  })
}

await withPlayer(async play => {
  for (const size of [{ width: 1366, height: 500 }, { width: 390, height: 600 }]) {
    for (const [title, [steps, change]] of Object.entries(changes)) {
      for (const name of await play(title, { ...size, steps }, player => findGone(player, change))) {
        await play(`${title}, from ${name}`, { ...size, steps }, async player => {
          await player.goTo(name)
          await change(player)
          await player.checkFocusShows()
        })
      }
    }
  }
})
