#!/usr/bin/env node
// When the control that has the focus goes, whatever takes it shows that, but only for keys.
import { lastHint, monday, week, withPlayer } from "./player.mjs"

const undo = player => player.press("Control+z")
const trying = ["Try a game", "5 beats from Gus"]

// Each has the steps before it, and something that takes controls away without their being pressed.
const changes = {
  "a try ends out of sight": [trying, player => player.run(() => scrollTo(0, 0)).then(() => player.waitForShow())],
  "Undo ends a try on a solved row": [[...monday, ...trying], undo],
  "Undo ends a try that fits": [["Cross off 3", ...trying, "Skip"], undo],
  "Undo turns the day": [["Cross off 3", "Wednesday"], undo],
  "Undo spoils the week": [week, undo],
  "Redo solves the week": [[...week, "Undo"], player => player.press("Control+Shift+z")],
  "the window widens": [[], player => player.resize(1280, 600).then(() => player.settle())],
}

// Names one control of each kind that a change takes away. The rough book's all go together.
async function findGone(player, change) {
  await player.run(() => { window.before = controls().map(it => [it, it.closest(".rough-book") ?? kindOf(it), nameOf(it)]) })
  await change(player)
  return player.run(() => {
    const gone = before.filter(([element]) => !element.checkVisibility() || element.disabled)
    return [...new Map(gone.map(([, kind, name]) => [kind, name])).values()]
  })
}

await withPlayer(async play => {
  await play("the end of a try", {}, async player => {
    await player.goTo("5 beats from Gus")
    await player.press("t")
    await player.goTo("Skip")
    await player.waitForShow()
    await player.checkSays("That fits the table. Does it fit the gossip?")
    await player.checkSays("50 games left")
    await player.checkFocusShows("The show")
  })

  await play("the week's last hint", { steps: lastHint }, async player => {
    await player.goTo("Hint")
    await player.press("Enter")
    await player.checkSays("Caught out!")
    await player.checkFocusShows()
  })

  await play("the week's last hint, above the ring", { width: 800, height: 700, steps: lastHint }, async player => {
    await player.goTo("Hint")
    await player.press("Enter")
    await player.checkRingInSight()
  })

  await play("the week's last hint, in a short window", { width: 1366, height: 600, steps: lastHint }, async player => {
    await player.goTo("Hint")
    await player.run(() => scrollTo(0, 5000))
    await player.press("Enter")
    await player.checkRingInSight()
    await player.checkFocusShows()
  })

  await play("a click for the week's last hint", { steps: lastHint }, async player => {
    await player.point("Hint")
    await player.checkSays("Caught out!")
    await player.checkNoMark()
  })

  await play("Dismiss", { saved: "[oops" }, async player => {
    await player.goTo("Dismiss")
    const findTop = () => document.activeElement.getBoundingClientRect().top
    const top = await player.run(findTop)
    await player.press("Enter")
    await player.checkFocusShows()
    player.check(await player.run(() => !control("Dismiss")), "the notice is still there")
    player.check(Math.abs(await player.run(findTop) - top) < 80, "the focus is far from where the notice was")
  })

  for (const size of [{ width: 1366, height: 500 }, { width: 390, height: 600 }]) {
    for (const [title, [steps, change]] of Object.entries(changes)) {
      for (const name of await play(title, { ...size, steps }, player => findGone(player, change))) {
        await play(`${title}, from ${name}`, { ...size, steps }, async player => {
          await player.goTo(name)
          await change(player)
          await player.checkFocusShows()
        })
      }
    }
  }
})
