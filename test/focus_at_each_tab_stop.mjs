#!/usr/bin/env node
// Whatever Tab stops at shows that it has the focus.
import { forcedColors, monday, withPlayer } from "./player.mjs"

const crosses = ["Cross off 3", "Cross off Ben", "Gus on Monday: 2nd"]

// Between them, these have every kind of Tab stop, and the narrowest cells.
const scenes = {
  "an unreadable save": { saved: "[oops", steps: crosses },
  "a try on a solved row": { width: 800, height: 700, steps: [...monday, "Try a game", "5 beats from Gus"] },
  "the widest table": { width: 320, height: 700, query: "?level=seniors&week=7", steps: ["Start on Monday: Pip"] },
  "light forced colors": { width: 800, height: 700, media: forcedColors("light"), steps: crosses },
  "dark forced colors": { media: forcedColors("dark"), steps: monday },
}

// Looks at each stop from here to the page's end, apart from most of the rough book's headings.
async function tabToEnd(player) {
  const readWork = () => player.run(() => JSON.stringify(localStorage))
  const work = await readWork()
  let stops = 0
  for (; await player.run(() => document.activeElement !== document.body); stops++) {
    const isLikeAnother = await player.run(() => document.activeElement.matches(":nth-child(n+4) > .length, :nth-child(n+4) > * > .starter"))
    if (!isLikeAnother) await player.checkFocusShows()
    await player.press("Tab")
  }

  player.check(await readWork() === work, "Tab has written something")
  return stops
}

await withPlayer(async play => {
  await play("a blank row", {}, async player => {
    await player.goTo("Monday")
    await player.press("Tab", "Tab")
    await player.checkFocusShows("Gus on Monday")
    await player.press("ArrowDown", "ArrowDown")
    player.check(await player.run(() => control("Gus on Monday").selectedOptions[0].text) === "3rd", "Gus isn't 3rd")
    await player.checkFocusShows("Gus on Monday")
    await player.press("Tab")
    await player.checkFocusShows("Ivy on Monday")
  })

  await play("a solved row", { steps: monday }, async player => {
    await player.goTo("Monday")
    for (const column of ["Ben", "Gus", "Ivy", "Start", "Beats"]) {
      await player.press("Tab")
      await player.checkFocusShows(`${column} on Monday`)
    }
  })

  await play("beside the ring", { width: 800, height: 700 }, async player => {
    await player.goTo("Hint")
    for (const cell of ["Beats to try", "Start to try"]) {
      await player.press("Tab")
      await player.checkFocusShows(cell)
    }
  })

  for (const [title, scene] of Object.entries(scenes)) {
    await play(title, scene, async player => {
      await player.goTo("Infants")
      player.check(await tabToEnd(player) > 40, "there are too few Tab stops")
    })
  }

  await play("How to play", {}, async player => {
    await player.goTo("How to play")
    await player.press("Enter")
    player.check(await tabToEnd(player) >= 2, "there are too few Tab stops")
  })
})
