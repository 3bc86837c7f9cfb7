#!/usr/bin/env node
// Whatever Tab stops at shows that it has the focus.
import { monday, withPlayer } from "./player.mjs"

await withPlayer(async play => {
  await play("a blank row", {}, async player => {
    await player.goTo("Monday")
    await player.press("Tab", "Tab")
    await player.checkFocusShows("Gus on Monday")
    await player.press("ArrowDown", "ArrowDown")
    player.check(await player.run(() => control("Gus on Monday").selectedOptions[0].text) === "3rd", "Gus isn't 3rd")
    await player.checkFocusShows("Gus on Monday")
    await player.press("Tab")
    await player.checkFocusShows("Ivy on Monday")
  })

  await play("a solved row", { steps: monday }, async player => {
    await player.goTo("Monday")
    for (const column of ["Ben", "Gus", "Ivy", "Start", "Beats"]) {
      await player.press("Tab")
      await player.checkFocusShows(`${column} on Monday`)
    }
  })

  await play("beside the ring", { width: 800, height: 700 }, async player => {
    await player.goTo("Hint")
    for (const cell of ["Beats to try", "Start to try"]) {
      await player.press("Tab")
      await player.checkFocusShows(cell)
    }
  })
})
