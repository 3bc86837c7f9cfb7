#!/usr/bin/env node
// Keys that go on to another day or week take the focus with them.
import { monday, tuesday, wednesday, withPlayer } from "./player.mjs"

const narrow = { width: 800, height: 700 }
const week = [...monday, ...tuesday, ...wednesday]

await withPlayer(async play => {
  for (const size of [{}, narrow]) {
    await play("On to Tuesday", { ...size, steps: monday }, async player => {
      await player.goTo("On to Tuesday")
      await player.press("Enter")
      await player.checkFocusShows("Tuesday")
      await player.press("Tab")
      await player.checkFocusShows("Fay on Tuesday")
    })
  }

  await play("a click on On to Tuesday", { ...narrow, steps: monday }, async player => {
    await player.point("On to Tuesday")
    await player.checkSays("Tuesday’s gossip")
    await player.checkRingInSight()
  })

  await play("On to week 2", { steps: week }, async player => {
    await player.goTo("On to week 2")
    await player.press("Enter")
    await player.checkFocusShows("Monday")
    await player.press("Tab")
    await player.checkFocusShows("Ben on Monday")
    const isBlank = () => location.search.endsWith("week=2") && controls().every(it => !it.matches("select") || !it.value)
    player.check(await player.run(isBlank), "week 2 isn't open and blank")
  })
})
