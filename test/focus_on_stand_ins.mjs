#!/usr/bin/env node
// The part that stands in for a try's button, the last Hint or Dismiss is marked, but only for keys.
import { lastHint, withPlayer } from "./player.mjs"

await withPlayer(async play => {
  await play("the end of a try", {}, async player => {
    await player.goTo("5 beats from Gus")
    await player.press("t")
    await player.goTo("Skip")
    await player.waitForShow()
    await player.checkSays("That fits the table. Does it fit the gossip?")
    await player.checkSays("50 games left")
    await player.checkFocusShows("The show")
  })

  await play("the week's last hint", { steps: lastHint }, async player => {
    await player.goTo("Hint")
    await player.press("Enter")
    await player.checkSays("Caught out!")
    await player.checkFocusShows()
  })

  await play("the week's last hint, above the ring", { width: 800, height: 700, steps: lastHint }, async player => {
    await player.goTo("Hint")
    await player.press("Enter")
    await player.checkRingInSight()
  })

  await play("the week's last hint, in a short window", { width: 1366, height: 600, steps: lastHint }, async player => {
    await player.goTo("Hint")
    await player.run(() => scrollTo(0, 5000))
    await player.press("Enter")
    await player.checkRingInSight()
    await player.checkFocusShows()
  })

  await play("a click for the week's last hint", { steps: lastHint }, async player => {
    await player.point("Hint")
    await player.checkSays("Caught out!")
    await player.checkNoMark()
  })

  await play("Dismiss", { saved: "[oops" }, async player => {
    await player.goTo("Dismiss")
    const findTop = () => document.activeElement.getBoundingClientRect().top
    const top = await player.run(findTop)
    await player.press("Enter")
    await player.checkFocusShows()
    player.check(await player.run(() => !control("Dismiss")), "the notice is still there")
    player.check(Math.abs(await player.run(findTop) - top) < 80, "the focus is far from where the notice was")
  })
})
