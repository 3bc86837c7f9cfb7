#!/usr/bin/env node
// Keys that go on to another day or week take the focus with them.
import { monday, tuesday, wednesday, week, withPlayer } from "./player.mjs"

const narrow = { width: 800, height: 700 }
const windows = [{ width: 1366, height: 500 }, { width: 844, height: 390 }, { width: 320, height: 568 }]

// Each has the steps before it, its button, and the day that's then picked.
const waysOn = [
  [[...monday, ...tuesday], "On to Wednesday", "Wednesday"],
  [[...wednesday, "Try a game", "5 beats from Gus"], "On to Monday", "Monday"],
  [["Next week", ...Array(30).fill("Hint"), "Previous week", ...week], "On to week 2", "Tuesday"],
]

const readWork = player => player.run(() => localStorage.tables)
const readScroll = player => player.run(() => ({ top: scrollY, height: document.documentElement.scrollHeight }))

await withPlayer(async play => {
  for (const size of [{}, narrow]) {
    await play("On to Tuesday", { ...size, steps: monday }, async player => {
      await player.goTo("On to Tuesday")
      await player.press("Enter")
      await player.checkFocusShows("Tuesday")
      await player.press("Tab")
      await player.checkFocusShows("Fay on Tuesday")
    })
  }

  await play("a click on On to Tuesday", { ...narrow, steps: monday }, async player => {
    await player.point("On to Tuesday")
    await player.checkSays("Tuesday’s gossip")
    await player.checkRingInSight()
  })

  await play("On to week 2", { steps: week }, async player => {
    await player.goTo("On to week 2")
    await player.press("Enter")
    await player.checkFocusShows("Monday")
    await player.press("Tab")
    await player.checkFocusShows("Ben on Monday")
    const isBlank = () => location.search.endsWith("week=2") && controls().every(it => !it.matches("select") || !it.value)
    player.check(await player.run(isBlank), "week 2 isn't open and blank")
  })

  for (const [index, size] of windows.entries()) {
    for (const [steps, button, day] of waysOn) {
      await play(`${button} by keys`, { ...size, steps }, async player => {
        const work = await readWork(player)
        await player.goTo(button)
        await player.press(index % 2 ? " " : "Enter")
        await player.checkFocusShows(day)
        player.check(await readWork(player) === work, "the work has changed")
      })

      // The browser itself may scroll by as much as the page's height changes.
      const pointer = index % 2 ? "finger" : "mouse"
      await play(`${button} by ${pointer}, after keys`, { ...size, steps }, async player => {
        await player.goTo(button)
        const before = await readScroll(player)
        await player.point(button, pointer)
        await player.checkSays(`${day}’s gossip`)
        const after = await readScroll(player)
        player.check(Math.abs(after.top - before.top) <= Math.abs(after.height - before.height) + 1, "the page has scrolled")
      })
    }
  }

  for (const [key, to] of [["Enter", "Week"], ["Tab", "Next week"], ["Shift+Tab", "Previous week"]]) {
    await play(`${key} after a typed week`, { query: "?level=infants&week=2" }, async player => {
      await player.goTo("Week")
      await player.send("Input.insertText", { text: "5" })
      await player.press(key)
      player.check(await player.run(() => !location.search.endsWith("week=2")), "no week has opened")
      await player.checkFocusShows(to)
    })
  }

  // A fragment makes a step in the history that doesn't load the page again.
  for (const [from, to] of [["Ben on Monday", "Monday"], ["Sound", "Monday"], ["Juniors", "Juniors"]]) {
    await play(`Back from ${from}`, narrow, async player => {
      await player.run(() => { location.hash = "playground" })
      await player.goTo("Next week")
      await player.press("Enter")
      await player.checkFocusShows("Next week")
      await player.goTo(from)
      await player.press("Alt+ArrowLeft")
      await player.run(() => new Promise(resolve => { onpopstate = resolve; history.back() }))
      await player.settle()

      // Back puts the scroll where it was, wherever the focus is.
      await player.run(() => scrollTo(0, 0))
      await player.checkFocusShows(to)
    })
  }
})
