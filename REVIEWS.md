# Reviews

## 2027-01-08, after Less gossip (ad19666)
Two small bugs, both in picking a cell's option by keys. I found no wrong puzzle, verdict, hint or try, and no work lost without warning.

### What I tried
All of this was on the built site in Chromium, against a model written for the review.
- Weeks 1 to 300 of each level, read from the screen with Less gossip off and on. Each day had one answer, won by Pip, and the scraps left on show were in order, rightly counted, and all needed by rule 18. Hints alone solved 60 more weeks, up to 9999, and quoted no scrap that was put away.
- 30,000 random steps of writing, tapping, crossing off, trying, hints, undo, redo and switching. The rows, marks, crosses, chalk and tries all matched the model.
- Reload, Back with and without the browser's page cache, two tabs, odd addresses, a double click on Skip, a held Enter, and screens from 390 to 1366 wide.
- Full storage, a save damaged twice, 3,000 saved weeks and a killed browser. Each failure but the kill was announced, and both damaged saves were kept.
- Apart from the browser, all 29,997 weeks still match their published hashes when run as JavaScript.

### Bugs
Both go against rule 5, "An option that the keys only pass over changes nothing", and against README.md's "arrowing to an option is the same as picking it at once". Each begins on Infants week 1, with nothing saved.

**1. Undo writes in an option that was only passed over, and rubs out another child's exit.**
- Input: on Monday, write Ben 2nd and Gus 3rd. In Ivy's cell, press Down three times to reach 4th, then Tab, then Ctrl+Z.
- Right: Ivy is blank, Ben is 2nd and Gus is 3rd. That's what happens if Ivy's 4th is picked at once, by typing 4.
- Seen: Ivy is 3rd and Gus is blank, and a reload keeps that. A second Undo has Ivy 2nd and Ben blank, and only the third brings back the player's row.
- Crosses go the same way. Cross off 10, type 12 in Beats, and Undo: the row has 10 beats, and the cross is gone.
- The message of 86dd69d says "each pick is still one step for Undo", but README.md makes no such exception.

**2. Arrowing past the answer leaves the page changed.**
- Input: in a window of 800 by 700, on Monday, write Ben 2nd, Gus 3rd, Ivy 4th and Start Pip. In Beats, press Down four times to reach 6, which passes the answer, 4.
- Right: the page stays put, as it does if 6 is typed.
- Seen: it scrolls 821 pixels down to the ring, where nothing is being acted out. The cell still has the focus, 512 pixels above the window. It scrolls away at 390 and 768 wide too, but not at 900 or more.
- On the last unsolved day, at any width, the next press on a square can do the wrong thing. Solve Monday and Tuesday. On Wednesday, pick "Try a game", write Ben 1st, Ivy 2nd, Fay 4th and Start Pip, and arrow in Beats to 9, past the answer, 8. The rough book has gone back to "Cross off", so pressing 8 beats from Pip crosses off the answer. It should be tried, as it is if 9 is typed.

### For the owner to decide
README.md names each of these, so they aren't counted as bugs.
1. **Should Pip's crown count when judging what's spare?** The ticket says "I need every scrap that I'm shown". But the crown is in the table, and tries stop at it. For a player who uses it, 86% of the 3,600 days above still show a scrap that isn't needed, and 34% need no gossip at all. One is the ticket's own Friday of Seniors week 1, where only 7 beats from Joe fits the table. The ticket's cases leave the crown out, so counting it would change them.
2. **Should Less gossip leave the fewest scraps?** On 12 of those days, fewer would do (rule 19). Thursday of Seniors week 83 keeps three, where Cal's and Dot's are enough.
3. **Are the two limits on saves still acceptable?** Both are as README.md says, and an earlier ticket accepted them. An entry made two seconds before the browser was killed was lost without a word. One unreadable value in week 2 blanked week 1, with the notice.

## 2027-01-08, a second look (7970ead)
One more small bug: the page can jump under the pointer. I found no wrong puzzle, and no saved work that a player could lose. The code hasn't changed since the review above, so its two bugs and three questions still stand.

### What I tried
This was on the released site in Chromium, in places that the review above didn't go. Touch, screen sizes and contrast were emulated, and I used no real phone or screen reader.
- The first 4,000 weeks of Infants, 3,000 of Juniors and 2,200 of Seniors, read from the screen with Less gossip off and on, against a new model. Each day had one answer, won by Pip, and kept just the scraps and tellers that rule 19 gives. No week repeated another.
- Solving a row by touch. Leaving a typed week by a click or a tap on each of 11 controls, which changed no work. Pressing twice in one place, and a double click on "Write it in".
- Ctrl+Z after the focused button is disabled, behind "How to play", and on a Russian layout. Redo after a tap that writes nothing.
- Another tab changing the work while this one is frozen, or has been left in the middle of a try, or is then returned to by Back. Nothing was written over.
- Storage that's blocked altogether, where the page plays and says that it can't save, and storage cleared during play.
- Two tabs saving at once, on different weeks. One of the two changes was lost when a script made them within 2 ms, and never at 5 ms or more, so I don't count it.
- The sound's notes, as sent to the browser: one for each beat, and none once it's off. Dark mode, high contrast, 320 wide, a phone on its side, and the names given to a screen reader.

### Bugs
**1. The page jumps when a long hint goes, so pressing Hint again can cross off the answer.**
- Input: at 1280 by 800, with nothing saved, open Seniors week 7. Press Hint five times, and scroll to the foot of the page. Press Hint on its light bulb, and half a second later press again without moving the mouse.
- Right: two hints, which write in 6 beats and then the start, Pip. Nobody scrolled, so the button should still be under the pointer.
- Seen: the first press moves the whole notebook down 37 pixels. The second lands on Pip's name in the rough book, and crosses off the answer's start. It also clears the hint's words. The cross shows, and pressing the name again takes it back.
- The squares jump too. Take two hints, scroll to the foot, and cross off 6 beats from Pip. The pointer is now on 6 beats from Mei, a row above.
- It needs a scroll to the foot while a long hint is on show. Hint moved by 23 to 60 pixels at 1366 by 650, 1024 by 768 and 900 by 700 as well.

### For the owner to decide
Neither SPEC.md nor README.md rules these out, so they aren't counted as bugs.
1. **Should pressing the level that's already picked do nothing?** Open Seniors week 7, and then a friend's link to Seniors week 1 in a second tab. Press "Seniors" in the first tab: it goes to week 1. Week 7's work is kept, but its steps to undo go, so a row that was just rubbed out can't be brought back. README.md does say that a link moves your place.
2. **Should the page work in high contrast?** With forced colors and a light theme, the chalk, the ring's line and its arrows are near-white on white. Squares that are out with their start or length lose their shading, and look just like those that are left.
3. **Should a try fit a phone on its side?** At 844 by 390, try 3 beats from Ben on Seniors week 9. The page scrolls to the ring, but its lowest children, the result and the buttons are below the screen, and take another scroll.
4. **Should a day's spoken name say whether it's solved?** Monday's button and row heading are named just "Monday", ticked or not. The tick's "solved" is inside the button, where a screen reader may pass over it. The picked day's verdict is announced.
