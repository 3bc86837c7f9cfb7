# The Rigged Counting Rhyme

A playground logic puzzle. Children in a ring count along a rhyme, and whoever gets the last beat steps out. Somehow Pip, the smallest, wins every day. From a few exits and some scraps of gossip, you work out who went out when, who each rhyme started on, and how many beats it had.

    stet run --watch    # serves the page, and prints its address
    stet test           # runs the tests, some of which need Chromium
    stet test --scripts # also runs the scripts in test/, which need node
    stet prove          # proves the claims
    stet release        # writes the site to site/dist

It's written in Stet, whose pages are experimental. It has only been tried in Chromium.

## Playing
- Pick a day in the table and read its gossip. The day's rough book has a square for each game, which is a start and a length. Cross off the lengths, starts and squares that the gossip rules out, and it counts the games that are left.
- Pick **Try a game** and press a square that's left, and the hand acts it out without writing in the table. One that can't agree with the printed exits is crossed off for you. One that does can be written in, but whether it fits the gossip is yours to judge.
- Fill in the row's cells, or tap the children in the ring as they go out. The numbers chalked in front of a child are the beats that would land on them.
- A pointing hand acts out any row that's filled in. If the row is miscounted, the hand stops where they disagree.
- **Hint** takes one step and gives its reason, or takes back a mistake. Ctrl+Z undoes, and Ctrl+Shift+Z redoes.
- For a harder week, switch on **Less gossip**, beside the gossip's heading. It puts away the scraps that you can do without, and says how many. With a keyboard, Space works it.
- A solved week is stamped "Caught out!", and gets a report of Pip's rhymes. The picked day's gossip stays on show, without Hint and the rough book.
- With a keyboard, press Enter on a day to pick it. Tab visits that day's cells, and skips the others. The squares are one Tab stop, with arrows between them. X crosses one off, T tries it, and Enter or Space does whichever is picked above the grid. Putting a try away goes back to its square, and "On to" goes to the day that it picks.
- There are three levels, of five, six and eight children, and each numbered week is another puzzle. The address names the puzzle, so you can send it to a friend. A link moves your place, as any week that you open does.
- To go to any week, type its number where the week is shown, and press Enter or leave the field. Escape puts the number back. A week is digits alone, worth 1 to 9999, and spaces around it and leading zeros are fine. Anything else opens nothing, and the page says so until you type again, press Escape in the field or open another week.
- Your work is kept in the browser, with two limits. It may not outlast a crash: a browser that's killed can lose up to its last minute of work. Nor does it outlast damage: one unreadable value, which the page itself never writes, blanks every week. A page that opens on such a save says so until you dismiss the notice, and can be played meanwhile.

## Limits
- Pressing a level opens its latest week from any tab, even if that level is already picked. If that's another week, the steps to undo go, though the work is kept.
- On a phone on its side, a try's result and buttons are below the screen, and need a scroll.
- A day's spoken name doesn't say whether it's solved.
- Back and Forward put the scroll where it was, which may leave the focus out of sight.

## The rules that it keeps
1. A rhyme has 3 to 12 beats, and may start on anyone. Beat 1 falls on the starting child. The count goes clockwise, skips those who are out, and resumes on the child after whoever just left.
2. A row is solved only if it's exactly the order that its start and length produce, and fits the clues.
3. Pip wins every game.
4. All gossip is true. It's added until, together with the printed exits, it separates the answer from every other allowed start and length, including those that Pip would also win. Pip's crown isn't counted as a clue for this, so it's only ever extra help.
5. The table prints the winner and the exits that the clues rely on, and no others. Changing one entry leaves the rest of the row alone, except that nobody goes out twice, and rule 13 is kept. An option that the keys only pass over changes nothing.
6. The hand points at the child who has the beat.
7. A hint is right, and so is its reason, so it never crosses off the answer. If a scrap on show mentions the day before, that day's hints wait until that row is solved.
8. A link or saved work goes on opening the same puzzle, with the same clues and crosses. Only Less gossip changes which of those clues are on show.
9. Moving between weeks, by any means, never changes the work in any of them. Nor does a key that's pressed in the week's field.
10. The week shown, the address and the puzzle always agree, except for a number that's still being typed.
11. A save that can't be read is set aside whole, under "tables.unread", before anything is written over it.
12. A child is announced as disabled exactly when they can't be tapped, and keeps the keyboard's focus.
13. Nothing is both chosen in the row and crossed off. Choosing a start or a length takes back its cross, and that of the square that the row then names. Crossing off a chosen start or length blanks it, and crossing off the row's square blanks both. Exits stay.
14. A game is out if its square, its start or its length is crossed off. Taking one cross back leaves all the others. Crosses are saved, shared between tabs, undone and rubbed out with their row.
15. A try shows exactly the game that its start and length produce, from a full ring. It stops at the first exit that can't agree with the printed exits or Pip's crown, whatever the gossip says and whatever is written. When the hand gets there, or at Skip, that square is crossed off as if by the player. So a try never crosses off the answer.
16. A try stays on show until it's put away, another begins, the work changes in any other way, or the day is left. One that's cut short crosses off nothing. Meanwhile the children and the boxes above the ring can't be pressed. "Write it in" is one step to undo, and starts no show.
17. Hints first take back mistakes, one each, and a cross on the answer's length, start or square is one. While the row has no length and several are uncrossed, they go by the gossip about length, then by each scrap that's only about the start, and then cross off every length whose only game with the earliest printed exit is out. Only then do they count games through.
18. A scrap is spare if the printed exits and the other scraps settle the day without it. As in rule 4, Pip's crown isn't counted, and gossip about the day before goes by that day's answer, whatever is written. Less gossip puts spare scraps away, on solved weeks too, so that what's on show settles the day and all of it is needed. The rest keep their words, tellers and order.
19. Two scraps can each be spare while the other stays. So they're weighed one at a time, first to last, each against those that haven't been put away, and it's the earlier that goes. That leaves no spare, but not always the fewest scraps that would do. The earlier scraps are usually the plainer ones.
20. Hints and verdicts go by the scraps on show, and nothing quotes one that's put away. Switching clears the last hint's words, in every tab. It never changes the work, what can be undone, a try, or which rows are solved.
21. Less gossip is off at first. It's one setting for every level, week and tab, which the browser remembers, and it isn't in the address.
22. A hint's words move nothing that can be pressed, as they come, change or go, however the page is scrolled. It keeps room for the longest hint, and for the longest caption under the ring. The page may still go to the ring for a show, and the hint that solves a week takes Hint and the rough book away.
23. A run of picks in one cell is one step to undo and redo, as if its last option had been picked at once. It ends when the cell is left or pressed with the pointer, at an undo, or at any other change. A run that ends where it began adds no step, and what could be redone still can.
24. A pick made by keys in a closed cell never scrolls the page, even if it solves the row. The hand still acts the game out. For any other show the page goes to the ring, as when a row is solved by mouse, by finger or from a cell's open list, even by keys.
25. What a square does stays as it was picked while that week is open, even if the week is solved meanwhile.
26. With forced colors, light or dark, the ring's writing and marks are plain to see. A square that's out is hatched, or has its own cross.
27. A button that becomes disabled, such as a week's arrow that can go no further, keeps the keyboard's focus and shows it. Otherwise Tab skips it.
28. For a player using keys, the page never drops the focus, and whatever has it shows it. A cell shows it even after a click. A mark moves nothing, and moving the focus writes nothing.
29. "On to", pressed by a key, takes the focus to the picked day's button, in sight. So does anything else that would drop it, such as Back to another week, or widening the window until the cells beside the ring go. By mouse or finger, "On to" doesn't go to the table.
30. When the focused control goes in any other way, the part round it takes the focus: the buttons under the ring, the gossip, or the slip beside the ring. After Dismiss, the table's heading does. Such a part is marked only while the last thing pressed was a key, which may be Ctrl+Z. It's then brought into sight too, unless the page goes to the ring for a show.

## What's proved
These hold for every puzzle. The claims are in site/src/rules. Rule 1's way of counting is written out in brief.stet, which shares no code with the page's own count. The games, the marking, the hand and the chalk are each proved to follow it.

Three limits apply throughout:
- The proofs are about the puzzle, and stop short of the screen. Drawing it, putting it into words, and what a click or a key does are only tested.
- A scrap is "true" if the code's `Scrap.is_true` says so. That its sentence means the same is only tested.
- Most of the proofs don't rule out a crash or a hang. Counting out is proved to finish, and neither it nor rigging a game can crash, short of running out of stack. Some things are checked as the page runs instead, such as that a ring has five to eight children, one of them Pip.

| What's proved | Where | What's only tested |
|-|-|-|
| A game's order is the one that rule 1 gives for its start and length, and no other order keeps that rule. | counting.stet, game.stet | That the allowed lengths are 3 to 12. |
| Pip wins every game, and every length has a start that lets Pip win. | game.stet, puzzle.stet | Choosing the ring, and how many days a week has. |
| Every scrap of gossip is true. Only the answer fits both a day's gossip and its printed exits, even without Pip's crown. The whole table has one solution, though gossip may refer to the day before. | day.stet, puzzle.stet, row.stet | |
| A new row prints the winner and the exits that the day's clues rely on, and nothing else. | row.stet, setter.stet | |
| Less gossip changes no answer, printed exit or row's mark, and the rest of this table still holds with it on. The scraps that it leaves are the day's own, in their order, and it rightly counts those put away. | day.stet, puzzle.stet, verdict.stet | The tellers, and that scraps are put away just while the switch is on. |
| Each scrap that Less gossip leaves rules out a game that the others allow. That game may be one that Pip loses, so a player who uses the crown can do without one of the scraps on most days. | day.stet | That this game has all the printed exits, since the claim and the code share that check. Which of two spares goes. |
| A row never loses a printed exit, and nobody in it goes out twice. No length, start or square is both chosen and crossed off. Writing, rubbing out, choosing and crossing off change no more than rules 5 and 13 allow. A game is out just when its square, start or length is crossed off. | row.stet | Counting the games that are left, and that an option which the keys pass over leaves the row as it was. |
| A try is of the game that its start and length produce. Its stopping place is the first exit that can't agree with the printed exits or the crown, so the answer is never stopped. Writing in a game that agrees puts its start, its length and every exit in the row. | trial.stet | That the hand stops at that place, that the square is crossed off then and only then, and what ends a try. |
| A row is marked as solved exactly when it's the answer, and then it's the order that its own start and length produce. A full row that's miscounted is marked at its first wrong exit. | verdict.stet | That the hand stops at that exit. |
| The hand is given every beat of a game once and in order, each on the child who has it. It's only ever told to turn clockwise. | script.stet | Playing those beats, and turning seats into angles. |
| Given who's out and where a count begins, a child's chalk is just the beats up to 12 that land on them. | scene.stet | Working out who's out and where the count begins, from a row with gaps. |
| There's a hint until a row is solved, and it never contradicts the answer. Taking it does what it says, spoils nothing that was right, and never crosses off the answer. | hints.stet | The order of rule 17 and that its steps miss nothing, waiting for the day before, and that the hints come to an end. |
| A hint's reason is true. The scrap or exits that it cites do rule out what it crosses off. It's also right when it says that a length has no game left, that only one length is left, or where a rhyme has to start. | hints.stet, day.stet | |
| A saved row comes back whole, with its crosses. Whatever was saved, the row has its printed exits, and names nobody outside the ring. | saved_row.stet | The JSON, the browser's storage, and which puzzle a save belongs to. |

## What's only tested
- **That no week changes.** All 9,999 weeks of each level are compared with a hash of how they were published. In each, no child stands twice in the ring, and a day has one to seven scraps. The gate runs that test natively, and page tests open only a few weeks, so after a new version of Stet, run `stet test --js site/src/rules/published.tests` too. Work that the first release saved still opens.
- **That the sentences are true.** words/reader.tests is a player who goes by names and sentences alone, and shares no code with the page. For the first 52 weeks of each level, it holds each scrap's sentence against every start and length, and checks each hint from a blank row, with Less gossip off and on.
- **That the screen is enough.** The same player solves a week of each level from what the page shows, with Less gossip off and on, and follows the hand through a game in each size of ring.
- That following the hints solves a row, whatever was written in it, and that the chalk is right whichever of a game's exits are filled in.
- **That a keyboard is enough.** Tab reaches each day's cells, switch, rough book, hint and ring without turning to another day, and arrowing to an option leaves the same row as picking it at once. Keys cross off and try, and the focus has somewhere to go when a try's button or the rough book goes.
- **Rules 15 and 16.** The same player follows every game of the first 12 weeks of each level, and has to stop at the same exit with the same words. On the page, a try is ended in each way, both before and after its result.
- **Rule 17,** against a model that goes by the sentences, with generated weeks and crosses.
- **Rules 19 to 21.** For the first 52 weeks of each level, the same player puts scraps away by their sentences, and has to be left with the same words, tellers and order. On the page, the switch is worked after a hint, during and after a try, on a solved week and from another tab.
- **Rule 22.** Every control's place is compared before and after hints, crosses and undos, in eight windows from 310 to 1366 wide. No hint in the first 52 weeks of each level has more letters than the one that room is kept for.
- **Rule 23.** Drawn runs of keys, ended in each way, have to leave the same steps to undo and redo as picking each run's last option at once.
- **Rules 24 and 25.** Keys go through all the options of a week's last cell and back, in the table and beside the ring, in five windows. The scroll and the cell's place mustn't change on the way, and the screen has to end as it began.
- **Rule 26.** test/forced_colors.mjs takes pictures at seven stages of play, with Chromium's light and dark forced colors. Writing has to have a contrast of 4.5, and the ring's marks and the squares' of 3. Whether the children's figures and the marks look right can only be checked by eye, and no real high contrast theme has been tried.
- **Rule 27,** on both arrows, and on the other buttons as a row is undone and redone. That a disabled button shows the focus is only checked by eye.
- **Rules 28 to 30.** The scripts test/focus_*.mjs use real keys, clicks and taps, and compare a picture of the focus with one where nothing has it. A mark has to be in sight, move nothing, and have as many pixels at a contrast of 3 as a line all round it. They tab through the page in five scenes, two with forced colors, press Enter on each kind of control, and take controls away by a try's end, Undo, Redo, Back and a wider window. Whether a mark looks as plain as a button's can only be checked by eye. So can whether a marked cell is easy to read: in Seniors on a phone, the ring touches the writing.
- That the scraps, the rough book, Hint and the ring are in sight together at 1280 by 800, on Monday of Seniors week 7. That takes a scroll down the page, which the ring follows.
- **Rules 9 and 10,** and reading a typed week. Runs of typed numbers, arrows, levels and links are compared with a model after each move, and Back and Forward are tried on each kind of history.
- That a solved week keeps each day's gossip, and has its stamp in sight at 1280 by 800.
- **Rule 11,** and that the page speaks up just when damage has blanked its tables.
- **Rule 12,** by pressing each child at every stage of a row.
- All else that the page draws and does: the cells, the captions, taps, undo, saving, two tabs at once, the address, and the fit on a phone.

The sound runs without error in a test, but nobody has listened to it. The spoken names of the chalk and the squares are tested, and so is that Less gossip is a switch, that a try's result is a status, and that a refused week and an unreadable save are alerts, but the page hasn't been tried with a screen reader.

## The code
In site/src, rules/ has the puzzle, rules/proofs/ has its longer lemmas, words/ has its sentences, state/ has the vars and views/ draws them. The page tests are beside app.stet, and test/ has the scripts that look at forced colors and the focus.

Saved work and shared links name a puzzle by its level and week. So a change to how setter.stet or rumors.stet draws random numbers would change the puzzle that they open, and rules/published.tests then fails.

The page uses Stet's look, data table and its rules for moving among cells, undo, dialog, tooltips, shortcuts and icons. It leaves these parts:
- **The data table's grid and its stock rows and headers.** They edit and sort a record's fields, but here the columns are children who change each week, and the rows have to stay in order. Each cell is the browser's own select, which suits a phone, and is also why menus and combobox aren't used.
- **The data table's markup, for the rough book.** Its plain table can't be announced as a grid, and its grid selects blocks and edits fields, and has no place for headings that cross off a line.
- **Sortable.** It needs a whole order, and a row has gaps and exits that mustn't move.
- **Tabs.** The day is chosen by its row in the table. The boxes above the ring have none selected once a game is over.
- **Toasts.** A hint or a verdict has to stay while it's thought about. A refused week's message belongs beside its field, and goes when that's put right. The notice of an unreadable save may stay throughout play, when a toast would cover the ring's buttons.
