# The Rigged Counting Rhyme

This is a logic puzzle that you play in a web page. Children in a ring count along a rhyme, and whoever gets the last beat steps out. Somehow Pip, the smallest, wins every day. From a few exits and some scraps of gossip, you work out who went out when, which child each rhyme started on, and how many beats it had.

## Solve a first day
Run `stet run --watch` in this folder, and open the address that it prints. With nothing saved, the page opens on Monday of Infants week 1. The table says that Fay was out 1st and that Pip won. Below it are the day's gossip and its rough book, which has a square for each possible game. A game is a child to start on and a number of beats, called its length.

1. The gossip says that the beats were even and fewer than 5. Press every length but 4 along the top of the rough book, to cross it off. There are 5 games left.
2. Pick **Try a game**, and press the square for 4 beats from Ben. The hand counts round the ring, and the page says "Beat 4 lands on Pip, who wasn’t out 1st." Now 4 games are left.
3. Press the square for 4 beats from Pip, and let the hand finish. This game fits the table and the gossip, so press **Write it in**.

The row now has Ben 2nd, Fay 1st, Gus 3rd, Ivy 4th, Start Pip and Beats 4, and the page says "Monday is solved! It was rigged with 4 beats from Pip."

You can also fill in a row's cells yourself, or tap the children in the ring as they go out. **Hint** helps when you're stuck, **Less gossip** makes a week harder, and **How to play** explains the rest.

## The rules that it keeps

### The puzzle
1. A rhyme has 3 to 12 beats, and may start on anyone. Beat 1 falls on the starting child. The count goes clockwise, skips those who are out, and resumes on the child after whoever just left.
2. Pip wins every game. The table prints the winner, as a crown, and the exits that the clues rely on, and no others.
3. All gossip is true. With the printed exits, it separates the answer from every other allowed start and length, including those that Pip would also win. The crown isn't counted as a clue for this, so it's only ever extra help.
4. A row is solved only if it's exactly the order that its start and length produce, and fits the clues. A solved week is stamped "Caught out!" and gets a report of Pip's rhymes. It keeps the picked day's gossip on show, without Hint and the rough book.

### The row and its rough book
5. Changing one entry leaves the rest of the row alone, except that nobody goes out twice, and nothing is both chosen and crossed off. Choosing a start or a length takes back its cross, and that of the square that the row then names. Crossing off a chosen start or length blanks it, and crossing off the row's square blanks both, but no exit.
6. A run of picks in one cell counts as its last option picked at once. So an option that the keys only pass over changes nothing, and the run is one step to undo and redo. It ends when the cell is left or pressed with the pointer, at an undo, or at any other change. A run that ends where it began adds no step, and what could be redone still can.
7. A game is out if its square, its start or its length is crossed off, and the rough book counts those that are left. Taking one cross back leaves all the others. Crosses are saved, shared between tabs, undone and rubbed out with their row.
8. A press on a square crosses it off or tries it. That stays as it was picked while the week is open, even if the week is solved meanwhile.

### The hand and tries
9. The hand can act out any row that's filled in, which is called a show. It points at the child who has the beat, and stops where a miscounted row goes wrong. The numbers chalked in front of a child are the beats that would land on them.
10. A try shows exactly the game that its start and length produce, from a full ring. It stops at the first exit that can't agree with the printed exits or the crown, whatever the gossip says and whatever is written. When the hand gets there, or at Skip, that square is crossed off as if by the player. So a try never crosses off the answer.
11. A try stays on show until it's put away, another begins, the work changes in any other way, or the day is left. One that's cut short crosses off nothing. Meanwhile the children and the boxes above the ring can't be pressed. "Write it in" is one step to undo, and starts no show.

### Hints and gossip
12. A hint takes one step and gives its reason. Both are right, so it never crosses off the answer. If a scrap on show mentions the day before, the hints wait until that row is solved.
13. Hints first take back mistakes, one each, and a cross on the answer's length, start or square is one. While the row has no length and several are uncrossed, they go by the gossip about length, then by each scrap that's only about the start, and then cross off every length whose only game with the earliest printed exit is out. Only then do they count games through.
14. Less gossip puts spare scraps away and says how many, on solved weeks too, so that what's on show settles the day and all of it is needed.
    - A scrap is spare if the printed exits and the other scraps settle the day without it. The crown isn't counted, and gossip about the day before goes by that day's answer, whatever is written.
    - Scraps are weighed first to last, each against those that haven't been put away, so of two that could go, the earlier does. That doesn't always leave the fewest. The rest keep their words, tellers and order.
    - Hints and verdicts use and quote only the scraps on show. Switching clears the last hint's words in every tab, and never changes the work, what can be undone, a try, or which rows are solved.
    - It's off at first. The browser remembers it as one setting for every level, week and tab, and it isn't in the address.

### Weeks and saved work
15. There are three levels, of five, six and eight children, and each numbered week is another puzzle. A link or saved work goes on opening the same puzzle, with the same clues and crosses. Only Less gossip changes which clues are on show.
16. The week shown, the address and the puzzle always agree, except for a number that's still being typed. A link moves your place, as any week that you open does. Moving between weeks never changes the work in any of them, and nor does a key that's pressed in the week's field.
17. A typed week opens at Enter or when its field is left, and Escape puts the number back. It's digits alone, worth 1 to 9999, with any spaces around it and leading zeros. Anything else opens nothing, and the page says so until you type again, press Escape in the field or open another week.
18. Work is kept in the browser. A save that can't be read is set aside whole, under "tables.unread", before anything is written over it. A page that opens on one says so until the notice is dismissed, and can be played meanwhile.

### Keys and the focus
19. Enter on a day picks it, and Tab visits only that day's cells. Space works Less gossip, Ctrl+Z undoes, and Ctrl+Shift+Z redoes. The squares are one Tab stop, with arrows between them. X crosses one off, T tries it, and Enter or Space is a press on it.
20. For a player using keys, the page never drops the focus, and whatever has it shows it. A cell shows it even after a click. A mark moves nothing, and moving the focus writes nothing.
    - A child is announced as disabled exactly when they can't be tapped. A child or a button that becomes disabled keeps the focus, though Tab otherwise skips a disabled button.
    - Putting a try away takes the focus back to its square.
    - "On to", if it's pressed by a key and not a pointer, takes the focus to the picked day's button, in sight. So does anything else that would drop it, such as Back to another week, or widening the window until the cells beside the ring go.
    - When the focused control goes in any other way, the part round it stands in: the buttons under the ring, the gossip, or the slip beside the ring. After Dismiss, the table's heading does. A stand-in is marked only while the last thing pressed was a key, which may be Ctrl+Z. It's then brought into sight too, unless the page goes to the ring.

### Scrolling and looks
21. The page goes to the ring for a show or a try, as when a row is solved by mouse, by finger or from a cell's open list, even with keys. But a pick made by keys in a closed cell never scrolls the page, even if it solves the row and the hand acts it out.
22. A hint's words move nothing that can be pressed, as they come, change or go, however the page is scrolled. The page keeps room for the longest hint, and for the longest caption under the ring. A hint that solves a row or a week still has the effects of rules 4 and 21.
23. With forced colors, light or dark, the ring's writing and marks are plain to see. A square that's out is hatched, or has its own cross.

## Limits
- Stet's pages are experimental, and this one has only been tried in Chromium. Nobody has tried it with a screen reader or a real high contrast theme, or listened to its sound.
- A browser that's killed can lose up to its last minute of work. One unreadable value in a save, which the page itself never writes, blanks every week.
- Pressing a level opens its latest week from any tab, even if that level is already picked. If that's another week, the steps to undo go, though the work is kept.
- On a phone on its side, a try's result and buttons are below the screen, and need a scroll.
- If a row is put right while the hand is still acting out its mistake, the page doesn't go to the ring again for the new show.
- A day's spoken name doesn't say whether it's solved.
- Back and Forward put the scroll where it was, which may leave the focus out of sight.
- In Seniors on a phone, a cell's focus mark touches its writing.
- In a wide window about 500 high, a focused button under the ring may be only partly in sight.

## What's proved
These hold for every puzzle, and their claims are in site/src/rules. The way of counting is written out in brief.stet, which shares no code with the page's own count.

- A game's order is the only one that rule 1 allows for its start and length, and Pip wins every day's game.
- Every scrap is true. Only the answer fits a day's gossip and printed exits, even without the crown, so the whole table has one solution.
- Less gossip changes no answer, printed exit or verdict. It leaves the day's own scraps in their order, and rightly counts the rest. Each one that it leaves rules out a game that the others allow, though that may be a game that Pip loses.
- A new row prints just what rule 2 says, and never loses it. Writing and crossing off change no more than rule 5 allows, and a game is out just when rule 7 says.
- A row is marked as solved exactly when it's the answer. A full row that's miscounted is marked at its first wrong exit.
- A try is of the right game, and its stopping place is the one in rule 10, so the answer is never stopped. Writing in a game that agrees with the table puts all of it in the row.
- The hand is given every beat once and in order, on the child who has it, and is only told to turn clockwise. Given who's out and where a count begins, the chalk is right.
- There's a hint until a row is solved. It never contradicts the answer, and its reason is true. Taking it does what it says, spoils nothing that was right, and never crosses off the answer.
- A saved row comes back whole, with its crosses. Whatever was saved, the row has its printed exits, and names nobody outside the ring.

The proofs stop short of the screen, and a scrap is "true" in them if the code's `Scrap.is_true` says so. Counting out is proved to finish, and neither it nor rigging a game can crash, short of running out of stack, but most of the other proofs don't rule out a crash or a hang. That a ring has five to eight children, one of them Pip, is checked as the page runs.

## What's only tested
- **The sentences** are checked by a model player, words/reader.tests, who goes by names and words alone. It reads the gossip and the hints of each level's first 52 weeks and the tries of the first 12, and solves a week of each level from the screen.
- **No week changes.** Every week is compared with a hash of how it was published. That test runs natively, so after a new version of Stet, run `stet test --js site/src/rules/published.tests` too.
- **Some parts of the puzzle have no claim.** They are the range of lengths, the choice of ring and days, the order of the hints, their waiting for the day before and their coming to an end, the count of games left, the chalk of a row with gaps, who tells a scrap, and which spare scrap goes. The claim that each scrap is needed also shares the code's check that a game has the printed exits.
- **All that the page draws and does** is tested by playing it. That covers where the hand stops, what ends a try, runs of picks, undo, saving, two tabs, the address, scrolling, spoken names and the fit on a phone.
- **Forced colors and the focus's marks** are measured in pictures. Whether they look right, and whether a disabled button shows the focus, is only checked by eye.

## The code
    stet test           # runs the tests, some of which need Chromium
    stet test --scripts # also runs the scripts in test/, which need node
    stet prove          # proves the claims
    stet release        # writes the site to site/dist

In site/src, rules/ has the puzzle, rules/proofs/ has its longer lemmas, words/ has its sentences, state/ has the vars and views/ draws them. In state/, the player's changes to a row go through edits.stet, work.stet keeps the rows and their steps to undo, navigation.stet opens weeks and days, stage.stet says what the ring shows, and scroll.stet does the scrolling.

The page tests are beside app.stet, with a file for each subject: table, key_runs, undoing, rough_book, trying, show, ring, hints, gossip, weeks, week_field, saving, focus, layout and solving. Each begins by saying what belongs in it, and playing.tests has the steps that they share. The scripts in test/ look at forced colors and the focus in pictures.

Saved work and shared links name a puzzle by its level and week. So a change to how setter.stet or rumors.stet draws random numbers would change the puzzle that they open, and rules/published.tests then fails.

The page uses Stet's look, data table and its rules for moving among cells, undo, dialog, tooltips, shortcuts and icons. It leaves these parts:
- **The data table's grid and its stock rows and headers.** They edit and sort a record's fields, but here the columns are children who change each week, and the rows have to stay in order. Each cell is the browser's own select, which suits a phone, and is also why menus and combobox aren't used.
- **The data table's markup, for the rough book.** Its plain table can't be announced as a grid, and its grid selects blocks and edits fields, and has no place for headings that cross off a line.
- **Sortable.** It needs a whole order, and a row has gaps and exits that mustn't move.
- **Tabs.** The day is chosen by its row in the table. The boxes above the ring have none selected once a game is over.
- **Toasts.** A hint or a verdict has to stay while it's thought about. A refused week's message belongs beside its field, and goes when that's put right. The notice of an unreadable save may stay throughout play, when a toast would cover the ring's buttons.
