# The Rigged Counting Rhyme

A playground logic puzzle. Children in a ring count along a rhyme, and whoever gets the last beat steps out. Somehow Pip, the smallest, wins every day. From a few exits and some scraps of gossip, you work out who went out when, who each rhyme started on, and how many beats it had.

    stet run --watch    # serves the page, and prints its address
    stet test           # runs the tests, some of which need Chromium
    stet prove          # proves the claims
    stet release        # writes the site to site/dist

It's written in Stet, whose pages are experimental. It has only been tried in Chromium.

## Playing
- Pick a day in the table, read its gossip, and cross off the lengths that it rules out.
- Fill in the row's cells, or tap the children in the ring as they go out. The numbers chalked in front of a child are the beats that would land on them.
- A pointing hand acts out any row that's filled in. If the row is miscounted, the hand stops where they disagree.
- **Hint** takes one step and gives its reason, or takes back a mistake. Ctrl+Z undoes, and Ctrl+Shift+Z redoes.
- There are three levels, of five, six and eight children, and each numbered week is another puzzle. The address names the puzzle, so you can send it to a friend. Your work is kept in the browser.

## The rules that it keeps
1. A rhyme has 3 to 12 beats, and may start on anyone. Beat 1 falls on the starting child. The count goes clockwise, skips those who are out, and resumes on the child after whoever just left.
2. A row is solved only if it's exactly the order that its start and length produce, and fits the clues.
3. Pip wins every game.
4. All gossip is true. It's added until, together with the printed exits, it separates the answer from every other allowed start and length, including those that Pip would also win. Pip's crown isn't counted as a clue for this, so it's only ever extra help.

## What's proved
These hold for every puzzle, in calls that return. The claims are in site/src/rules.

| What | Where |
|-|-|
| Finding the next child passes over those who are out, and nobody else. Each child goes out once, on the last beat of a count. | counting.stet |
| Pip wins every game. The start is found by trying each one, so this is checked as each game is made. | game.stet, puzzle.stet |
| Every scrap of gossip is true, and no other start and length fits a day's clues. | day.stet |
| The whole table has one solution, even though gossip may refer to the day before. | puzzle.stet |
| A row is marked as solved exactly when it's the answer, and then it's the order that its own start and length produce. | verdict.stet |
| A row never loses a printed exit, or has a child going out twice. | row.stet |
| The child who's chosen for the hand to point at is never out, and on the last beat is the one who goes next. | script.stet |
| The hint that's chosen never contradicts the answer. | hints.stet |

## What's only tested
- That the count moves on one child to a beat, and resumes in the right place. The claims share those two functions with the code, so every ring, start and length is compared with a separate model, a queue.
- That every rhyme has a start that lets Pip win. All the cases are tried.
- That each kind of gossip means what its sentence says, and that the table prints the exits that the clues rely on.
- That hints are applied and worded rightly, and that following them solves the row.
- That a day has at least one scrap, and in the first year's weeks no more than seven.
- All that the page draws and does: the table, the chalk, the order of the hand's beats, undo, saving, two tabs at once, the address, and the fit on a phone.

The sound runs without error in a test, but nobody has listened to it. The page hasn't been tried with a screen reader.

## The code
In site/src, rules/ has the puzzle, words/ has its sentences, state/ has the vars and views/ draws them. The page tests are beside app.stet.

Saved work and shared links name a puzzle by its level and week. So a change to how setter.stet or rumors.stet draws random numbers changes the puzzle that they open.

The page uses Stet's look, data table, undo, dialog, tooltips, shortcuts and icons. It leaves these parts:
- **The data table's grid and its stock rows and headers.** They edit and sort a record's fields, but here the columns are children who change each week, and the rows have to stay in order. Each cell is the browser's own select, which suits a phone, and is also why menus and combobox aren't used.
- **Sortable.** It needs a whole order, and a row has gaps and exits that mustn't move.
- **Tabs.** The day is chosen by its row in the table. The boxes above the ring have none selected once a game is over.
- **Toasts.** A hint or a verdict has to stay while it's thought about.
