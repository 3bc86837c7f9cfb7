// What's being said about the day's game, and a place to cross off the lengths that it rules out.
import icons { Icon }
import ../rules/counting { all_lengths }
import ../state/sheet
import ../words/names { weekday }
import ../words/quotes { quote }
import ./figures { Portrait }
import ./report { Stamp }

// A solved week's stamp goes above the scraps, where no number of them can push it out of sight.
pub view GossipBoard() {
  <section class="gossip">
    <header>
      <h2>"{weekday(sheet.today)}’s gossip"</h2>
      if sheet.is_week_solved { <Stamp/> }
    </header>
    <ul class="scraps" key={sheet.today}>
      for index in 0..sheet.day.gossip.size { <ScrapOfPaper index={index}/> }
    </ul>
    if not sheet.is_week_solved {
      <Lengths/>
      <div class="hint">
        <button disabled={sheet.verdict is :solved} on.click={sheet.take_hint()}>
          <Icon name={icons.lightbulb}/>
          "Hint"
        </button>
        <Advice/>
      </div>
    } else if sheet.advice is not none {
      <Advice/>
    }
  </section>
}

view Advice() {
  <div role="status">
    if sheet.advice is some(advice) { <p class="advice">{advice}</p> }
  </div>
}

view ScrapOfPaper(index: Size) {
  live said = quote(sheet.puzzle, sheet.today, index)

  <li class="scrap">
    <Portrait child={@said.teller}/>
    <q>{@said.text}</q>
    <span class="teller">
      {@said.teller.label}
      if not sheet.puzzle.ring.has(@said.teller) { ", watching" }
    </span>
  </li>
}

view Lengths() {
  <div class="lengths" role="group" aria-labelledby="lengths-title">
    <span id="lengths-title">"Cross off the lengths it can’t be"</span>
    <div>
      for beats in all_lengths {
        <button
          class="plain length"
          aria-label="Cross off {beats}"
          aria-pressed={sheet.row.crosses.has(:length(beats))}
          on.click={sheet.toggle_cross(:length(beats))}
        >
          "{beats}"
        </button>
      }
    </div>
  </div>
}
