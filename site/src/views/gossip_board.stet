// What's being said about the day's game, and a place to cross off the games that it rules out.
import icons { Icon }
import ../state/hinting
import ../state/satchel
import ../state/sheet
import ../state/work
import ../words/advice { longest_hint, longest_solving_hint }
import ../words/names { weekday }
import ../words/quotes { quote }
import ./button { Button }
import ./figures { Portrait }
import ./report { Stamp }
import ./room { Room }
import ./rough_book { RoughBook }

// A solved week's stamp goes above the scraps, where no number of them can push it out of sight.
// The board takes the focus if the week is solved while it's in the rough book.
pub view GossipBoard() {
  <section class="gossip stand-in" tabindex="-1">
    <header>
      <h2>"{weekday(sheet.today)}’s gossip"</h2>
      <LessGossipSwitch/>
      if work.is_week_solved { <Stamp/> }
    </header>
    <ul class="scraps" key={sheet.today}>
      for index in 0..sheet.day.gossip.size { <ScrapOfPaper index={index}/> }
    </ul>
    match sheet.day.scraps_put_away {
      0 => {}
      count => <p class="spares">
        "{count.with_noun("spare scrap is", "spare scraps are")} put away."
      </p>
    }
    <RoughBook/>
    if not work.is_week_solved {
      <div class="hint">
        <Button class="hint-button" is_off={work.verdict is :solved} on.press={hinting.take_hint()}>
          <Icon name={icons.lightbulb}/>
          "Hint"
        </Button>
        <Advice longest={longest_hint}/>
      </div>
    } else {
      <Advice longest={longest_solving_hint}/>
    }
  </section>
}

view LessGossipSwitch() {
  <label class="less-gossip">
    <input
      type="checkbox"
      role="switch"
      checked={satchel.wants_less_gossip}
      on.change={satchel.set_less_gossip(checked)}
    />
    "Less gossip"
  </label>
}

view Advice(longest: Str) {
  <Room class="advice-room" longest={longest} role="status">
    if hinting.advice is some(advice) { <p class="advice">{advice}</p> }
  </Room>
}

view ScrapOfPaper(index: Size) {
  live said = quote(sheet.puzzle, sheet.today, index)

  <li class="scrap">
    <Portrait child={@said.teller}/>
    <q>{@said.text}</q>
    <span class="teller">
      {@said.teller.label}
      if not sheet.puzzle.ring.has(@said.teller) { ", watching" }
    </span>
  </li>
}
