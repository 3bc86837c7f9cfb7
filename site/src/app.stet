import ./state/sheet
import ./views/exit_table { ExitTable }
import ./views/gossip_board { GossipBoard }
import ./views/playground { Playground }
import ./views/week_picker { WeekPicker }

view Page() {
  <div class="page light">
    <header class="masthead">
      <hgroup>
        <h1>"The " <em>"Rigged"</em> " Counting Rhyme"</h1>
        <p>"Little Pip picks the rhyme, and little Pip wins every day. Work out how."</p>
      </hgroup>
      <div class="controls"><WeekPicker/></div>
    </header>
    <main key={(sheet.choice.level, sheet.choice.week)}>
      <div class="notebook">
        <section>
          <header><h2>"Who went out when"</h2></header>
          <ExitTable/>
        </section>
        <GossipBoard/>
      </div>
      <Playground/>
    </main>
  </div>
}
