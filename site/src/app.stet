import ./views/exit_table { ExitTable }
import ./views/gossip_board { GossipBoard }
import ./views/playground { Playground }

view Page() {
  <div class="page light">
    <header class="masthead">
      <hgroup>
        <h1>"The " <em>"Rigged"</em> " Counting Rhyme"</h1>
        <p>"Little Pip picks the rhyme, and little Pip wins every day. Work out how."</p>
      </hgroup>
    </header>
    <main>
      <div class="notebook">
        <section>
          <header><h2>"Who went out when"</h2></header>
          <ExitTable/>
        </section>
        <GossipBoard/>
      </div>
      <Playground/>
    </main>
  </div>
}
