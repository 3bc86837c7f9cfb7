import widgets/shortcuts { Command }
import widgets/tooltips
import ./state/edits
import ./state/focus
import ./state/scroll
import ./state/sheet
import ./state/work
import ./views/erasers { Erasers }
import ./views/exit_table { ExitTable }
import ./views/gossip_board { GossipBoard }
import ./views/help { Help }
import ./views/loss_notice { LossNotice }
import ./views/playground { Playground }
import ./views/report { Report }
import ./views/week_picker { WeekPicker }

type Shortcut = undo | redo

const commands: List<Command<Shortcut>> = [
  Command { id: :undo, label: "Undo", keys: "mod+z" },
  Command { id: :redo, label: "Redo", keys: "mod+shift+z" },
]

view Page() {
  var listener = shortcuts.Listener()

  fn press(event: KeyEvent) {
    match @listener.press(event, commands) {
      some(:undo) => edits.retrace(:undo)
      some(:redo) => edits.retrace(:redo)
      none => {}
    }
  }

  <div class="page light" class.using-keys={focus.is_using_keys} on.keydown={press(event)}>
    <header class="masthead">
      <hgroup>
        <h1>"The " <em>"Rigged"</em> " Counting Rhyme"</h1>
        <p>"Whoever gets the last beat is out, yet little Pip wins every day. Work out how."</p>
      </hgroup>
      <div class="controls"><WeekPicker/><Help/></div>
    </header>
    <LossNotice/>
    <main key={(sheet.choice.level, sheet.choice.week)} style.min-height="{scroll.least_height}px">
      <div class="notebook">
        <section>
          <header>
            <h2 id="table-heading" class="stand-in" tabindex="-1">"Who went out when"</h2>
            <Erasers/>
          </header>
          if sheet.choice.level == :infants {
            <p class="brief">
              "Use the gossip to fill in each row: the order they went out, the child the rhyme started on, and how many beats it had."
            </p>
          }
          <ExitTable/>
        </section>
        <GossipBoard/>
        if work.is_week_solved { <Report/> }
      </div>
      <Playground/>
    </main>
    <tooltips.Tooltips/>
  </div>
}
