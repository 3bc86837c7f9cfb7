// The ring, with the day's exits in order and a line that says what's going on.
import browser
import icons { Icon }
import ../rules/counting { Turn }
import ../rules/trial { Trial }
import ../state/edits
import ../state/focus
import ../state/navigation
import ../state/sheet
import ../state/show
import ../state/stage
import ../state/voice
import ../state/work
import ../words/captions { caption, longest_caption, trial_result }
import ../words/names { ordinal, weekday }
import ../words/rhymes { rhyme }
import ../words/squares { name_game }
import ./button { Button }
import ./cells { BeatsCell, StartCell }
import ./ring { Ring }
import ./room { Room }
import ./rough_book { square_id }

pub view Playground() {
  <section id="playground" class="playground" aria-label="The playground">
    <CountSlip/>
    <div class="turns" role="group" aria-label="The count to look at">
      for turn in 0..sheet.puzzle.size - 1 { <TurnButton turn={turn}/> }
    </div>
    <Ring/>
    <Caption/>
    // This takes the focus if one of a try's buttons goes by itself.
    <div class="buttons stand-in" role="group" aria-label="The show" tabindex="-1">
      <button
        class="chalk icon"
        aria-label="Sound"
        data-tip="Sound"
        aria-pressed={voice.is_on}
        on.click={voice.toggle()}
      >
        <Icon name={if voice.is_on { icons.volume_2 } else { icons.volume_x }}/>
      </button>
      if show.trial is some(trial) { <TrialButtons trial={trial}/> } else { <ActButton/> }
      if work.verdict is :solved { <OnwardButton/> }
    </div>
  </section>
}

// On a phone the table is a screen away from the ring, so two of its cells are repeated here. The
// slip takes the focus if Undo opens another day, and a wider window hides it.
view CountSlip() {
  <div class="slip stand-in" tabindex="-1" on.mount={focus.leave_when_hidden(element)}>
    <b>"{weekday(sheet.today)}:"</b>
    <BeatsCell key={sheet.today} day={sheet.today} label="Beats to try"/>
    <span>"beats from"</span>
    <StartCell key={sheet.today} day={sheet.today} label="Start to try"/>
  </div>
}

// A screen reader hears the verdict at once, and isn't made to listen to every beat. A try's result
// waits for the hand, since one that's cut short has none.
view Caption() {
  <Room class="words" longest={longest_caption}>
    if show.frame is some(frame) {
      <p class="rhyme">
        for i, word in rhyme(frame.game.beats) key i {
          <span class.now={i + 1 == frame.beat.number}>{word}</span>
          " "
        }
      </p>
    }
    <p class="caption" class.sr-only={show.frame is not none} role="status">
      if show.result is some(trial) {
        {trial_result(sheet.puzzle, trial)}
      } else if show.trial is some(trial) {
        "Trying {name_game(sheet.puzzle, trial.game.start, trial.game.beats)}."
      } else {
        {caption(sheet.puzzle, sheet.today, work.row, stage.shown_turn)}
      }
    </p>
  </Room>
}

view ActButton() {
  live is_acting = show.frame is not none

  <Button
    id="act"
    class="chalk"
    is_off={work.verdict is :unfinished}
    on.press={if @is_acting { show.stop() } else { stage.act_out() }}
  >
    <Icon name={if @is_acting { icons.skip_forward } else { icons.pointer }}/>
    if @is_acting { "Skip" } else { "Act it out" }
  </Button>
}

view TrialButtons(trial: Trial) {
  fn skip() {
    show.skip()
    Window.focus("put-away")
  }

  fn put_away() {
    Window.focus(square_id(trial.game.start, trial.game.beats))
    show.stop()
  }

  fn write_in() {
    Window.focus("act")
    edits.write_in(trial)
  }

  if show.frame is not none {
    <button class="chalk" on.click={skip()}><Icon name={icons.skip_forward}/>"Skip"</button>
  }
  <button id="put-away" class="chalk" on.click={put_away()}>"Put it away"</button>
  if show.frame is none and trial.clash is none and work.verdict is not :solved {
    <button class="chalk bright" on.click={write_in()}>"Write it in"</button>
  }
}

view OnwardButton() {
  if work.next_unsolved is some(day) {
    <OnTo place={weekday(day)} on.press={navigation.open_day(day)}/>
  } else if sheet.choice.weeks_later(1) is some(next) {
    <OnTo place="week {next.week}" on.press={navigation.open_week(next)}/>
  }
}

view OnTo(place: Str, on.press) {
  fn go_on() {
    on.press()
    focus.go_to_today_if_using_keys()
  }

  <button class="chalk bright" on.click={go_on()}>"On to {place}"</button>
}

// In a try, it only shows an exit. That isn't in the table, so a screen reader is given it here.
view TurnButton(turn: Turn) {
  live is_trying = show.trial is not none

  <button
    class="plain turn"
    class.written={work.row.printed[turn] is none}
    class.tried={@is_trying}
    aria-label={if not @is_trying { "{ordinal(turn)} count" }}
    disabled={@is_trying}
    aria-pressed={turn == stage.shown_turn}
    on.click={stage.look_at(turn)}
  >
    <small>"{ordinal(turn)} out"</small>
    <b>
      if stage.shown_exits[turn] is some(seat) { {sheet.puzzle.name(seat)} } else { "?" }
    </b>
  </button>
}
