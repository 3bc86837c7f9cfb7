// The hand acting out a game.
import ../rules/counting { Turn }
import ../rules/game { Game }
import ../rules/script { Beat, script }
import ../rules/trial { Trial }
import ./voice

pub data Frame { game: Game, beat: Beat }

// This is none unless a game is being acted out.
pub var frame: Frame? = none

// The game that's being tried, which stays on show after the hand has finished.
pub var trial: Trial? = none

// This is the trial once the hand has reached its last beat, or has skipped there.
pub live result = if @trial is some(trial) and is_at_end(@frame, trial) { trial } else { none }

// Shows are numbered from 1, and this is the latest to have begun.
pub var number = 0

const last_beat_pause = 900ms

// Acts out a game as far as the end of one turn.
pub action start(game: Game, last_turn: Turn) {
  restart if running

  @number += 1
  for beat in script(game).filter(it => it.turn <= last_turn) {
    @frame = Frame { game, beat }
    is_last = beat.number == game.beats
    voice.sing(beat.number, is_last)
    await sleep(if is_last { last_beat_pause } else { pace(beat.turn) })
  }

  @frame = none
}

pub fn try_out(tried: Trial) {
  @trial = tried
  start(tried.game, tried.last_turn())
}

fn is_at_end(playing: Frame?, tried: Trial) -> Bool {
  beat = playing?.beat else return true
  beat.turn == tried.exits().size - 1 and beat.number == tried.game.beats
}

pub fn skip() {
  start.stop()
  @frame = none
}

// Unlike skipping, this puts a trial away, whether or not it has come to a result.
pub fn stop() {
  skip()
  @trial = none
}

// Children gabble a rhyme once everyone has heard it.
table pace(turn: Turn) -> Duration {
  0    => 400ms
  1    => 300ms
  else => 220ms
}
