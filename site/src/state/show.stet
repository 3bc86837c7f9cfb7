// The hand acting out a game.
import ../rules/counting { Turn }
import ../rules/game { Game }
import ../rules/script { Beat, script }
import ./voice

pub data Frame { game: Game, beat: Beat }

// This is none unless a game is being acted out.
pub var frame: Frame? = none

const last_beat_pause = 900ms

// Acts out a game as far as the end of one turn.
pub action start(game: Game, last_turn: Turn) {
  restart if running

  for beat in script(game).filter(it => it.turn <= last_turn) {
    @frame = Frame { game, beat }
    is_last = beat.number == game.beats
    voice.sing(beat.number, is_last)
    await sleep(if is_last { last_beat_pause } else { pace(beat.turn) })
  }

  @frame = none
}

pub fn stop() {
  start.stop()
  @frame = none
}

// Children gabble a rhyme once everyone has heard it.
table pace(turn: Turn) -> Duration {
  0    => 400ms
  1    => 300ms
  else => 220ms
}
