// The ring of children, with the beats chalked in front of them and the hand in the middle.
import math { tau }
import ../rules/children { smallest }
import ../rules/counting { Seat }
import ../state/sheet
import ../state/show
import ../state/stage
import ../state/taps
import ../state/work
import ../words/names { ordinal }
import ../words/squares { name_game }
import ./figures { Figure, Mood }

// These are distances from the middle of the ring.
const chalk_radius = 102.0
const ring_radius = 180.0
const outside_radius = 226.0

pub view Ring() {
  <svg class="ring" viewBox="-270 -262 540 524" role="group" aria-label="The ring">
    <circle class="line" r={ring_radius}/>
    <circle class="line retraced" r={ring_radius + 3.0} cx="2" cy="-1"/>
    for seat in 0..sheet.puzzle.size {
      <path
        class="line"
        d="M-6 -8L5 0L-6 8"
        transform="rotate({degrees(seat) + degrees(1) / 2.0}) translate(0 {-ring_radius})"
      />
      <ChalkedBeats seat={seat}/>
    }
    if show.frame is some(frame) {
      // A try that takes over gets a new hand, or this one would spin back through its laps.
      <Hand
        key={(frame.game.start, frame.game.beats)}
        seats_turned={frame.beat.seats_turned}
        is_reaching={true}
      />
    } else if show.trial is some(trial) and trial.clash is some(turn) {
      <Hand seats_turned={trial.game.order[turn]} is_reaching={true}/>
    } else if stage.scene.first_beat is some(seat) {
      <Hand seats_turned={seat} is_reaching={false}/>
    } else if stage.shown_turn < stage.last_turn {
      <text class="unknown" y="36" aria-hidden="true">"?"</text>
    }
    if show.trial is some(trial) {
      <text class="trying" x="-266" y="-240">
        "Trying"
        <tspan x="-266" dy="24">
          {name_game(sheet.puzzle, trial.game.start, trial.game.beats)}
        </tspan>
      </text>
    }
    for seat in 0..sheet.puzzle.size { <Player seat={seat}/> }
  </svg>
}

fn degrees(seats: Int) -> F64 { 360.0 * F64(seats) / F64(sheet.puzzle.size) }

// Seat 0 is at the top.
fn place(seat: Seat, radius: F64) -> (F64, F64) {
  angle = tau * F64(seat) / F64(sheet.puzzle.size)
  ((radius * angle.sin()).round(), (-radius * angle.cos()).round())
}

view Player(seat: Seat) {
  live child = sheet.puzzle.ring[seat]
  live is_out = stage.scene.out.has(seat)
  live is_winner =
    not @is_out and stage.shown_turn == stage.last_turn and stage.scene.out.size == stage.last_turn
  live is_pointed_at = show.frame?.beat.seat == seat
  live is_caught = @is_pointed_at and show.frame?.beat.number == show.frame?.game.beats
  live mood: Mood = if @is_out {
    :glum
  } else if @is_caught {
    :startled
  } else if @is_winner {
    :gleeful
  } else {
    :smiling
  }

  live at =
    place(seat, if @is_out { outside_radius } else if @is_winner { 0.0 } else { ring_radius })

  <g
    class="player"
    class.out={@is_out}
    class.pointed_at={@is_pointed_at}
    class.winner={@is_winner}
    class.smallest={@child == smallest}
    style.translate="{@at.0}px {@at.1}px"
    role="button"
    tabindex="0"
    aria-label="{if taps.is_choosing_start { "Start on" } else { "Count out" }} {@child.label}"
    aria-disabled={not taps.can_tap(seat)}
    on.click={taps.tap(seat)}
    on.keydown.enter={taps.tap(seat)}
    on.keydown.space.prevent={taps.tap(seat)}
  >
    <circle class="halo" r="48"/>
    <g class="body">
      <Figure child={@child} mood={@mood}/>
      if @is_winner {
        <path class="crown" d="M-13 -14L-17 -33L-7 -25L0 -37L7 -25L17 -33L13 -14Z"/>
      }
    </g>
    if @is_out and stage.shown_exits.find(seat) is some(turn) {
      <text class="exit" x={if @at.0 < 0.0 { -31 } else { 31 }} y="-26">
        {ordinal(turn)}
      </text>
    }
  </g>
}

// The numbers are in rows of up to three, centered on their place.
view ChalkedBeats(seat: Seat) {
  live beats = stage.scene.beats_on(sheet.puzzle.size, seat)
  live at = place(seat, chalk_radius)

  if @beats.is_empty() { return }
  <g
    class="beats"
    data-seat={seat}
    transform="translate({@at.0} {@at.1})"
    role="img"
    aria-label="Beats on {sheet.puzzle.name(seat)}: {@beats.map(beat => "{beat}").join(", ")}"
  >
    across = if @beats.size > 4 { 3 } else { 2 }
    rows = @beats.size.ceil_div(across)
    for i, beat in @beats key i {
      in_row = min(across, @beats.size - i / across * across)
      <g
        class.chosen={work.row.beats == beat}
        class.ruled_out={not work.row.allows(beat)}
        transform="translate({i % across * 26 - (in_row - 1) * 13} {i / across * 24 - (rows - 1) * 12})"
      >
        <circle r="13"/>
        <text y="6">"{beat}"</text>
      </g>
    }
  </g>
}

// It's drawn pointing up, at seat 0.
view Hand(seats_turned: Int, is_reaching: Bool) {
  <g class="hand" class.reaching={is_reaching} style.rotate="{degrees(seats_turned)}deg">
    <path
      class="glove"
      d="M-15 26Q-25 16 -30 2Q-33 -8 -26 -9Q-20 -9 -15 1L-8 -8V-57A7.5 7.5 0 0 1 7 -57V-22Q15 -27 18 -17Q27 -20 28 -9Q36 -10 35 1Q34 18 21 26Z"
    />
    <path class="creases" d="M7 -22V-7M18 -17V-4M28 -9L27 1"/>
    <rect class="cuff" x="-19" y="25" width="44" height="14" rx="4"/>
  </g>
}
