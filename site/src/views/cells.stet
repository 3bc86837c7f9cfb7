// The cells of the table.
import icons { Icon }
import ../rules/counting { Beats, Seat, all_lengths }
import ../state/edits
import ../state/navigation
import ../state/scroll
import ../state/sheet
import ../state/work
import ../words/names { ordinal, weekday }

pub view ExitCell(day: Size, seat: Seat) {
  live row = work.rows[day]
  live turn = @row.turn_of(seat)

  if @turn == sheet.puzzle.size - 1 {
    <span class="printed crown"><Icon name={icons.crown}/><span class="sr-only">"Won"</span></span>
  } else if @row.is_printed(seat) and @turn is some(turn) {
    <span class="printed">{ordinal(turn)}</span>
  } else {
    <Blank
      day={day}
      label="{sheet.puzzle.name(seat)} on {weekday(day)}"
      written={@turn}
      on.pick={edits.pick_exit(seat, value)}
    >
      for turn in 0..sheet.puzzle.size if @row.printed[turn] is none {
        <option value="{turn}">{ordinal(turn)}</option>
      }
    </Blank>
  }
}

pub view StartCell(day: Size, label: Str) {
  <Blank day={day} label={label} written={work.rows[day].start} on.pick={edits.pick_start(value)}>
    for seat in 0..sheet.puzzle.size {
      <option value="{seat}">{sheet.puzzle.name(seat)}</option>
    }
  </Blank>
}

pub view BeatsCell(day: Size, label: Str) {
  <Blank
    day={day}
    label={label}
    written={work.rows[day].beats}
    on.pick={edits.pick_beats(if value is some(number) { Beats.of(number) } else { none })}
  >
    for beats in all_lengths {
      <option value="{beats}">"{beats}"</option>
    }
  </Blank>
}

// A cell for the player to fill in. Its options' values are numbers. Going to it opens its day,
// so Tab skips the other days' cells on its way to the gossip and the ring.
view Blank(day: Size, label: Str, written: Size?, children: view(), on.pick: Size?) {
  live text = written.map(n => "{n}") else ""

  // Whether a key is down that picks in the closed cell, and doesn't open its list.
  var is_picking_closed = false

  fn end_run() {
    @is_picking_closed = false
    work.end_run()
  }

  fn pick(chosen: Str) {
    navigation.open_day(day)
    on.pick(if chosen.to_int() is some(number) { Size.of(number) } else { none })
  }

  <select
    aria-label={label}
    class.solved={work.verdicts[day] is :solved}
    class.blank={written is none}
    tabindex={if day == sheet.today { 0 } else { -1 }}
    value={@text}
    on.focus={navigation.open_day(day)}
    on.keydown={@is_picking_closed = not event.alt and event.key is not " " | "Enter" | "F4"}
    on.keyup={@is_picking_closed = false}
    on.change={if @is_picking_closed { scroll.hold_still(() => pick(value)) } else { pick(value) }}
    on.pointerdown={end_run()}
    on.blur={end_run()}
  >
    <option value="">"?"</option>
    children()
  </select>
}
