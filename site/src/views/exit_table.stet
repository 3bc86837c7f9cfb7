// The table of children against games.
import fields
import icons { Icon }
import extra/data_table
import ../rules/counting { Beats, Seat, all_lengths }
import ../state/sheet
import ../words/names { ordinal, weekday }
import ./figures { Portrait }

data Line { day: Size }
Line is fields.Fields

pub view ExitTable() {
  live lines = List.filled_by(sheet.rows.size, day => Line { day })

  // A child's column has their seat number as its field.
  live columns = [heading("day", "Game")]
    + List.filled_by(sheet.puzzle.size, seat => heading("{seat}", sheet.puzzle.name(seat)))
    + [heading("start", "Start"), heading("beats", "Beats")]
  live table = data_table.table(@lines, line => "{line.day}", @columns)

  <data_table.Table table={@table} label="Who went out when" cards={false} class="exit-table">
    view header(index, column) {
      <th scope="col">
        if sheet.puzzle.ring.get(index - 1) is some(child) { <Portrait child={child}/> }
        {column.label}
      </th>
    }
    view row(_, row) { <GameRow day={row.record.day}/> }
  </data_table.Table>
}

fn heading(field: Str, label: Str) -> data_table.Column {
  data_table.column(field, label, has_data: false)
}

view GameRow(day: Size) {
  <tr
    class.today={day == sheet.today}
    class.solved={sheet.verdicts[day] is :solved}
    on.focusin={sheet.turn_to(day)}
  >
    <th scope="row"><DayButton day={day}/></th>
    for seat in 0..sheet.puzzle.size {
      <td><ExitCell day={day} seat={seat}/></td>
    }
    <td class="start"><StartCell day={day}/></td>
    <td><BeatsCell day={day}/></td>
  </tr>
}

view DayButton(day: Size) {
  <button
    class="plain day"
    aria-label={weekday(day)}
    aria-current={if day == sheet.today { "true" }}
    on.click={sheet.turn_to(day)}
  >
    {weekday(day).first_bytes(3)}
    match sheet.verdicts[day] {
      :solved => <span class="right" role="img" aria-label="solved">
        <Icon name={icons.check}/>
      </span>
      :miscounted(_) | :contradicted => <span class="wrong" role="img" aria-label="wrong">
        <Icon name={icons.x}/>
      </span>
      :unfinished => {}
    }
  </button>
}

view ExitCell(day: Size, seat: Seat) {
  live row = sheet.rows[day]
  live turn = @row.turn_of(seat)

  if @turn == sheet.puzzle.size - 1 {
    <span class="printed crown"><Icon name={icons.crown}/><span class="sr-only">"Won"</span></span>
  } else if @row.is_printed(seat) and @turn is some(turn) {
    <span class="printed">{ordinal(turn)}</span>
  } else {
    <Blank
      day={day}
      label="{sheet.puzzle.name(seat)} on {weekday(day)}"
      written={@turn}
      on.pick={sheet.set_exit(seat, value)}
    >
      for turn in 0..sheet.puzzle.size if @row.printed[turn] is none {
        <option value="{turn}">{ordinal(turn)}</option>
      }
    </Blank>
  }
}

view StartCell(day: Size) {
  <Blank
    day={day}
    label="Start on {weekday(day)}"
    written={sheet.rows[day].start}
    on.pick={sheet.set_start(value)}
  >
    for seat in 0..sheet.puzzle.size {
      <option value="{seat}">{sheet.puzzle.name(seat)}</option>
    }
  </Blank>
}

view BeatsCell(day: Size) {
  <Blank
    day={day}
    label="Beats on {weekday(day)}"
    written={sheet.rows[day].beats}
    on.pick={sheet.set_beats(if value is some(number) { Beats.of(number) } else { none })}
  >
    for beats in all_lengths {
      <option value="{beats}">"{beats}"</option>
    }
  </Blank>
}

// A cell for the player to fill in. Its options' values are numbers.
view Blank(day: Size, label: Str, written: Size?, children: view(), on.pick: Size?) {
  live text = written.map(n => "{n}") else ""

  fn pick(chosen: Str) {
    sheet.turn_to(day)
    on.pick(if chosen.to_int() is some(number) { Size.of(number) } else { none })
  }

  <select aria-label={label} class.blank={written is none} value={@text} on.change={pick(value)}>
    <option value="">"?"</option>
    children()
  </select>
}
