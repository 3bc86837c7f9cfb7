// The table of children against games.
import fields
import icons { Icon }
import extra/data_table
import ../state/navigation
import ../state/sheet
import ../state/work
import ../words/names { weekday }
import ./cells { BeatsCell, ExitCell, StartCell }
import ./figures { Portrait }

data Line { day: Size }
Line is fields.Fields

pub view ExitTable() {
  live lines = List.filled_by(work.rows.size, day => Line { day })

  // A child's column has their seat number as its field.
  live columns = [heading("day", "Game")]
    + List.filled_by(sheet.puzzle.size, seat => heading("{seat}", sheet.puzzle.name(seat)))
    + [heading("start", "Start"), heading("beats", "Beats")]
  live table = data_table.table(@lines, line => "{line.day}", @columns)

  <data_table.Table table={@table} label="Who went out when" cards={false} class="exit-table">
    view header(index, column) {
      <th scope="col">
        if sheet.puzzle.ring.get(index - 1) is some(child) { <Portrait child={child}/> }
        {column.label}
      </th>
    }
    view row(_, row) { <GameRow day={row.record.day}/> }
  </data_table.Table>
}

fn heading(field: Str, label: Str) -> data_table.Column {
  data_table.column(field, label, has_data: false)
}

view GameRow(day: Size) {
  <tr class.today={day == sheet.today}>
    <th scope="row"><DayButton day={day}/></th>
    for seat in 0..sheet.puzzle.size {
      <td><ExitCell day={day} seat={seat}/></td>
    }
    <td class="start"><StartCell day={day} label="Start on {weekday(day)}"/></td>
    <td><BeatsCell day={day} label="Beats on {weekday(day)}"/></td>
  </tr>
}

view DayButton(day: Size) {
  <button
    class="plain day"
    aria-label={weekday(day)}
    aria-current={if day == sheet.today { "true" }}
    on.click={navigation.open_day(day)}
  >
    {weekday(day).first_bytes(3)}
    match work.verdicts[day] {
      :solved => <span class="right" role="img" aria-label="solved">
        <Icon name={icons.check}/>
      </span>
      :miscounted(_) | :contradicted => <span class="wrong" role="img" aria-label="wrong">
        <Icon name={icons.x}/>
      </span>
      :unfinished => {}
    }
  </button>
}
