// The day's rough book, which has a square for each start and length.
import extra/data_table/cells { Cell }
import ../rules/counting { Beats, Seat, all_lengths, fewest_beats }
import ../rules/crosses { Cross }
import ../state/sheet
import ../words/squares { describe_square, games_left }

pub view RoughBook() {
  // The one square that Tab stops at.
  var cursor = Cell { line: 0, column: 0 }

  fn press(event: KeyEvent) {
    if event.alt { return }
    move = cells.move_for(event.key, event.ctrl or event.meta, false) else return
    last = Cell { line: sheet.puzzle.size - 1, column: all_lengths.size - 1 }
    @cursor = @cursor.after(move, last, sheet.puzzle.size)
    Window.focus(square_id(@cursor.line, all_lengths[@cursor.column]))
    event.prevent_default()
  }

  <div class="rough-book">
    <div class="heading">
      <h3>"Rough book"</h3>
      <p class="games-left" role="status">{games_left(sheet.row)}</p>
    </div>
    <div class="games" role="grid" aria-label="Rough book">
      <div role="row">
        <div role="columnheader"><span class="sr-only">"Start"</span></div>
        for beats in all_lengths {
          <div role="columnheader" aria-label="{beats} beats">
            <LineButton class="length" label="{beats}" cross={:length(beats)}/>
          </div>
        }
      </div>
      for seat in 0..sheet.puzzle.size {
        name = sheet.puzzle.name(seat)
        <div role="row">
          <div role="rowheader" aria-label={name}>
            <LineButton class="starter" label={name} cross={:start(seat)}/>
          </div>
          for beats in all_lengths {
            cell = Cell { line: seat, column: beats - fewest_beats }
            <div role="gridcell">
              <Square
                start={seat}
                beats={beats}
                tabindex={if cell == @cursor { 0 } else { -1 }}
                on.focus={@cursor = cell}
                on.keydown={press(event)}
              />
            </div>
          }
        </div>
      }
    </div>
  </div>
}

fn square_id(start: Seat, beats: Beats) -> HtmlName { "square-{start}-{beats}" }

// The heading of a line of squares, which crosses off the whole line.
view LineButton(label: Str, cross: Cross, ...button) {
  <button
    class="plain"
    aria-label="Cross off {label}"
    aria-pressed={sheet.row.crosses.has(cross)}
    on.click={sheet.toggle_cross(cross)}
    ...
  >
    {label}
  </button>
}

view Square(start: Seat, beats: Beats, ...button) {
  <button
    id={square_id(start, beats)}
    class="plain square"
    class.out={sheet.row.is_out(start, beats)}
    class.crossed={sheet.row.crosses.has(:square(start, beats))}
    aria-label={describe_square(sheet.puzzle, sheet.row, start, beats)}
    on.click={sheet.toggle_cross(:square(start, beats))}
    ...
  ></button>
}
