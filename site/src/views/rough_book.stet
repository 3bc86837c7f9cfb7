// The day's rough book, which has a square for each start and length.
import extra/data_table/cells { Cell }
import ../rules/counting { Beats, Seat, all_lengths, fewest_beats }
import ../rules/crosses { Cross }
import ../state/edits
import ../state/sheet
import ../state/show
import ../state/stage
import ../state/work
import ../words/squares { describe_square, games_left }

// What a press on a square does. Each also has a letter, which works whichever is picked.
table Tool | label: Str   | letter: Str {
  cross    | "Cross off"  | "x"
  trial    | "Try a game" | "t"
}

pub view RoughBook() {
  var tool = Tool.cross

  // The one square that Tab stops at.
  var cursor = Cell { line: 0, column: 0 }

  fn press(event: KeyEvent) {
    if event.alt { return }
    is_jump = event.ctrl or event.meta
    if cells.move_for(event.key, is_jump, false) is some(move) {
      last = Cell { line: sheet.puzzle.size - 1, column: all_lengths.size - 1 }
      @cursor = @cursor.after(move, last, sheet.puzzle.size)
      Window.focus(square_id(@cursor.line, all_lengths[@cursor.column]))
      event.prevent_default()
    } else if not is_jump and not event.repeat {
      lettered = Tool.all.first_where(it => it.letter == event.key.lower_ascii()) else return
      lettered.use_on(@cursor.line, all_lengths[@cursor.column])
      event.prevent_default()
    }
  }

  // It hides itself, so that it keeps its tool and its cursor in case the week is unsolved again.
  if work.is_week_solved { return }
  <div class="rough-book">
    <div class="heading">
      <h3>"Rough book"</h3>
      <p class="games-left" role="status">{games_left(work.row)}</p>
      <div class="tools" role="group" aria-label="What a square does">
        for choice in Tool.all {
          <button class="plain" aria-pressed={choice == @tool} on.click={@tool = choice}>
            {choice.label}
          </button>
        }
      </div>
    </div>
    <div class="games" role="grid" aria-label="Rough book: {@tool.label}">
      <div role="row">
        <div role="columnheader"><span class="sr-only">"Start"</span></div>
        for beats in all_lengths {
          <div role="columnheader" aria-label="{beats} beats">
            <LineButton class="length" label="{beats}" cross={:length(beats)}/>
          </div>
        }
      </div>
      for seat in 0..sheet.puzzle.size {
        name = sheet.puzzle.name(seat)
        <div role="row">
          <div role="rowheader" aria-label={name}>
            <LineButton class="starter" label={name} cross={:start(seat)}/>
          </div>
          for beats in all_lengths {
            cell = Cell { line: seat, column: beats - fewest_beats }
            <div role="gridcell">
              <Square
                start={seat}
                beats={beats}
                tool={@tool}
                tabindex={if cell == @cursor { 0 } else { -1 }}
                on.focus={@cursor = cell}
                on.keydown={press(event)}
              />
            </div>
          }
        </div>
      }
    </div>
  </div>
}

fn Tool.use_on(self, start: Seat, beats: Beats) {
  match self {
    :cross => edits.toggle_cross(:square(start, beats))
    :trial => stage.try_game(start, beats)
  }
}

pub fn square_id(start: Seat, beats: Beats) -> HtmlName { "square-{start}-{beats}" }

// The heading of a line of squares, which crosses off the whole line.
view LineButton(label: Str, cross: Cross, ...button) {
  <button
    class="plain"
    aria-label="Cross off {label}"
    aria-pressed={work.row.crosses.has(cross)}
    on.click={edits.toggle_cross(cross)}
    ...
  >
    {label}
  </button>
}

view Square(start: Seat, beats: Beats, tool: Tool, ...button) {
  live is_out = work.row.is_out(start, beats)
  live is_tried =
    show.trial is some(trial) and trial.game.start == start and trial.game.beats == beats

  <button
    id={square_id(start, beats)}
    class="plain square"
    class.out={@is_out}
    class.crossed={work.row.crosses.has(:square(start, beats))}
    aria-label={describe_square(sheet.puzzle, work.row, start, beats)}
    aria-current={if @is_tried { "true" }}
    aria-disabled={tool == :trial and @is_out}
    on.click={tool.use_on(start, beats)}
    ...
  ></button>
}
