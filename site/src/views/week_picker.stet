import icons { Icon }
import ../rules/levels { Level }
import ../state/satchel
import ../state/sheet

pub view WeekPicker() {
  <div class="levels" role="group" aria-label="Level">
    for level in Level.all {
      <button
        class="chalk"
        aria-pressed={level == sheet.choice.level}
        on.click={sheet.open(satchel.latest_at(level))}
      >
        {level.label}
      </button>
    }
  </div>
  <div class="weeks">
    <StepButton weeks={-1} aria-label="Previous week"><Icon name={icons.chevron_left}/></StepButton>
    <span class="week">"Week {sheet.choice.week}"</span>
    <StepButton weeks={1} aria-label="Next week"><Icon name={icons.chevron_right}/></StepButton>
  </div>
}

view StepButton(weeks: Int, children: view(), ...button) {
  live target = sheet.choice.weeks_later(weeks)

  <button
    class="chalk icon"
    disabled={@target is none}
    on.click={if @target is some(choice) { sheet.open(choice) }}
    ...
  >
    children()
  </button>
}
