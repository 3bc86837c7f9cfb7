import icons { Icon }
import ../rules/levels { Level, read_week }
import ../state/address { Choice }
import ../state/navigation
import ../state/satchel
import ../state/sheet
import ./button { Button }

pub view WeekPicker() {
  <div class="levels" role="group" aria-label="Level">
    for level in Level.all {
      <button
        class="chalk"
        aria-pressed={level == sheet.choice.level}
        on.click={navigation.open_week(satchel.latest_at(level))}
      >
        {level.label}
      </button>
    }
  </div>
  <div class="weeks">
    <StepButton weeks={-1} aria-label="Previous week"><Icon name={icons.chevron_left}/></StepButton>
    <WeekField/>
    <StepButton weeks={1} aria-label="Next week"><Icon name={icons.chevron_right}/></StepButton>
  </div>
}

view WeekField() {
  // This is none unless a number is still being typed.
  var typed: Text? = none
  var is_refused = false

  fn put_back() {
    @typed = none
    @is_refused = false
  }

  fn finish_typing() {
    week = read_week(@typed else return)
    @typed = none
    @is_refused = week is none
    if week is some(number) {
      navigation.open_week(Choice { level: sheet.choice.level, week: number })
    }
  }

  task follow_open_week {
    restart on sheet.choice

    put_back()
  }

  <div class="week">
    <label>
      "Week"
      <input
        inputmode="numeric"
        enterkeyhint="go"
        autocomplete="off"
        value={@typed else "{sheet.choice.week}"}
        on.input={
          @typed = value
          @is_refused = false
        }
        on.keydown.enter={finish_typing()}
        on.keydown.escape={put_back()}
        on.blur={finish_typing()}
      />
    </label>
    <div role="alert">
      if @is_refused { <p class="refusal">"Weeks go from 1 to 9999."</p> }
    </div>
  </div>
}

view StepButton(weeks: Int, children: view(), ...button) {
  live target = sheet.choice.weeks_later(weeks)

  <Button
    class="chalk icon"
    is_off={@target is none}
    on.press={if @target is some(choice) { navigation.open_week(choice) }}
    ...
  >
    children()
  </Button>
}
