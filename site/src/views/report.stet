// What the player has uncovered, once every row is solved.
import ../rules/children { smallest }
import ../state/sheet
import ../words/names { weekday }
import ../words/rhymes { rhyme }
import ./figures { Portrait }

const excuses: List<Text> = [
  "It isn’t cheating. It’s arithmetic.",
  "I can’t help it if I’m lucky on purpose.",
  "You try being the smallest.",
  "Fine. But you’ll never get next week’s.",
  "I only did what the rhyme told me.",
]

pub view Report() {
  <section class="report">
    <h2>"Pip’s rhymes"</h2>
    <dl>
      for i, day in sheet.puzzle.days key i {
        <dt>{weekday(i)}</dt>
        <dd>{rhyme(day.answer.beats).join(" ")}</dd>
      }
    </dl>
    <p class="excuse">
      <Portrait child={smallest}/>
      <q>{excuses[(sheet.choice.week - 1) % excuses.size]}</q>
    </p>
  </section>
}

pub view Stamp() {
  <strong class="stamp">"Caught out!"</strong>
}
