import icons { Icon }
import widgets/dialog { Dialog }
import ../rules/counting { fewest_beats, most_beats }

pub view Help() {
  var is_open = false

  <button class="chalk" on.click={@is_open = true}>
    <Icon name={icons.book_open}/>"How to play"
  </button>
  if @is_open {
    <Dialog aria-label="How to play" class="help" on.close={@is_open = false}>
      <h2 class="stand-in" tabindex="-1" autofocus>"How to play"</h2>
      <Rules/>
      <h3>"Catching Pip out"</h3>
      <Tips/>
      <h3>"The rough book"</h3>
      <RoughBookTips/>
      <button class="primary" on.click={@is_open = false}>"Back to the playground"</button>
    </Dialog>
  }
}

view Rules() {
  <ol>
    <li>
      "Each day has one rhyme, of {fewest_beats} to {most_beats} beats. Beat 1 falls on the starting child, and the count goes clockwise."
    </li>
    <li>
      "Whoever gets the last beat steps out. The rhyme begins again on the next child, and skips everyone who’s out."
    </li>
    <li>
      "Fill in each row with who went out when, who it started on, and how many beats it had. All the gossip is true, and only one answer fits."
    </li>
  </ol>
}

view Tips() {
  <ul>
    <li>"Read the gossip first, and cross off what it rules out in the rough book."</li>
    <li>
      "The numbers chalked in front of a child are the beats that land on them. If that child was next out, the length is one of those."
    </li>
    <li>
      "Choose a start and a length, then tap the children as they go out. The boxes above the ring take you back to an earlier count."
    </li>
    <li>"The hand will act out any row that you’ve filled in, and stops where it disagrees."</li>
    <li>
      "For a harder week, switch on “Less gossip”, which puts away the scraps that you can do without."
    </li>
  </ul>
}

view RoughBookTips() {
  <ul>
    <li>
      "Each square is one game: a child to start on, and a length. Press a name, a length or a square to cross it off, and again to take that cross back. A game is out if its square, start or length is crossed off."
    </li>
    <li>
      "Pick “Try a game” and press a square that’s left, and the hand acts it out without writing in the table. If an exit can’t agree with what’s printed, the hand stops there and crosses the square off."
    </li>
    <li>
      "If the game fits the table, check it against the gossip yourself. Then “Write it in”, or “Put it away”."
    </li>
    <li>
      "With a keyboard, the arrows move between the squares. X crosses one off, and T tries it."
    </li>
  </ul>
}
