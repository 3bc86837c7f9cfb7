import unicode
import ./counting { RingSize }

// `suspects` is how many games may still be possible once the plain gossip about a day's length and
// start has been read. Those have to be counted through, so more of them is harder.
pub table Level | label: Str | children: RingSize | suspects: Int {
  infants       | "Infants"  | 5                  | 1
  juniors       | "Juniors"  | 6                  | 3
  seniors       | "Seniors"  | 8                  | 5
}

// Each week is a puzzle of its own. The limit keeps its number short enough to show.
pub type Week = Int where 1 <= it <= 9999

// Reads a week's number as a player types it: digits alone, with any spaces around them.
pub fn read_week(typed: Str) -> Week? { Week.of(try unicode.trim(typed).parse_digits(10)) }

// Which exits are printed in a day's row, besides the winner.
pub type Foothold = first_two | first | later

// Returns a foothold for each day of the week that's played.
pub fn Level.footholds(self) -> List<Foothold> {
  match self {
    :infants => [:first, :first_two, :later]
    :juniors => [:first_two, :first, :later, :first]
    :seniors => [:first, :later, :first, :later, :later]
  }
}
