// A hint is the next step towards solving a row. The parts below are in the order to read them.
import ./brief { gets_beat, seat_along }
import ./counting { Beats, Seat, Turn, all_lengths }
import ./crosses { Cross }
import ./day { Day, has_exits }
import ./game { Game, all_games, one_exit_fixes_the_start, play, some_start_gives }
import ./row { Row }

part hints/promises
part hints/finding
part hints/taking
part proofs/hints

// These are in the order that they're looked for. A `wrong` one takes back a mistake, an `against`
// one crosses off what its reason rules out, and the last three write in part of the answer.
pub type Hint =
  | wrong_beats(Beats)
  | wrong_start(Seat)
  | wrong_cross(Cross)
  | wrong_exit(Seat, Turn)
  | against_length_gossip(scrap: Size, lengths: List<Beats>)
  | against_start_gossip(scrap: Size, starts: List<Seat>)
  | against_crosses(List<Beats>)
  | against_exits(List<Beats>)
  | against_count(Game)
  | beats(Beats)
  | start(Seat)
  | exit(Seat, Turn)
