// What can be crossed off in a day's rough book, where each square is one game.
import ./counting { Beats, Seat }

pub type Cross = length(Beats) | start(Seat) | square(Seat, Beats)

// Whether a cross goes against a choice of start and length, either of which may be blank.
pub fn Cross.rules_out(self, start: Seat?, beats: Beats?) -> Bool {
  match self {
    :length(length) => beats == length
    :start(seat) => start == seat
    :square(seat, length) => start == seat and beats == length
  }
}

pub fn Cross.is_in_ring(self, children: Size) -> Bool {
  match self {
    :length(_) => true
    :start(seat) | :square(seat, _) => seat < children
  }
}
