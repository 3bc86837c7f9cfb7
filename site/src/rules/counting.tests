// The children stand in a queue, and each beat but the last sends the front one to the back.
fn order_by_queue(children: RingSize, start: Seat, beats: Beats) -> List<Seat> {
  var queue: List<Seat> = List.filled_by(children, i => (start + i) % children)
  var out = List<Seat>()
  while not queue.is_empty() {
    for _ in 1..beats {
      front = queue.remove(0)
      queue.push(front)
    }

    out.push(queue.remove(0))
  }

  out
}

// These were counted by hand. In the second, the rhyme is longer than the ring.
expect exit_order(5, 0, 3) == [2, 0, 4, 1, 3]
expect exit_order(5, 3, 7) == [4, 2, 3, 0, 1]

expect next_in(5, [4, 0], 4) == 1
expect seat_of_beat(5, [1, 2], 0, 2) == 3

test "every game that can be played matches a queue of children" {
  children = each(5..=8)
  for start in 0..children {
    for beats in fewest_beats..=most_beats {
      expect exit_order(children, start, beats) == order_by_queue(children, start, beats)
    }
  }
}
