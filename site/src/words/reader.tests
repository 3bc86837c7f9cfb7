// A player who goes by names and sentences alone. It imports none of the page's code, so that it
// can't share that code's mistakes.

pub const days = ["Monday", "Tuesday", "Wednesday", "Thursday", "Friday"]
pub const places = ["1st", "2nd", "3rd", "4th", "5th", "6th", "7th", "8th"]

pub data Guess { ring: List<Text>, start: Text, beats: Int, order: List<Text> }

pub fn count_out(ring: [Text], start: Str, beats: Int) -> Guess {
  order = chant(ring, start, beats).chunks(beats).list().map(count => "{count[beats - 1]}")
  Guess { ring, start, beats, order: order + ring.filter(name => not order.has(name)) }
}

// Walks round and round the ring, and returns who gets each beat until one child is left.
pub fn chant(ring: [Text], start: Str, beats: Int) -> List<Text> {
  var seat = ring.find_where(name => name == start) else panic("the start isn't in the ring")
  var named = List<Text>(), out = List<Text>()
  while out.size < ring.size - 1 {
    if not out.has(ring[seat]) {
      named.push(ring[seat])
      if named.size % beats == 0 { out.push(ring[seat]) }
    }

    seat = (seat + 1) % ring.size
  }

  named
}

pub fn all_guesses(ring: [Text]) -> List<Guess> {
  ring.flat_map(start => List.filled_by(10, i => count_out(ring, start, i + 3)))
}

// Returns all that could truly be said of a game, given the week's earlier ones. A remark from a
// child in the ring begins with their name.
pub fn Guess.true_remarks(self, earlier: [Guess]) -> Set<Text> {
  var said = @about_length() + @about_start() + @about_order()
  if earlier.last() is some(yesterday) {
    said += @about_yesterday(yesterday, days[earlier.size - 1])
  }

  Set.of(said)
}

fn Guess.about_length(self) -> List<Text> {
  var said = List<Text>()
  if [3, 5, 7, 9, 11].has(@beats) {
    said.push("That rhyme had an odd number of beats. I clapped along.")
  } else {
    said.push("That rhyme had an even number of beats. I marched to it.")
  }

  if [3, 6, 9, 12].has(@beats) { said.push("The beats went in threes, with none left over.") }
  for fewer in 1..@beats {
    said.push("I counted {fewer} beats, and it still wasn’t over.")
  }

  for more in @beats + 1..=12 {
    said.push("There were fewer than {more} beats. Cross my heart.")
  }

  said
}

fn Guess.about_start(self) -> List<Text> {
  var said = @neighbors(@start).map(name => "{name}: It started on someone right next to me.")
  for name in @ring.filter(it => it != @start) {
    said.push("{name}: It didn’t start on me. So unfair.")
    said.push("{name}: It started on me or on {@start}. Not telling which!")
    said.push("{@start}: It started on me or on {name}. Not telling which!")
  }

  said
}

fn Guess.about_order(self) -> List<Text> {
  var said = List<Text>()
  for place, name in @order {
    gone = @order[..place]
    if name == @start { said.push("The one it started on was out {places[place]}.") }
    if place < 3 {
      said.push("{name}: I was one of the first 3 out. It’s a fix!")
    }

    for other in gone {
      said.push("{name}: At least I stayed in longer than {other}.")
    }

    if @neighbors(name).all(other => gone.has(other)) {
      said.push("{name}: I outlasted both of the children I first stood between.")
    }

    latest = gone.last() else continue
    said.push("{name}: {latest} went out, and I was the very next.")
    if @neighbors(name).has(latest) {
      said.push(
        "The {places[place - 1]} and {places[place]} out stood side by side from the beginning."
      )
    }
  }

  said
}

fn Guess.about_yesterday(self, yesterday: Guess, day: Str) -> List<Text> {
  var said = List<Text>()
  if @beats > yesterday.beats { said.push("Pip picked a longer rhyme than {day}’s.") }
  if @beats < yesterday.beats { said.push("Pip picked a shorter rhyme than {day}’s.") }
  gap = max(@beats, yesterday.beats) - min(@beats, yesterday.beats)
  noun = if gap == 1 { "beat" } else { "beats" }
  said.push("It was {gap} {noun} longer than {day}’s. Or was it {gap} shorter?")
  for place, name in yesterday.order {
    if name == @start {
      said.push("It started on whoever was out {places[place]} on {day}.")
    }

    if yesterday.order[..place].has(@start) {
      said.push("It started on one of the first {place} to go out on {day}.")
    }
  }

  said
}

fn Guess.neighbors(self, name: Str) -> List<Text> {
  seat = @ring.find_where(it => it == name) else panic("that child isn't in the ring")
  [@ring[(seat + 1) % @ring.size], @ring[(seat + @ring.size - 1) % @ring.size]]
}

expect count_out(["a", "b", "c", "d", "e"], "d", 7).order == ["e", "c", "d", "a", "b"]
