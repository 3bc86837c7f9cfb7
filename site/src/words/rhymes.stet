import ../rules/counting { Beats }

// There's one word for each beat.
table verse(beats: Beats) -> Str {
  3  => "Out goes you!"
  4  => "Ip, dip, you skip!"
  5  => "Ickle, ockle, off you toddle!"
  6  => "Red shoe, blue shoe, goodbye you!"
  7  => "Apple, peach, pear, plum, out you come!"
  8  => "Ink, pink, pen and ink, out you slink!"
  9  => "One spud, two spud, three, four, there’s the door!"
  10 => "Dip, dip, dip, my blue ship, off you must slip!"
  11 => "Tinker, tailor, stir the stew, the wooden spoon points at you!"
  12 => "Intery, mintery, cutery corn, apple seed, apple thorn, now you are gone!"
}

pub fn rhyme(beats: Beats) -> List<Text> { verse(beats).split(' ').list().map(word => "{word}") }

test "each rhyme has as many words as beats" {
  for beats in 3..=12 { expect rhyme(beats).size == beats }
}
