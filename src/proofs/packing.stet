// Lemmas about places that spell a word.
part of packing

proof fn counts_up(places: [Size], at: Int) {
  require is_side_by_side(places) and 0 <= at < places.size
  claim places[at] == places[0] + at

  if at > 0 { counts_up(places, at - 1) }
}

proof fn reading_appears_in_order(reading: [Size], word: [Letter], cargo: [Letter]) {
  require spells(reading, word, cargo)
  claim appears_in_order(word[..reading.size], cargo)
  decreases cargo.size

  if reading.last() is some(last) {
    prove every at in 0..reading.size - 1 { reading[at] < last } by {
      rises(reading, at, reading.size - 1)
    }

    kept = if last == cargo.size - 1 { reading.size - 1 } else { reading.size }
    reading_appears_in_order(reading[..kept], word, cargo[..cargo.size - 1])
  }
}

proof fn rises(places: [Size], from: Int, to: Int) {
  require every at in 1..places.size { places[at - 1] < places[at] }
  require 0 <= from < to < places.size
  claim places[from] < places[to]

  if from < to - 1 { rises(places, from, to - 1) }
}
