// Lemmas about places that spell a word.
part of packing

proof fn reading_appears_in_order(reading: [Size], word: [Letter], cargo: [Letter]) {
  require spells(reading, word, cargo)
  claim appears_in_order(word[..reading.size], cargo)
  decreases cargo.size

  if reading.last() is some(last) {
    kept = if last == cargo.size - 1 { reading.size - 1 } else { reading.size }
    reading_appears_in_order(reading[..kept], word, cargo[..cargo.size - 1])
  }
}
