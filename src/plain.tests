// A slow, obvious version of SPEC.md's rules, for tests to compare with. It calls none of the
// game's code.
import ./packing { Item, Letter }

// With three letters to draw from, generated words often overlap.
pub type FewLetters = u8 where 'a' <= it <= 'c'

pub fn widened(word: [FewLetters]) -> List<Letter> { word.map(letter => Letter(letter)) }

pub fn holds(cargo: [Letter], item: Item) -> Bool {
  if not item.is_fragile { return can_strike_down(cargo, item.word) }
  for start in 0..=cargo.size - item.word.size {
    if cargo[start..start + item.word.size] == item.word[..] { return true }
  }

  false
}

// Tries every way to strike letters out of the cargo, to see whether one leaves the word.
fn can_strike_down(cargo: [Letter], word: [Letter]) -> Bool {
  if word.is_empty() { return true }
  if cargo.is_empty() { return false }
  (cargo[0] == word[0] and can_strike_down(cargo[1..], word[1..]))
    or can_strike_down(cargo[1..], word)
}
