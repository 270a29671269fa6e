// A slow, obvious version of SPEC.md's rules, for tests to compare with. It calls none of the
// game's code.
import ./packing { Item, Letter }

// With three letters to draw from, generated words often overlap.
pub type FewLetters = u8 where 'a' <= it <= 'c'

pub fn widened(word: [FewLetters]) -> List<Letter> { word.map(letter => Letter(letter)) }

pub fn holds(cargo: [Letter], item: Item) -> Bool {
  if not item.is_fragile { return can_strike_down(cargo, item.word) }
  for start in 0..=cargo.size - item.word.size {
    if cargo[start..start + item.word.size] == item.word[..] { return true }
  }

  false
}

// Tries every way to strike letters out of the cargo, to see whether one leaves the word.
fn can_strike_down(cargo: [Letter], word: [Letter]) -> Bool {
  if word.is_empty() { return true }
  if cargo.is_empty() { return false }
  (cargo[0] == word[0] and can_strike_down(cargo[1..], word[1..]))
    or can_strike_down(cargo[1..], word)
}

// README.md's rule for which letters a thread takes.
pub fn thread(cargo: [Letter], item: Item) -> List<Size> {
  if item.is_fragile { return last_longest_run(cargo, item.word) }
  var places = List<Size>(), from: Size = 0
  for letter in item.word {
    skipped = cargo[from..].find(letter) else break
    places.push(from + skipped)
    from += skipped + 1
  }

  places
}

fn last_longest_run(cargo: [Letter], word: [Letter]) -> List<Size> {
  for size in reverse 1..=word.size {
    for start in reverse 0..=cargo.size - size {
      if cargo[start..start + size] == word[..size] {
        return List.filled_by(size, at => start + at)
      }
    }
  }

  []
}

// Tries every load of a, b and c, the shortest first.
pub fn shortest_size(items: [Item]) -> Int {
  var size = 0
  while not can_finish([], size, items) { size += 1 }
  size
}

fn can_finish(cargo: [Letter], letters_left: Int, items: [Item]) -> Bool {
  if letters_left == 0 { return items.all(item => holds(cargo, item)) }
  "abc".bytes.any(letter => can_finish(cargo + [Letter(letter)], letters_left - 1, items))
}
