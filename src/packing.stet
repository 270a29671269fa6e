// What it means for an item to be packed in a line of cargo.

pub type Letter = u8 where 'a' <= it <= 'z'

pub data Item { word: List<Letter>, is_fragile: Bool }

// The text has to be in lower-case letters.
pub fn letters(text: Str) -> List<Letter> { text.bytes.map(byte => Letter(byte)) }

pub fn spelled(word: [Letter]) -> Text {
  var text = ""
  for letter in word { text.push(letter) }
  text
}

pub fn sturdy(word: Str) -> Item { Item { word: letters(word), is_fragile: false } }
pub fn fragile(word: Str) -> Item { Item { word: letters(word), is_fragile: true } }

// These places run from left to right, and hold the first letters of the word.
pub spec fn spells(places: [Size], word: [Letter], cargo: [Letter]) -> Bool {
  places.size <= word.size
    and every at in 0..places.size { places[at] < cargo.size and cargo[places[at]] == word[at] }
    and every at in 1..places.size { places[at - 1] < places[at] }
}

// The word is what's left if some of the cargo's letters, or none, are struck out.
pub spec fn appears_in_order(word: [Letter], cargo: [Letter]) -> Bool {
  if word.size == 0 { return true }
  if cargo.size == 0 { return false }
  earlier = cargo[..cargo.size - 1]
  appears_in_order(word, earlier)
    or (word[word.size - 1] == cargo[cargo.size - 1]
      and appears_in_order(word[..word.size - 1], earlier))
}

pub spec fn appears_unbroken(word: [Letter], cargo: [Letter]) -> Bool {
  any start in 0..=cargo.size - word.size { cargo[start..start + word.size] == word }
}

// SPEC.md's rule for when an item counts as packed.
pub spec fn holds(cargo: [Letter], item: Item) -> Bool {
  if item.is_fragile {
    appears_unbroken(item.word, cargo)
  } else {
    appears_in_order(item.word, cargo)
  }
}

pub spec fn holds_all(cargo: [Letter], items: [Item]) -> Bool {
  every item in items { holds(cargo, item) }
}

// Returns the places in the cargo of the item's letters, from its first letter to as far as the
// word can be read.
pub fn Item.thread(self, cargo: [Letter]) -> List<Size> {
  claim spells(result, @word, cargo)
  claim if @is_fragile {
    every at in 1..result.size { result[at] == result[at - 1] + 1 }
  }

  claim (result.size == @word.size) == holds(cargo, self)

  if @is_fragile { unbroken_thread(@word, cargo) } else { earliest_thread(@word, cargo) }
}

pub fn Item.is_packed(self, cargo: [Letter]) -> Bool {
  claim result == holds(cargo, self)

  @thread(cargo).size == @word.size
}

// Taking each letter at its first chance leaves the most cargo for the rest of the word.
fn earliest_thread(word: [Letter], cargo: [Letter]) -> List<Size> {
  claim spells(result, word, cargo)
  claim (result.size == word.size) == appears_in_order(word, cargo)

  var places = List<Size>()
  for place, letter in cargo {
    invariant is_progress_in_order(places.size, word, cargo[..place])

    if places.size < word.size and word[places.size] == letter { places.push(place) }
  }

  places
}

// Of several equally long runs this takes the last, which is the one that's likely being typed.
fn unbroken_thread(word: [Letter], cargo: [Letter]) -> List<Size> {
  claim spells(result, word, cargo)
  claim every at in 1..result.size { result[at] == result[at - 1] + 1 }
  claim (result.size == word.size) == appears_unbroken(word, cargo)

  var best_start: Size = 0, best_size: Size = 0
  for start in 0..cargo.size {
    invariant best_size <= word.size and best_start + best_size <= cargo.size
    invariant every earlier in 0..start {
      if earlier + word.size <= cargo.size and cargo[earlier..earlier + word.size] == word {
        best_size == word.size
      }
    }

    size = common_prefix_size(word, cargo[start..])
    if size >= best_size { (best_start, best_size) = (start, size) }
  }

  List.filled_by(best_size, at => best_start + at)
}

fn common_prefix_size(a: [Letter], b: [Letter]) -> Size {
  claim result <= a.size and result <= b.size and a[..result] == b[..result]
  claim result == a.size or result == b.size or a[result] != b[result]

  var size: Size = 0
  while size < a.size and size < b.size and a[size] == b[size] { size += 1 }
  size
}

// The word's first `aboard` letters appear in order, and no more of them do.
pub spec fn is_progress_in_order(aboard: Int, word: [Letter], cargo: [Letter]) -> Bool {
  0 <= aboard <= word.size
    and every size in 0..=word.size { appears_in_order(word[..size], cargo) == (size <= aboard) }
}

pub proof fn step_in_order(aboard: Int, word: [Letter], cargo: [Letter], letter: Letter) {
  require is_progress_in_order(aboard, word, cargo)
  claim is_progress_in_order(
    if aboard < word.size and word[aboard] == letter { aboard + 1 } else { aboard },
    word,
    cargo + [letter],
  )
}
