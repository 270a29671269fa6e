// What it means for an item to be packed in a line of cargo.
part proofs/packing

pub type Letter = u8 where 'a' <= it <= 'z'

pub data Item { word: List<Letter>, is_fragile: Bool }

// The text has to be in lower-case letters.
pub fn letters(text: Str) -> List<Letter> { text.bytes.map(byte => Letter(byte)) }

pub fn spelled(word: [Letter]) -> Text {
  var text = ""
  for letter in word { text.push(letter) }
  text
}

pub fn sturdy(word: Str) -> Item { Item { word: letters(word), is_fragile: false } }
pub fn fragile(word: Str) -> Item { Item { word: letters(word), is_fragile: true } }

// These places run from left to right, and hold the first letters of the word.
pub spec fn spells(places: [Size], word: [Letter], cargo: [Letter]) -> Bool {
  places.size <= word.size
    and every at in 0..places.size { places[at] < cargo.size and cargo[places[at]] == word[at] }
    and every at in 1..places.size { places[at - 1] < places[at] }
}

pub spec fn is_side_by_side(places: [Size]) -> Bool {
  every at in 1..places.size { places[at] == places[at - 1] + 1 }
}

// The word is what's left if some of the cargo's letters, or none, are struck out.
pub spec fn appears_in_order(word: [Letter], cargo: [Letter]) -> Bool {
  if word.size == 0 { return true }
  if cargo.size == 0 { return false }
  earlier = cargo[..cargo.size - 1]
  appears_in_order(word, earlier)
    or (word[word.size - 1] == cargo[cargo.size - 1]
      and appears_in_order(word[..word.size - 1], earlier))
}

pub spec fn appears_unbroken(word: [Letter], cargo: [Letter]) -> Bool {
  any start in 0..=cargo.size - word.size { cargo[start..start + word.size] == word }
}

// SPEC.md's rule for when an item counts as packed.
pub spec fn holds(cargo: [Letter], item: Item) -> Bool {
  if item.is_fragile {
    appears_unbroken(item.word, cargo)
  } else {
    appears_in_order(item.word, cargo)
  }
}

pub spec fn holds_all(cargo: [Letter], items: [Item]) -> Bool {
  every item in items { holds(cargo, item) }
}

// On its way to each letter, the thread never passes over that same letter.
pub spec fn takes_first_chances(places: [Size], word: [Letter], cargo: [Letter]) -> Bool {
  spells(places, word, cargo) and every at in 0..places.size {
    every skipped in 0..places[at] {
      if at == 0 or skipped > places[at - 1] { cargo[skipped] != word[at] }
    }
  }
}

pub spec fn has_run_at(cargo: [Letter], start: Int, run: [Letter]) -> Bool {
  0 <= start <= cargo.size - run.size and cargo[start..start + run.size] == run
}

// No unbroken beginning of the word is longer than this one, and none as long comes later.
pub spec fn takes_last_longest_run(places: [Size], word: [Letter], cargo: [Letter]) -> Bool {
  spells(places, word, cargo) and is_side_by_side(places) and every start in 0..cargo.size {
    every size in 1..=word.size {
      if has_run_at(cargo, start, word[..size]) {
        size < places.size or (size == places.size and start <= places[0])
      }
    }
  }
}

// README.md's rule for which letters a thread takes.
pub spec fn is_thread(places: [Size], item: Item, cargo: [Letter]) -> Bool {
  if item.is_fragile {
    takes_last_longest_run(places, item.word, cargo)
  } else {
    takes_first_chances(places, item.word, cargo)
      and is_progress_in_order(places.size, item.word, cargo)
  }
}

// Returns the places in the cargo of the item's letters, from its first letter to as far as the
// word can be read.
pub fn Item.thread(self, cargo: [Letter]) -> List<Size> {
  claim (result.size == @word.size) == holds(cargo, self)
  claim is_thread(result, self, cargo)

  if @is_fragile { unbroken_thread(@word, cargo) } else { earliest_thread(@word, cargo) }
}

pub fn Item.is_packed(self, cargo: [Letter]) -> Bool {
  claim result == holds(cargo, self)

  @thread(cargo).size == @word.size
}

// Taking each letter at its first chance leaves the most cargo for the rest of the word.
fn earliest_thread(word: [Letter], cargo: [Letter]) -> List<Size> {
  claim (result.size == word.size) == appears_in_order(word, cargo)
  claim takes_first_chances(result, word, cargo) and is_progress_in_order(result.size, word, cargo)

  var places = List<Size>()
  for place, letter in cargo {
    // As much of the word is aboard as the cargo so far allows.
    invariant is_progress_in_order(places.size, word, cargo[..place])
    invariant every skipped in 0..place {
      if places.size < word.size and (places.size == 0 or skipped > places[places.size - 1]) {
        cargo[skipped] != word[places.size]
      }
    }

    if places.size < word.size and word[places.size] == letter { places.push(place) }
  }

  places
}

// Of several equally long runs this takes the last, which is the one that's likely being typed.
fn unbroken_thread(word: [Letter], cargo: [Letter]) -> List<Size> {
  claim (result.size == word.size) == appears_unbroken(word, cargo)
  claim takes_last_longest_run(result, word, cargo)

  var best_start: Size = 0, best_size: Size = 0
  for start in 0..cargo.size {
    invariant every earlier in 0..start {
      every size in 1..=word.size {
        if has_run_at(cargo, earlier, word[..size]) {
          size < best_size or (size == best_size and earlier <= best_start)
        }
      }
    }

    size = common_prefix_size(word, cargo[start..])
    if size >= best_size { (best_start, best_size) = (start, size) }
  }

  List.filled_by(best_size, at => best_start + at)
}

fn common_prefix_size(a: [Letter], b: [Letter]) -> Size {
  claim result <= a.size and result <= b.size and a[..result] == b[..result]
  claim result == a.size or result == b.size or a[result] != b[result]

  var size: Size = 0
  while size < a.size and size < b.size and a[size] == b[size] { size += 1 }
  size
}

// The word's first `aboard` letters appear in order, and no more of them do.
pub spec fn is_progress_in_order(aboard: Int, word: [Letter], cargo: [Letter]) -> Bool {
  0 <= aboard <= word.size
    and every size in 0..=word.size { appears_in_order(word[..size], cargo) == (size <= aboard) }
}

pub proof fn step_in_order(aboard: Int, word: [Letter], cargo: [Letter], letter: Letter) {
  require is_progress_in_order(aboard, word, cargo)
  claim is_progress_in_order(
    if aboard < word.size and word[aboard] == letter { aboard + 1 } else { aboard },
    word,
    cargo + [letter],
  )
}

// The player is never told that less of a word is aboard than they can point to for themselves.
// That isn't worded by `appears_in_order` or `is_thread`, so it also checks those definitions.
pub proof fn no_reading_goes_further(item: Item, cargo: [Letter], reading: [Size]) {
  require spells(reading, item.word, cargo)
  require if item.is_fragile { is_side_by_side(reading) }
  claim reading.size <= item.thread(cargo).size

  if not item.is_fragile {
    reading_appears_in_order(reading, item.word, cargo)
  } else if reading.size > 0 {
    prove has_run_at(cargo, reading[0], item.word[..reading.size])
  }
}
