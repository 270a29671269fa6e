// Why the search's answer is the true minimum. Counting the letters aboard, a letter at a time,
// tells exactly whether a cargo holds an item. So the search, which tries every count that a cargo
// of each length can reach, misses nothing.
part of solver

import ../packing { appears_unbroken, holds, is_progress_in_order, step_in_order }

// One more than the longest run, shorter than `limit`, that ends `word[..aboard]`, begins the word
// and goes on with `letter`. It's 0 if there's none.
spec fn restarted(word: [Letter], aboard: Size, letter: Letter, limit: Size) -> Size {
  claim result <= limit
  claim if result > 0 { can_restart(word, aboard, letter, result - 1) }
  claim every kept in result..limit { not can_restart(word, aboard, letter, kept) }

  if limit == 0 { return 0 }
  if can_restart(word, aboard, letter, limit - 1) {
    limit
  } else {
    restarted(word, aboard, letter, limit - 1)
  }
}

spec fn can_restart(word: [Letter], aboard: Int, letter: Letter, kept: Int) -> Bool {
  0 <= kept <= aboard < word.size
    and word[kept] == letter
    and word[..kept] == word[aboard - kept..aboard]
}

spec fn aboard_after(item: Item, aboard: Size, letter: Letter) -> Size {
  if aboard >= item.word.size { return aboard }
  if item.word[aboard] == letter { return aboard + 1 }
  if item.is_fragile { restarted(item.word, aboard, letter, aboard) } else { aboard }
}

spec fn stepped(items: [Item], progress: [Size], letter: Letter) -> [Size] {
  claim result.size == items.size
  claim if progress.size == items.size {
    every at in 0..items.size { result[at] == aboard_after(items[at], progress[at], letter) }
  }

  range_list(0, items.size).map(at => aboard_after(items[at], progress.get(at) else 0, letter))
}

spec fn progress_of(items: [Item], cargo: [Letter]) -> [Size] {
  claim result.size == items.size

  last = cargo.last() else return items.map(_ => Size(0))
  stepped(items, progress_of(items, cargo[..cargo.size - 1]), last)
}

spec fn all_aboard(items: [Item], progress: [Size]) -> Bool {
  progress.size == items.size and every at in 0..items.size { progress[at] >= items[at].word.size }
}

spec fn is_expanded(items: [Item], progress: [Size], seen: Set<Progress>) -> Bool {
  every letter: Letter { seen.has(stepped(items, progress, letter)) }
}

spec fn ends_with_start(cargo: [Letter], word: [Letter], size: Int) -> Bool {
  0 <= size <= word.size and size <= cargo.size and cargo[cargo.size - size..] == word[..size]
}

// Either the whole word is there, or `aboard` is its longest beginning that ends the cargo.
spec fn is_progress_unbroken(aboard: Int, word: [Letter], cargo: [Letter]) -> Bool {
  if appears_unbroken(word, cargo) { return aboard == word.size }
  aboard < word.size
    and ends_with_start(cargo, word, aboard)
    and every size in aboard + 1..=word.size { not ends_with_start(cargo, word, size) }
}

spec fn is_progress(aboard: Int, item: Item, cargo: [Letter]) -> Bool {
  if item.is_fragile {
    is_progress_unbroken(aboard, item.word, cargo)
  } else {
    is_progress_in_order(aboard, item.word, cargo)
  }
}

proof fn ending_grows(cargo: [Letter], word: [Letter], letter: Letter, size: Int) {
  require 1 <= size <= word.size
  claim ends_with_start(cargo + [letter], word, size)
    == (ends_with_start(cargo, word, size - 1) and word[size - 1] == letter)
}

proof fn step_unbroken(aboard: Size, item: Item, cargo: [Letter], letter: Letter) {
  require item.is_fragile and is_progress_unbroken(aboard, item.word, cargo)
  claim is_progress_unbroken(aboard_after(item, aboard, letter), item.word, cargo + [letter])

  word = item.word
  if aboard < word.size {
    prove every size in 1..=word.size {
      ends_with_start(cargo + [letter], word, size) == can_restart(word, aboard, letter, size - 1)
    } by {
      ending_grows(cargo, word, letter, size)
    }
  }
}

proof fn progress_is_right(items: [Item], cargo: [Letter], at: Int) {
  require 0 <= at < items.size
  claim is_progress(progress_of(items, cargo)[at], items[at], cargo)

  if cargo.last() is some(last) {
    earlier = cargo[..cargo.size - 1]
    progress_is_right(items, earlier, at)
    aboard = progress_of(items, earlier)[at]
    if items[at].is_fragile {
      step_unbroken(aboard, items[at], earlier, last)
    } else {
      // A sturdy item takes each letter at its first chance, as its thread does.
      step_in_order(aboard, items[at].word, earlier, last)
    }
  }
}

proof fn all_aboard_means_held(items: [Item], cargo: [Letter]) {
  claim all_aboard(items, progress_of(items, cargo)) == holds_all(cargo, items)

  prove every at in 0..items.size {
    (progress_of(items, cargo)[at] >= items[at].word.size) == holds(cargo, items[at])
  } by {
    progress_is_right(items, cargo, at)
  }
}
