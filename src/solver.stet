// Finds a shortest load, by a breadth-first search over how far along each item is.
part proofs/solver

import ./packing { Item, Letter, holds_all }

// For each item, how many of its letters are aboard. Loads with the same progress can be finished
// in the same ways, so the search keeps only the first that it finds.
type Progress = List<Size>

pub fn shortest_load(items: [Item]) -> List<Letter> {
  claim holds_all(result, items)
  claim every cargo: List<Letter> {
    if holds_all(cargo, items) { result.size <= cargo.size }
  }

  start: Progress = List.filled(items.size, 0)
  var seen = Set.of([start])
  var frontier = Map<Progress, List<Letter>>()
  frontier[start] = []
  var depth: Size = 0
  prove start == progress_of(items, [])
  loop {
    // Each load in the frontier is `depth` letters long, and is filed under its own progress.
    invariant every progress, load in frontier {
      load.size == depth and progress == progress_of(items, load)
    }

    // This is what makes the first complete load a shortest one.
    invariant every cargo: List<Letter> {
      if cargo.size < depth { not holds_all(cargo, items) }
    }

    invariant every progress in seen {
      frontier.has(progress) or is_expanded(items, progress, seen)
    }

    invariant every progress in seen { frontier.has(progress) or not all_aboard(items, progress) }
    invariant every cargo: List<Letter> {
      if cargo.size <= depth { seen.has(progress_of(items, cargo)) }
    }

    for progress, load in frontier {
      proof all_aboard_means_held(items, load)
      if is_complete(items, progress) { return load }
    }

    prove every progress in seen { not all_aboard(items, progress) }

    // Every load of this length has been ruled out, so the search may go one letter deeper.
    prove every cargo: List<Letter> {
      if cargo.size <= depth { not holds_all(cargo, items) }
    }

    spec seen_before = seen
    frontier = one_letter_longer(items, frontier, edit seen, depth)
    prove every progress in seen_before { is_expanded(items, progress, seen) }
    prove every cargo: List<Letter> {
      if cargo.size <= depth + 1 { seen.has(progress_of(items, cargo)) }
    } by {
      if cargo.size > 0 {
        prove seen_before.has(progress_of(items, cargo[..cargo.size - 1]))
      }
    }

    depth += 1
    if frontier.is_empty() { panic("the words laid end to end are always a load") }
  }
}

// Extends each load by each letter, and returns those that make progress of a kind not seen yet.
// `depth`, the length of the frontier's loads, is only there for the claims.
fn one_letter_longer(
  items: [Item],
  frontier: Map<Progress, List<Letter>>,
  edit seen: Set<Progress>,
  depth: Size,
) -> Map<Progress, List<Letter>> {
  proved require every progress, load in frontier {
    progress == progress_of(items, load) and load.size == depth
  }

  claim every progress in old seen { seen.has(progress) }
  claim every progress in seen { (old seen).has(progress) or result.has(progress) }
  claim every progress, _ in frontier { is_expanded(items, progress, seen) }
  claim every progress, load in result {
    progress == progress_of(items, load) and load.size == depth + 1
  }

  var longer = Map<Progress, List<Letter>>()
  for progress, load in frontier {
    invariant every known in old seen { seen.has(known) }
    invariant every known in seen { (old seen).has(known) or longer.has(known) }
    invariant every done, _ in frontier { _rest.has(done) or is_expanded(items, done, seen) }
    invariant every next, extended in longer {
      next == progress_of(items, extended) and extended.size == depth + 1
    }

    spec seen_before = seen
    for code in u8('a')..u8('z') + 1 {
      invariant every known in seen_before { seen.has(known) }
      invariant every known in seen { (old seen).has(known) or longer.has(known) }
      invariant every tried: Letter {
        if tried < code { seen.has(stepped(items, progress, tried)) }
      }

      invariant every next, extended in longer {
        next == progress_of(items, extended) and extended.size == depth + 1
      }

      prove (load + [Letter(code)])[..load.size] == load
      letter = Letter(code)
      next = advance_all(items, progress, letter)
      if seen.add(next) { longer[next] = load + [letter] }
    }
  }

  longer
}

fn is_complete(items: [Item], progress: Progress) -> Bool {
  require progress.size == items.size
  claim result == all_aboard(items, progress)

  for at, item in items {
    if progress[at] < item.word.size { return false }
  }

  true
}

fn advance_all(items: [Item], progress: Progress, letter: Letter) -> Progress {
  require progress.size == items.size
  claim result == stepped(items, progress, letter)

  List.filled_by(items.size, at => advance(items[at], progress[at], letter))
}

// Returns how many of the item's letters are aboard after one more letter of cargo.
fn advance(item: Item, aboard: Size, letter: Letter) -> Size {
  claim result == aboard_after(item, aboard, letter)

  if aboard >= item.word.size { return aboard }
  if item.word[aboard] == letter { return aboard + 1 }
  if not item.is_fragile { return aboard }

  // The run is broken, but its end may begin the word again, as when "coco" + "c" begins "cocoa".
  for kept in reverse 0..aboard {
    if item.word[kept] == letter and item.word[..kept] == item.word[aboard - kept..aboard] {
      return kept + 1
    }
  }

  0
}
