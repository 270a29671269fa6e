// Finds a shortest load, by a breadth-first search over how far along each item is.
import ./packing { Item, Letter }

// For each item, how many of its letters are aboard. Loads with the same progress can be finished
// in the same ways, so the search keeps only the first that it finds.
type Progress = List<Size>

pub fn shortest_load(items: [Item]) -> List<Letter> {
  start: Progress = List.filled(items.size, 0)
  var seen = Set.of([start])
  var frontier = Map<Progress, List<Letter>>()
  frontier[start] = []
  loop {
    for progress, load in frontier {
      if is_complete(items, progress) { return load }
    }

    frontier = one_letter_longer(items, frontier, edit seen)
    if frontier.is_empty() { panic("the words laid end to end are always a load") }
  }
}

// Extends each load by each letter, and returns those that make progress of a kind not seen yet.
fn one_letter_longer(
  items: [Item],
  frontier: Map<Progress, List<Letter>>,
  edit seen: Set<Progress>,
) -> Map<Progress, List<Letter>> {
  var longer = Map<Progress, List<Letter>>()
  for progress, load in frontier {
    for code in u8('a')..u8('z') + 1 {
      letter = Letter(code)
      next = advance_all(items, progress, letter)
      if seen.add(next) { longer[next] = load + [letter] }
    }
  }

  longer
}

fn is_complete(items: [Item], progress: Progress) -> Bool {
  for at, item in items {
    if progress[at] < item.word.size { return false }
  }

  true
}

fn advance_all(items: [Item], progress: Progress, letter: Letter) -> Progress {
  List.filled_by(items.size, at => advance(items[at], progress[at], letter))
}

// Returns how many of the item's letters are aboard after one more letter of cargo.
fn advance(item: Item, aboard: Size, letter: Letter) -> Size {
  if aboard >= item.word.size { return aboard }
  if item.word[aboard] == letter { return aboard + 1 }
  if not item.is_fragile { return aboard }

  // The run is broken, but its end may begin the word again, as when "coco" + "c" begins "cocoa".
  for kept in reverse 0..aboard {
    if item.word[kept] == letter and item.word[..kept] == item.word[aboard - kept..aboard] {
      return kept + 1
    }
  }

  0
}
