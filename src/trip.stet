// One move's van: what has to go in it, the target, and the best load that's been sent.
import ./packing { Item, Letter, holds, holds_all }
import ./solver

pub type Trip {
  pub readonly items: List<Item>,
  shortest: List<Letter>,  // Private, since it would spoil the puzzle.
  pub readonly best: List<Letter>? = none,
}
  // The target can be reached, and nothing that the player types can beat it.
  claim holds_all(@shortest, @items)
  claim every cargo: List<Letter> {
    if holds_all(cargo, @items) { @shortest.size <= cargo.size }
  }
  // A best result never leaves anything behind.
  claim if @best is some(best) { holds_all(best, @items) }

pub fn Trip.new(items: [Item]) -> Trip {
  claim result.items == items and result.best is none

  Trip { items, shortest: solver.shortest_load(items) }
}

pub fn Trip.target(self) -> Size {
  claim any cargo: List<Letter> { holds_all(cargo, @items) and cargo.size == result }
  claim every cargo: List<Letter> {
    if holds_all(cargo, @items) { result <= cargo.size }
  }

  @shortest.size
}

// Returns a shortest load. Nothing may ask for it before a van has left.
pub fn Trip.answer(self) -> [Letter] {
  proved require @best is not none
  claim holds_all(result, @items) and result.size == @target()

  @shortest
}

pub fn Trip.left_behind(self, cargo: [Letter]) -> List<Item> {
  claim every item in @items { result.has(item) == not holds(cargo, item) }
  claim every item in result { @items.has(item) }

  @items.filter(item => not item.is_packed(cargo))
}

// Returns whether the van left, which it does only with everything aboard.
pub fn Trip.send(edit self, cargo: [Letter]) -> Bool {
  claim result == holds_all(cargo, @items)
  claim @items == old @items and @shortest == old @shortest
  claim @best == old @best or (result and @best is some(best) and best == cargo)
  claim if result {
    @best is some(best) and @shortest.size <= best.size <= cargo.size
  }

  claim if old @best is some(earlier) { @best is some(best) and best.size <= earlier.size }

  if not @left_behind(cargo).is_empty() { return false }
  if @best is some(best) and best.size <= cargo.size { return true }
  @best = copy cargo
  true
}

pub fn Trip.is_perfect(self) -> Bool {
  claim result
    == (@best is some(best) and every cargo: List<Letter> {
      if holds_all(cargo, @items) { best.size <= cargo.size }
    })

  @best is some(best) and best.size == @target()
}
