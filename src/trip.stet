// One move's van: what has to go in it, the target, and the best load that's been sent.
import ./packing { Item, Letter }
import ./solver

pub type Trip {
  pub readonly items: List<Item>,
  pub readonly shortest: List<Letter>,
  pub readonly best: List<Letter>? = none,
}

pub fn Trip.new(items: [Item]) -> Trip { Trip { items, shortest: solver.shortest_load(items) } }

pub fn Trip.target(self) -> Size { @shortest.size }

pub fn Trip.left_behind(self, cargo: [Letter]) -> List<Item> {
  @items.filter(item => not item.is_packed(cargo))
}

// Returns whether the van left, which it does only with everything aboard.
pub fn Trip.send(edit self, cargo: [Letter]) -> Bool {
  if not @left_behind(cargo).is_empty() { return false }
  if @best is some(best) and best.size <= cargo.size { return true }
  @best = copy cargo
  true
}

pub fn Trip.is_perfect(self) -> Bool { @best is some(best) and best.size == @target() }
