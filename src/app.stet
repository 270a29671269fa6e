// The state of the whole game, and what the player can do to it. This module knows nothing about
// the screen.
import ./line { Edit, Line }
import ./moves { Move }
import ./trip { Trip }

// Each move keeps what was typed for it, so that the player can leave and come back.
pub data Puzzle { move: Move, trip: Trip, line: Line }

pub type App { pub readonly puzzles: List<Puzzle>, pub readonly current: Size = 0 }
  where current < puzzles.size

pub fn App.new() -> App {
  App {
    puzzles: moves.all.map(move => Puzzle { move, trip: Trip.new(move.items()), line: Line.new() }),
  }
}

pub fn App.puzzle(self) -> read Puzzle { @puzzles[@current] }

pub fn App.edit_cargo(edit self, change: Edit) { @puzzles[@current].line.apply(change) }
