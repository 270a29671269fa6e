// One move as it's being played: its words, its van and the cargo that's been typed for it.
import ./line { Edit, Line }
import ./moves { Move }
import ./packing { holds_all }
import ./saved { SavedMove }
import ./trip { Trip }

// Each move keeps what was typed for it, so that the player can leave and come back.
pub type Puzzle { pub readonly move: Move, pub readonly trip: Trip, pub readonly line: Line }
  // The ticks and threads are drawn for the move's items, and the van is judged by the trip's.
  claim @trip.items == @move.mira + @move.theo

pub fn Puzzle.new(move: Move, in_file: SavedMove) -> Puzzle {
  claim result.move == move and is_resumed(result, in_file)

  // The file may have been edited by hand, so its best is sent like any other load, and becomes the
  // trip's best only if it packs. A refusal needs no answer here, since App.new finds the bests
  // that didn't come back, and lists them for the player.
  var trip = Trip.new(move.items())
  if in_file.best is some(best) { _ = trip.send(best) }
  Puzzle { move, trip, line: Line.new(in_file.cargo) }
}

// The cargo comes back with the cursor at its end and nothing to take back. The best comes back
// only if it packs.
pub spec fn is_resumed(puzzle: Puzzle, in_file: SavedMove) -> Bool {
  puzzle.line.letters == in_file.cargo
    and puzzle.line.cursor == in_file.cargo.size
    and puzzle.line.past().size == 0
    and if in_file.best is some(best) and holds_all(best, puzzle.move.mira + puzzle.move.theo) {
      puzzle.trip.best == in_file.best
    } else {
      puzzle.trip.best is none
    }
}

pub spec fn is_fully_packed(puzzle: Puzzle) -> Bool {
  holds_all(puzzle.line.letters, puzzle.move.mira + puzzle.move.theo)
}

pub fn Puzzle.edit_cargo(edit self, change: Edit) { @line.apply(change) }

pub fn Puzzle.undo(edit self) { @line.undo() }

// Replaces the cargo with the best load. Returns false if there isn't one.
pub fn Puzzle.recall_best(edit self) -> Bool {
  best = @trip.best else return false
  @line.replace_all(best)
  true
}

// Returns whether the van left.
pub fn Puzzle.send_van(edit self) -> Bool { @trip.send(@line.letters) }
