// The state of the whole game, and what the player can do to it. This module knows nothing about
// the screen.
import ./line { Edit, Line }
import ./moves { Move }
import ./trip { Trip }

// Each move keeps what was typed for it, so that the player can leave and come back.
pub type Puzzle { pub readonly move: Move, pub readonly trip: Trip, pub readonly line: Line }
  // The ticks and threads are drawn for the move's items, and the van is judged by the trip's.
  claim @trip.items == @move.mira + @move.theo

fn Puzzle.new(move: Move) -> Puzzle {
  Puzzle { move, trip: Trip.new(move.items()), line: Line.new() }
}

pub type Screen =
  | packing
  | refused  // Still packing, just after trying to send a van that lacks something.
  | receipt
  | answer    // Shows a shortest load.
  | overview  // Lists the moves, with the current one selected.

pub type App {
  pub readonly puzzles: List<Puzzle>,
  pub readonly current: Size = 0,
  pub readonly screen: Screen = :packing,
} where current < puzzles.size

pub fn App.new() -> App { App { puzzles: moves.all.map(move => Puzzle.new(move)) } }

pub fn App.puzzle(self) -> read Puzzle { @puzzles[@current] }

pub fn App.edit_cargo(edit self, change: Edit) {
  @puzzles[@current].line.apply(change)
  @screen = :packing
}

pub fn App.send_van(edit self) {
  edit puzzle = @puzzles[@current]
  has_left = puzzle.trip.send(puzzle.line.letters)
  @screen = if has_left { :receipt } else { :refused }
}

pub fn App.show_answer(edit self) {
  if @screen is :receipt { @screen = :answer }
}

pub fn App.resume_packing(edit self) { @screen = :packing }

pub fn App.show_overview(edit self) { @screen = :overview }

pub fn App.select(edit self, number: Size) {
  require number < @puzzles.size

  @current = number
}

pub fn App.next_move(edit self) {
  if @current + 1 == @puzzles.size { return @show_overview() }
  @current += 1
  @screen = :packing
}
