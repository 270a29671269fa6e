// The state of the whole game, and what the player can do to it. This module knows nothing about
// the screen.
import ./line { Edit, Line, is_edited, is_remembered, is_taken_back }
import ./moves { Move }
import ./packing { Letter, holds_all }
import ./saved { SavedGame, SavedMove }
import ./solver
import ./trip { Trip }

// Each move keeps what was typed for it, so that the player can leave and come back.
pub type Puzzle { pub readonly move: Move, pub readonly trip: Trip, pub readonly line: Line }
  // The ticks and threads are drawn for the move's items, and the van is judged by the trip's.
  claim @trip.items == @move.mira + @move.theo

fn Puzzle.new(move: Move, kept: SavedMove) -> Puzzle {
  claim result.move == move and is_resumed(result, kept)

  var trip = Trip.new(move.items())
  if kept.best is some(best) { _ = trip.send(best) }
  Puzzle { move, trip, line: Line.new(kept.cargo) }
}

// The cargo comes back with the cursor at its end and nothing to take back. The best comes back
// only if it packs.
spec fn is_resumed(puzzle: Puzzle, kept: SavedMove) -> Bool {
  puzzle.line.letters == kept.cargo
    and puzzle.line.cursor == kept.cargo.size
    and puzzle.line.past().size == 0
    and if kept.best is some(best) and holds_all(best, puzzle.move.mira + puzzle.move.theo) {
      puzzle.trip.best == kept.best
    } else {
      puzzle.trip.best is none
    }
}

pub spec fn is_fully_packed(puzzle: Puzzle) -> Bool {
  holds_all(puzzle.line.letters, puzzle.move.mira + puzzle.move.theo)
}

pub type Screen =
  | packing
  | refused  // Still packing, just after trying to send a van that lacks something.
  | receipt
  | answer    // Shows a shortest load.
  | overview  // Lists the moves, with the current one selected.

// How the latest save went, unless another is due before the next screen is drawn.
pub type Saving = done | due | failed(reason: Text)

pub type App {
  pub readonly puzzles: List<Puzzle>,
  pub readonly current: Size = 0,
  pub readonly screen: Screen = :packing,
  // The moves whose saved best doesn't pack, until the player has been told.
  pub readonly dropped: List<Size> = [],
  // The moves whose cargo this window has changed since it started or last saved.
  pub readonly changed: Set<Size> = Set(),
  pub readonly saving: Saving = :done,
} where current < puzzles.size
  // A receipt or an answer is only for a cargo that holds everything, and that has been counted.
  claim if @screen is :receipt | :answer {
    puzzle = @puzzles[@current]
    is_fully_packed(puzzle)
      and puzzle.trip.best is some(best)
      and best.size <= puzzle.line.letters.size
  }
  claim if @screen is :refused { not is_fully_packed(@puzzles[@current]) }
  claim every method { keeps_other_moves(old self, self) }
  claim every method { keeps_best_honest(old self, self) }
  // Whatever is done, taking back every change on a move gives the cargo that it started with.
  claim every method {
    every number in 0..@puzzles.size {
      @puzzles[number].line.first_letters() == (old @puzzles)[number].line.first_letters()
    }
  }
  // Only sending the van brings up a receipt, and only its receipt leads to an answer.
  claim every method except [send_van] {
    if @screen is :receipt | :answer {
      (old @screen is :receipt | :answer) and @current == old @current and @puzzles == old @puzzles
    }
  }
  // Only a save can meet the need for one, clear its notice, or make a change count as saved.
  claim every method except [record_save] {
    (@saving is :due or @saving == old @saving)
      and every number in old @changed { @changed.has(number) }
  }
  // A cargo counts as changed only by an edit to it, and nothing else changes one.
  claim every method except [record_save] {
    every number in @changed { number == old @current or (old @changed).has(number) }
  }
  claim every method except [edit_cargo, recall_best, undo, record_save] {
    @changed == old @changed
      and every number in 0..@puzzles.size { @puzzles[number].line == (old @puzzles)[number].line }
  }

// Whatever is done to one move, every other keeps its cargo, its cursor and its best result.
spec fn keeps_other_moves(was: App, now: App) -> Bool {
  now.puzzles.size == was.puzzles.size and every number in 0..was.puzzles.size {
    now.puzzles[number].move == was.puzzles[number].move
      and (number == was.current or now.puzzles[number] == was.puzzles[number])
  }
}

// A best result only changes to a shorter load: the one that's on the receipt for that same move.
spec fn keeps_best_honest(was: App, now: App) -> Bool {
  now.puzzles.size == was.puzzles.size and every number in 0..was.puzzles.size {
    (earlier, later) = (was.puzzles[number].trip.best, now.puzzles[number].trip.best)
    if later != earlier {
      now.screen is :receipt
        and now.current == number
        and later is some(best)
        and best == was.puzzles[number].line.letters
        and best == now.puzzles[number].line.letters
        and if earlier is some(beaten) { best.size < beaten.size }
    }
  }
}

pub fn App.new(game: SavedGame = SavedGame.new()) -> App {
  claim result.current == game.current and result.screen is :packing
  claim result.changed.is_empty() and result.saving is :done
  claim result.puzzles.size == game.moves.size and every number in 0..game.moves.size {
    result.puzzles[number].move == moves.all[number]
      and is_resumed(result.puzzles[number], game.moves[number])
      and result.dropped.has(number)
        == (game.moves[number].best is not none and result.puzzles[number].trip.best is none)
  }

  puzzles =
    List.filled_by(game.moves.size, number => Puzzle.new(moves.all[number], game.moves[number]))
  var dropped = List<Size>()
  for number, kept in game.moves {
    if kept.best is not none and puzzles[number].trip.best is none { dropped.push(number) }
  }

  App { puzzles, current: game.current, dropped }
}

pub fn App.dismiss_dropped(edit self) {
  claim @dropped.is_empty() and identical(self, App { ..old self, dropped: @dropped })

  @dropped.clear()
}

pub fn App.puzzle(self) -> read Puzzle { @puzzles[@current] }

pub fn App.edit_cargo(edit self, change: Edit) {
  claim @screen is :packing and @current == old @current
  claim is_edited((old self).puzzle().line, change, @puzzle().line)
  claim is_remembered((old self).puzzle().line, @puzzle().line)
  claim @changed.has(@current)
    == ((old @changed).has(@current) or @puzzle().line.letters != (old self).puzzle().line.letters)

  // No edit replaces letters, so the size tells whether they've changed, with no copy to compare.
  edit line = @puzzles[@current].line
  size_before = line.letters.size
  line.apply(change)
  if line.letters.size != size_before { @changed.add(@current) }
  @screen = :packing
}

// Replaces the cargo with the move's best load, if it has one.
pub fn App.recall_best(edit self) {
  claim @current == old @current and @puzzle().trip == (old self).puzzle().trip
  claim is_remembered((old self).puzzle().line, @puzzle().line)
  claim if @puzzle().trip.best is some(best) {
    @screen is :packing and @puzzle().line.letters == best and @puzzle().line.cursor == best.size
  } else {
    identical(self, old self)
  }

  claim @changed.has(@current)
    == ((old @changed).has(@current) or @puzzle().line.letters != (old self).puzzle().line.letters)

  edit puzzle = @puzzles[@current]
  best = puzzle.trip.best else return
  if best != puzzle.line.letters { @changed.add(@current) }
  puzzle.line.replace_all(best)
  @screen = :packing
}

// Takes back the latest change on this move, if there is one. That may be from before the last
// save, so the cargo has to be saved again.
pub fn App.undo(edit self) {
  claim @current == old @current and @puzzle().trip == (old self).puzzle().trip
  claim if (old self).puzzle().line.past().size > 0 {
    is_taken_back((old self).puzzle().line, @puzzle().line)
      and @screen is :packing
      and @changed.has(@current)
  } else {
    identical(self, old self)
  }

  edit line = @puzzles[@current].line
  if not line.can_undo() { return }
  line.undo()
  @changed.add(@current)
  @screen = :packing
}

// Ctrl-Z straight after a change, to a cargo or by bringing back its best, gives exactly the cargo
// and cursor from just before it.
pub proof fn a_slip_loses_nothing(was: Line, slipped: Line, now: Line) {
  require slipped.letters != was.letters and is_remembered(was, slipped)
  claim slipped.past().size > 0
  claim if is_taken_back(slipped, now) {
    now.letters == was.letters and now.cursor == was.cursor and now.past() == was.past()
  }
}

pub fn App.send_van(edit self) {
  claim @screen == if is_fully_packed((old self).puzzle()) { Screen.receipt } else { :refused }
  claim @current == old @current and @puzzle().line == (old self).puzzle().line
  claim @saving == if @screen is :receipt { Saving.due } else { old @saving }

  edit puzzle = @puzzles[@current]
  has_left = puzzle.trip.send(puzzle.line.letters)
  @screen = if has_left { :receipt } else { :refused }
  if has_left { @saving = :due }
}

pub fn App.show_answer(edit self) {
  claim @screen == if old @screen is :receipt { Screen.answer } else { old @screen }
  claim @current == old @current and @puzzles == old @puzzles

  if @screen is :receipt { @screen = :answer }
}

pub fn App.resume_packing(edit self) {
  claim @screen is :packing and @current == old @current and @puzzles == old @puzzles

  @screen = :packing
}

pub fn App.show_overview(edit self) {
  claim @screen is :overview and @current == old @current and @puzzles == old @puzzles
  claim @saving is :due

  @screen = :overview
  @saving = :due
}

// Moves are chosen in the overview. Any other screen would be about the move that was left.
pub fn App.select(edit self, number: Size) {
  require number < @puzzles.size
  claim @screen is :overview and @current == number and @puzzles == old @puzzles

  @current = number
  @screen = :overview
}

pub fn App.next_move(edit self) {
  claim @puzzles == old @puzzles and @saving is :due
  claim if old @current + 1 < @puzzles.size {
    @current == old @current + 1 and @screen is :packing
  } else {
    @current == old @current and @screen is :overview
  }

  if @current + 1 == @puzzles.size { return @show_overview() }
  @current += 1
  @screen = :packing
  @saving = :due
}

// After a failure, the changes are kept for the next save.
pub fn App.record_save(edit self, failure: Text?) {
  claim identical(self, App { ..old self, changed: @changed, saving: @saving })
  claim if failure is some(reason) {
    @saving == :failed(reason) and @changed == old @changed
  } else {
    @saving is :done and @changed.is_empty()
  }

  if failure is some(reason) {
    @saving = :failed(reason)
  } else {
    (@saving, @changed) = (:done, Set())
  }
}

// Returns what to save, given what the file holds now, which may be another window's work.
pub fn App.merged_into(self, file: SavedGame) -> SavedGame {
  require file.moves.size == @puzzles.size
  claim never uses Trip.answer
  claim never uses solver.shortest_load
  claim is_merged(self, file, result)

  merged = List.filled_by(@puzzles.size, number => {
    (puzzle, kept) = (@puzzles[number], file.moves[number])
    SavedMove {
      cargo: if @changed.has(number) { puzzle.line.letters } else { kept.cargo },
      best: best_to_keep(puzzle.trip, kept.best),
    }
  })

  SavedGame { moves: merged, current: @current }
}

fn best_to_keep(trip: Trip, in_file: List<Letter>?) -> List<Letter>? {
  claim is_best_kept(trip, in_file, result)

  theirs = in_file else return trip.best
  is_beaten = trip.best is some(ours) and ours.size < theirs.size
  if is_beaten or not trip.left_behind(theirs).is_empty() { trip.best } else { in_file }
}

// The rules for two windows on one file.
pub spec fn is_merged(app: App, was: SavedGame, now: SavedGame) -> Bool {
  now.current == app.current
    and was.moves.size == app.puzzles.size
    and now.moves.size == app.puzzles.size
    and every number in 0..app.puzzles.size {
      (puzzle, earlier, later) = (app.puzzles[number], was.moves[number], now.moves[number])
      later.cargo == (if app.changed.has(number) { puzzle.line.letters } else { earlier.cargo })
        and is_best_kept(puzzle.trip, earlier.best, later.best)
    }
}

// The file's best stays if it packs, unless the window's is shorter.
spec fn is_best_kept(trip: Trip, earlier: List<Letter>?, later: List<Letter>?) -> Bool {
  stays = earlier is some(theirs)
    and holds_all(theirs, trip.items)
    and if trip.best is some(ours) { theirs.size <= ours.size }

  later == if stays { earlier } else { trip.best }
}

// Nobody's result is lost by a save. If this window or the file had a best that packs, then the
// next start shows one that's at least as good.
pub proof fn no_best_is_lost(app: App, file: SavedGame, number: Size, load: List<Letter>) {
  require file.moves.size == app.puzzles.size and number < app.puzzles.size
  require app.puzzles[number].move == moves.all[number]
  require app.puzzles[number].trip.best == load or file.moves[number].best == load
  require holds_all(load, app.puzzles[number].trip.items)
  claim if app.merged_into(file) returns merged {
    if App.new(merged) returns next {
      next.puzzles[number].trip.best is some(best) and best.size <= load.size
    }
  }
}
