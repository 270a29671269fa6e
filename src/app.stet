// The state of the whole game, and what the player can do to it. This module knows nothing about
// the screen.
import ./line { Edit, is_edited, is_remembered, is_taken_back }
import ./moves
import ./packing { Letter, holds_all }
import ./puzzle { Puzzle, is_fully_packed, is_resumed }
import ./save_record { SaveRecord, Status, is_all_saved, is_as_saved, is_recorded, needs_writing }
import ./saved { SavedGame, SavedMove }
import ./solver
import ./trip { Trip }

pub type Screen =
  | packing
  | refused  // Still packing, just after trying to send a van that lacks something.
  | receipt
  | answer  // Shows a shortest load.
  | menu    // Lists the moves, with the current one selected.

pub type App {
  pub readonly puzzles: List<Puzzle>,
  pub readonly current: Size = 0,
  pub readonly screen: Screen = :packing,
  // The moves whose saved best doesn't pack, until the player has been told.
  pub readonly dropped: List<Size> = [],
  pub readonly saves: SaveRecord,
} where current < puzzles.size and saves.baselines.size == puzzles.size
  // A receipt or an answer is only for a cargo that holds everything, and that has been counted.
  claim if @screen is :receipt | :answer {
    puzzle = @puzzles[@current]
    is_fully_packed(puzzle)
      and puzzle.trip.best is some(best)
      and best.size <= puzzle.line.letters.size
  }
  claim if @screen is :refused { not is_fully_packed(@puzzles[@current]) }
  claim every method { keeps_other_moves(old self, self) }
  claim every method { keeps_best_honest(old self, self) }
  // Whatever is done, taking back every change on a move gives the cargo that it started with.
  claim every method {
    every number in 0..@puzzles.size {
      @puzzles[number].line.first_letters() == (old @puzzles)[number].line.first_letters()
    }
  }
  // Only sending the van brings up a receipt, and only its receipt leads to an answer.
  claim every method except [send_van] {
    if @screen is :receipt | :answer {
      (old @screen is :receipt | :answer) and @current == old @current and @puzzles == old @puzzles
    }
  }
  // Only a save can meet the need for one, clear its notice, or make a cargo count as saved.
  claim every method except [record_save] {
    (@saves.status is :due or @saves.status == old @saves.status)
      and @saves.baselines == old @saves.baselines
  }
  // Only an edit changes a cargo.
  claim every method except [edit_cargo, recall_best, undo] {
    every number in 0..@puzzles.size { @puzzles[number].line == (old @puzzles)[number].line }
  }

// Whatever is done to one move, every other keeps its cargo, its cursor and its best result.
spec fn keeps_other_moves(was: App, now: App) -> Bool {
  now.puzzles.size == was.puzzles.size and every number in 0..was.puzzles.size {
    now.puzzles[number].move == was.puzzles[number].move
      and (number == was.current or now.puzzles[number] == was.puzzles[number])
  }
}

// A best result only changes to a shorter load: the one that's on the receipt for that same move.
spec fn keeps_best_honest(was: App, now: App) -> Bool {
  now.puzzles.size == was.puzzles.size and every number in 0..was.puzzles.size {
    (earlier, later) = (was.puzzles[number].trip.best, now.puzzles[number].trip.best)
    if later != earlier {
      now.screen is :receipt
        and now.current == number
        and later is some(best)
        and best == was.puzzles[number].line.letters
        and best == now.puzzles[number].line.letters
        and if earlier is some(beaten) { best.size < beaten.size }
    }
  }
}

pub fn App.new(game: SavedGame = SavedGame.new()) -> App {
  claim result.current == game.current and result.screen is :packing
  claim result.saves.status is :done and is_all_saved(result.saves, result.puzzles)
  claim result.puzzles.size == game.moves.size and every number in 0..game.moves.size {
    result.puzzles[number].move == moves.all[number]
      and is_resumed(result.puzzles[number], game.moves[number])
      and result.dropped.has(number)
        == (game.moves[number].best is not none and result.puzzles[number].trip.best is none)
  }

  puzzles =
    List.filled_by(game.moves.size, number => Puzzle.new(moves.all[number], game.moves[number]))
  var dropped = List<Size>()
  for number, in_file in game.moves {
    if in_file.best is not none and puzzles[number].trip.best is none { dropped.push(number) }
  }

  App { puzzles, current: game.current, dropped, saves: SaveRecord.new(game) }
}

pub fn App.dismiss_dropped(edit self) {
  claim @dropped.is_empty() and identical(self, App { ..old self, dropped: @dropped })

  @dropped.clear()
}

pub fn App.puzzle(self) -> read Puzzle { @puzzles[@current] }

pub fn App.edit_cargo(edit self, change: Edit) {
  claim @screen is :packing and @current == old @current
  claim is_edited((old self).puzzle().line, change, @puzzle().line)
  claim is_remembered((old self).puzzle().line, @puzzle().line)

  @puzzles[@current].edit_cargo(change)
  @screen = :packing
}

// Replaces the cargo with the move's best load, if it has one.
pub fn App.recall_best(edit self) {
  claim @current == old @current and @puzzle().trip == (old self).puzzle().trip
  claim is_remembered((old self).puzzle().line, @puzzle().line)
  claim if @puzzle().trip.best is some(best) {
    @screen is :packing and @puzzle().line.letters == best and @puzzle().line.cursor == best.size
  } else {
    identical(self, old self)
  }

  has_best = @puzzles[@current].recall_best()
  if has_best { @screen = :packing }
}

// Takes back the latest change on this move, if there is one.
pub fn App.undo(edit self) {
  claim @current == old @current and @puzzle().trip == (old self).puzzle().trip
  claim if (old self).puzzle().line.past().size > 0 {
    is_taken_back((old self).puzzle().line, @puzzle().line) and @screen is :packing
  } else {
    identical(self, old self)
  }

  if not @puzzle().line.can_undo() { return }
  @puzzles[@current].undo()
  @screen = :packing
}

pub fn App.send_van(edit self) {
  claim @screen == if is_fully_packed((old self).puzzle()) { Screen.receipt } else { :refused }
  claim @current == old @current and @puzzle().line == (old self).puzzle().line
  claim @saves.status == if @screen is :receipt { Status.due } else { old @saves.status }

  has_left = @puzzles[@current].send_van()
  @screen = if has_left { :receipt } else { :refused }
  if has_left { @saves.mark_due() }
}

pub fn App.show_answer(edit self) {
  claim @screen == if old @screen is :receipt { Screen.answer } else { old @screen }
  claim @current == old @current and @puzzles == old @puzzles

  if @screen is :receipt { @screen = :answer }
}

pub fn App.resume_packing(edit self) {
  claim @screen is :packing and @current == old @current and @puzzles == old @puzzles

  @screen = :packing
}

pub fn App.open_menu(edit self) {
  claim @screen is :menu and @current == old @current and @puzzles == old @puzzles
  claim @saves.status is :due

  @screen = :menu
  @saves.mark_due()
}

// Moves are chosen in the menu. Any other screen would be about the move that was left.
pub fn App.select(edit self, number: Size) {
  require number < @puzzles.size
  claim @screen is :menu and @current == number and @puzzles == old @puzzles

  @current = number
  @screen = :menu
}

pub fn App.next_move(edit self) {
  claim @puzzles == old @puzzles and @saves.status is :due
  claim if old @current + 1 < @puzzles.size {
    @current == old @current + 1 and @screen is :packing
  } else {
    @current == old @current and @screen is :menu
  }

  if @current + 1 == @puzzles.size { return @open_menu() }
  @current += 1
  @screen = :packing
  @saves.mark_due()
}

// Takes the reason why a save failed, or none if it worked.
pub fn App.record_save(edit self, failure: Text?) {
  claim identical(self, App { ..old self, saves: @saves })
  claim is_recorded(old @saves, @puzzles, failure, @saves)

  @saves.add(@puzzles, failure)
}

// Returns what to save, given what the file holds now, which may be another window's work.
pub fn App.merged_into(self, file: SavedGame) -> SavedGame {
  require file.moves.size == @puzzles.size
  claim never uses Trip.answer
  claim never uses solver.shortest_load
  claim is_merged(self, file, result)

  merged = List.filled_by(@puzzles.size, number => {
    (puzzle, in_file) = (@puzzles[number], file.moves[number])
    writes_cargo = needs_writing(@saves.baselines[number], puzzle.line.letters)
    SavedMove {
      cargo: if writes_cargo { puzzle.line.letters } else { in_file.cargo },
      best: best_to_keep(puzzle.trip, in_file.best),
    }
  })

  SavedGame { moves: merged, current: @current }
}

fn best_to_keep(trip: Trip, in_file: List<Letter>?) -> List<Letter>? {
  claim is_best_kept(trip, in_file, result)

  theirs = in_file else return trip.best
  is_beaten = trip.best is some(ours) and ours.size < theirs.size
  if is_beaten or not trip.left_behind(theirs).is_empty() { trip.best } else { in_file }
}

// The rules for two windows on one file.
pub spec fn is_merged(app: App, was: SavedGame, now: SavedGame) -> Bool {
  now.current == app.current
    and was.moves.size == app.puzzles.size
    and now.moves.size == app.puzzles.size
    and every number in 0..app.puzzles.size {
      (puzzle, earlier, later) = (app.puzzles[number], was.moves[number], now.moves[number])
      is_left_alone = is_as_saved(app.saves.baselines[number], puzzle.line.letters)
      later.cargo == (if is_left_alone { earlier.cargo } else { puzzle.line.letters })
        and is_best_kept(puzzle.trip, earlier.best, later.best)
    }
}

// The file's best stays if it packs, unless the window's is shorter.
spec fn is_best_kept(trip: Trip, earlier: List<Letter>?, later: List<Letter>?) -> Bool {
  stays = earlier is some(theirs)
    and holds_all(theirs, trip.items)
    and if trip.best is some(ours) { theirs.size <= ours.size }

  later == if stays { earlier } else { trip.best }
}

// A slip that was taken back harms nobody. If a window's save worked, and a cargo is now as it was
// then, the next save leaves the file's alone, whatever was done in between.
pub proof fn the_same_cargo_replaces_nothing(
  earlier: App,
  now: App,
  file: SavedGame,
  number: Size,
) {
  require file.moves.size == now.puzzles.size and number < now.puzzles.size
  require is_all_saved(earlier.saves, earlier.puzzles)
    and now.saves.baselines == earlier.saves.baselines
  claim if now.merged_into(file) returns merged {
    letters = now.puzzles[number].line.letters
    if letters == earlier.puzzles[number].line.letters {
      merged.moves[number].cargo == file.moves[number].cargo
    } else {
      merged.moves[number].cargo == letters
    }
  }
}

// Nobody's result is lost by a save. If this window or the file had a best that packs, then the
// next start shows one that's at least as good.
pub proof fn no_best_is_lost(app: App, file: SavedGame, number: Size, load: List<Letter>) {
  require file.moves.size == app.puzzles.size and number < app.puzzles.size
  require app.puzzles[number].move == moves.all[number]
  require app.puzzles[number].trip.best == load or file.moves[number].best == load
  require holds_all(load, app.puzzles[number].trip.items)
  claim if app.merged_into(file) returns merged {
    if App.new(merged) returns next {
      next.puzzles[number].trip.best is some(best) and best.size <= load.size
    }
  }
}
