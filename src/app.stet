// The state of the whole game, and how each of the player's actions leads from one screen to
// another. view.stet draws those screens, and reads the keys.
import ./line { Edit, is_edited, is_remembered, is_taken_back }
import ./moves
import ./puzzle { Puzzle, is_fully_packed, is_resumed }
import ./save_record { SaveRecord, Status, is_all_saved, is_recorded }
import ./saved { SavedGame }

pub type Screen =
  | packing
  | refused  // Still packing, just after trying to send a van that lacks something.
  | receipt
  | answer  // Shows a shortest load.
  | menu    // Lists the moves, with the current one selected.

pub type App {
  pub readonly puzzles: List<Puzzle>,
  pub readonly current: Size = 0,
  pub readonly screen: Screen = :packing,
  // The moves whose saved best doesn't pack, until the player has been told.
  pub readonly dropped: List<Size> = [],
  pub readonly saves: SaveRecord,
} where current < puzzles.size and saves.baselines.size == puzzles.size
  // A receipt or an answer is only for a cargo that holds everything, and that has been counted.
  claim if @screen is :receipt | :answer {
    puzzle = @puzzles[@current]
    is_fully_packed(puzzle)
      and puzzle.trip.best is some(best)
      and best.size <= puzzle.line.letters.size
  }
  claim if @screen is :refused { not is_fully_packed(@puzzles[@current]) }
  claim every method { keeps_other_moves(old self, self) }
  claim every method { keeps_best_honest(old self, self) }
  // Whatever is done, taking back every change on a move gives the cargo that it started with.
  claim every method {
    every number in 0..@puzzles.size {
      @puzzles[number].line.first_letters() == (old @puzzles)[number].line.first_letters()
    }
  }
  // Only sending the van brings up a receipt, and only its receipt leads to an answer.
  claim every method except [send_van] {
    if @screen is :receipt | :answer {
      (old @screen is :receipt | :answer) and @current == old @current and @puzzles == old @puzzles
    }
  }
  // Only a save can meet the need for one, clear its notice, or make a cargo count as saved.
  claim every method except [record_save] {
    (@saves.status is :due or @saves.status == old @saves.status)
      and @saves.baselines == old @saves.baselines
  }
  // Only an edit changes a cargo.
  claim every method except [edit_cargo, recall_best, undo] {
    every number in 0..@puzzles.size { @puzzles[number].line == (old @puzzles)[number].line }
  }

// Whatever is done to one move, every other keeps its cargo, its cursor and its best result.
spec fn keeps_other_moves(was: App, now: App) -> Bool {
  now.puzzles.size == was.puzzles.size and every number in 0..was.puzzles.size {
    now.puzzles[number].move == was.puzzles[number].move
      and (number == was.current or now.puzzles[number] == was.puzzles[number])
  }
}

// A best result only changes to a shorter load: the one that's on the receipt for that same move.
spec fn keeps_best_honest(was: App, now: App) -> Bool {
  now.puzzles.size == was.puzzles.size and every number in 0..was.puzzles.size {
    (earlier, later) = (was.puzzles[number].trip.best, now.puzzles[number].trip.best)
    if later != earlier {
      now.screen is :receipt
        and now.current == number
        and later is some(best)
        and best == was.puzzles[number].line.letters
        and best == now.puzzles[number].line.letters
        and if earlier is some(beaten) { best.size < beaten.size }
    }
  }
}

pub fn App.new(game: SavedGame = SavedGame.new()) -> App {
  claim result.current == game.current and result.screen is :packing
  claim result.saves.status is :done and is_all_saved(result.saves, result.puzzles)
  claim result.puzzles.size == game.moves.size and every number in 0..game.moves.size {
    result.puzzles[number].move == moves.all[number]
      and is_resumed(result.puzzles[number], game.moves[number])
      and result.dropped.has(number)
        == (game.moves[number].best is not none and result.puzzles[number].trip.best is none)
  }

  puzzles =
    List.filled_by(game.moves.size, number => Puzzle.new(moves.all[number], game.moves[number]))
  var dropped = List<Size>()
  for number, in_file in game.moves {
    if in_file.best is not none and puzzles[number].trip.best is none { dropped.push(number) }
  }

  App { puzzles, current: game.current, dropped, saves: SaveRecord.new(game) }
}

pub fn App.dismiss_dropped(edit self) {
  claim @dropped.is_empty() and identical(self, App { ..old self, dropped: @dropped })

  @dropped.clear()
}

pub fn App.puzzle(self) -> read Puzzle { @puzzles[@current] }

pub fn App.edit_cargo(edit self, change: Edit) {
  claim @screen is :packing and @current == old @current
  claim is_edited((old self).puzzle().line, change, @puzzle().line)
  claim is_remembered((old self).puzzle().line, @puzzle().line)

  @puzzles[@current].edit_cargo(change)
  @screen = :packing
}

// Replaces the cargo with the move's best load, if it has one.
pub fn App.recall_best(edit self) {
  claim @current == old @current and @puzzle().trip == (old self).puzzle().trip
  claim is_remembered((old self).puzzle().line, @puzzle().line)
  claim if @puzzle().trip.best is some(best) {
    @screen is :packing and @puzzle().line.letters == best and @puzzle().line.cursor == best.size
  } else {
    identical(self, old self)
  }

  has_best = @puzzles[@current].recall_best()
  if has_best { @screen = :packing }
}

// Takes back the latest change on this move, if there is one.
pub fn App.undo(edit self) {
  claim @current == old @current and @puzzle().trip == (old self).puzzle().trip
  claim if (old self).puzzle().line.past().size > 0 {
    is_taken_back((old self).puzzle().line, @puzzle().line) and @screen is :packing
  } else {
    identical(self, old self)
  }

  if not @puzzle().line.can_undo() { return }
  @puzzles[@current].undo()
  @screen = :packing
}

pub fn App.send_van(edit self) {
  claim @screen == if is_fully_packed((old self).puzzle()) { Screen.receipt } else { :refused }
  claim @current == old @current and @puzzle().line == (old self).puzzle().line
  claim @saves.status == if @screen is :receipt { Status.due } else { old @saves.status }

  has_left = @puzzles[@current].send_van()
  @screen = if has_left { :receipt } else { :refused }
  if has_left { @saves.mark_due() }
}

pub fn App.show_answer(edit self) {
  claim @screen == if old @screen is :receipt { Screen.answer } else { old @screen }
  claim @current == old @current and @puzzles == old @puzzles

  if @screen is :receipt { @screen = :answer }
}

pub fn App.resume_packing(edit self) {
  claim @screen is :packing and @current == old @current and @puzzles == old @puzzles

  @screen = :packing
}

pub fn App.open_menu(edit self) {
  claim @screen is :menu and @current == old @current and @puzzles == old @puzzles
  claim @saves.status is :due

  @screen = :menu
  @saves.mark_due()
}

// Moves are chosen in the menu. Any other screen would be about the move that was left.
pub fn App.select(edit self, number: Size) {
  require number < @puzzles.size
  claim @screen is :menu and @current == number and @puzzles == old @puzzles

  @current = number
  @screen = :menu
}

pub fn App.next_move(edit self) {
  claim @puzzles == old @puzzles and @saves.status is :due
  claim if old @current + 1 < @puzzles.size {
    @current == old @current + 1 and @screen is :packing
  } else {
    @current == old @current and @screen is :menu
  }

  if @current + 1 == @puzzles.size { return @open_menu() }
  @current += 1
  @screen = :packing
  @saves.mark_due()
}

// Takes the reason why a save failed, or none if it worked.
pub fn App.record_save(edit self, failure: Text?) {
  claim identical(self, App { ..old self, saves: @saves })
  claim is_recorded(old @saves, @puzzles, failure, @saves)

  @saves.add(@puzzles, failure)
}
