// Combines a window's work with the saved game, to which other windows may have saved.
import ./app { App }
import ./moves
import ./packing { Letter, holds_all }
import ./save_record { is_all_saved, is_as_saved, needs_writing }
import ./saved { SavedGame, SavedMove }
import ./solver
import ./trip { Trip }

// Returns what to save, given what the file holds now, which may be another window's work.
pub fn merged(app: App, file: SavedGame) -> SavedGame {
  require file.moves.size == app.puzzles.size
  claim never uses Trip.answer
  claim never uses solver.shortest_load
  claim is_merged(app, file, result)

  merged_moves = List.filled_by(app.puzzles.size, number => {
    (puzzle, in_file) = (app.puzzles[number], file.moves[number])
    writes_cargo = needs_writing(app.saves.baselines[number], puzzle.line.letters)
    SavedMove {
      cargo: if writes_cargo { puzzle.line.letters } else { in_file.cargo },
      best: best_to_keep(puzzle.trip, in_file.best),
    }
  })

  SavedGame { moves: merged_moves, current: app.current }
}

fn best_to_keep(trip: Trip, in_file: List<Letter>?) -> List<Letter>? {
  claim is_best_kept(trip, in_file, result)

  theirs = in_file else return trip.best
  is_beaten = trip.best is some(ours) and ours.size < theirs.size
  if is_beaten or not trip.left_behind(theirs).is_empty() { trip.best } else { in_file }
}

// The rules for two windows on one file.
pub spec fn is_merged(app: App, was: SavedGame, now: SavedGame) -> Bool {
  now.current == app.current
    and was.moves.size == app.puzzles.size
    and now.moves.size == app.puzzles.size
    and every number in 0..app.puzzles.size {
      (puzzle, earlier, later) = (app.puzzles[number], was.moves[number], now.moves[number])
      is_left_alone = is_as_saved(app.saves.baselines[number], puzzle.line.letters)
      later.cargo == (if is_left_alone { earlier.cargo } else { puzzle.line.letters })
        and is_best_kept(puzzle.trip, earlier.best, later.best)
    }
}

// The file's best stays if it packs, unless the window's is shorter.
spec fn is_best_kept(trip: Trip, earlier: List<Letter>?, later: List<Letter>?) -> Bool {
  stays = earlier is some(theirs)
    and holds_all(theirs, trip.items)
    and if trip.best is some(ours) { theirs.size <= ours.size }

  later == if stays { earlier } else { trip.best }
}

// A slip that was taken back harms nobody. If a window's save worked, and a cargo is now as it was
// then, the next save leaves the file's alone, whatever was done in between.
pub proof fn the_same_cargo_replaces_nothing(
  earlier: App,
  now: App,
  file: SavedGame,
  number: Size,
) {
  require file.moves.size == now.puzzles.size and number < now.puzzles.size
  require is_all_saved(earlier.saves, earlier.puzzles)
    and now.saves.baselines == earlier.saves.baselines
  claim if merged(now, file) returns written {
    letters = now.puzzles[number].line.letters
    if letters == earlier.puzzles[number].line.letters {
      written.moves[number].cargo == file.moves[number].cargo
    } else {
      written.moves[number].cargo == letters
    }
  }
}

// Nobody's result is lost by a save. If this window or the file had a best that packs, then the
// next start shows one that's at least as good.
pub proof fn no_best_is_lost(app: App, file: SavedGame, number: Size, load: List<Letter>) {
  require file.moves.size == app.puzzles.size and number < app.puzzles.size
  require app.puzzles[number].move == moves.all[number]
  require app.puzzles[number].trip.best == load or file.moves[number].best == load
  require holds_all(load, app.puzzles[number].trip.items)
  claim if merged(app, file) returns written {
    if App.new(written) returns next {
      next.puzzles[number].trip.best is some(best) and best.size <= load.size
    }
  }
}
