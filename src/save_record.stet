// What a window remembers about its own saves: how the latest went, and which cargoes the next one
// has to write.
import ./packing { Letter }
import ./puzzle { Puzzle }
import ./saved { SavedGame }

// How the latest save went, unless another is due before the next screen is drawn.
pub type Status = done | due | failed(reason: Text)

// What a move's cargo is compared with, to decide whether a save writes it.
pub type Baseline =
  // The letters at the window's last save, or else at its start. The game's state is copied for
  // each key, and Frozen lets those copies share them.
  | known(Frozen<List<Letter>>)
  // A save tried to write the cargo and failed, so the file may have the old letters or the new.
  | unknown

pub spec fn is_as_saved(baseline: Baseline, cargo: [Letter]) -> Bool {
  baseline is :known(letters) and letters.value == cargo
}

// Whether a save puts this cargo in place of the file's.
pub fn needs_writing(baseline: Baseline, cargo: [Letter]) -> Bool {
  match baseline {
    :known(letters) => letters.value != cargo
    :unknown => true
  }
}

fn baseline_after_save(baseline: Baseline, cargo: [Letter], has_worked: Bool) -> Baseline {
  if not needs_writing(baseline, cargo) {
    baseline  // The save didn't touch this cargo.
  } else if has_worked {
    :known(Frozen.of(copy cargo))
  } else {
    :unknown
  }
}

pub type SaveRecord {
  pub readonly status: Status = :done,
  pub readonly baselines: List<Baseline>,  // one for each move
}

pub fn SaveRecord.new(game: SavedGame) -> SaveRecord {
  SaveRecord { baselines: game.moves.map(in_file => Baseline.known(Frozen.of(in_file.cargo))) }
}

pub fn SaveRecord.mark_due(edit self) { @status = :due }

// Records a save of these puzzles, which worked unless there's a reason for its failure.
pub fn SaveRecord.add(edit self, puzzles: [Puzzle], failure: Text?) {
  require puzzles.size == @baselines.size
  claim is_recorded(old self, puzzles, failure, self)

  @baselines = List.filled_by(puzzles.size, number => {
    baseline_after_save(
      @baselines[number],
      puzzles[number].line.letters,
      has_worked: failure is none,
    )
  })

  @status = if failure is some(reason) { :failed(reason) } else { :done }
}

pub spec fn is_all_saved(record: SaveRecord, puzzles: [Puzzle]) -> Bool {
  record.baselines.size == puzzles.size and every number in 0..puzzles.size {
    is_as_saved(record.baselines[number], puzzles[number].line.letters)
  }
}

// After a failure, the next save writes each cargo that this one tried to.
pub spec fn is_recorded(
  was: SaveRecord,
  puzzles: [Puzzle],
  failure: Text?,
  now: SaveRecord,
) -> Bool {
  reason = failure else return now.status is :done and is_all_saved(now, puzzles)
  now.status == :failed(reason)
    and was.baselines.size == puzzles.size
    and now.baselines.size == puzzles.size
    and every number in 0..puzzles.size {
      (earlier, cargo) = (was.baselines[number], puzzles[number].line.letters)
      now.baselines[number] == if is_as_saved(earlier, cargo) { earlier } else { Baseline.unknown }
    }
}
