// The menu, which lists the moves with the player's best result on each.
import extra/term_ui as ui
import extra/tui { Style }
import ./app { App }
import ./columns { column_width }
import ./puzzle { Puzzle }
import ./styles { bold, good }
import ./trip { Trip }

pub fn show(edit app: App) {
  ui.label("{"Move".pad_start(8).pad_end(24)}Target  Your best", style: bold)
  width = column_width(app.puzzles.filter_map(puzzle => puzzle.trip.best?.size))
  selected = ui.list("moves", app.puzzles.size, app.current, number => {
    row(number, app.puzzles[number], width)
  })

  app.select(selected)
  ui.text(summary(app.puzzles), style: bold)
  if ui.is_pressed(:enter, help: "pack this move") or ui.is_pressed(:escape) {
    app.resume_packing()
  }

  if ui.is_pressed(:char('q'), help: "quit") { ui.quit() }
}

fn row(number: Size, puzzle: Puzzle, best_width: Size) {
  name = "{"{number + 1}".pad_start(2)}  {puzzle.move.title}"
  target = "{puzzle.trip.target()}"
  style = if puzzle.trip.is_perfect() { good } else { Style {} }
  best = best_result(puzzle.trip, best_width)
  ui.label("{name.pad_end(24)}{target.pad_start(6)}  {best}", style: style)
}

fn best_result(trip: Trip, width: Size) -> Text {
  best = trip.best else return ""
  mark = if trip.is_perfect() { "★" } else { "+{best.size - trip.target()}" }
  "{"{best.size}".pad_start(width)} {mark}"
}

fn summary(puzzles: [Puzzle]) -> Text {
  paid = puzzles.filter_map(puzzle => puzzle.trip.best?.size)
  perfect = puzzles.count(puzzle => puzzle.trip.is_perfect())
  if paid.size < puzzles.size {
    return "{paid.size} of {puzzles.size} moves made, {perfect} of them perfect."
  }

  least = puzzles.sum(puzzle => puzzle.trip.target())
  if perfect == puzzles.size {
    "Mira and Theo are home, for {least} letters. Nobody could have paid less."
  } else {
    "Mira and Theo are home, for {paid.sum()} letters. It can be done in {least}."
  }
}
