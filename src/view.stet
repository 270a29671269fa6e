// What the screen shows, and what each key does.
import extra/term_ui as ui
import extra/tui { Event, Run }
import ./app { App }
import ./diagram
import ./line { Edit }
import ./menu
import ./packing { Letter, holds_all, spelled }
import ./puzzle { Puzzle }
import ./receipt
import ./solver
import ./styles { bad, bold, good, muted }
import ./trip { Trip }

const too_small = "Make the window larger."

// This runs again after every key, so change the state only inside a handler, such as
// `if ui.is_pressed(…)`.
pub fn show(edit app: App) {
  // App's claims are about its methods, so they wouldn't notice a key that began a new game.
  claim never uses App.new
  claim never uses App.record_save

  // No other screen can get at a shortest load, by asking the trip or by searching again.
  claim never uses Trip.answer except [answer_screen]
  claim never uses solver.shortest_load

  // Intercepting costs each key another pass of the view, so it's only done while it's needed.
  if not app.dropped.is_empty() {
    ui.intercept_keys(_ => {
      app.dismiss_dropped()
      false  // The key still does what it usually does.
    })
  }

  ui.column(padding: (1, 0), () => {
    header(app)
    match app.screen {
      :packing | :refused => packing_screen(edit app)
      :receipt => receipt_screen(edit app)
      :answer => answer_screen(edit app)
      :menu => menu.show(edit app)
    }

    undo_key(edit app)
    help()
  })
}

// Ctrl-Z is taken even when it does nothing, or it would suspend the game.
fn undo_key(edit app: App) {
  can_undo = app.screen is not :menu and app.puzzle().line.can_undo()
  is_pressed = ui.is_pressed(:char('z'), mods: :ctrl, help: if can_undo { "undo" } else { "" })
  if is_pressed and can_undo { app.undo() }
}

// Where there may be a van, the help is cut short so that it doesn't wrap into the van's rows.
fn help() {
  ui.with_size(height: :fit, (columns, _) => {
    ui.column(height: if columns >= diagram.min_columns { :at_most(1) } else { :fit }, ui.key_help)
  })
}

fn header(app: App) {
  position = "{app.current + 1}/{app.puzzles.size}"
  title = if app.screen is :menu { "All moves" } else { "{position}  {app.puzzle().move.title}" }

  ui.row(gap: 2, () => {
    ui.label(title, style: bold)
    ui.label("One Van for Both Households", style: muted, align: :right, width: :fill)
  })

  // A notice takes the separator's row, so that the van stays put.
  if notice(app) is some(message) { ui.text(message, style: bad) } else { ui.separator() }
}

fn notice(app: App) -> Text? {
  if app.saves.status is :failed(reason) { return "Not saved: {reason}" }
  if app.dropped.is_empty() { return none }
  names = app.dropped.map(number => "move {number + 1}")
  "Dropped a saved best that doesn't pack: {names.join(", ")}"
}

fn packing_screen(edit app: App) {
  // The ticks are for the cargo that Enter would send.
  claim before van(puzzle, cargo, _) {
    puzzle == (old app).puzzle() and cargo == puzzle.line.letters
  }

  caption(() => ui.text(app.puzzle().move.story))
  van(app.puzzle(), app.puzzle().line.letters, app.puzzle().line.cursor)
  if app.screen is :refused { refusal(app.puzzle()) } else { status(app.puzzle()) }

  ui.on_event(event => {
    // An edit may move the whole cargo, so a paste mustn't be made a letter at a time.
    claim App.edit_cargo.calls.size <= 1

    change = edit_for(event) else return false
    app.edit_cargo(change)
    true
  })

  if ui.is_pressed(:enter, help: "send van") { app.send_van() }
  if ui.is_pressed(:char('u'), mods: :ctrl, help: "clear") { app.edit_cargo(:clear) }
  if ui.is_pressed(:escape, help: "menu") { app.open_menu() }
  has_best = app.puzzle().trip.best is not none
  if has_best and ui.is_pressed(:char('r'), mods: :ctrl, help: "restore best") { app.recall_best() }
}

fn edit_for(event: Event) -> Edit? {
  match event {
    :key(:char(typed), :plain) => insertion("{typed}")
    :paste(text) => insertion(text)
    :key(:backspace, _) | :key(:char('h'), :ctrl) => :erase_left
    :key(:delete, _) => :erase_right
    :key(:left, _) => :left
    :key(:right, _) => :right
    :key(:home, _) | :key(:char('a'), :ctrl) => :home
    :key(:end, _) | :key(:char('e'), :ctrl) => :end
    else => none
  }
}

fn insertion(text: Str) -> Edit? {
  typed = text.bytes.filter_map(byte => Letter.of(byte.lower_ascii()))
  if typed.is_empty() { none } else { :insert(typed) }
}

fn receipt_screen(edit app: App) {
  proved require app.screen is :receipt

  // The receipt is for the load that was just sent, which may not be the best one.
  claim before receipt.show(trip, cargo) {
    trip == (old app).puzzle().trip and cargo == (old app).puzzle().line.letters
  }

  claim before van(puzzle, cargo, _) {
    puzzle == (old app).puzzle() and cargo == puzzle.line.letters
  }

  caption(() => receipt.show(app.puzzle().trip, app.puzzle().line.letters))
  van(app.puzzle(), app.puzzle().line.letters, cursor: none)
  status(app.puzzle())
  keys_after_sending(edit app)
  if ui.is_pressed(:char('?'), help: "show answer") { app.show_answer() }
}

fn answer_screen(edit app: App) {
  proved require app.screen is :answer

  // The van holds a shortest load for this move.
  claim before van(puzzle, cargo, _) {
    puzzle == (old app).puzzle()
      and holds_all(cargo, puzzle.trip.items)
      and cargo.size == puzzle.trip.target()
  }

  caption(() => {
    ui.label("A shortest load  {spelled(app.puzzle().trip.answer())}", style: good)
    ui.label("Your load        {spelled(app.puzzle().line.letters)}")
  })

  van(app.puzzle(), app.puzzle().trip.answer(), cursor: none)
  ui.label("Other loads may be just as short.", style: muted)
  keys_after_sending(edit app)
}

fn keys_after_sending(edit app: App) {
  if ui.is_pressed(:enter, help: "next move") { app.next_move() }
  if ui.is_pressed(:escape, help: "repack") { app.resume_packing() }
}

// Its height is fixed so that the van stays put from one screen to the next.
fn caption(content: fn()) { ui.column(height: :fixed(4), children: content) }

fn van(puzzle: Puzzle, cargo: [Letter], cursor: Size?) {
  // What's drawn is what the van is judged by.
  claim before diagram.draw(_, move, drawn, target, _) {
    move.mira + move.theo == puzzle.trip.items and drawn == cargo and target == puzzle.trip.target()
  }

  ui.with_size((_, rows) => {
    // With no row to spare here, the message covers the header.
    if rows == 0 {
      ui.overlay(:top_left, width: :fill, () => ui.label(too_small, style: bad))
    }

    ui.canvas((edit frame) => {
      if frame.columns < diagram.min_columns or frame.rows < diagram.min_rows {
        return frame.put(0, 0, too_small, bad)
      }

      diagram.draw(edit frame, puzzle.move, cargo, puzzle.trip.target(), cursor)
    })
  })
}

fn status(puzzle: Puzzle) {
  size = puzzle.line.letters.size
  target = puzzle.trip.target()
  count = puzzle.trip.items.size
  packed = count - puzzle.trip.left_behind(puzzle.line.letters).size
  ui.styled_text(
    runs: [
      Run { text: "Packed {packed} of {count}", style: if packed == count { good } else { bold } },
      Run { text: "   Letters {size}", style: if size > target { bad } else { bold } },
      Run { text: "   Target {target}", style: bold },
      Run {
        text: if puzzle.trip.best is some(best) { "   Your best {best.size}" } else { "" },
        style: muted,
      },
    ],
    wraps: false,
  )
}

fn refusal(puzzle: Puzzle) {
  missing = puzzle.trip.left_behind(puzzle.line.letters).map(item => spelled(item.word))
  ui.label("Wait! Still on the curb: {missing.join(", ")}", style: bad)
}
