// one-van [--save FILE]
//
// Runs the puzzle on the terminal until the player quits, and keeps the game between sittings.
import cli
import io
import screen_io { ScreenIo }
import system
import tasks
import terminal
import extra/term_ui as ui
import ./app { App }
import ./output { InterruptibleOutput, Unsent, UnsentBytes }
import ./pastes { PasteTracker, Pastes, WholePastes }
import ./save_file { NotASavedGame, SaveFile }
import ./saved { SavedGame }
import ./view

// A letter-packing puzzle: type the shortest line that holds everyone's furniture.
data Options {
  save: cli.File?,  // keep the game in this file
}

Options is cli.Cli { save as "--save FILE" }

// No screen is drawn ahead of its save.
claim never uses view.show except [save_and_show]

// The file is only ever replaced whole, by a merge with what it holds.
claim never uses files except [files.read, save_file.save]

// How long the program has to finish after a signal such as SIGTERM. That's 30 s for a save that's
// under way, and 30 s for the one on leaving. When it's up, Stet's runtime stops the game, and
// tries for up to 5 s more to put the terminal back. A frozen terminal takes all of that, which is
// why README.md also gives 65 s.
const time_to_stop = 60s

// No key uses Alt, so Esc and a quick letter are two keys. A paste is one change, so it mustn't be
// split, however long it is.
const screen_options = ui.Options {
  uses_mouse: false,
  uses_alt: false,
  max_paste_bytes: Size.largest(),
}

// The view runs again after each key, so what that key led to is saved before it's drawn.
fn save_and_show(edit app: App, place: SaveFile?) {
  claim before view.show(shown) { shown.saves.status is not :due }

  // A save counts as done only if the file was written.
  claim before App.record_save(_, failure) {
    last save_file.save returned outcome and outcome == failure
  }

  if app.saves.status is :due { app.record_save(save_file.save(app, place)) }
  view.show(edit app)
}

// A signal is only noticed at a wait, and there's none between keys that arrived together. So this
// adds one.
fn has_signal_come() -> Bool { not tasks.yield_now() }

// Runs the view until the player quits or a signal comes, which drops any keys that are waiting.
fn run_view(edit app: App, place: SaveFile?) -> ui.Ending {
  ui.run(edit app, screen_options, (edit draft, edit provider) => with ui.View = edit provider {
    if has_signal_come() { ui.quit() } else { save_and_show(edit draft, place) }
  })
}

// Connects the view to the terminal, and runs it. Also returns the output that the terminal has yet
// to be sent.
//
// A provider can only use those that come before it, so the layers go from the terminal inward.
fn play(edit app: App, place: SaveFile?, screen: terminal.Screen) -> (ui.Ending, List<u8>) {
  // A frozen terminal mustn't hold up the save on leaving, so what it hasn't taken waits in Unsent.
  with Unsent = UnsentBytes.new(), Stdout = InterruptibleOutput {} {
    // The screen draws on that Stdout. Any earlier, it would get the one that blocks.
    with ScreenIo = screen.io() {
      // A long paste mustn't run the view for each piece, so this wraps that screen's reads.
      with Pastes = PasteTracker.new(), ScreenIo = WholePastes {} {
        ending = run_view(edit app, place)
        (ending, Unsent.all())
      }
    }
  }
}

// Takes over the terminal, plays, saves, and then puts the terminal back. Returns the exit code.
fn run_on_screen(edit app: App, place: SaveFile?) -> u8 {
  (code, received) = terminal.full_screen(time_to_stop, screen => {
    (ending, unsent) = play(edit app, place, screen)

    // Until the terminal is put back, a second Ctrl-C is only a key, and can't cut this short.
    is_saved = save_on_leaving(app, place)
    Stdout.write(unsent)  // On a frozen terminal, this may never return.
    exit_code(ending, is_saved)
  })

  // If a signal stopped the program, it exits by that signal once main has returned.
  if received is some(signal) { Signals.exit_with_signal(signal) }
  code
}

table exit_code(ending: ui.Ending, is_saved: Bool) -> u8 {
  :quit        | true  => 0
  :quit        | false => 1
  :interrupted | _     => 130  // as a shell reports Ctrl-C
}

// Returns whether the game was saved, and says so on standard error if it wasn't.
fn save_on_leaving(app: App, place: SaveFile?) -> Bool {
  reason = system.unquoted_line(save_file.save(app, place) else return true)
  if place is some(file) {
    Log.line("one-van: {file.path}: Not saved: {reason}")
  } else {
    Log.line("one-van: Not saved: {reason}")
  }

  false
}

fn main() -> u8 {
  options = cli.read<Options>("one-van") catch e { return cli.report(e) }
  place = save_file.find(options.save)
  var game = SavedGame.new()
  if place is some(file) {
    game = file.load() catch e {
      return match e {
        NotASavedGame(_) => io.report(1, "one-van: {file.path}: it isn't a saved game")
        io.Error(error) => io.report(1, "one-van: {error}")
      }
    }
  }

  var app = App.new(game)
  run_on_screen(edit app, place) catch e { io.report(1, "one-van: can't use the terminal: {e}") }
}
