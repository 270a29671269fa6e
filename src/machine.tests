// Runs the real main in windows of 80 by 24 on a simulated machine, from one sitting to the next.
import extra/tui
import server/scenarios { HostProcess, read_file, start_command }
import ./files { game_in }
import ./main
import ./packing { spelled }
import ./saved { SavedGame }

pub const usual_file = "/home/mira/.local/state/one-van/save"

pub fn on_machine(settings: [Str] = ["HOME=/home/mira"], scene: fn()) {
  scenarios.run(main.main, autostart: false, settings: settings, scene)
}

pub fn open(arguments: Str = "") -> HostProcess {
  window = start_command(arguments, has_terminal: true)
  scenarios.wait(1s)
  window
}

pub fn screen(window: HostProcess) -> Text {
  var pane = tui.Pane.new(80, 24, 0)
  _ = pane.push(window.terminal_output().bytes)
  pane.frame(0).text()
}

// Returns the screen after these keys.
pub fn press(window: HostProcess, keys: Str) -> Text {
  window.type_text(keys)
  scenarios.wait(1s)
  screen(window)
}

// Returns the exit code.
pub fn leave(window: HostProcess, keys: Str) -> Int? {
  window.type_text(keys)
  window.wait_for_exit(5s)
}

pub fn kill(window: HostProcess) {
  window.signal(:kill)
  expect window.wait_for_exit(1s) is not none
}

// What the next start would find.
pub fn saved_game() -> SavedGame { game_in(read_file(usual_file) else "") }

// The first move's cargo, as the file has it.
pub fn saved_cargo() -> Text { spelled(saved_game().moves[0].cargo) }
