// Types into the built program, PROGRAM, on a terminal of its own, and checks what it draws.
//
// Keep this to starting, a key or two and quitting. Test whole screens with a ui.Session.
import exec
import net
import settings
import tasks
import extra/tui

const ctrl_z = "\x1a"

// Plays the program's output on `screen`, which is a terminal emulator, until that shows `text`.
fn wait_for(terminal: net.Conn, edit screen: tui.Pane, text: Str) {
  while not screen.frame(0).text().contains(text) {
    output = tasks.limit_waits(10s, () => terminal.next()) catch _ { none }
    _ = screen.push(output else panic("it didn't show {text}, but {screen.frame(0).text()}"))
  }
}

// Each run starts in an empty folder, and its windows share the saved game that's made there.
fn open_window() -> (exec.Child, net.ConnId) {
  program = settings.program("PROGRAM") else panic("PROGRAM isn't set")
  options = exec.Start {
    input: :terminal,
    output: :terminal,
    rows: 24,
    columns: 80,
    input_permit: exec.any_input(),
    settings: [exec.EnvVar { name: "XDG_STATE_HOME", value: "state" }],  // Spares the user's game.
  }

  :started(child) = exec.start(program, options) else panic("it didn't start")
  (child, Exec.stream(child, :input) else panic("it has no terminal"))
}

// The ticket's case 8, in which the terminal is closed on a cargo of a million letters.
fn close_the_terminal() {
  (child, terminal) = open_window()
  var screen = tui.Pane.new(80, 24, 0)
  wait_for(terminal, edit screen, "Target 9")
  terminal.add("\x1b[200~{"z".repeat(1_000_000)}\x1b[201~lamp".bytes)
  wait_for(terminal, edit screen, "Letters 1000004")
  Net.close(terminal)
  if exec.wait_for_end(child) is not :killed(_) { panic("it didn't end by the hangup") }
}

fn play_on() {
  (child, terminal) = open_window()
  var screen = tui.Pane.new(80, 24, 0)
  wait_for(terminal, edit screen, "Packed 1 of 3   Letters 1000004   Target 9")
  terminal.add("\x15stablamep".bytes)
  wait_for(terminal, edit screen, "Packed 3 of 3")
  terminal.add("\r".bytes)
  wait_for(terminal, edit screen, "A perfect load!")

  // The cargo has no limit, so try a paste that's far longer than anyone would type.
  terminal.add("\r\x1b[200~{"kettleladleplatter".repeat(5000)}\x1b[201~\r".bytes)
  wait_for(terminal, edit screen, "89989 letters too many")

  // A paste in front of a long cargo mustn't move that cargo once for each letter.
  flood = "\x1b[200~{"x".repeat(1_000_000)}\x1b[201~"
  terminal.add("\r{flood}\x1b[H{flood}".bytes)
  wait_for(terminal, edit screen, "Letters 2000000")
  quit(child, terminal)
}

fn take_back_long_changes() {
  (child, terminal) = open_window()
  var screen = tui.Pane.new(80, 24, 0)
  wait_for(terminal, edit screen, "Target 9")

  // The undo ticket's case 8.
  terminal.add("\x1b[200~{"z".repeat(1_000_000)}\x1b[201~lamp".bytes)
  wait_for(terminal, edit screen, "Letters 1000004")
  terminal.add("\x15".bytes)
  wait_for(terminal, edit screen, "Letters 0 ")
  terminal.add(ctrl_z.bytes)
  wait_for(terminal, edit screen, "Packed 1 of 3   Letters 1000004")
  terminal.add(ctrl_z.repeat(4).bytes)
  wait_for(terminal, edit screen, "Letters 1000000")
  terminal.add(ctrl_z.bytes)
  wait_for(terminal, edit screen, "Letters 0 ")

  // By default, term_ui would split this paste, which is over 16 MiB.
  terminal.add("\x1b[200~{"z".repeat(20_000_000)}\x1b[201~".bytes)
  wait_for(terminal, edit screen, "Letters 20000000")
  terminal.add(ctrl_z.bytes)
  wait_for(terminal, edit screen, "Letters 0 ")

  // There's nothing left to take back, and the game mustn't be suspended.
  terminal.add(ctrl_z.bytes)
  quit(child, terminal)
}

fn quit(take child: exec.Child, terminal: net.ConnId) {
  terminal.add("\x1bq".bytes)

  // Read to the end, since it can't end while the terminal's buffer is full.
  while tasks.limit_waits(10s, () => terminal.next()) is not none {}
  if not exec.wait_for_end(child) is :exited(0) { panic("it didn't end cleanly") }
}

fn main() {
  take_back_long_changes()
  close_the_terminal()
  play_on()
}
