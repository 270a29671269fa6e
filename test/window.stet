// The built program, PROGRAM, on a terminal of its own, for the scripts to type into.
import exec
import net
import settings
import tasks
import extra/tui

pub const ctrl_z = "\x1a"

// `screen` is a terminal emulator, on which the program's output is played.
pub type Window { child: exec.Child, terminal: net.ConnId, screen: tui.Pane }

// Each script starts in an empty folder. Its windows share the saved game that's made there.
pub fn Window.open() -> Window {
  program = settings.program("PROGRAM") else panic("PROGRAM isn't set")
  options = exec.Start {
    input: :terminal,
    output: :terminal,
    rows: 24,
    columns: 80,
    input_permit: exec.any_input(),
    settings: [exec.EnvVar { name: "XDG_STATE_HOME", value: "state" }],  // Spares the user's game.
  }

  :started(child) = exec.start(program, options) else panic("it didn't start")
  terminal = Exec.stream(child, :input) else panic("it has no terminal")
  var window = Window { child, terminal, screen: tui.Pane.new(80, 24, 0) }
  window.wait_for("Target")
  window
}

pub fn pasted(text: Str) -> Text { "\x1b[200~{text}\x1b[201~" }

pub fn Window.send(self, keys: Str) { @terminal.add(keys.bytes) }

pub fn Window.text(self) -> Text { @screen.frame(0).text() }

pub fn Window.wait_for(edit self, text: Str) {
  while not @text().contains(text) {
    output = tasks.limit_waits(10s, () => @terminal.next()) catch _ { none }
    _ = @screen.push(output else panic("it didn't show {text}, but {@text()}"))
  }
}

pub fn Window.close(self) {
  Net.close(@terminal)
  if exec.wait_for_end(@child) is not :killed(_) { panic("it didn't end by the hangup") }
}

pub fn Window.quit(self) {
  @send("\x1bq")

  // Read to the end, since it can't end while the terminal's buffer is full.
  while tasks.limit_waits(10s, () => @terminal.next()) is not none {}
  if not exec.wait_for_end(@child) is :exited(0) { panic("it didn't end cleanly") }
}
