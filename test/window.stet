// The built program, PROGRAM, on a terminal of its own, for the scripts to type into.
import exec
import net
import settings
import tasks
import unix { SignalKind }
import extra/tui
import ./keys { pasted, quit }

// Each script starts in an empty folder. Its windows share the saved game that's made there.
pub const state_folder = "state"
pub const save_folder = "{state_folder}/one-van"
pub const usual_file = "{save_folder}/save"

pub const long_cargo_size = 1_000_004

// `screen` is a terminal emulator, on which the program's output is played.
pub type Window { child: exec.Child, terminal: net.ConnId, screen: tui.Pane }

// Starts from whatever an earlier window saved.
pub fn Window.open(save: Text? = none) -> Window {
  var window = Window.start(save)
  window.wait_for("Target")
  window
}

// Doesn't wait for the first screen.
pub fn Window.start(save: Text?) -> Window {
  program = settings.program("PROGRAM") else panic("PROGRAM isn't set")
  options = exec.Start {
    input: :terminal,
    output: :terminal,
    error: :terminal,
    rows: 24,
    columns: 80,
    input_permit: exec.any_input(),
    // This spares the user's own game.
    settings: [exec.EnvVar { name: "XDG_STATE_HOME", value: state_folder }],
  }

  var words = program.words()
  if save is some(file) { words.append(["--save", file]) }
  :started(child) = exec.start(exec.any_command(words), options) else panic("it didn't start")
  terminal = Exec.stream(child, :input) else panic("it has no terminal")
  Window { child, terminal, screen: tui.Pane.new(80, 24, 0) }
}

pub fn Window.new_game() -> Window {
  remove_saved_game()
  Window.open()
}

// A new game in which a million letters have been pasted, and then "lamp" has been typed.
pub fn Window.with_long_cargo() -> Window {
  var window = Window.new_game()
  window.send("{pasted("z".repeat(1_000_000))}lamp")
  window.wait_for("Letters {long_cargo_size}")
  window
}

// Returns what the command prints. Scripts reach files this way, since package.stet keeps those to
// src/save_file.
pub fn shell(command: Str) -> Text {
  exec.output(exec.any_shell("sh", command)) catch e { panic("{command} failed: {e}") }
}

pub fn remove_saved_game() { _ = shell("rm -rf {state_folder}") }

// Waits for the saved game to have this line.
pub fn wait_until_saved(line: Str) {
  for _ in 0..100 {
    if shell("cat {usual_file} || true").lines().has(line) { return }
    _ = tasks.sleep(100ms)
  }

  panic("{line} wasn't saved")
}

pub fn Window.send(self, keys: Str) { @terminal.add(keys.bytes) }

pub fn Window.text(self) -> Text { @screen.frame(0).text() }

pub fn Window.wait_for(edit self, text: Str) {
  while not @text().contains(text) {
    output = tasks.limit_waits(10s, () => @terminal.next()) catch _ { none }
    _ = @screen.push(output else panic("it didn't show {text}, but {@text()}"))
  }
}

// The number of letters on the status line.
pub fn Window.letters(self) -> Int {
  text = @text()
  (_, some(rest)) = text.cut_text("Letters ") else panic("there's no status line in {text}")
  rest.cut(' ').0.to_int() else panic("there's no number in {text}")
}

// Plays what's drawn for this long, or until the program has ended.
pub fn Window.watch(edit self, time: Duration) {
  tasks.limit_waits(time, () => {
    while (@terminal.next() catch _ { none }) is some(output) { _ = @screen.push(output) }
  })
}

pub fn Window.resize(self, columns: Int, rows: Int) {
  if Exec.resize(@terminal, rows, columns) is not :done { panic("it can't be resized") }
}

// Fills the terminal's buffer with NULs, so that it takes no more output until it's next watched.
pub fn Window.freeze(self) {
  fill = "dd if=/dev/zero of=/proc/{Exec.pid(@child)}/fd/1 bs=1 count=1000000 oflag=nonblock"
  _ = shell("{fill}; sleep 0.1; {fill}; sleep 0.1; {fill} || true")
}

// The two ways to leave that aren't keys.
pub table Exit | signal: SignalKind {
  close        | :hup
  terminate    | :term
}

pub fn Window.leave(edit self, exit: Exit) {
  match exit {
    :close => Net.close(@terminal)
    :terminate => {
      @signal(:term)
      @watch(10s)
    }
  }

  @expect_end(exit, 10s)
}

pub fn Window.signal(self, kind: SignalKind) {
  if Exec.signal(@child, kind, false) is not :done { panic("it can't be sent {kind}") }
}

pub fn Window.expect_end(self, exit: Exit, limit: Duration) {
  ending = tasks.limit_waits(limit, () => exec.wait_for_end(@child))
  if ending != :killed(exit.signal.number) { panic("{exit} should end it, but it's {ending}") }
}

// Waits for it to exit with this code, and returns the lines that are then on the shell's screen.
pub fn Window.last_words(edit self, code: Int) -> List<Text> {
  @watch(10s)
  ending = tasks.limit_waits(10s, () => exec.wait_for_end(@child))
  if ending != :exited(code) { panic("it should exit with {code}, but it's {ending}") }
  @text().trim().lines().map(line => copy line)
}

pub fn Window.quit(self) {
  @send(quit)

  // Read to the end, since it can't end while the terminal's buffer is full.
  while tasks.limit_waits(10s, () => @terminal.next()) is not none {}
  if not exec.wait_for_end(@child) is :exited(0) { panic("it didn't end cleanly") }
}
