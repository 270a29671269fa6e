// Leaves the built program while it's busy, and checks what the next start finds.
import ./window { Exit, Window, pasted, wait_until_saved }

const cargo_size = 1_000_004

// Keys that take far longer than a second in all. The first row is the leaving ticket's case 2.
table Backlog | keys: Str | times: Size | letters_after: Size {
  letters     | "a"       | 1000        | cargo_size + 1000
  erasing     | "\x7f"    | 4000        | cargo_size - 4000
  moving      | "\x1b[D"  | 1300        | cargo_size
  saving      | "\x1b\r"  | 2000        | cargo_size
}

// The game ends promptly, and the next start has what was shown, or some of the keys after that.
fn leave_with_keys_waiting(backlog: Backlog, exit: Exit) {
  var window = Window.open()
  window.send("{pasted("z".repeat(1_000_000))}lamp")
  window.wait_for("Letters {cargo_size}")
  window.send(backlog.keys.repeat(backlog.times))
  window.watch(1s)
  shown = window.letters()
  window.leave(exit)

  var next = Window.open()
  (least, most) = (min(shown, backlog.letters_after), max(shown, backlog.letters_after))
  if not least <= next.letters() <= most {
    panic("{backlog}: it showed {shown}, but {next.text()}")
  }

  next.send("\x15")
  next.quit()
}

// The leaving ticket's case 3. slow/frozen.stet has it on a terminal that never thaws.
fn leave_a_frozen_terminal() {
  var window = Window.open()
  window.send("table")
  window.wait_for("Letters 5")
  window.freeze()
  window.terminate()
  wait_until_saved("cargo 1 table")
  window.thaw()
  window.expect_end(:terminate, 10s)
}

fn main() {
  for backlog in Backlog.all {
    for exit in Exit.all { leave_with_keys_waiting(backlog, exit) }
  }

  leave_a_frozen_terminal()
}
