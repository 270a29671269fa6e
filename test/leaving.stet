// Leaves the built program while it's busy, and checks what the next start finds.
import tasks
import unix { SignalKind }
import ./keys { backspace, ctrl_c, ctrl_l, ctrl_u, enter, escape, left, pasted, quit }
import ./window { Exit, Window, shell, wait_until_saved }

const cargo_size = 1_000_004

// Keys that take far longer than a second in all. The first row is the leaving ticket's case 2.
table Backlog | keys: Str         | times: Size | letters_after: Size {
  letters     | "a"               | 1000        | cargo_size + 1000
  erasing     | backspace         | 4000        | cargo_size - 4000
  moving      | left              | 1300        | cargo_size
  saving      | "{escape}{enter}" | 2000        | cargo_size
}

// The game ends promptly, and the next start has what was shown, or some of the keys after that.
fn leave_with_keys_waiting(backlog: Backlog, exit: Exit) {
  var window = Window.open()
  window.send("{pasted("z".repeat(1_000_000))}lamp")
  window.wait_for("Letters {cargo_size}")
  window.send(backlog.keys.repeat(backlog.times))
  window.watch(1s)
  shown = window.letters()
  window.leave(exit)

  var next = Window.open()
  (least, most) = (min(shown, backlog.letters_after), max(shown, backlog.letters_after))
  if not least <= next.letters() <= most {
    panic("{backlog}: it showed {shown}, but {next.text()}")
  }

  next.send(ctrl_u)
  next.quit()
}

// What happens between the last frame that the terminal takes and SIGTERM. With nothing, it's the
// leaving ticket's case 3, which slow/frozen.stet has on a terminal that never thaws.
type Meanwhile = nothing | key | half_a_frame | resize | stop_and_continue | interrupt | quit

// The game is saved while the terminal is frozen, and puts it back once it thaws.
fn leave_a_frozen_terminal(meanwhile: Meanwhile) {
  _ = shell("rm -rf state")
  var window = Window.open()
  window.send("table")
  window.wait_for("Letters 5")
  if meanwhile is not :half_a_frame { window.freeze() }
  match meanwhile {
    :nothing => {}
    :key => window.send(left)
    // Each Ctrl-L draws the whole screen, and nothing is reading it, so the buffer fills.
    :half_a_frame => for _ in 0..300 {
      window.send(ctrl_l)
      _ = tasks.sleep(3ms)
    }
    :resize => window.resize(100, 30)
    :stop_and_continue => for kind in [SignalKind.stop, :cont] { window.signal(kind) }
    :interrupt => window.send(ctrl_c)
    :quit => window.send(quit)
  }

  _ = tasks.sleep(200ms)
  window.signal(:term)
  wait_until_saved("cargo 1 table")
  window.watch(10s)
  window.expect_end(:terminate, 10s)
  if window.text().contains("One Van") { panic("{meanwhile}: the game is still on the screen") }
}

fn main() {
  for backlog in Backlog.all {
    for exit in Exit.all { leave_with_keys_waiting(backlog, exit) }
  }

  for meanwhile in Meanwhile.all { leave_a_frozen_terminal(meanwhile) }
}
