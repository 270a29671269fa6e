// Leaves the built program while it's busy, and checks what the next start finds.
import tasks
import unix { SignalKind }
import ./keys { backspace, ctrl_c, ctrl_l, ctrl_u, enter, escape, left, quit }
import ./window { Exit, Window, long_cargo_size, wait_until_saved }

// The next start has every letter, and play goes on from there.
fn close_the_terminal_on_a_long_cargo() {
  var window = Window.with_long_cargo()
  window.leave(:close)

  var next = Window.open()
  next.wait_for("Packed 1 of 3   Letters {long_cargo_size}   Target 9")
  next.send("{ctrl_u}stablamep")
  next.wait_for("Packed 3 of 3")
  next.send(enter)
  next.wait_for("A perfect load!")
  next.send(enter)
  next.wait_for("2/12")
  next.quit()
}

// Keys that take far longer than a second in all.
table WaitingKeys | keys: Str         | times: Size | letters_after: Size {
  letters         | "a"               | 1000        | long_cargo_size + 1000
  erasing         | backspace         | 4000        | long_cargo_size - 4000
  moving          | left              | 1300        | long_cargo_size
  saving          | "{escape}{enter}" | 2000        | long_cargo_size
}

// The game ends promptly, and the next start has what was shown, or some of the keys after that.
fn leave_with_keys_waiting(waiting: WaitingKeys, exit: Exit) {
  var window = Window.with_long_cargo()
  window.send(waiting.keys.repeat(waiting.times))
  window.watch(1s)
  shown = window.letters()
  window.leave(exit)

  var next = Window.open()
  (least, most) = (min(shown, waiting.letters_after), max(shown, waiting.letters_after))
  if not least <= next.letters() <= most {
    panic("{waiting}: it showed {shown}, but {next.text()}")
  }

  next.send(ctrl_u)
  next.quit()
}

// What happens between the last frame that the terminal takes and SIGTERM.
type Meanwhile = nothing | key | half_a_frame | resize | stop_and_continue | interrupt | quit

// The game is saved while the terminal is frozen, and puts it back once it thaws.
// slow/frozen.stet has a terminal that never does.
fn leave_a_frozen_terminal(meanwhile: Meanwhile) {
  var window = Window.new_game()
  window.send("table")
  window.wait_for("Letters 5")
  if meanwhile is not :half_a_frame { window.freeze() }
  match meanwhile {
    :nothing => {}
    :key => window.send(left)
    // Each Ctrl-L draws the whole screen, and nothing is reading it, so the buffer fills.
    :half_a_frame => for _ in 0..300 {
      window.send(ctrl_l)
      _ = tasks.sleep(3ms)
    }
    :resize => window.resize(100, 30)
    :stop_and_continue => for kind in [SignalKind.stop, :cont] { window.signal(kind) }
    :interrupt => window.send(ctrl_c)
    :quit => window.send(quit)
  }

  _ = tasks.sleep(200ms)
  window.signal(:term)
  wait_until_saved("cargo 1 table")
  window.watch(10s)
  window.expect_end(:terminate, 10s)
  if window.text().contains("One Van") { panic("{meanwhile}: the game is still on the screen") }
}

fn main() {
  close_the_terminal_on_a_long_cargo()
  for waiting in WaitingKeys.all {
    for exit in Exit.all { leave_with_keys_waiting(waiting, exit) }
  }

  for meanwhile in Meanwhile.all { leave_a_frozen_terminal(meanwhile) }
}
