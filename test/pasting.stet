// Times long pastes into the built program.
import tasks
import ./window { Window, ctrl_z, pasted, shell }

const size = 8_000_000

fn new_game(on_last_move: Bool) -> Window {
  _ = shell("rm -rf state")
  var window = Window.open()
  if on_last_move {
    window.send("\x1b\x1b[F\r")
    window.wait_for("12/12")
  }

  window
}

// Returns how long it takes from the first of these keys until the screen shows the text.
fn time_to_show(edit window: Window, keys: Str, text: Str, limit: Duration = 1m) -> Duration {
  start = Clock.monotonic()
  tasks.limit_waits(limit, () => {
    window.send(keys) catch e { panic("it hadn't read a paste after {limit}: {e}") }
    window.wait_for(text)
  })

  Clock.monotonic() - start
}

// The leaving ticket's case 6.
fn paste_twice(on_last_move: Bool) {
  var window = new_game(on_last_move)
  paste = pasted("z".repeat(size))
  _ = time_to_show(edit window, paste, "Letters {size}")
  _ = time_to_show(edit window, paste, "Letters {2 * size}", limit: 5s)
  window.send(ctrl_z)
  window.wait_for("Letters {size}")
  window.quit()
}

fn main() {
  for on_last_move in [false, true] { paste_twice(on_last_move) }
}
