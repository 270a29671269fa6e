// SIGTERM saves the game and ends it, even on a terminal that stays frozen. That takes over a
// minute, so the gate leaves this out. Build it, and run it in an empty folder with the game's path
// in PROGRAM.
import /test/window { Window, wait_until_saved }

fn main() {
  var window = Window.open()
  window.send("table")
  window.wait_for("Letters 5")
  window.freeze()
  window.signal(:term)
  window.expect_end(:terminate, 2m)
  wait_until_saved("cargo 1 table")
}
