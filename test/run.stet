// Types into the built program, and checks what it draws.
//
// Keep this to starting, a key or two and quitting. Test whole screens with a ui.Session.
import ./keys { ctrl_u, ctrl_z, enter, home, pasted }
import ./window { Window }

// The ticket's case 8, in which the terminal is closed on a cargo of a million letters.
fn close_the_terminal() {
  var window = Window.open()
  window.send("{pasted("z".repeat(1_000_000))}lamp")
  window.wait_for("Letters 1000004")
  window.leave(:close)
}

fn play_on() {
  var window = Window.open()
  window.wait_for("Packed 1 of 3   Letters 1000004   Target 9")
  window.send("{ctrl_u}stablamep")
  window.wait_for("Packed 3 of 3")
  window.send(enter)
  window.wait_for("A perfect load!")

  // The cargo has no limit, so try a paste that's far longer than anyone would type.
  window.send("{enter}{pasted("kettleladleplatter".repeat(5000))}{enter}")
  window.wait_for("89989 letters too many")

  // A paste in front of a long cargo mustn't move that cargo once for each letter.
  flood = pasted("x".repeat(1_000_000))
  window.send("{enter}{flood}{home}{flood}")
  window.wait_for("Letters 2000000")
  window.quit()
}

fn take_back_long_changes() {
  var window = Window.open()

  // The undo ticket's case 8.
  window.send("{pasted("z".repeat(1_000_000))}lamp")
  window.wait_for("Letters 1000004")
  window.send(ctrl_u)
  window.wait_for("Letters 0 ")
  window.send(ctrl_z)
  window.wait_for("Packed 1 of 3   Letters 1000004")
  window.send(ctrl_z.repeat(4))
  window.wait_for("Letters 1000000")
  window.send(ctrl_z)
  window.wait_for("Letters 0 ")

  // By default, term_ui would split this paste, which is over 16 MiB.
  window.send(pasted("z".repeat(20_000_000)))
  window.wait_for("Letters 20000000")
  window.send(ctrl_z)
  window.wait_for("Letters 0 ")

  // There's nothing left to take back, and the game mustn't be suspended.
  window.send(ctrl_z)
  window.quit()
}

fn main() {
  take_back_long_changes()
  close_the_terminal()
  play_on()
}
