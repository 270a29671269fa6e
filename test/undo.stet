// Takes back changes of millions of letters in the built program.
import ./keys { ctrl_u, ctrl_z, pasted }
import ./window { Window, long_cargo_size }

fn main() {
  var window = Window.with_long_cargo()
  window.send(ctrl_u)
  window.wait_for("Letters 0 ")
  window.send(ctrl_z)
  window.wait_for("Packed 1 of 3   Letters {long_cargo_size}")

  // The four typed letters go one at a time, and then the paste goes whole.
  window.send(ctrl_z.repeat(4))
  window.wait_for("Letters 1000000")
  window.send(ctrl_z)
  window.wait_for("Letters 0 ")

  // By default, term_ui would split this paste, which is over 16 MiB.
  window.send(pasted("z".repeat(20_000_000)))
  window.wait_for("Letters 20000000")
  window.send(ctrl_z)
  window.wait_for("Letters 0 ")

  // There's nothing left to take back, and the game mustn't be suspended.
  window.send(ctrl_z)
  window.quit()
}
