// Leaves the built program while it's busy, and checks what the next start finds.
import ./window { Exit, Window, pasted }

// The leaving ticket's case 2.
fn leave_with_keys_waiting(exit: Exit) {
  var window = Window.open()
  window.send("\x15{pasted("z".repeat(1_000_000))}lamp")
  window.wait_for("Letters 1000004")
  window.send("a".repeat(1000))
  window.watch(1s)
  shown = window.letters()
  window.leave(exit)

  var next = Window.open()
  next.wait_for("Packed 1 of 3")
  if not shown <= next.letters() <= 1_001_004 { panic("{shown} were shown, but {next.text()}") }
  next.send("\x15")
  next.quit()
}

fn main() {
  for exit in Exit.all { leave_with_keys_waiting(exit) }
}
