// Checks why the built program says that it can't save. The simulated machine has no limits on
// files, so it can't show a reason that comes from those.
import ./window { Window, shell }

// The leaving ticket's case 7.
fn main() {
  _ = shell("echo milk > list.txt")
  var window = Window.open(save: "list.txt/x")
  window.send("stablamep\r")
  window.wait_for("A perfect load!")
  window.wait_for("Not saved:")
  if not window.text().contains("Not saved: it isn't a folder\n") { panic("{window.text()}") }
  lines = window.interrupt()
  if lines != ["one-van: list.txt/x: Not saved: it isn't a folder"] { panic("it said {lines}") }
  if shell("cat list.txt") != "milk\n" { panic("list.txt has changed") }
}
