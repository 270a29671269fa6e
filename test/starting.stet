// Starts the built program on things that aren't files. Reading one of them might never end.
import ./window { Window, shell }

fn main() {
  _ = shell("mkdir games; mkfifo pipe")
  for name in ["games", "pipe", "/dev/null"] {
    var window = Window.start(save: name)
    lines = window.last_words(code: 1)
    if lines != ["one-van: {name}: it isn't a saved game"] { panic("{name}: it said {lines}") }
  }
}
