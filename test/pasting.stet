// Pastes long cargoes into the built program, and checks that they arrive whole and promptly.
import tasks
import ./keys { ctrl_z, down, end, enter, escape, home, pasted }
import ./window { Window }

const size = 8_000_000

// The cargo has no limit, so these pastes are far longer than anyone would type.
fn play_with_long_pastes() {
  var window = Window.new_game()
  window.send("stablamep{enter}")
  window.wait_for("A perfect load!")
  window.send("{enter}{pasted("kettleladleplatter".repeat(5000))}{enter}")
  window.wait_for("89989 letters too many")

  // A paste in front of a long cargo mustn't move that cargo once for each letter.
  flood = pasted("x".repeat(1_000_000))
  window.send("{enter}{flood}{home}{flood}")
  window.wait_for("Letters 2000000")
  window.quit()
}

// Returns how long it takes from the first of these keys until the screen shows the text.
fn time_to_show(edit window: Window, keys: Str, text: Str, limit: Duration = 1m) -> Duration {
  start = Clock.monotonic()
  tasks.limit_waits(limit, () => {
    window.send(keys) catch e { panic("it hadn't read a paste after {limit}: {e}") }
    window.wait_for(text)
  })

  Clock.monotonic() - start
}

// The second paste is prompt too, on the first move or on the last, which has the most threads.
fn paste_twice(on_last_move: Bool) {
  var window = Window.new_game()
  if on_last_move {
    window.send("{escape}{end}{enter}")
    window.wait_for("12/12")
  }

  paste = pasted("z".repeat(size))
  _ = time_to_show(edit window, paste, "Letters {size}")
  _ = time_to_show(edit window, paste, "Letters {2 * size}", limit: 5s)
  window.send(ctrl_z)
  window.wait_for("Letters {size}")
  window.quit()
}

// Where a paste can find a long cargo: the keys that lead there and what they show, and then the
// keys that follow the paste and what those show.
table Place    | keys_before: Str        | shown: Str  | keys_after: Str | letters_after: Size {
  at_the_start | "{home}x"               | "x z z"     | ""              | 2 * size + 1
  other_move   | "{escape}{down}{enter}" | "2/12"      | ""              | size
  receipt      | "stablamep{enter}"      | "too many"  | "{escape}x"     | size + 10
  menu         | escape                  | "All moves" | "{enter}x"      | size + 1
}

// Wherever it goes, a paste takes about as long as both halves do into an empty van.
fn paste_beside_a_long_cargo() {
  var empty = Window.new_game()
  whole = time_to_show(edit empty, pasted("z".repeat(2 * size)), "Letters {2 * size}")
  empty.quit()

  paste = pasted("z".repeat(size))
  for place in Place.all {
    var window = Window.new_game()
    _ = time_to_show(edit window, paste, "Letters {size}")
    _ = time_to_show(edit window, place.keys_before, place.shown)
    keys = paste + place.keys_after
    _ = time_to_show(edit window, keys, "Letters {place.letters_after}", limit: whole * 4 + 3s)
    window.quit()
  }
}

fn main() {
  play_with_long_pastes()
  paste_beside_a_long_cargo()
  for on_last_move in [false, true] { paste_twice(on_last_move) }
}
