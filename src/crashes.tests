// What a save leaves behind if the game is killed, the power is cut or the disk fails.
import sim
import tasks
import server/scenarios { HostProcess, read_file, write_file }
import /test/keys { ctrl_u, enter, quit }
import ./files { file_of, game_in }
import ./machine { leave, on_machine, open, press, saved_game, screen, usual_file }
import ./packing { letters }
import ./saved { SavedGame }

// Sends the load, and returns whether its receipt was seen with no notice.
fn is_promised(window: HostProcess, load: Str) -> Bool {
  window.type_text("{ctrl_u}{load}{enter}")
  scenarios.wait(5s)
  shown = screen(window)
  shown.contains("Shortest possible") and not shown.contains("Not saved")
}

// What a start would find after a power cut. Starting a window for each fault would be much slower.
fn game_after_power_loss() -> SavedGame {
  scenarios.power_loss()
  saved_game()
}

test "whatever fails, a save is all or nothing, and a receipt's promise is kept" with scenarios {
  on_machine(() => {
    earlier = each("", file_of(["current 1", "best 1 stablelamp", "cargo 2 kettle"]))
    if not earlier.is_empty() { write_file(usual_file, earlier) }
    before = game_in(earlier)
    var typed = copy before
    typed.moves[0].cargo = letters("stablamep")
    var sent = copy typed
    sent.moves[0].best = letters("stablamep")

    window = open()
    promised = simulate(() => is_promised(window, "stablamep"))

    // If SIGTERM comes before the van has left, the save on leaving has only the cargo.
    left_unsent =
      window.exit_code() == 143 and not window.terminal_output().contains("Shortest possible")
    found = game_after_power_loss()
    expect found == sent or (found == before and not promised) or (found == typed and left_unsent)
  })
}

test "if a panic undoes Enter, no receipt is shown, and SIGTERM still saves the cargo"
    with scenarios {
  on_machine(() => {
    window = open()
    faults = "sigterm(write, 1), task_panic(Disk.write_at, 1)"
    _ = simulate(replay: faults, () => is_promised(window, "stablamep"))
    expect window.exit_code() == 143 and not window.terminal_output().contains("Shortest possible")
    expect read_file(usual_file) == file_of(["current 1", "cargo 1 stablamep"])
  })
}

test "whatever fails, windows that save at once keep each other's bests" with scenarios {
  on_machine(() => {
    windows = [open(), open()]
    loads = ["stablamep", "stablelamp"]
    promised = simulate(() => tasks.map_index(2, at => is_promised(windows[at], loads[at])))
    best = game_after_power_loss().moves[0].best
    for at, load in loads {
      if promised[at] { expect best is some(kept) and kept.size <= load.size }
    }
  })
}

test "a window that's stuck in its save holds back no van, and nothing is lost" with scenarios {
  on_machine(() => {
    stuck = open()
    operation = each(1..=60)
    (_, meanwhile) = sim.pause_at_file_operation(
      operation,
      1m,
      () => {
        stuck.type_text("stablelamp{enter}")
        scenarios.wait(10s)  // The pause ends when this does.
      },
      _ => {
        window = open()
        promised = is_promised(window, "stablamep")
        expect screen(window).contains("A perfect load!")
        (window, promised)
      },
    )

    if operation == 60 { expect meanwhile is none }  // So no operation was left out.
    some((other, was_saved)) = meanwhile else return
    expect leave(stuck, "{enter}kettle{quit}") == 0
    if not was_saved { expect not press(other, enter).contains("Not saved") }
    game = game_after_power_loss()
    expect game.moves[0].best == letters("stablamep") and game.moves[1].cargo == letters("kettle")
  })
}
