// Runs the real main in windows of 80 by 24 on a simulated machine, from one sitting to the next.
import sim
import tasks
import unix { SignalKind }
import server/scenarios { HostProcess, read_file, remove_file, set_disk_fault, write_file }
import /test/keys { ctrl_c, ctrl_u, down, enter, escape, paste_start, quit, up }
import ./files { file_of, game_in }
import ./machine {
  kill, leave, on_machine, open, press, saved_cargo, saved_game, screen, usual_file,
}
import ./packing { letters }
import ./saved { SavedGame }

test "case 2: a van that has left survives a kill, and its answer isn't kept" with scenarios {
  on_machine(() => {
    first = open()
    expect press(first, "stablelamp{enter}?").contains("A shortest load  lstablemp")
    kill(first)
    expect read_file(usual_file)
      == file_of(["current 1", "cargo 1 stablelamp", "best 1 stablelamp"])

    second = open()
    packing = screen(second)
    expect packing.contains("│   s t a b l e l a m p  │") and packing.contains("Your best 10")
    expect packing.contains("send van") and press(second, "?") == packing
    expect press(second, escape).contains(" 1  The first trip           9    10 +1")
  })
}

test "case 6: --save makes its folders, and leaves the usual file alone" with scenarios {
  on_machine(() => {
    window = open("--save new/folder/theo")
    expect screen(window).contains("Letters 0") and read_file("new/folder/theo") is none
    expect not press(window, "stablamep{enter}").contains("Not saved")
    expect read_file("new/folder/theo") is not none and read_file(usual_file) is none
  })
}

test "case 7: a bad file that turns up is a failed save, until it's gone" with scenarios {
  on_machine(() => {
    first = open("--save game")
    write_file("game", "milk, eggs\n")
    expect press(first, "stablamep{enter}").contains("A perfect load!")
    expect screen(first).contains("Not saved: the file isn't a saved game\n")
    expect press(first, enter).contains("2/12") and screen(first).contains("Not saved:")
    expect read_file("game") == "milk, eggs\n"
    remove_file("game")
    expect not press(first, escape).contains("Not saved")
    kill(first)

    second = open("--save game")
    expect screen(second).contains("2/12")
    expect press(second, escape).contains(" 1  The first trip           9     9 ★")
    expect press(second, "{up}{enter}").contains("│   s t a b l a m e p  │")
  })
}

test "a full disk is shown on every screen, until a save includes all that was missed"
    with scenarios {
  on_machine(() => {
    window = open()
    _ = press(window, "lam{escape}")
    set_disk_fault(:full)
    for keys in ["{enter}pstable{enter}", "?", enter, "kettle{enter}", escape] {
      expect press(window, keys).contains("Not saved: the disk is full\n")
    }

    expect read_file(usual_file) == file_of(["current 1", "cargo 1 lam"])
    set_disk_fault(:ok)
    expect press(window, enter).contains("Not saved:")
    expect not press(window, escape).contains("Not saved")
    expect read_file(usual_file)
      == file_of(["current 2", "cargo 1 lampstable", "best 1 lampstable", "cargo 2 kettle"])
  })
}

test "typing, a refused van and moving about the menu save nothing" with scenarios {
  on_machine(() => {
    window = open()
    _ = press(window, "lamp{enter}")
    expect read_file(usual_file) is none
    _ = press(window, "{escape}{down}{enter}kettle")
    expect read_file(usual_file) == file_of(["current 1", "cargo 1 lamp"])
  })
}

test "going on is saved, from the last move too" with scenarios {
  on_machine(() => {
    (number, load, next) = each((1, "stablamep", 2), (12, "blafernscakettle", 12))
    write_file(usual_file, file_of(["current {number}"]))
    window = open()
    _ = press(window, "{load}{enter}")
    remove_file(usual_file)
    _ = press(window, enter)
    expect read_file(usual_file) == file_of(["current {next}", "best {number} {load}"])
  })
}

test "a signal inside a paste whose end never arrives saves what came before it" with scenarios {
  on_machine(() => {
    window = open()
    expect press(window, "table{paste_start}sta").contains("Letters 5")
    _ = press(window, "ble{ctrl_c}")
    expect window.exit_code() is none
    window.signal(:term)
    expect window.wait_for_exit(1s) == 143 and saved_cargo() == "table"
  })
}

test "the game is kept under XDG_STATE_HOME, unless that's empty" with scenarios {
  (state, file) = each(("/state", "/state/one-van/save"), ("", usual_file))
  on_machine(["HOME=/home/mira", "XDG_STATE_HOME={state}"], () => {
    if each(false, true) { write_file(file, "") }
    expect leave(open(), "lamp{ctrl_c}") == 130
    expect read_file(file) == file_of(["current 1", "cargo 1 lamp"])
  })
}

test "a signal or the end of the input saves the game" with scenarios {
  on_machine(() => {
    window = open()
    _ = press(window, "lamp")
    if each(false, true) { window.close_input() } else { window.signal(each(:term, :hup, :int)) }
    expect window.wait_for_exit(5s) is not none
    expect read_file(usual_file) == file_of(["current 1", "cargo 1 lamp"])
  })
}

test "with nowhere to save, the game is played, and leaving says that it's lost" with scenarios {
  on_machine(["HOME="], () => {
    window = open()
    expect press(window, "stablamep{enter}").contains("A perfect load!")
    expect screen(window).contains("Not saved: neither XDG_STATE_HOME nor HOME is set\n")
    (keys, code) = each(("{enter}{quit}", 1), (copy ctrl_c, 130))
    expect leave(window, keys) == code
    expect window.stderr().contains("one-van: Not saved: neither XDG_STATE_HOME nor HOME is set")
  })
}

test "a receipt waits for its save, and a signal meanwhile loses nothing" with scenarios {
  on_machine(() => {
    window = open()
    _ = press(window, "stablamep")
    set_disk_fault(:slow(800ms))
    expect not press(window, enter).contains("A perfect load!")
    if each(false, true) {
      window.signal(:term)
      expect window.wait_for_exit(10s) is not none
    } else {
      expect scenarios.becomes_true(10s, () => screen(window).contains("A perfect load!"))
    }

    expect read_file(usual_file) == file_of(["current 1", "cargo 1 stablamep", "best 1 stablamep"])
  })
}

test "leaving case 1: a signal saves the game on a slow disk" with scenarios {
  on_machine(() => {
    write_file(usual_file, file_of(["current 1"]))
    window = open()
    _ = press(window, "stablamep")
    set_disk_fault(:slow(each(1500ms, 3s)))
    window.type_text(each(enter, ""))
    scenarios.wait(200ms)
    (signal, code) = each((SignalKind.hup, 129), (SignalKind.term, 143))
    window.signal(signal)
    expect window.wait_for_exit(2m) == code and saved_cargo() == "stablamep"
    expect not window.terminal_output().contains("Not saved")
  })
}

// A save takes three syncs, so the slower disk needs the whole 30 s that it's owed.
test "however and whenever I leave, a slow disk gets every change that I've seen" with scenarios {
  on_machine(() => {
    write_file(usual_file, file_of(["current 1"]))
    window = open()
    expect press(window, "stablamep").contains("Letters 9")
    sync_time = each(2s, 10s)
    set_disk_fault(:slow(sync_time))

    // The signal comes early or late in a save that's under way, or with none begun.
    window.type_text(each("", enter, escape, ctrl_c, quit))
    scenarios.wait(each(200ms, sync_time * 2))
    signal = each(SignalKind.term, :hup, :int, :quit)
    window.signal(signal)
    expect window.wait_for_exit(2m) == signal.exit_code() and saved_cargo() == "stablamep"
    expect not window.terminal_output().contains("Not saved")
  })
}

// Sends the load, and returns whether its receipt was seen with no notice.
fn is_promised(window: HostProcess, load: Str) -> Bool {
  window.type_text("{ctrl_u}{load}{enter}")
  scenarios.wait(5s)
  shown = screen(window)
  shown.contains("Shortest possible") and not shown.contains("Not saved")
}

// What a start would find after a power cut. Starting a window for each fault would be much slower.
fn game_after_power_loss() -> SavedGame {
  scenarios.power_loss()
  saved_game()
}

test "whatever fails, a save is all or nothing, and a receipt's promise is kept" with scenarios {
  on_machine(() => {
    earlier = each("", file_of(["current 1", "best 1 stablelamp", "cargo 2 kettle"]))
    if not earlier.is_empty() { write_file(usual_file, earlier) }
    before = game_in(earlier)
    var typed = copy before
    typed.moves[0].cargo = letters("stablamep")
    var sent = copy typed
    sent.moves[0].best = letters("stablamep")

    window = open()
    promised = simulate(() => is_promised(window, "stablamep"))

    // If SIGTERM comes before the van has left, the save on leaving has only the cargo.
    left_unsent =
      window.exit_code() == 143 and not window.terminal_output().contains("Shortest possible")
    found = game_after_power_loss()
    expect found == sent or (found == before and not promised) or (found == typed and left_unsent)
  })
}

test "if a panic undoes Enter, no receipt is shown, and SIGTERM still saves the cargo"
    with scenarios {
  on_machine(() => {
    window = open()
    faults = "sigterm(write, 1), task_panic(Disk.write_at, 1)"
    _ = simulate(replay: faults, () => is_promised(window, "stablamep"))
    expect window.exit_code() == 143 and not window.terminal_output().contains("Shortest possible")
    expect read_file(usual_file) == file_of(["current 1", "cargo 1 stablamep"])
  })
}

test "whatever fails, windows that save at once keep each other's bests" with scenarios {
  on_machine(() => {
    windows = [open(), open()]
    loads = ["stablamep", "stablelamp"]
    promised = simulate(() => tasks.map_index(2, at => is_promised(windows[at], loads[at])))
    best = game_after_power_loss().moves[0].best
    for at, load in loads {
      if promised[at] { expect best is some(kept) and kept.size <= load.size }
    }
  })
}

test "a window that's stuck in its save holds back no van, and nothing is lost" with scenarios {
  on_machine(() => {
    stuck = open()
    operation = each(1..=60)
    (_, meanwhile) = sim.pause_at_file_operation(
      operation,
      1m,
      () => {
        stuck.type_text("stablelamp{enter}")
        scenarios.wait(10s)  // The pause ends when this does.
      },
      _ => {
        window = open()
        promised = is_promised(window, "stablamep")
        expect screen(window).contains("A perfect load!")
        (window, promised)
      },
    )

    if operation == 60 { expect meanwhile is none }  // So no operation was left out.
    some((other, was_saved)) = meanwhile else return
    expect leave(stuck, "{enter}kettle{quit}") == 0
    if not was_saved { expect not press(other, enter).contains("Not saved") }
    game = game_after_power_loss()
    expect game.moves[0].best == letters("stablamep") and game.moves[1].cargo == letters("kettle")
  })
}
