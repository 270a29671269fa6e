// The save on leaving. test/leaving.stet leaves the built program too, on a real terminal.
import unix { SignalKind }
import server/scenarios { read_file, set_disk_fault, write_file }
import /test/keys { ctrl_c, down, enter, escape, paste_start, quit }
import ./files { file_of }
import ./machine { leave, on_machine, open, press, saved_cargo, screen, usual_file }

test "a signal or the end of the input saves the game" with scenarios {
  on_machine(() => {
    window = open()
    _ = press(window, "lamp")
    if each(false, true) { window.close_input() } else { window.signal(each(:term, :hup, :int)) }
    expect window.wait_for_exit(5s) is not none
    expect read_file(usual_file) == file_of(["current 1", "cargo 1 lamp"])
  })
}

test "leaving from the menu saves the selected move as the current one" with scenarios {
  on_machine(() => {
    window = open()
    _ = press(window, "lamp{escape}{down.repeat(4)}")
    expect read_file(usual_file) == file_of(["current 1", "cargo 1 lamp"])
    expect leave(window, "q") == 0
    expect read_file(usual_file) == file_of(["current 5", "cargo 1 lamp"])
    expect screen(open()).contains("5/12  Grandmother's vase")
  })
}

test "a signal inside a paste whose end never arrives saves what came before it" with scenarios {
  on_machine(() => {
    window = open()
    expect press(window, "table{paste_start}sta").contains("Letters 5")
    _ = press(window, "ble{ctrl_c}")
    expect window.exit_code() is none
    window.signal(:term)
    expect window.wait_for_exit(1s) == 143 and saved_cargo() == "table"
  })
}

test "with nowhere to save, the game is played, and leaving says that it's lost" with scenarios {
  on_machine(["HOME="], () => {
    window = open()
    expect press(window, "stablamep{enter}").contains("A perfect load!")
    expect screen(window).contains("Not saved: neither XDG_STATE_HOME nor HOME is set\n")
    (keys, code) = each(("{enter}{quit}", 1), (copy ctrl_c, 130))
    expect leave(window, keys) == code
    expect window.stderr().contains("one-van: Not saved: neither XDG_STATE_HOME nor HOME is set")
  })
}

// A save takes three syncs, or more if it has to make its folders. So the slowest disk needs the
// whole 30 s that a save is owed.
table SlowDisk | has_file: Bool | sync_time: Duration | late_in_save: Duration
    | ends_within: Duration {
  empty   | false | 800ms  | 1s  | 10s
  busy    | true  | 1500ms | 3s  | 2m
  slow    | true  | 2s     | 4s  | 2m
  slower  | true  | 3s     | 6s  | 2m
  slowest | true  | 10s    | 20s | 2m
}

test "however and whenever I leave, a slow disk gets every change that I've seen" with scenarios {
  on_machine(() => {
    disk = each(SlowDisk.all)
    if disk.has_file { write_file(usual_file, file_of(["current 1"])) }
    window = open()
    expect press(window, "stablamep").contains("Letters 9")
    set_disk_fault(:slow(disk.sync_time))

    // The signal comes early or late in a save that's under way, or with none begun.
    keys = each("", enter, escape, ctrl_c, quit)
    window.type_text(keys)
    scenarios.wait(each(200ms, disk.late_in_save))
    (signal, code) = each((SignalKind.hup, 129), (:int, 130), (:quit, 131), (:term, 143))
    window.signal(signal)
    expect window.wait_for_exit(disk.ends_within) == code
    expect not window.terminal_output().contains("Not saved")

    var lines: List<Str> = ["current 1", "cargo 1 stablamep"]
    if keys == enter { lines.push("best 1 stablamep") }
    expect read_file(usual_file) == file_of(lines)
  })
}
