// Where and when the game is saved during play, and what the player sees if a save fails.
import extra/term_ui as ui
import server/scenarios { read_file, remove_file, set_disk_fault, write_file }
import /test/keys { backspace, ctrl_c, ctrl_u, ctrl_z, down, enter, escape, up }
import ./app { App }
import ./files { file_of }
import ./machine { kill, leave, on_machine, open, press, saved_cargo, screen, usual_file }
import ./screens { render }

test "the game is kept under XDG_STATE_HOME, unless that's empty" with scenarios {
  (state, file) = each(("/state", "/state/one-van/save"), ("", usual_file))
  on_machine(["HOME=/home/mira", "XDG_STATE_HOME={state}"], () => {
    if each(false, true) { write_file(file, "") }
    expect leave(open(), "lamp{ctrl_c}") == 130
    expect read_file(file) == file_of(["current 1", "cargo 1 lamp"])
  })
}

test "--save makes its folders, and leaves the usual file alone" with scenarios {
  on_machine(() => {
    window = open("--save new/folder/theo")
    expect screen(window).contains("Letters 0") and read_file("new/folder/theo") is none
    expect not press(window, "stablamep{enter}").contains("Not saved")
    expect read_file("new/folder/theo") is not none and read_file(usual_file) is none
  })
}

test "a van that has left survives a kill, and its answer isn't kept" with scenarios {
  on_machine(() => {
    first = open()
    expect press(first, "stablelamp{enter}?").contains("A shortest load  lstablemp")
    kill(first)
    expect read_file(usual_file)
      == file_of(["current 1", "cargo 1 stablelamp", "best 1 stablelamp"])

    second = open()
    packing = screen(second)
    expect packing.contains("│   s t a b l e l a m p  │") and packing.contains("Your best 10")
    expect packing.contains("send van") and press(second, "?") == packing
    expect press(second, escape).contains(" 1  The first trip           9    10 +1")
  })
}

test "a shortest load that was shown first still counts, and is saved once it's sent"
    with scenarios {
  on_machine(() => {
    window = open()
    expect press(window, "stablelamp{enter}?").contains("A shortest load  lstablemp")
    receipt = press(window, "{escape}{ctrl_u}lstablemp{enter}")
    expect receipt.contains("★ A perfect load! No shorter one exists.")
    expect press(window, "{escape}{escape}").contains(" 1  The first trip           9     9 ★\n")
    expect read_file(usual_file) == file_of(["current 1", "cargo 1 lstablemp", "best 1 lstablemp"])
  })
}

test "a receipt waits for its save" with scenarios {
  on_machine(() => {
    window = open()
    _ = press(window, "stablamep")
    set_disk_fault(:slow(800ms))
    expect not press(window, enter).contains("A perfect load!")
    expect scenarios.becomes_true(10s, () => screen(window).contains("A perfect load!"))
    expect read_file(usual_file) == file_of(["current 1", "cargo 1 stablamep", "best 1 stablamep"])
  })
}

test "Alt-Backspace counts as Esc, so it opens the menu and saves every letter" with scenarios {
  on_machine(() => {
    window = open()
    expect press(window, "lamp{escape}{backspace}").contains("All moves")
    expect read_file(usual_file) == file_of(["current 1", "cargo 1 lamp"])
    expect press(window, enter).contains("Letters 4")
  })
}

test "going on is saved, from the last move too" with scenarios {
  on_machine(() => {
    (number, load, next) = each((1, "stablamep", 2), (12, "blafernscakettle", 12))
    write_file(usual_file, file_of(["current {number}"]))
    window = open()
    _ = press(window, "{load}{enter}")
    remove_file(usual_file)
    _ = press(window, enter)
    expect read_file(usual_file) == file_of(["current {next}", "best {number} {load}"])
  })
}

test "typing, a refused van and moving about the menu save nothing" with scenarios {
  on_machine(() => {
    window = open()
    _ = press(window, "lamp{enter}")
    expect read_file(usual_file) is none
    _ = press(window, "{escape}{down}{enter}kettle")
    expect read_file(usual_file) == file_of(["current 1", "cargo 1 lamp"])
  })
}

test "a full disk is shown on every screen, until a save includes all that was missed"
    with scenarios {
  on_machine(() => {
    window = open()
    _ = press(window, "lam{escape}")
    set_disk_fault(:full)
    for keys in ["{enter}pstable{enter}", "?", enter, "kettle{enter}", escape] {
      expect press(window, keys).contains("Not saved: the disk is full\n")
    }

    expect read_file(usual_file) == file_of(["current 1", "cargo 1 lam"])
    set_disk_fault(:ok)
    expect press(window, enter).contains("Not saved:")
    expect not press(window, escape).contains("Not saved")
    expect read_file(usual_file)
      == file_of(["current 2", "cargo 1 lampstable", "best 1 lampstable", "cargo 2 kettle"])
  })
}

test "a bad file that turns up is a failed save, until it's gone" with scenarios {
  on_machine(() => {
    first = open("--save game")
    write_file("game", "milk, eggs\n")
    expect press(first, "stablamep{enter}").contains("A perfect load!")
    expect screen(first).contains("Not saved: the file isn't a saved game\n")
    expect press(first, enter).contains("2/12") and screen(first).contains("Not saved:")
    expect read_file("game") == "milk, eggs\n"
    remove_file("game")
    expect not press(first, escape).contains("Not saved")
    kill(first)

    second = open("--save game")
    expect screen(second).contains("2/12")
    expect press(second, escape).contains(" 1  The first trip           9     9 ★")
    expect press(second, "{up}{enter}").contains("│   s t a b l a m e p  │")
  })
}

test "a save that fails at its last sync has changed the file, and the next one changes it back"
    with scenarios {
  on_machine(() => {
    write_file(usual_file, file_of(["current 1", "cargo 1 lamp"]))
    window = open()
    set_disk_fault(:error_after(2))  // A save takes three syncs.
    expect press(window, "x{escape}").contains("Not saved:") and saved_cargo() == "lampx"
    set_disk_fault(:ok)
    menu = press(window, "{enter}{ctrl_z}{escape}")
    expect menu.contains("All moves") and not menu.contains("Not saved")
    expect read_file(usual_file) == file_of(["current 1", "cargo 1 lamp"])
  })
}

test "a failed save's notice changes one row of each screen, and no window hides it alone" {
  keys = each("", enter, "stablamep{enter}", "stablamep{enter}?", escape)
  for (columns, rows) in [(80, 24)] + List.filled_by(17, rows => (48, rows + 1)) {
    var app = App.new(), session = ui.Session.new((columns, rows))
    session.send_keys(keys, uses_alt: false)
    usual = render(edit session, edit app).lines().map(line => copy line)
    app.record_save("the disk is full")
    failed = render(edit session, edit app)
    expect failed.lines().size == usual.size
    for row, line in failed.lines() {
      if row == 1 {
        // A window that's too short ends its last row in an ellipsis.
        expect line.trim_suffix("…").trim() == "Not saved: the disk is full"
      } else {
        expect line == usual[row]
      }
    }

    if failed.contains("A perfect load") { expect failed.contains("Not saved:") }
  }
}
