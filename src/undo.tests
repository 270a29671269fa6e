// What Ctrl-Z takes back, and when it's offered. line.tests has the same rules without a screen.
import server/scenarios { read_file }
import /test/keys {
  ctrl_c, ctrl_r, ctrl_u, ctrl_z, delete, down, end, enter, escape, home, left, pasted, quit, up,
}
import ./files { file_of }
import ./machine { leave, on_machine, open, press, screen, usual_file }
import ./packing { letters }
import ./saved { SavedGame, SavedMove }
import ./screens { screen_after }

test "Ctrl-Z is offered while there's a letter to take back" {
  expect not screen_after("").contains("ctrl+z") and screen_after("tab").contains("ctrl+z undo")
  expect screen_after("tab{ctrl_z}").contains("│   t a · ")
  expect screen_after("tab{ctrl_z.repeat(each(3, 4))}") == screen_after("")
}

test "a clear is taken back with its cursor, and a second Ctrl-U isn't a change" {
  keys = "stable{left}{left}{ctrl_u}{ctrl_u}{ctrl_z}"
  expect screen_after(keys).contains("│   s t a b l e · ")
  expect screen_after(keys).contains("Packed 2 of 3")
  expect screen_after("{keys}x").contains("│   s t a b x l e · ")
  expect screen_after("{keys}x{ctrl_z}{ctrl_z}").contains("│   s t a b l · ")
}

test "a paste is one change, and keys that leave the letters alone are none" {
  after_paste = "lamp{home}{pasted("Sta-b")}"
  expect screen_after(after_paste).contains("│   s t a b l a m p · ")
  keys = "{after_paste}{end}{delete}7{ctrl_z}"
  expect screen_after(keys).contains("│   l a m p · ")
  expect screen_after("{keys}c").contains("│   c l a m p · ")
}

test "Ctrl-R is taken back, and the help line shows every key whole" {
  var game = SavedGame.new()
  game.moves[0] = SavedMove { cargo: letters("stablelamp"), best: letters("stablamep") }
  expect screen_after(ctrl_z, game: game) == screen_after("", game: game)
  recalled = screen_after("{ctrl_z}{ctrl_r}{ctrl_r}", game: game)
  expect recalled.contains("│   s t a b l a m e p  │")
  expect recalled.lines()[23].trim()
    == "enter send van  ctrl+u clear  escape menu  ctrl+r restore best  ctrl+z undo"
  expect screen_after("{ctrl_z}{ctrl_r}{ctrl_r}{ctrl_z}", game: game)
    == screen_after("", game: game)
}

test "Ctrl-Z on a refusal brings back the status line" {
  expect screen_after("table{enter}").contains("Still on the curb: lamp, stable")
  screen = screen_after("table{enter}{ctrl_z}")
  expect screen.contains("│   t a b l · ") and screen.contains("Packed 0 of 3   Letters 4")
}

test "Ctrl-Z on a receipt or an answer goes back to packing, and the best stays" {
  screen = screen_after("stablamep{enter}{each("", "?")}{ctrl_z}")
  expect screen.contains("│   s t a b l a m e · ") and screen.contains("ctrl+u clear")
  expect screen.contains("Packed 2 of 3   Letters 8   Target 9   Your best 9")
}

test "with nothing to take back, Ctrl-Z leaves a refusal, a receipt or an answer up" {
  var game = SavedGame.new()
  game.moves[0].cargo = letters(each("table", "stablamep"))
  keys = each(enter, "{enter}?")
  expect screen_after("{keys}{ctrl_z}", game: game) == screen_after(keys, game: game)
}

test "each move remembers its own changes, until quitting" with scenarios {
  on_machine(() => {
    first = open()
    expect press(first, "tab{escape}{down}{enter}ke").contains("│   k e · ")
    expect press(first, ctrl_z.repeat(3)).contains("Letters 0   Target 11")
    menu = press(first, escape)
    expect press(first, ctrl_z) == menu
    expect press(first, "{up}{enter}").contains("│   t a b · ")
    expect press(first, ctrl_z).contains("│   t a · ")
    expect leave(first, quit) == 0
    expect read_file(usual_file) == file_of(["current 1", "cargo 1 ta"])

    second = open()
    packing = screen(second)
    expect packing.contains("│   t a · ") and press(second, ctrl_z) == packing
  })
}

const leave_screen = "\x1b[?1049l"  // Tells the terminal to show the shell's screen again.

test "Ctrl-Z never gives the terminal back to the shell" with scenarios {
  on_machine(() => {
    window = open()
    _ = press(window, each("", "t", enter, "stablamep{enter}", "stablamep{enter}?", "t{escape}"))
    expect press(window, ctrl_z.repeat(2)).contains("One Van for Both Households")
    expect not window.terminal_output().contains(leave_screen)
    expect leave(window, ctrl_c) == 130 and window.terminal_output().contains(leave_screen)
  })
}
