// Which cargo and which best a save keeps, when another window has saved to the same file.
import server/scenarios { read_file }
import /test/keys { backspace, ctrl_c, ctrl_r, ctrl_u, ctrl_z, down, enter, escape, quit }
import ./files { file_of }
import ./line { Edit }
import ./machine { leave, on_machine, open, press, screen, usual_file }
import ./packing { letters, spelled }

test "two windows keep each other's work" with scenarios {
  on_machine(() => {
    (a, b) = (open(), open())
    expect leave(a, "stablamep{enter}{enter}kettle{quit}") == 0
    expect press(b, "stablelamp{enter}").contains("Your best 10")
    expect leave(b, ctrl_c) == 130

    window = open()
    expect screen(window).contains("1/12") and screen(window).contains("Your best 9")
    expect screen(window).contains("│   s t a b l e l a m p  │")
    expect press(window, "{escape}{down}{enter}").contains("│   k e t t l e · ")
  })
}

// A saved game with this cargo and best for the first move.
fn file_with(cargo: Str, best: Str) -> SavedGame {
  var file = SavedGame.new()
  file.moves[0] = SavedMove { cargo: letters(cargo), best: letters(best) }
  file
}

fn best_after_merging(in_file: Str, sent: Str) -> List<Letter>? {
  var app = App.new()
  app.edit_cargo(:insert(letters(sent)))
  app.send_van()
  merged(app, file_with("", in_file)).moves[0].best
}

test "a save keeps the shorter best, or the file's on a tie" {
  expect best_after_merging("stablamep", "stablelamp") == letters("stablamep")
  expect best_after_merging("stablelamp", "stablamep") == letters("stablamep")
  expect best_after_merging("lstablemp", "stablamep") == letters("lstablemp")
  expect best_after_merging("stablelamp", "") == letters("stablelamp")
}

test "on a tie, a window keeps its own best until it's restarted" with scenarios {
  on_machine(() => {
    (a, b) = (open(), open())
    _ = press(a, "stablamep{enter}")
    _ = press(b, "lstablemp{enter}")
    expect read_file(usual_file) == file_of(["current 1", "cargo 1 lstablemp", "best 1 stablamep"])
    expect press(b, "{escape}{ctrl_u}{ctrl_r}").contains("│   l s t a b l e m p  │")
    expect leave(a, "{escape}{quit}") == 0 and leave(b, quit) == 0
    expect press(open(), ctrl_r).contains("│   s t a b l a m e p  │")
  })
}

test "a best in the file that doesn't pack never displaces a real one" {
  false_best = each("", "lamp", "zzzzzzzzzz", "stablelam")
  expect best_after_merging(false_best, "stablelamp") == letters("stablelamp")
  expect best_after_merging(false_best, "") is none
}

test "a cargo isn't written after keys that leave its letters alone" {
  var app = App.new(file_with("stablamep", "stablamep"))
  for change in [Edit.erase_right, :left, :home, :erase_left, :right, :end] {
    app.edit_cargo(change)
  }

  app.recall_best()
  app.send_van()
  app.next_move()
  file = SavedGame { ..file_with("lamp", "stablamep"), current: 3 }
  expect merged(app, file) == SavedGame { ..file, current: 1 }
}

fn cargo_after_merging(app: App) -> Text {
  spelled(merged(app, file_with("theirs", "")).moves[0].cargo)
}

test "clearing is written, but a letter that's erased and typed again isn't" {
  var app = App.new(file_with("lamp", ""))
  app.edit_cargo(:clear)
  expect cargo_after_merging(app) == ""

  app = App.new(file_with("lamp", ""))
  app.edit_cargo(:erase_left)
  app.edit_cargo(:insert(['p']))
  expect cargo_after_merging(app) == "theirs"
}

test "an empty cargo isn't written for having been cleared" {
  var app = App.new()
  app.edit_cargo(:clear)
  expect cargo_after_merging(app) == "theirs"
}

test "a best that's brought back is written, even if it's as long as the cargo was" {
  var app = App.new(file_with("zzzzzzzzz", "stablamep"))
  app.recall_best()
  expect cargo_after_merging(app) == "stablamep"
}

test "keys that leave my cargo as it was leave another window's alone" with scenarios {
  on_machine(() => {
    (a, b) = (open(), open())
    expect leave(a, "tab{quit}") == 0

    // The first two find nothing to do, and the others are a slip that's put right.
    keys = each(ctrl_z, ctrl_u, "x{ctrl_z}", "x{backspace}")
    expect leave(b, "{keys}{quit}") == 0
    expect read_file(usual_file) == file_of(["current 1", "cargo 1 tab"])
    expect screen(open()).contains("│   t a b · ")
  })
}

test "a cargo that's been saved isn't written again over another window's" with scenarios {
  on_machine(() => {
    (a, b) = (open(), open())
    _ = press(a, "lamp{escape}")
    expect leave(b, "table{quit}") == 0
    expect press(a, enter).contains("│   l a m p · ") and leave(a, quit) == 0
    expect read_file(usual_file) == file_of(["current 1", "cargo 1 table"])
  })
}

test "a cargo is written again if what was saved is taken back" with scenarios {
  on_machine(() => {
    (a, b) = (open(), open())
    _ = press(b, "x{escape}")
    expect leave(a, "stablelam{quit}") == 0
    expect leave(b, "{enter}{ctrl_z}{quit}") == 0
    expect read_file(usual_file) == file_of(["current 1"])
  })
}

test "a cargo that a failed save tried to write is written as it stands, until a save works" {
  var app = App.new(file_with("lamp", ""))
  app.record_save("the disk is full")
  expect cargo_after_merging(app) == "theirs"

  app.edit_cargo(:erase_left)
  app.record_save("the disk is full")
  app.undo()
  if each(false, true) { app.record_save("the disk is full") }
  expect cargo_after_merging(app) == "lamp"

  app.record_save(none)
  expect cargo_after_merging(app) == "theirs"
}
