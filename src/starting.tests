// What a start brings back from the saved game, and which files and options it refuses.
// test/starting.stet has the things that aren't files.
import server/scenarios { read_file, write_file }
import /test/keys { ctrl_c, ctrl_r, ctrl_u, ctrl_z, down, enter, escape, home, pasted, quit, tab }
import ./files { file_of }
import ./machine { leave, on_machine, open, press, screen, usual_file }
import ./moves
import ./packing { letters }
import ./saved { SavedGame, SavedMove }
import ./screens { screen_after }

test "the game comes back as it was left" with scenarios {
  on_machine(() => {
    expect leave(open(), "stablamep{enter}{enter}kettle{ctrl_c}") == 130
    expect read_file(usual_file)
      == file_of(["current 2", "cargo 1 stablamep", "best 1 stablamep", "cargo 2 kettle"])

    window = open()
    expect screen(window).contains("2/12  Two kitchens")
    expect screen(window).contains("Packed 1 of 3   Letters 6   Target 11\n")
    expect press(window, "r").contains("│   k e t t l e r · ")
    menu = press(window, escape)
    expect menu.contains(" 1  The first trip           9     9 ★")
    expect menu.contains("1 of 12 moves made, 1 of them perfect.")
  })
}

test "a saved game opens on its current move, with each cursor at its cargo's end" {
  var game = SavedGame.new()
  game.current = 1
  game.moves[0] = SavedMove { cargo: letters("lam"), best: letters("stablelamp") }
  game.moves[1].cargo = letters("kettle")
  expect screen_after("", game: game).contains("Packed 1 of 3   Letters 6   Target 11\n")
  expect screen_after("r", game: game).contains("│   k e t t l e r · ")
  expect screen_after(escape, game: game).contains("The first trip           9    10 +1")
  expect screen_after("{escape}{home}{enter}p", game: game).contains("│   l a m p · ")
  expect not screen_after("{escape}{home}{enter}?", game: game).contains("A shortest load")
  expect not screen_after("", game: game).contains("Dropped")
}

test "a file's lines are read in any order, and the next save sorts them" with scenarios {
  on_machine(() => {
    write_file(usual_file, file_of([
      "current 2", "best 2 kepladttler", "cargo 1 lamp", "cargo 2 kettle",
    ]))
    window = open()
    expect screen(window).contains("Packed 1 of 3   Letters 6   Target 11   Your best 11\n")
    _ = press(window, escape)
    expect read_file(usual_file)
      == file_of(["current 2", "cargo 1 lamp", "cargo 2 kettle", "best 2 kepladttler"])
  })
}

test "Ctrl-R brings back a best from an earlier sitting" with scenarios {
  on_machine(() => {
    first = open()
    expect press(first, "tab{ctrl_r}").contains("│   t a b · ")
    expect leave(first, "{ctrl_u}stablamep{enter}{escape}{ctrl_u}stablelamp{enter}{escape}{quit}")
      == 0

    second = open()
    expect screen(second).contains("│   s t a b l e l a m p  │")
    expect screen(second).contains("Your best 9")
    expect press(second, ctrl_r).contains("│   s t a b l a m e p  │")
    expect press(second, "x").contains("│   s t a b l a m e p x  │")
    expect screen(second).contains("Your best 9")
  })
}

test "a saved best that doesn't pack is dropped, with a notice until any key is pressed" {
  var game = SavedGame.new()
  game.moves[0].best = letters("stablamep")
  game.moves[4].best = letters(each("chervatsete", "stablamep", ""))
  expect screen_after("", game: game).contains("Dropped a saved best that doesn't pack: move 5\n")
  key = each("a", "7", "?", enter, tab, ctrl_r, ctrl_z, escape, down, pasted("lamp"))
  screen = screen_after(key, game: game)
  game.moves[4].best = none
  expect screen == screen_after(key, game: game)
}

test "the notice lists every dropped best, and hides nothing at 80 by 24" {
  var game = SavedGame.new()
  game.current = each(0, 11)
  for edit move in game.moves { move.best = letters("z") }
  screen = screen_after("", game: game)
  names = List.filled_by(12, number => "move {number + 1}").join(", ")
  expect screen.words().list().join(" ").contains("doesn't pack: {names} ")
  expect screen.count("□") == moves.all[game.current].items().size
  expect ["▲ Mira", "▼ Theo", "Letters 0", "escape menu"].all(part => screen.contains(part))
}

test "a best that was changed in the file is dropped, and nothing else" with scenarios {
  on_machine(() => {
    expect leave(
      open(),
      "stablamep{enter}{enter}{escape}{down.repeat(3)}{enter}chervasete{enter}{ctrl_c}",
    ) == 130
    honest = read_file(usual_file) else panic("it wasn't saved")
    write_file(usual_file, honest.replace("best 5 chervasete", "best 5 chervatsete"))

    window = open()
    expect screen(window).contains("Dropped a saved best that doesn't pack: move 5\n")
    expect screen(window).contains("│   c h e r v a s e t e  │")
    expect not screen(window).contains("Your best")
    expect press(window, escape).contains(" 1  The first trip           9     9 ★")
    expect leave(window, "q") == 0
    expect read_file(usual_file) == honest.replace("best 5 chervasete\n", "")
  })
}

test "a file that isn't a saved game is refused, and left alone" with scenarios {
  on_machine(() => {
    write_file("list.txt", "milk, eggs\n")
    window = open("--save list.txt")
    expect window.exit_code() == 1 and read_file("list.txt") == "milk, eggs\n"
    expect window.terminal_output().lines() == ["one-van: list.txt: it isn't a saved game"]
  })
}

test "a file that can't be read is refused" with scenarios {
  on_machine(() => {
    write_file("game", file_of(["current 1"]))
    scenarios.main_host().edit_disk(disk => disk.denied = ["game"])
    window = open("--save game")
    expect window.exit_code() == 1
    expect window.terminal_output().lines() == ["one-van: \"game\": access is denied"]
  })
}

test "a mistake in the options is named, and the game doesn't start" with scenarios {
  (arguments, message) = each(
    ("--frob", "one-van: unknown option --frob (see --help)"),
    ("--save", "one-van: --save needs a value after it: FILE (see --help)"),
  )

  on_machine(() => {
    window = open(arguments)
    expect window.exit_code() == 2 and window.terminal_output().lines() == [message]
  })
}
