import /test/keys {
  backspace, ctrl_a, ctrl_e, ctrl_h, ctrl_r, ctrl_u, ctrl_z, delete, down, end, enter, escape, home,
  left, pasted, tab,
}
import ./moves
import ./packing { letters }
import ./plain
import ./saved { SavedGame, SavedMove }
import ./screens { render, screen_after }
import ./solver { shortest_load }

test "the game opens on the first move, with its target" {
  screen = screen_after("")
  expect screen.contains("1/12  The first trip") and screen.contains("□ table")
  expect screen.contains("Packed 0 of 3   Letters 0   Target 9")
}

test "items are ticked off as they're typed" {
  screen = screen_after("stable")
  expect screen.contains("✓ table") and screen.contains("✓ stable") and screen.contains("□ lamp")
  expect screen.contains("Packed 2 of 3   Letters 6")
}

test "capitals count as letters, and other characters are ignored" {
  expect screen_after(each("L a1-é?Mp", pasted("La é\r\nmP"))).contains("│   l a m p · ")
}

test "the line can be edited" {
  expect screen_after("xlmpy{backspace}{left}{left}a{home}{delete}").contains("│   l a m p · ")
  expect screen_after("am{ctrl_a}l{ctrl_e}p").contains("│   l a m p · ")
  expect screen_after("lamp{ctrl_u}").contains("Letters 0")
}

test "Backspace erases on a terminal that sends it as Ctrl-H" {
  expect screen_after("lampx{ctrl_h}").contains("│   l a m p · ")
}

test "a window that's too small says so" {
  expect screen_after("lamp", each((47, 24), (80, 12))).contains("Make the window larger.")
  expect screen_after("lamp", (48, 18)).contains("│   l a m p · ")
}

test "a window with no row to spare for the van says so too" {
  expect screen_after("lamp", (80, 8)).contains("Make the window larger.")
}

test "the van won't leave anything behind, and says what's missing" {
  expect screen_after("table{enter}").contains("Still on the curb: lamp, stable")
  expect screen_after("table{enter}x").contains("Packed 1 of 3   Letters 6")
}

test "the receipt compares the load with the shortest" {
  screen = screen_after("stablelamp{enter}")
  expect screen.contains("with 1 letter too many")
  expect screen.contains("Your load          10 ■■■■■■■■■■\n")
  expect screen.contains("Shortest possible   9 ■■■■■■■■■\n")
  expect screen.contains("With no sharing    15 ■■■■■■■■■■■■■■■\n")
  expect screen_after("stablamep{enter}").contains("A perfect load!")
  expect screen_after("stablelampxx{enter}").contains("3 letters too many")
  expect screen_after("tablelampstable{enter}").contains("6 letters too many")
}

test "leaving case 8: a receipt's numbers and bars line up for 10,000 letters" {
  screen = screen_after("{pasted("z".repeat(10_000))}stablamep{enter}")
  expect screen.contains(" Your load        10009 ■")
  expect screen.contains(" Shortest possible    9 ■")
  expect screen.contains(" With no sharing     15 ■")
}

// The column just after each of these numbers, in the row that has its title.
fn ends_of(screen: Str, rows: [(Str, Int)]) -> Set<Int> {
  Set.of(rows.map(((title, number)) => {
    line = screen.lines().first_where(line => line.contains(title)) else panic("it has no {title}")
    at = line.bytes.find_last_bytes("{number} ") else panic("{line} has no {number}")
    line[..at].char_count() + "{number}".size
  }))
}

test "on the receipt and in the menu, the numbers end in one column for a load of any length" {
  size = Int(10).pow(each(1..=6)) - each(1, 0)
  keys = "{pasted("z".repeat(size - 9))}stablamep{enter}"
  receipt = screen_after(keys)
  bars = [("Your load", size), ("Shortest possible", 9), ("With no sharing", 15)]
  expect ends_of(receipt, bars).size == 1
  expect bars.all(((_, number)) => receipt.contains("{number} ■"))
  if size < 10_000 { expect receipt.contains(" Shortest possible   9 ■") }

  menu = screen_after("{keys}{enter}kettleladleplatter{enter}{enter}{escape}")
  expect ends_of(menu, [("The first trip", size), ("Two kitchens", 18)]).size == 1
  if size < 10_000 {
    expect menu.contains(" 2  Two kitchens            11    18 +7")
  }
}

test "a shortest load is shown only on request, after a van has left" {
  expect not screen_after(each("?", "table{enter}?", "stablelamp{enter}"))
    .contains("A shortest load")
  screen = screen_after("stablelamp{enter}?")
  expect screen.contains("A shortest load  lstablemp")
    and screen.contains("│   l s t a b l e m p  │")
}

test "after the receipt, Enter goes on and Esc goes back to the same cargo" {
  sent = each("stablelamp{enter}", "stablelamp{enter}xyz?")
  expect screen_after("{sent}{enter}").contains("2/12  Two kitchens")
  expect screen_after("{sent}{escape}").contains("Packed 3 of 3   Letters 10")
}

test "Ctrl-R brings back the best load, with the cursor at its end" {
  screen = screen_after("stablamep{enter}{escape}{ctrl_u}lamp{home}{ctrl_r}x")
  expect screen.contains("│   s t a b l a m e p x  │") and screen.contains("Your best 9")
  expect screen.contains("ctrl+r restore best")
}

test "with no best, Ctrl-R does nothing and isn't offered" {
  keys = each("tab", "tab{enter}", "stablamep{enter}{enter}tab")
  expect screen_after("{keys}{ctrl_r}") == screen_after(keys)
  expect not screen_after(keys).contains("restore")
}

test "undo case 1: Ctrl-Z is offered while there's a letter to take back" {
  expect not screen_after("").contains("ctrl+z") and screen_after("tab").contains("ctrl+z undo")
  expect screen_after("tab{ctrl_z}").contains("│   t a · ")
  expect screen_after("tab{ctrl_z.repeat(each(3, 4))}") == screen_after("")
}

test "undo case 2: a clear is taken back with its cursor, and a second Ctrl-U isn't a change" {
  keys = "stable{left}{left}{ctrl_u}{ctrl_u}{ctrl_z}"
  expect screen_after(keys).contains("│   s t a b l e · ")
  expect screen_after(keys).contains("Packed 2 of 3")
  expect screen_after("{keys}x").contains("│   s t a b x l e · ")
  expect screen_after("{keys}x{ctrl_z}{ctrl_z}").contains("│   s t a b l · ")
}

test "undo case 3: a paste is one change, and keys that leave the letters alone are none" {
  after_paste = "lamp{home}{pasted("Sta-b")}"
  expect screen_after(after_paste).contains("│   s t a b l a m p · ")
  keys = "{after_paste}{end}{delete}7{ctrl_z}"
  expect screen_after(keys).contains("│   l a m p · ")
  expect screen_after("{keys}c").contains("│   c l a m p · ")
}

test "undo case 4: Ctrl-R is taken back, and the help line shows every key whole" {
  var game = SavedGame.new()
  game.moves[0] = SavedMove { cargo: letters("stablelamp"), best: letters("stablamep") }
  expect screen_after(ctrl_z, game: game) == screen_after("", game: game)
  recalled = screen_after("{ctrl_z}{ctrl_r}{ctrl_r}", game: game)
  expect recalled.contains("│   s t a b l a m e p  │")
  expect recalled.lines()[23].trim()
    == "enter send van  ctrl+u clear  escape menu  ctrl+r restore best  ctrl+z undo"
  expect screen_after("{ctrl_z}{ctrl_r}{ctrl_r}{ctrl_z}", game: game)
    == screen_after("", game: game)
}

test "undo case 5: Ctrl-Z on a refusal brings back the status line" {
  expect screen_after("table{enter}").contains("Still on the curb: lamp, stable")
  screen = screen_after("table{enter}{ctrl_z}")
  expect screen.contains("│   t a b l · ") and screen.contains("Packed 0 of 3   Letters 4")
}

test "Ctrl-Z on a receipt or an answer goes back to packing, and the best stays" {
  screen = screen_after("stablamep{enter}{each("", "?")}{ctrl_z}")
  expect screen.contains("│   s t a b l a m e · ") and screen.contains("ctrl+u clear")
  expect screen.contains("Packed 2 of 3   Letters 8   Target 9   Your best 9")
}

test "with nothing to take back, Ctrl-Z leaves a refusal, a receipt or an answer up" {
  var game = SavedGame.new()
  game.moves[0].cargo = letters(each("table", "stablamep"))
  keys = each(enter, "{enter}?")
  expect screen_after("{keys}{ctrl_z}", game: game) == screen_after(keys, game: game)
}

test "any move can be chosen, and each keeps its cargo" {
  expect screen_after("{escape}{down.repeat(4)}{enter}").contains("□ vase fragile")
  expect screen_after("lamp{escape}{down}{enter}k{escape}{home}{enter}").contains("│   l a m p · ")
  expect screen_after("lamp{enter}{escape}{escape}q").contains("│   l a m p q · ")
}

test "a fragile item with a gap stays on the curb" {
  expect screen_after("{escape}{down.repeat(4)}{enter}chervastete{enter}").contains("curb: vase\n")
}

test "the overview shows each best result, even after a worse one" {
  keys = "stablamep{enter}{escape}x{enter}{enter}kettleladleplatter{enter}{escape}"
  expect screen_after(keys).contains("Target 11   Your best 18")
  screen = screen_after("{keys}{escape}")
  expect screen.contains(" 1  The first trip           9     9 ★")
  expect screen.contains(" 2  Two kitchens            11    18 +7")
  expect screen.contains("2 of 12 moves made, 1 of them perfect.")
}

test "the last move leads to the total" {
  keys = moves.all.map(move => "{spelled(shortest_load(move.items()))}{enter}{enter}").join("")
  expect screen_after(keys).contains("home, for 167 letters. Nobody could have paid less.")
  expect screen_after("xx{keys}").contains("home, for 169 letters. It can be done in 167.")
}

test "every move's van fits whole in 80 by 24" {
  var app = App.new(), session = ui.Session.new((80, 24))
  for puzzle in copy app.puzzles {
    for keys in [spelled(shortest_load(puzzle.trip.items)), copy enter, copy "?"] {
      session.send_keys(keys)
      screen = render(edit session, edit app)
      expect screen.count("✓") == puzzle.trip.items.size
      expect not ["‹", "›", "…"].any(mark => screen.contains(mark))
    }

    session.send_keys(enter)
  }
}

type Press =
  | word(u8)
  | letter(Letter)
  | backspace
  | cursor_left
  | enter
  | back
  | reveal_load
  | lower

type Columns = Int where 0 <= it <= 120
type Rows = Int where 0 <= it <= 40

test "whatever is pressed, a best load holds everything and never gets worse" (
  presses: List<Press>,
  columns: Columns,
  rows: Rows,
) {
  var app = App.new(), session = ui.Session.new((columns, rows))
  for press in presses {
    items = app.puzzle().trip.items
    session.send_keys(match press {
      :word(choice) => spelled(items[choice % items.size].word)
      :letter(letter) => spelled([letter])
      :backspace => backspace
      :cursor_left => left
      :enter => enter
      :back => escape
      :reveal_load => "?"
      :lower => down
    })

    earlier = app.puzzles.map(puzzle => puzzle.trip.best?.size)
    _ = render(edit session, edit app)
    for number, puzzle in app.puzzles {
      if earlier[number] is some(size) {
        expect puzzle.trip.best is some(best) and best.size <= size
      }

      if puzzle.trip.best is some(best) {
        expect puzzle.trip.items.all(item => plain.holds(best, item))
      }
    }
  }
}

test "the van stays put from packing to the receipt and the answer" {
  screen = screen_after(
    each("stablamep", "stablamep{enter}", "stablamep{enter}?", "stablamep{enter}{enter}")
  )
  expect screen.lines().find_where(line => line.contains("▲ Mira")) == 13
}

test "the van is drawn on every screen of the smallest window" {
  keys = each("stablamep", "stablamep{enter}", "stablamep{enter}?")
  expect screen_after(keys, (48, 17)).contains("▲ Mira")
}

test "offering Ctrl-R takes no row from the van in the smallest window" {
  screen = screen_after("stablamep{enter}{escape}", (48, 17))
  expect screen.contains("▲ Mira") and screen.contains("escape menu")
}

test "a saved game opens on its current move, with each cursor at its cargo's end" {
  var game = SavedGame.new()
  game.current = 1
  game.moves[0] = SavedMove { cargo: letters("lam"), best: letters("stablelamp") }
  game.moves[1].cargo = letters("kettle")
  expect screen_after("", game: game).contains("Packed 1 of 3   Letters 6   Target 11\n")
  expect screen_after("r", game: game).contains("│   k e t t l e r · ")
  expect screen_after(escape, game: game).contains("The first trip           9    10 +1")
  expect screen_after("{escape}{home}{enter}p", game: game).contains("│   l a m p · ")
  expect not screen_after("{escape}{home}{enter}?", game: game).contains("A shortest load")
  expect not screen_after("", game: game).contains("Dropped")
}

test "a saved best that doesn't pack is dropped, with a notice until any key is pressed" {
  var game = SavedGame.new()
  game.moves[0].best = letters("stablamep")
  game.moves[4].best = letters(each("chervatsete", "stablamep", ""))
  expect screen_after("", game: game).contains("Dropped a saved best that doesn't pack: move 5\n")
  key = each("a", "7", "?", enter, tab, ctrl_r, ctrl_z, escape, down, pasted("lamp"))
  screen = screen_after(key, game: game)
  game.moves[4].best = none
  expect screen == screen_after(key, game: game)
}

test "the notice lists every dropped best, and hides nothing at 80 by 24" {
  var game = SavedGame.new()
  game.current = each(0, 11)
  for edit move in game.moves { move.best = letters("z") }
  screen = screen_after("", game: game)
  names = List.filled_by(12, number => "move {number + 1}").join(", ")
  expect screen.words().list().join(" ").contains("doesn't pack: {names} ")
  expect screen.count("□") == moves.all[game.current].items().size
  expect ["▲ Mira", "▼ Theo", "Letters 0", "escape menu"].all(part => screen.contains(part))
}

test "a failed save's notice changes one row of each screen, and no window hides it alone" {
  keys = each("", enter, "stablamep{enter}", "stablamep{enter}?", escape)
  for (columns, rows) in [(80, 24)] + List.filled_by(17, rows => (48, rows + 1)) {
    var app = App.new(), session = ui.Session.new((columns, rows))
    session.send_keys(keys, uses_alt: false)
    usual = render(edit session, edit app).lines().map(line => copy line)
    app.record_save("the disk is full")
    failed = render(edit session, edit app)
    expect failed.lines().size == usual.size
    for row, line in failed.lines() {
      if row == 1 {
        // A window that's too short ends its last row in an ellipsis.
        expect line.trim_suffix("…").trim() == "Not saved: the disk is full"
      } else {
        expect line == usual[row]
      }
    }

    if failed.contains("A perfect load") { expect failed.contains("Not saved:") }
  }
}
