import /test/keys {
  backspace, ctrl_a, ctrl_e, ctrl_h, ctrl_r, ctrl_u, delete, down, enter, escape, home, left,
  pasted,
}
import ./moves
import ./screens { render, screen_after }
import ./solver { shortest_load }

test "the game opens on the first move, with its target" {
  screen = screen_after("")
  expect screen.contains("1/12  The first trip") and screen.contains("□ table")
  expect screen.contains("Packed 0 of 3   Letters 0   Target 9")
}

test "items are ticked off as they're typed" {
  screen = screen_after("stable")
  expect screen.contains("✓ table") and screen.contains("✓ stable") and screen.contains("□ lamp")
  expect screen.contains("Packed 2 of 3   Letters 6")
}

test "capitals count as letters, and other characters are ignored" {
  expect screen_after(each("L a1-é?Mp", pasted("La é\r\nmP"))).contains("│   l a m p · ")
}

test "the line can be edited" {
  expect screen_after("xlmpy{backspace}{left}{left}a{home}{delete}").contains("│   l a m p · ")
  expect screen_after("am{ctrl_a}l{ctrl_e}p").contains("│   l a m p · ")
  expect screen_after("lamp{ctrl_u}").contains("Letters 0")
}

test "Backspace erases on a terminal that sends it as Ctrl-H" {
  expect screen_after("lampx{ctrl_h}").contains("│   l a m p · ")
}

test "a window that's too small says so" {
  expect screen_after("lamp", each((47, 24), (80, 12))).contains("Make the window larger.")
  expect screen_after("lamp", (48, 18)).contains("│   l a m p · ")
}

test "a window with no row to spare for the van says so too" {
  expect screen_after("lamp", (80, 8)).contains("Make the window larger.")
}

test "the van won't leave anything behind, and says what's missing" {
  expect screen_after("table{enter}").contains("Still on the curb: lamp, stable")
  expect screen_after("table{enter}x").contains("Packed 1 of 3   Letters 6")
}

test "the receipt compares the load with the shortest" {
  screen = screen_after("stablelamp{enter}")
  expect screen.contains("with 1 letter too many")
  expect screen.contains("Your load          10 ■■■■■■■■■■\n")
  expect screen.contains("Shortest possible   9 ■■■■■■■■■\n")
  expect screen.contains("With no sharing    15 ■■■■■■■■■■■■■■■\n")
  expect screen_after("stablamep{enter}").contains("A perfect load!")
  expect screen_after("stablelampxx{enter}").contains("3 letters too many")
  expect screen_after("tablelampstable{enter}").contains("6 letters too many")
}

test "a receipt's numbers and bars line up for 10,000 letters" {
  screen = screen_after("{pasted("z".repeat(10_000))}stablamep{enter}")
  expect screen.contains(" Your load        10009 ■")
  expect screen.contains(" Shortest possible    9 ■")
  expect screen.contains(" With no sharing     15 ■")
}

// The column just after each of these numbers, in the row that has its title.
fn ends_of(screen: Str, rows: [(Str, Int)]) -> Set<Int> {
  Set.of(rows.map(((title, number)) => {
    line = screen.lines().first_where(line => line.contains(title)) else panic("it has no {title}")
    at = line.bytes.find_last_bytes("{number} ") else panic("{line} has no {number}")
    line[..at].char_count() + "{number}".size
  }))
}

test "on the receipt and in the menu, the numbers end in one column for a load of any length" {
  size = Int(10).pow(each(1..=6)) - each(1, 0)
  keys = "{pasted("z".repeat(size - 9))}stablamep{enter}"
  receipt = screen_after(keys)
  bars = [("Your load", size), ("Shortest possible", 9), ("With no sharing", 15)]
  expect ends_of(receipt, bars).size == 1
  expect bars.all(((_, number)) => receipt.contains("{number} ■"))
  if size < 10_000 { expect receipt.contains(" Shortest possible   9 ■") }

  menu = screen_after("{keys}{enter}kettleladleplatter{enter}{enter}{escape}")
  expect ends_of(menu, [("The first trip", size), ("Two kitchens", 18)]).size == 1
  if size < 10_000 {
    expect menu.contains(" 2  Two kitchens            11    18 +7")
  }
}

test "a shortest load is shown only on request, after a van has left" {
  expect not screen_after(each("?", "table{enter}?", "stablelamp{enter}"))
    .contains("A shortest load")
  screen = screen_after("stablelamp{enter}?")
  expect screen.contains("A shortest load  lstablemp")
    and screen.contains("│   l s t a b l e m p  │")
}

test "after the receipt, Enter goes on and Esc goes back to the same cargo" {
  sent = each("stablelamp{enter}", "stablelamp{enter}xyz?")
  expect screen_after("{sent}{enter}").contains("2/12  Two kitchens")
  expect screen_after("{sent}{escape}").contains("Packed 3 of 3   Letters 10")
}

test "Ctrl-R brings back the best load, with the cursor at its end" {
  screen = screen_after("stablamep{enter}{escape}{ctrl_u}lamp{home}{ctrl_r}x")
  expect screen.contains("│   s t a b l a m e p x  │") and screen.contains("Your best 9")
  expect screen.contains("ctrl+r restore best")
}

test "with no best, Ctrl-R does nothing and isn't offered" {
  keys = each("tab", "tab{enter}", "stablamep{enter}{enter}tab")
  expect screen_after("{keys}{ctrl_r}") == screen_after(keys)
  expect not screen_after(keys).contains("restore")
}

test "any move can be chosen, and each keeps its cargo" {
  expect screen_after("{escape}{down.repeat(4)}{enter}").contains("□ vase fragile")
  expect screen_after("lamp{escape}{down}{enter}k{escape}{home}{enter}").contains("│   l a m p · ")
  expect screen_after("lamp{enter}{escape}{escape}q").contains("│   l a m p q · ")
}

test "a fragile item with a gap stays on the curb" {
  expect screen_after("{escape}{down.repeat(4)}{enter}chervastete{enter}").contains("curb: vase\n")
}

test "the menu shows each best result, even after a worse one" {
  keys = "stablamep{enter}{escape}x{enter}{enter}kettleladleplatter{enter}{escape}"
  expect screen_after(keys).contains("Target 11   Your best 18")
  screen = screen_after("{keys}{escape}")
  expect screen.contains(" 1  The first trip           9     9 ★")
  expect screen.contains(" 2  Two kitchens            11    18 +7")
  expect screen.contains("2 of 12 moves made, 1 of them perfect.")
}

test "the last move leads to the total" {
  keys = moves.all.map(move => "{spelled(shortest_load(move.items()))}{enter}{enter}").join("")
  expect screen_after(keys).contains("home, for 167 letters. Nobody could have paid less.")
  expect screen_after("xx{keys}").contains("home, for 169 letters. It can be done in 167.")
}

test "every move's van fits whole in 80 by 24" {
  var app = App.new(), session = ui.Session.new((80, 24))
  for puzzle in copy app.puzzles {
    for keys in [spelled(shortest_load(puzzle.trip.items)), copy enter, copy "?"] {
      session.send_keys(keys)
      screen = render(edit session, edit app)
      expect screen.count("✓") == puzzle.trip.items.size
      expect not ["‹", "›", "…"].any(mark => screen.contains(mark))
    }

    session.send_keys(enter)
  }
}

test "the van stays put from packing to the receipt and the answer" {
  screen = screen_after(
    each("stablamep", "stablamep{enter}", "stablamep{enter}?", "stablamep{enter}{enter}")
  )
  expect screen.lines().find_where(line => line.contains("▲ Mira")) == 13
}

test "the van is drawn on every screen of the smallest window" {
  keys = each("stablamep", "stablamep{enter}", "stablamep{enter}?")
  expect screen_after(keys, (48, 17)).contains("▲ Mira")
}

test "offering Ctrl-R takes no row from the van in the smallest window" {
  screen = screen_after("stablamep{enter}{escape}", (48, 17))
  expect screen.contains("▲ Mira") and screen.contains("escape menu")
}
