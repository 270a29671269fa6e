// A Session runs the view with no terminal.

const left = "\x1b[D"
const home = "\x1b[H"
const delete = "\x1b[3~"
const escape = "\x1b"

// Returns the text on the screen after these keys are typed.
fn screen_after(keys: Str, size: (Int, Int) = (80, 24)) -> Text {
  var app = App.new(), session = ui.Session.new(size)
  session.send_keys(keys, uses_alt: false)
  frame = session.render((edit provider) => with ui.View = edit provider { show(edit app) })
  frame.text()
}

test "the game opens on the first move, with its target" {
  screen = screen_after("")
  expect screen.contains("1/12  The first trip") and screen.contains("□ table")
  expect screen.contains("Packed 0 of 3   Letters 0   Target 9")
}

test "items are ticked off as they're typed" {
  screen = screen_after("stable")
  expect screen.contains("✓ table") and screen.contains("✓ stable") and screen.contains("□ lamp")
  expect screen.contains("Packed 2 of 3   Letters 6")
}

test "capitals count as letters, and other characters are ignored" {
  expect screen_after(each("L a1-é?Mp", "\x1b[200~La é\r\nmP\x1b[201~")).contains("│   l a m p · ")
}

test "the line can be edited" {
  expect screen_after("xlmpy\x7f{left}{left}a{home}{delete}").contains("│   l a m p · ")
  expect screen_after("am\x01l\x05p").contains("│   l a m p · ")
  expect screen_after("lamp\x15").contains("Letters 0")
}

test "a window that's too small says so" {
  expect screen_after("lamp", each((47, 24), (80, 12))).contains("Make the window larger.")
  expect screen_after("lamp", (48, 18)).contains("│   l a m p · ")
}

test "the van won't leave anything behind, and says what's missing" {
  expect screen_after("table\r").contains("Still on the curb: lamp, stable")
  expect screen_after("table\rx").contains("Packed 1 of 3   Letters 6")
}

test "the receipt compares the load with the shortest" {
  screen = screen_after("stablelamp\r")
  expect screen.contains("with 1 letter too many")
  expect screen.contains("Your load          10 ■■■■■■■■■■\n")
  expect screen.contains("Shortest possible   9 ■■■■■■■■■\n")
  expect screen.contains("With no sharing    15 ■■■■■■■■■■■■■■■\n")
  expect screen_after("stablamep\r").contains("A perfect load!")
  expect screen_after("stablelampxx\r").contains("3 letters too many")
  expect screen_after("tablelampstable\r").contains("6 letters too many")
}

test "a shortest load is shown only on request, after a van has left" {
  expect not screen_after(each("?", "table\r?", "stablelamp\r")).contains("A shortest load")
  screen = screen_after("stablelamp\r?")
  expect screen.contains("A shortest load  lstablemp")
    and screen.contains("│   l s t a b l e m p  │")
}

test "after the receipt, Enter goes on and Esc goes back to the same cargo" {
  sent = each("stablelamp\r", "stablelamp\rxyz?")
  expect screen_after("{sent}\r").contains("2/12  Two kitchens")
  expect screen_after("{sent}{escape}").contains("Packed 3 of 3   Letters 10")
}
