// test/pasting.stet times long pastes on the built program.
import server/scenarios
import /test/keys { ctrl_u, ctrl_z, escape, pasted }
import ./machine { on_machine, open, press, screen }

test "a paste is one change, however it's split, and the keys around it aren't held up"
    with scenarios {
  on_machine(() => {
    window = open()
    keys = "ta{pasted("bl")}e{pasted("lamp")}"
    for size in 1..keys.size {
      // Esc alone would be a key.
      if keys[size - 1] == escape[0] { continue }
      window.type_text(keys[..size])
      scenarios.wait(100ms)
      if size > keys.size - 10 { expect screen(window).contains("│   t a b l e · ") }
      window.resize(80, 24 + size % 2)
      scenarios.wait(100ms)
      window.resize(80, 24)
      expect press(window, keys[size..]).contains("│   t a b l e l a m p  │")
      expect press(window, ctrl_z).contains("│   t a b l e · ")
      expect press(window, ctrl_u).contains("Letters 0")
    }
  })
}
