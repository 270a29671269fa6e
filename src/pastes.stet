// Hands each paste to term_ui in one piece.
//
// term_ui reads 4 KB at a time, and after each read it copies the game's state and runs the view,
// both of which take longer with a longer cargo.
import screen_io { ScreenIo }
import extra/tui

// Reads the same bytes as term_ui, to know where the pastes are.
pub type Lookahead { parser: tui.InputParser }

pub fn Lookahead.new() -> Lookahead { Lookahead { parser: tui.InputParser.new(Size.largest()) } }

// Returns whether these bytes only lead further into a paste, so that there's nothing to act on.
fn Lookahead.is_mid_paste(edit self, bytes: [u8]) -> Bool {
  @parser.push(bytes)
  var has_event = false
  while @parser.next_without_alt() is not none { has_event = true }
  not has_event and @parser.bytes_to_end_paste() is not none
}

pub shared port Input = Lookahead { is_mid_paste }

pub data WholePastes {}

pub WholePastes is ScreenIo {
  forward size, palette, is_full_screen, hold, release, draw, write, wait_for_resize, suspend

  // A paste runs past `max_bytes`, which only matters with term_ui's `leaves_type_ahead`.
  fn read(self, max_bytes: Size) -> ScreenIo.read {
    var gathered = List<u8>()
    loop {
      answer = ScreenIo.read(max_bytes)
      match answer {
        :bytes(piece) => {
          gathered.extend(piece)
          if not Input.is_mid_paste(piece) { return :bytes(gathered) }
        }
        // A resize ends the wait too, and the paste then goes on, so none of it may be dropped.
        :closed | :canceled | :timed_out | :malformed => return if gathered.is_empty() {
          answer
        } else {
          :bytes(gathered)
        }
      }
    }
  }
}
