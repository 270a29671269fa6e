// Hands each paste to term_ui in one piece.
//
// term_ui reads 4 KB at a time, and after each read it copies the game's state and runs the view,
// both of which take longer with a longer cargo.
import screen_io { ScreenIo }
import extra/tui

// Reads the same bytes as term_ui, to know where the pastes are.
pub type PasteTracker { parser: tui.InputParser }

pub fn PasteTracker.new() -> PasteTracker {
  PasteTracker { parser: tui.InputParser.new(Size.largest()) }
}

pub type Progress =
  | mid_paste  // The bytes only led further into a paste, so there's nothing to act on.
  | ready      // term_ui should have them now.

// Give this each byte of the input once, and in order.
fn PasteTracker.consume(edit self, bytes: [u8]) -> Progress {
  @parser.push(bytes)
  var has_event = false
  while @parser.next_without_alt() is not none { has_event = true }
  if not has_event and @parser.bytes_to_end_paste() is not none { :mid_paste } else { :ready }
}

// Keeps the tracker from one read to the next.
pub shared port Pastes = PasteTracker { consume }

pub data WholePastes {}

pub WholePastes is ScreenIo {
  forward size, palette, is_full_screen, hold, release, draw, write, wait_for_resize, suspend

  // A paste runs past `max_bytes`, which only matters with term_ui's `leaves_type_ahead`.
  fn read(self, max_bytes: Size) -> ScreenIo.read {
    var gathered = List<u8>()
    loop {
      answer = ScreenIo.read(max_bytes)
      match answer {
        :bytes(piece) => {
          gathered.extend(piece)
          if Pastes.consume(piece) is :ready { return :bytes(gathered) }
        }
        // A resize ends the wait too, and the paste then goes on, so none of it may be dropped.
        :closed | :canceled | :timed_out | :malformed => return if gathered.is_empty() {
          answer
        } else {
          :bytes(gathered)
        }
      }
    }
  }
}
