// Compares a load that was sent with the shortest possible one.
import extra/term_ui as ui
import extra/tui { Run, Style }
import ./columns { column_width }
import ./packing { Letter, holds_all }
import ./styles { bold, good, muted }
import ./trip { Trip }

pub fn show(trip: Trip, cargo: [Letter]) {
  proved require holds_all(cargo, trip.items) and trip.best is not none

  // The verdict never counts below zero, and says "perfect" exactly when nothing is shorter.
  claim before verdict(extra) {
    extra >= 0
      and (extra == 0) == every other: List<Letter> {
        if holds_all(other, trip.items) { cargo.size <= other.size }
      }
  }

  extra = cargo.size - trip.target()
  style = if extra == 0 { good } else { Style { color: :yellow, bold: true } }
  ui.label(verdict(extra), style: style)
  unshared = trip.items.sum(item => item.word.size)
  width = column_width([cargo.size, trip.target(), unshared])
  bar("Your load", cargo.size, width, style)
  bar("Shortest possible", trip.target(), width, good)
  bar("With no sharing", unshared, width, muted)
}

table verdict(extra: Int) -> Text {
  0     => "★ A perfect load! No shorter one exists."
  1     => "So close! Everything arrived, with 1 letter too many."
  2..=4 => "Snug. Everything arrived, with {extra} letters too many."
  else  => "The driver is delighted: {extra} letters too many."
}

// A bar has a block for each letter, as far as there's room.
fn bar(title: Str, size: Size, width: Size, style: Style) {
  ui.styled_text(
    [
      Run { text: title.pad_end(17) },
      Run { text: "{size}".pad_start(width) + " ", style: bold },
      Run { text: "■".repeat(size), style },
    ],
    wraps: false,
  )
}
