// Compares a load that was sent with the shortest possible one.
import extra/term_ui as ui
import extra/tui { Run, Style }
import ./packing { Letter }
import ./styles { bold, good, muted }
import ./trip { Trip }

pub fn show(trip: Trip, cargo: [Letter]) {
  extra = cargo.size - trip.target()
  style = if extra == 0 { good } else { Style { color: :yellow, bold: true } }
  ui.label(verdict(extra), style: style)
  bar("Your load", cargo.size, style)
  bar("Shortest possible", trip.target(), good)
  bar("With no sharing", trip.items.sum(item => item.word.size), muted)
}

table verdict(extra: Int) -> Text {
  0     => "★ A perfect load! No shorter one exists."
  1     => "So close! Everything arrived, with 1 letter too many."
  2..=4 => "Snug. Everything arrived, with {extra} letters too many."
  else  => "The driver is delighted: {extra} letters too many."
}

// A bar has a block for each letter, as far as there's room.
fn bar(title: Str, size: Size, style: Style) {
  ui.styled_text(
    [
      Run { text: title.pad_end(17) },
      Run { text: "{size} ".pad_start(5), style: bold },
      Run { text: "■".repeat(size), style },
    ],
    wraps: false,
  )
}
