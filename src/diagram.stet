// Draws the van and its cargo, with threads up to Mira's things and down to Theo's.
//
//     ✓ table                  t───a─b─l─e
//                              │   │ │ │ │
//     ▲ Mira             ╭─────┴───┴─┴─┴─┴──────┬──╮
//                        │   s t l a b l e · ·  │▒▒╰──╮
//     ▼ Theo             ╰(o)┬─┬───┬─┬─┬─┬──────┴─(o)─╯
//                            │ │   │ │ │ │
//     ✓ stable               s─t───a─b─l─e
import extra/tui { Color, Frame, Style }
import ./moves { Move }
import ./packing { Item, Letter, holds, is_thread, spelled }
import ./styles { muted }

pub const min_columns = 46
pub const min_rows = 9
const roomy_rows = 15  // This leaves a blank row between items, in which their threads show.

const van_column = 19
const first_slot_column = van_column + 4
const cab_width = 9

// With only 16 colors, these become red, magenta and yellow, and then cyan, green and blue.
const warm: [Color; 3] = [:numbered(202), :numbered(206), :numbered(178)]
const cool: [Color; 3] = [:numbered(39), :numbered(41), :numbered(141)]

// An item, its row on the screen, and the places in the cargo that it uses.
data Thread { item: Item, color: Color, row: Int, places: List<Size> }

// The row of the cargo, and the places in it that are in sight.
data Bed { row: Int, first: Size, end: Size }

fn Thread.is_ticked(self) -> Bool { @places.size == @item.word.size }

fn Bed.column(self, place: Int) -> Int { first_slot_column + 2 * (place - @first) }
fn Bed.shows(self, place: Int) -> Bool { @first <= place < @end }

// The van has a slot for each letter of the target, and stretches if the cargo is longer. If it
// outgrows the frame, it scrolls to keep the cursor in sight.
pub fn draw(edit frame: Frame, move: Move, cargo: [Letter], target: Size, cursor: Size?) {
  require frame.columns >= min_columns and frame.rows >= min_rows

  // The threads are for the whole cargo, and not just the part that's in sight.
  claim before threads_of(threaded, through, _, _) { threaded == move and through == cargo }

  slots = max(target, cargo.size)
  in_sight = min(slots, (frame.columns - first_slot_column - cab_width) / 2)
  worth_showing = min(slots, cargo.size + 1)  // Empty slots never push cargo out of sight.
  first = ((cursor else 0) - in_sight / 2).clamp(0, max(worth_showing - in_sight, 0))
  bed = Bed { row: frame.rows / 2, first, end: first + in_sight }
  threads = threads_of(move, cargo, bed.row, spacing: if frame.rows >= roomy_rows { 2 } else { 1 })

  frame.put(0, bed.row - 1, "▲ Mira", muted)
  frame.put(0, bed.row + 1, "▼ Theo", muted)
  draw_van(edit frame, bed, target, slots)
  draw_cargo(edit frame, bed, cargo, threads)

  // The farthest go first, so that they don't cover the letters of those that they pass.
  for thread in threads.sorted_by(thread => -(thread.row - bed.row).abs()) {
    draw_label(edit frame, thread)
    draw_thread(edit frame, bed, thread)
  }

  if cursor is some(place) { frame.cursor = (bed.column(place), bed.row) }
}

fn threads_of(move: Move, cargo: [Letter], bed_row: Int, spacing: Int) -> List<Thread> {
  // Each item of the move has one thread, which is ticked exactly when the item is packed.
  claim result.map(thread => thread.item) == move.mira + move.theo
  claim every thread in result {
    is_thread(thread.places, thread.item, cargo) and thread.is_ticked() == holds(cargo, thread.item)
  }

  var threads = List<Thread>()
  for at, item in move.mira {
    row = bed_row - 1 - spacing * (move.mira.size - at)
    threads.push(Thread { item, color: warm[at], row, places: item.thread(cargo) })
  }

  for at, item in move.theo {
    row = bed_row + 1 + spacing * (at + 1)
    threads.push(Thread { item, color: cool[at], row, places: item.thread(cargo) })
  }

  threads
}

fn draw_van(edit frame: Frame, bed: Bed, target: Size, slots: Size) {
  for place in bed.first..bed.end {
    (wall, style) = if place < target { ("──", Style {}) } else { ("╌╌", Style { color: :red }) }
    frame.put(bed.column(place), bed.row - 1, wall, style)
    frame.put(bed.column(place), bed.row, "·", muted)
    frame.put(bed.column(place), bed.row + 1, wall, style)
  }

  back = ["╭───", if bed.first > 0 { "│ ‹" } else { "│" }, "╰(o)"]
  cab = ["─┬──╮", if bed.end < slots { "›│▒▒╰──╮" } else { " │▒▒╰──╮" }, "─┴─(o)─╯"]
  for line in 0..3 {
    frame.put(van_column, bed.row - 1 + line, back[line], Style {})
    frame.put(bed.column(bed.end), bed.row - 1 + line, cab[line], Style {})
  }
}

// A letter that's shared is highlighted, and one that nothing uses is struck out.
fn draw_cargo(edit frame: Frame, bed: Bed, cargo: [Letter], threads: [Thread]) {
  for place in bed.first..min(bed.end, cargo.size) {
    colors = threads.filter(thread => thread.places.has(place)).map(thread => thread.color)
    style = match colors {
      [] => Style { dim: true, strike: true }
      [color] => Style { color, bold: true }
      else => Style { bold: true, reverse: true }
    }

    frame.put(bed.column(place), bed.row, "{Char(cargo[place])}", style)
  }
}

// The part of the word that's aboard is lit, so the first letter that isn't is the one to type.
fn draw_label(edit frame: Frame, thread: Thread) {
  word = thread.item.word
  aboard = thread.places.size
  mark = if thread.is_ticked() { "✓ " } else { "□ " }
  frame.put(0, thread.row, mark, Style { color: thread.color })
  frame.append(spelled(word[..aboard]), Style { color: thread.color, bold: true, underline: true })
  frame.append(spelled(word[aboard..]), Style {})
  if thread.item.is_fragile {
    frame.append(" fragile", Style { color: :red, italic: true })
  }
}

fn draw_thread(edit frame: Frame, bed: Bed, thread: Thread) {
  start = thread.places.first() else return
  last = thread.places[thread.places.size - 1]
  style = Style { color: thread.color }
  strand = if thread.item.is_fragile { "═" } else { "─" }
  for column in max(bed.column(start), first_slot_column - 1)..min(
    bed.column(last),
    bed.column(bed.end),
  ) {
    frame.put(column, thread.row, strand, style)
  }

  is_above = thread.row < bed.row
  (top, bottom) = if is_above { (thread.row, bed.row - 1) } else { (bed.row + 1, thread.row) }
  for at, place in thread.places {
    if not bed.shows(place) { continue }
    column = bed.column(place)
    for row in top + 1..bottom { frame.put(column, row, "│", style) }
    if is_above {
      frame.put(column, bottom, "┴", style)
    } else {
      frame.put(column, top, "┬", style)
    }

    frame.put(column, thread.row, "{Char(thread.item.word[at])}", Style { ..style, bold: true })
  }
}
