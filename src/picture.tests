// Reads the van and the threads back off a frame, as a player would, and holds them to the plain
// rules. It finds everything by what's drawn, and calls none of the game's code.
import colors { ColorSupport }
import extra/tui { Frame, Run, Style }
import ./moves { Move }
import ./packing { Item, Letter }
import ./plain

data Cell { char: Char, style: Style }

// `first` is the place in the cargo of the first slot that's in sight, which is at `column`.
data Van { row: Int, column: Int, slots: Int, first: Int }

// A row that begins with a tick or a box, and the item and the places that it ought to show.
data Track { row: Int, style: Style, item: Item, places: List<Size> }

data Picture { cells: List<List<Cell>>, van: Van, tracks: List<Track> }

pub fn expect_truthful(frame: Frame, move: Move, cargo: [Letter], target: Size, cursor: Size?) {
  cells = cells_of(frame)
  van = find_van(frame, cursor)
  picture = Picture { cells, van, tracks: find_tracks(cells, van, move, cargo) }
  expect_own_colors(picture.tracks)
  expect_cargo(picture, cargo, target)
  for track in picture.tracks {
    expect_label(picture, track, cargo)
    expect_thread(picture, track)
  }

  for slot in 0..van.slots {
    expect_drops(picture, slot, is_over_target: van.first + slot >= target)
  }
}

fn cells_of(frame: Frame) -> List<List<Cell>> {
  frame.runs().map(runs => {
    var cells = List<Cell>()
    for run in runs {
      for char in run.text.chars { cells.push(Cell { char, style: run.style }) }
    }

    cells.grow_to(frame.columns, Cell { char: ' ', style: Style {} })
    cells
  })
}

fn text_of(cells: [Cell]) -> Text { cells.map(cell => "{cell.char}").join("") }

// The cursor tells how far the van has scrolled. Without one, it shows the start of the cargo.
fn find_van(frame: Frame, cursor: Size?) -> Van {
  lines = frame.text().lines().map(line => line.char_list())
  row = lines.find_where(line => line.has('▒')) else panic("there's no van")
  column = (lines[row].find('│') else panic("the van has no back")) + 4
  slots = ((lines[row].find('▒') else panic("the van has no cab")) - 2 - column) / 2
  expect (frame.cursor is none) == (cursor is none)
  (some(place), some((cursor_column, cursor_row))) = (cursor, frame.cursor)
    else return Van { row, column, slots, first: 0 }

  expect cursor_row == row and column <= cursor_column <= column + 2 * slots
  expect (cursor_column - column) % 2 == 0
  Van { row, column, slots, first: place - (cursor_column - column) / 2 }
}

// Mira's things are listed above the van and Theo's below it, each in order.
fn find_tracks(cells: [List<Cell>], van: Van, move: Move, cargo: [Letter]) -> List<Track> {
  var tracks = List<Track>()
  items = move.mira + move.theo
  for row, line in cells {
    mark = line.first_where(cell => cell.char != ' ') else continue
    if mark.char is not '✓' | '□' { continue }
    expect tracks.size < items.size and (row < van.row) == (tracks.size < move.mira.size)
    item = items[tracks.size]
    tracks.push(Track { row, style: mark.style, item, places: plain.thread(cargo, item) })
  }

  expect tracks.size == items.size
  tracks
}

// A terminal with fewer colors is sent the nearest that it has, so this compares what's sent.
fn expect_own_colors(tracks: [Track]) {
  for palette in [ColorSupport.ansi16, :ansi256, :true_color] {
    sent = tracks.map(track => tui.format_runs([Run { text: "─", style: track.style }], palette))
    expect Set.of(sent).size == tracks.size
  }
}

fn expect_cargo(picture: Picture, cargo: [Letter], target: Size) {
  van = picture.van
  bed = picture.cells[van.row]
  end = van.first + van.slots
  expect 0 <= van.first and end <= max(cargo.size, target)
  if cargo.size < van.slots { expect van.first == 0 }
  if van.slots < max(cargo.size, target) {
    expect van.column + 2 * van.slots + 11 >= bed.size  // It scrolls only for lack of room.
  }

  expect (bed[van.column - 2].char == '‹') == (van.first > 0)
  expect (bed[van.column + 2 * van.slots].char == '›') == (end < max(cargo.size, target))
  for place in van.first..end {
    cell = bed[van.column + 2 * (place - van.first)]
    if place >= cargo.size {
      expect cell.char == '·'
      continue
    }

    users = picture.tracks.filter(track => track.places.has(place))
    expect cell.char == Char(cargo[place])
    expect cell.style.strike == users.is_empty() and cell.style.reverse == (users.size > 1)
    if users is [only] { expect cell.style.color == only.style.color }
  }
}

fn expect_label(picture: Picture, track: Track, cargo: [Letter]) {
  label = picture.cells[track.row][..picture.van.column - 1]
  word = track.item.word.map(letter => "{Char(letter)}").join("")
  mark = if plain.holds(cargo, track.item) { "✓" } else { "□" }
  tag = if track.item.is_fragile { " fragile" } else { "" }
  expect text_of(label).trim() == "{mark} {word}{tag}"
  expect text_of(label.filter(cell => cell.style.underline)) == word[..track.places.size]
}

// A thread has its letters in line with the cargo's, and a strand from the first to the last.
fn expect_thread(picture: Picture, track: Track) {
  van = picture.van
  columns = track.places.map(place => van.column + 2 * (place - van.first))
  for column in van.column - 1..picture.cells[track.row].size {
    cell = picture.cells[track.row][column]
    is_in_sight = column < van.column + 2 * van.slots
    if is_in_sight and columns.find(column) is some(at) {
      expect cell.char == Char(track.item.word[at]) and cell.style.color == track.style.color
      expect cell.char == picture.cells[van.row][column].char
    } else if is_in_sight and columns.any(it => it < column) and columns.any(it => it > column) {
      expect cell.char == if track.item.is_fragile { '═' } else { '─' }
      expect cell.style.color == track.style.color
    } else {
      expect cell.char == ' '
        or (is_in_sight and (column - van.column) % 2 == 0 and cell.char == '│')
    }
  }
}

// A line drops to the van from each letter of a thread, and from nowhere else. Where several share
// it, it has the color of the last that joined.
fn expect_drops(picture: Picture, slot: Int, is_over_target: Bool) {
  van = picture.van
  place = van.first + slot
  rows = picture.tracks.map(track => track.row)
  for (farthest, step, joint) in [(rows[0], 1, '┴'), (rows[rows.size - 1], -1, '┬')] {
    var joined: Style? = none, row = farthest
    while row != van.row {
      cell = picture.cells[row][van.column + 2 * slot]
      is_wall = row + step == van.row
      track = picture.tracks.first_where(track => track.row == row)
      if track is some(own) and own.places.has(place) {
        joined = own.style
      } else if track is not none and cell.char is '─' | '═' {
        // A strand passes in front, which expect_thread has seen to.
      } else if joined is some(style) {
        expect cell.char == (if is_wall { joint } else { '│' }) and cell.style.color == style.color
      } else {
        expect cell.char == if not is_wall { ' ' } else if is_over_target { '╌' } else { '─' }
      }

      row += step
    }
  }
}
