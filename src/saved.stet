// What's kept of a game between sittings, and its form as text, which README.md describes.
import ./moves
import ./packing { Letter, spelled }

// A file may have been edited by hand, so this best may not pack its move.
pub data SavedMove { cargo: List<Letter> = [], best: List<Letter>? = none }

pub data SavedGame { moves: List<SavedMove>, current: Size = 0 }
  where moves.size == move_count and current < moves.size

const move_count = moves.all.size
const first_line = "One Van saved game"
const last_line = "end"  // Without it, a file that was cut short could pass for a whole one.

pub fn SavedGame.new() -> SavedGame { SavedGame { moves: List.filled(move_count, SavedMove {}) } }

pub fn SavedGame.text(self) -> Text {
  var text = "{first_line}\ncurrent {@current + 1}\n"
  for number, move in @moves {
    if not move.cargo.is_empty() { text.add("cargo {number + 1} {spelled(move.cargo)}\n") }
    if move.best is some(best) { text.add("best {number + 1} {spelled(best)}\n") }
  }

  text.add("{last_line}\n")
  text
}

// Returns none unless all of it is understood, since the next save would lose the rest.
pub fn parse(contents: [u8]) -> SavedGame? {
  var game = SavedGame.new()
  if contents.is_empty() { return game }
  lines = (try contents.utf8()).lines()
  if lines.size < 3 or lines[0] != first_line or lines[lines.size - 1] != last_line { return none }

  game.current = try move_number(try lines[1].strip_prefix("current "))
  var seen = Set<(Text, Size)>()
  for line in lines[2..lines.size - 1] {
    (kind, rest) = line.cut(' ')
    (digits, word) = (try rest).cut(' ')
    number = try move_number(digits)
    load = try load_of(word else "")
    if not seen.add((kind, number)) { return none }
    match kind {
      "cargo" => game.moves[number].cargo = load
      "best" => game.moves[number].best = load
      else => return none
    }
  }

  game
}

// The file counts moves from 1, as the screen does.
fn move_number(digits: Str) -> Size? {
  number = try digits.parse_digits(10)
  if 1 <= number <= move_count { Size(number - 1) } else { none }
}

fn load_of(word: Str) -> List<Letter>? {
  load = word.bytes.filter_map(byte => Letter.of(byte))
  if load.size == word.size { load } else { none }
}
