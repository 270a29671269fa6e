import ./packing { letters }

const sample = """
  One Van saved game
  current 2
  cargo 1 stablelamp
  best 1 stablamep
  cargo 12 cake
  end

  """

fn sample_game() -> SavedGame {
  var game = SavedGame.new()
  game.current = 1
  game.moves[0] = SavedMove { cargo: letters("stablelamp"), best: letters("stablamep") }
  game.moves[11].cargo = letters("cake")
  game
}

test "a game is written as README.md says" {
  expect sample_game().text() == sample and parse(sample) == sample_game()
}

type MoveNumber = Int where 0 <= it < 12

test "any game reads back as it was written" (
  changes: List<(MoveNumber, SavedMove)>,
  current: MoveNumber,
) {
  var game = SavedGame.new()
  game.current = current
  for (number, move) in changes { game.moves[number] = move }
  expect parse(game.text()) == game
}

test "an empty file is a new game" { expect parse("") == SavedGame.new() }

test "an editor may change the line endings" {
  expect parse(each(sample.replace("\n", "\r\n"), copy sample.trim())) == sample_game()
}

test "other files aren't saved games" {
  expect parse(each("milk, eggs\n", "\n", "end\n", "One Van saved game\nend\n")) is none
  expect parse([0xff, 0]) is none
}

test "a file that's cut short isn't a saved game" {
  for size in 1..sample.size - 1 { expect parse(sample.bytes[..size]) is none }
}

test "a line that isn't understood spoils the file" {
  line = each(
    "",
    "milk, eggs",
    "cargo",
    "cargo 0 a",
    "cargo 13 a",
    "best -1 a",
    "target 2 a",
    "cargo 2 a b",
    "best 2 Kettle",
    "cargo 2 é",
    "cargo 1 again",
    "best 01 again",
    "current 3",
    "end",
    "best 99999999999999999999999 a",
  )

  expect parse(sample.replace("end\n", "{line}\nend\n")) is none
}

test "the current move has to be one of the twelve" {
  expect parse(sample.replace("current 2", "current {each("0", "13", "", "two")}")) is none
}

test "a damaged file is refused, or else can be saved again" (damage: List<(u8, u8)>) {
  var contents = copy sample.bytes
  for (at, byte) in damage.first_items(3) { contents[at % sample.size] = byte }
  if parse(contents) is some(game) { expect parse(game.text()) == game }
}
