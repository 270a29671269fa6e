import ./packing { letters }

test "a receipt or an answer doesn't follow the player to another move" {
  var app = App.new()
  app.edit_cargo(:insert(letters("stablamep")))
  app.send_van()
  expect app.screen is :receipt
  if each(false, true) { app.show_answer() }
  app.select(1)
  app.show_answer()
  expect app.screen is :overview and app.puzzle().trip.best is none
}

// A saved game with this cargo and best for the first move.
fn file_with(cargo: Str, best: Str) -> SavedGame {
  var file = SavedGame.new()
  file.moves[0] = SavedMove { cargo: letters(cargo), best: letters(best) }
  file
}

fn best_after_merging(in_file: Str, sent: Str) -> List<Letter>? {
  var app = App.new()
  app.edit_cargo(:insert(letters(sent)))
  app.send_van()
  app.merged_into(file_with("", in_file)).moves[0].best
}

test "a save keeps the shorter best, or the file's on a tie" {
  expect best_after_merging("stablamep", "stablelamp") == letters("stablamep")
  expect best_after_merging("stablelamp", "stablamep") == letters("stablamep")
  expect best_after_merging("lstablemp", "stablamep") == letters("lstablemp")
  expect best_after_merging("stablelamp", "") == letters("stablelamp")
}

test "a best in the file that doesn't pack never displaces a real one" {
  false_best = each("", "lamp", "zzzzzzzzzz", "stablelam")
  expect best_after_merging(false_best, "stablelamp") == letters("stablelamp")
  expect best_after_merging(false_best, "") is none
}

test "a save leaves alone a cargo that this window hasn't changed" {
  var app = App.new(file_with("stablamep", "stablamep"))
  for change in [Edit.erase_right, :left, :home, :erase_left, :right, :end] {
    app.edit_cargo(change)
  }

  app.recall_best()
  app.send_van()
  app.next_move()
  file = SavedGame { ..file_with("lamp", "stablamep"), current: 3 }
  expect app.merged_into(file) == SavedGame { ..file, current: 1 }
}

fn cargo_after_merging(app: App) -> Text {
  packing.spelled(app.merged_into(file_with("theirs", "")).moves[0].cargo)
}

test "clearing is written, but a letter that's erased and typed again isn't" {
  var app = App.new(file_with("lamp", ""))
  app.edit_cargo(:clear)
  expect cargo_after_merging(app) == ""

  app = App.new(file_with("lamp", ""))
  app.edit_cargo(:erase_left)
  app.edit_cargo(:insert(['p']))
  expect cargo_after_merging(app) == "theirs"
}

test "a cargo that a failed save tried to write is written as it stands, until a save works" {
  var app = App.new(file_with("lamp", ""))
  app.record_save("the disk is full")
  expect cargo_after_merging(app) == "theirs"

  app.edit_cargo(:erase_left)
  app.record_save("the disk is full")
  app.undo()
  if each(false, true) { app.record_save("the disk is full") }
  expect cargo_after_merging(app) == "lamp"

  app.record_save(none)
  expect cargo_after_merging(app) == "theirs"
}

test "clearing an empty cargo isn't a change" {
  var app = App.new()
  app.edit_cargo(:clear)
  expect cargo_after_merging(app) == "theirs"
}

test "bringing back a best of the same length as the cargo is a change" {
  var app = App.new(file_with("zzzzzzzzz", "stablamep"))
  app.recall_best()
  expect cargo_after_merging(app) == "stablamep"
}
