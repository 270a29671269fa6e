import ./packing { letters }

test "a receipt or an answer doesn't follow the player to another move" {
  var app = App.new()
  app.edit_cargo(:insert(letters("stablamep")))
  app.send_van()
  expect app.screen is :receipt
  if each(false, true) { app.show_answer() }
  app.select(1)
  app.show_answer()
  expect app.screen is :menu and app.puzzle().trip.best is none
}
