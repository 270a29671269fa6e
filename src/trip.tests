import ./packing { fragile, letters, sturdy }

fn new_trip() -> Trip { Trip.new([sturdy("cot"), fragile("cat")]) }

test "the van stays until everything is aboard" {
  var trip = new_trip()
  expect trip.left_behind(letters("coat")) == [fragile("cat")]
  expect not trip.send(letters(each("", "coat", "cat"))) and trip.best is none
}

test "the best load is the shortest that was sent" {
  var trip = new_trip()
  expect trip.send(letters("cotcat")) and trip.best == letters("cotcat") and not trip.is_perfect()
  expect trip.send(letters("catcott")) and trip.best == letters("cotcat")
  expect not trip.send(letters("cat")) and trip.best == letters("cotcat")
  expect trip.send(letters("catot")) and trip.best == letters("catot") and trip.is_perfect()
}

test "any shortest load is perfect, and not only the solver's" {
  var trip = new_trip()
  expect trip.send(letters(each("catot", "cocat"))) and trip.is_perfect()
}
