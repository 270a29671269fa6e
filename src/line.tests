import ./packing { spelled }

// Starts from "cot", and shows the cursor as a bar.
fn after(changes: [Edit]) -> Text {
  var line = Line.new()
  line.apply(:insert(packing.letters("cot")))
  for change in changes { line.apply(change) }
  "{spelled(line.letters[..line.cursor])}|{spelled(line.letters[line.cursor..])}"
}

test "letters go in and come out at the cursor" {
  expect after([:left, :insert(['a'])]) == "coa|t"
  expect after([:left, :insert(['a', 's'])]) == "coas|t"
  expect after([:left, :erase_left]) == "c|t"
  expect after([:home, :right, :erase_right]) == "c|t"
  expect after([:left, :clear]) == "|"
}

test "nothing happens past either end" {
  expect after([:home, :left, :erase_left]) == "|cot"
  expect after([:home, :end, :right, :erase_right]) == "cot|"
}
