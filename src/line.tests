import ./packing { spelled }

// Shows the cursor as a bar.
fn shown(line: Line) -> Text {
  "{spelled(line.letters[..line.cursor])}|{spelled(line.letters[line.cursor..])}"
}

// Starts from "cot".
fn after(changes: [Edit]) -> Text {
  var line = Line.new()
  line.apply(:insert(packing.letters("cot")))
  for change in changes { line.apply(change) }
  shown(line)
}

test "letters go in and come out at the cursor" {
  expect after([:left, :insert(['a'])]) == "coa|t"
  expect after([:left, :insert(['a', 's'])]) == "coas|t"
  expect after([:left, :erase_left]) == "c|t"
  expect after([:home, :right, :erase_right]) == "c|t"
  expect after([:left, :clear]) == "|"
}

test "nothing happens past either end" {
  expect after([:home, :left, :erase_left]) == "|cot"
  expect after([:home, :end, :right, :erase_right]) == "cot|"
}

test "each kind of change is taken back, with the cursor, wherever that has gone since" {
  var line = Line.new(packing.letters("cot"))
  line.apply(:left)
  if each(false, true) {
    line.apply(each(:insert(['a', 's']), :erase_left, :erase_right, :clear))
  } else {
    line.replace_all(packing.letters(each("cat", "blanket")))
  }

  line.apply(:home)
  line.undo()
  expect shown(line) == "co|t" and not line.can_undo()
}

test "what leaves the letters as they were isn't a change" {
  var line = Line.new(packing.letters("cot"))
  for change in [Edit.erase_right, :left, :home, :erase_left, :insert([]), :end] {
    line.apply(change)
  }

  line.replace_all(packing.letters("cot"))
  line.apply(:left)
  line.undo()
  expect shown(line) == "co|t" and not line.can_undo()
}

test "changes are taken back in turn, as far as the first letters" (
  first: List<Letter>,
  changes: List<Edit>,
) {
  var line = Line.new(first), earlier = List<Text>()
  for change in changes {
    was = copy line
    line.apply(change)
    if line.letters != was.letters { earlier.push(shown(was)) }
  }

  while earlier.pop() is some(wanted) {
    line.undo()
    expect shown(line) == wanted
  }

  expect line.letters == first and not line.can_undo()
}

test "a million changes can be copied, and dropped without running out of stack" {
  var line = Line.new()
  for _ in 0..1_000_000 { line.apply(:insert(['z'])) }
  var other = copy line
  other.undo()
  expect line.letters.size == 1_000_000 and other.letters.size == 999_999
}
