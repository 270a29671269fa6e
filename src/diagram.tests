import ./packing { letters }
import ./picture { expect_truthful }
import ./plain { FewLetters }

fn drawn(number: Size, cargo: Str, target: Size, cursor: Size, size: (Int, Int)) -> Frame {
  var frame = Frame.new(size)
  draw(edit frame, moves.all[number], letters(cargo), target, cursor)
  frame
}

fn trimmed(frame: Frame) -> Text { frame.text().trim() }

fn style_at(frame: Frame, column: Int, row: Int) -> Style {
  var end = 0
  for run in frame.runs()[row] {
    end += run.text.char_count()
    if column < end { return run.style }
  }

  Style {}
}

test "threads join each item to the letters that it uses" {
  frame = drawn(0, "stlable", 9, 7, (78, 15))
  expect frame.cursor == (37, 7)
  expect trimmed(frame) == """
    ✓ table                  t───a─b─l─e
                             │   │ │ │ │
    □ lamp                   │ l─a │ │ │
                             │ │ │ │ │ │
    ▲ Mira             ╭─────┴─┴─┴─┴─┴─┴──────┬──╮
                       │   s t l a b l e · ·  │▒▒╰──╮
    ▼ Theo             ╰(o)┬─┬───┬─┬─┬─┬──────┴─(o)─╯
                           │ │   │ │ │ │
    ✓ stable               s─t───a─b─l─e
    """
}

test "a fragile thread is doubled, and the van stretches past the target" {
  expect trimmed(drawn(4, "cxhervasetexx", 10, 0, (78, 9))) == """
    ✓ chest                c───h─e───────s───t
    ✓ vase fragile         │   │ │   v═a═s═e │
    ▲ Mira             ╭───┴───┴─┴───┴─┴─┴─┴─┴─╌╌╌╌╌╌─┬──╮
                       │   c x h e r v a s e t e x x  │▒▒╰──╮
    ▼ Theo             ╰(o)┬───────┬───┬─────┬─┬╌╌╌╌╌─┴─(o)─╯
    ✓ crate                c───────r───a─────t─e
    """
}

test "a cargo that doesn't fit scrolls with the cursor" {
  frame = drawn(11, "blafernscakettle", 16, 8, (46, 9))
  expect frame.cursor == (29, 4)
  expect trimmed(frame) == """
    ✓ blanket             ───n───────k─e─
    ✓ kettle                 │       k─e─
    ✓ fern fragile        ═r═n       │ │
    ▲ Mira             ╭───┴─┴───────┴─┴──┬──╮
                       │ ‹ r n s c a k e ›│▒▒╰──╮
    ▼ Theo             ╰(o)────┬─┬─┬─┬─┬──┴─(o)─╯
    ✓ cake fragile             │ c═a═k═e
    ✓ basket              ─────s─────k─e─
    ✓ cat                        c─a─────
    """
}

test "a letter shows whether it's used once, shared or wasted" {
  frame = drawn(0, "stx", 9, 0, (78, 15))
  expect style_at(frame, 23, 7) == Style { color: cool[0], bold: true }
  expect style_at(frame, 25, 7).reverse and style_at(frame, 27, 7).strike
  expect style_at(frame, 25, 2).color == warm[0] and style_at(frame, 25, 10).color == cool[0]
}

test "desk and papers have different colors on a terminal that has only sixteen" {
  frame = drawn(7, "", 16, 0, (78, 9))
  expect frame.text().lines()[0] == "□ desk" and frame.text().lines()[2] == "□ papers"
  expect tui.format_runs(frame.runs()[0][..1], :ansi16)
    != tui.format_runs(frame.runs()[2][..1], :ansi16)
}

test "the cursor is always on its own letter" {
  cargo = "abcdefghijklmnopqrstuvwxyz"
  cursor = each(0..cargo.size)
  frame = drawn(0, cargo, 9, cursor, (each(46, 47, 48, 78, 200), 9))
  (column, row) = frame.cursor else panic("there's no cursor")
  expect frame.text().lines()[row].char_list()[column] == Char(cargo[cursor])
}

test "every label clears the van" {
  for item in moves.all[each(0..moves.all.size)].items() {
    tag = if item.is_fragile { " fragile" } else { "" }
    expect "✓ {spelled(item.word)}{tag}".char_count() < van_column
  }
}

type ShortWord = List<FewLetters> where 1 <= it.size <= 5
type FewItems = List<(ShortWord, Bool)> where 1 <= it.size <= 3
type Cargo = List<FewLetters> where it.size <= 30
type Target = Int where 1 <= it <= 25
type Rows = Int where min_rows <= it <= 20

fn items_of(words: FewItems) -> List<Item> {
  words.map(((word, is_fragile)) => Item { word: plain.widened(word), is_fragile })
}

// The narrowest van has seven slots, so a cargo that's been doubled often scrolls in it.
test "the ticks and threads tell the truth about any cargo, scrolled or not" (
  mira: FewItems,
  theo: FewItems,
  typed: Cargo,
  target: Target,
  choice: u8,
  rows: Rows,
) {
  move = Move { title: "", story: "", mira: items_of(mira), theo: items_of(theo) }
  for cargo in [plain.widened(typed), plain.widened(typed + typed.reversed())] {
    for cursor in [none, some(Size(choice % (cargo.size + 1))), some(cargo.size)] {
      for columns in [min_columns, min_columns + 5, 160] {
        var frame = Frame.new((columns, rows))
        draw(edit frame, move, cargo, target, cursor)
        expect_truthful(frame, move, cargo, target, cursor)
      }
    }
  }
}

test "they tell the truth about every move, wherever it's scrolled to" {
  move = moves.all[each(0..moves.all.size)]
  var cargo = move.items().flat_map(item => item.word + ['z'])
  if each(false, true) { cargo.retain(letter => letter != 'e') }
  for cursor in 0..=cargo.size {
    var frame =
      Frame.new((min_columns + cursor % 2, if cursor % 3 == 0 { min_rows } else { roomy_rows }))
    draw(edit frame, move, cargo, 12, cursor)
    expect_truthful(frame, move, cargo, 12, cursor)
  }
}
