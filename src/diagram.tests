import ./packing { letters }

fn drawn(number: Size, cargo: Str, target: Size, cursor: Size, size: (Int, Int)) -> Frame {
  var frame = Frame.new(size)
  draw(edit frame, moves.all[number], letters(cargo), target, cursor)
  frame
}

fn picture(frame: Frame) -> Text { frame.text().trim() }

fn style_at(frame: Frame, column: Int, row: Int) -> Style {
  var end = 0
  for run in frame.runs()[row] {
    end += run.text.char_count()
    if column < end { return run.style }
  }

  Style {}
}

test "threads join each item to the letters that it uses" {
  frame = drawn(0, "stlable", 9, 7, (78, 15))
  expect frame.cursor == (37, 7)
  expect picture(frame) == """
    ✓ table                  t───a─b─l─e
                             │   │ │ │ │
    □ lamp                   │ l─a │ │ │
                             │ │ │ │ │ │
    ▲ Mira             ╭─────┴─┴─┴─┴─┴─┴──────┬──╮
                       │   s t l a b l e · ·  │▒▒╰──╮
    ▼ Theo             ╰(o)┬─┬───┬─┬─┬─┬──────┴─(o)─╯
                           │ │   │ │ │ │
    ✓ stable               s─t───a─b─l─e
    """
}

test "a fragile thread is doubled, and the van stretches past the target" {
  expect picture(drawn(4, "cxhervasetexx", 10, 0, (78, 9))) == """
    ✓ chest                c───h─e───────s───t
    ✓ vase fragile         │   │ │   v═a═s═e │
    ▲ Mira             ╭───┴───┴─┴───┴─┴─┴─┴─┴─╌╌╌╌╌╌─┬──╮
                       │   c x h e r v a s e t e x x  │▒▒╰──╮
    ▼ Theo             ╰(o)┬───────┬───┬─────┬─┬╌╌╌╌╌─┴─(o)─╯
    ✓ crate                c───────r───a─────t─e
    """
}

test "a cargo that doesn't fit scrolls with the cursor" {
  frame = drawn(11, "blafernscakettle", 16, 8, (46, 9))
  expect frame.cursor == (29, 4)
  expect picture(frame) == """
    ✓ blanket             ───n───────k─e─
    ✓ kettle                 │       k─e─
    ✓ fern fragile        ═r═n       │ │
    ▲ Mira             ╭───┴─┴───────┴─┴──┬──╮
                       │ ‹ r n s c a k e ›│▒▒╰──╮
    ▼ Theo             ╰(o)────┬─┬─┬─┬─┬──┴─(o)─╯
    ✓ cake fragile             │ c═a═k═e
    ✓ basket              ─────s─────k─e─
    ✓ cat                        c─a─────
    """
}

test "a letter shows whether it's used once, shared or wasted" {
  frame = drawn(0, "stx", 9, 0, (78, 15))
  expect style_at(frame, 23, 7) == Style { color: cool[0], bold: true }
  expect style_at(frame, 25, 7).reverse and style_at(frame, 27, 7).strike
  expect style_at(frame, 25, 2).color == warm[0] and style_at(frame, 25, 10).color == cool[0]
}

test "the cursor is always on its own letter" {
  cargo = "abcdefghijklmnopqrstuvwxyz"
  cursor = each(0..cargo.size)
  frame = drawn(0, cargo, 9, cursor, (each(46, 47, 48, 78, 200), 9))
  (column, row) = frame.cursor else panic("there's no cursor")
  expect frame.text().lines()[row].char_list()[column] == Char(cargo[cursor])
}

test "every label clears the van" {
  for item in moves.all[each(0..moves.all.size)].items() {
    tag = if item.is_fragile { " fragile" } else { "" }
    expect "✓ {spelled(item.word)}{tag}".char_count() < van_column
  }
}
