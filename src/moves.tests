import ./plain
import ./solver { shortest_load }

// A separate program, which uses another method, worked these out.
const targets = [9, 11, 12, 13, 10, 12, 13, 16, 17, 17, 21, 16]

test "each move has its known target" {
  expect all.map(move => shortest_load(move.items()).size) == targets[..]
}

test "each move's shortest load holds everything" {
  items = all[each(0..all.size)].items()
  load = shortest_load(items)
  expect items.all(item => plain.holds(load, item))
}

test "fragile items begin with the fifth move, and always make it longer" {
  number = each(0..all.size)
  items = all[number].items()
  expect items.any(item => item.is_fragile) == (number >= 4)
  if number >= 4 {
    loose = items.map(item => Item { ..item, is_fragile: false })
    expect shortest_load(loose).size < targets[number]
  }
}
