import ./packing { fragile, spelled, sturdy }
import ./plain { FewLetters }

fn solved(items: [Item]) -> Text { spelled(shortest_load(items)) }

test "table, lamp and stable fit in nine letters" {
  expect solved([sturdy("table"), sturdy("lamp"), sturdy("stable")]).size == 9
}

test "a word that's inside another rides for free" {
  expect solved([sturdy("table"), sturdy("stable"), fragile("tab")]) == "stable"
}

test "being fragile can cost letters" {
  expect solved([sturdy("cat"), sturdy("cot")]).size == 4
  expect solved([fragile("cat"), sturdy("cot")]).size == 5
  expect solved([fragile("cat"), fragile("cot")]).size == 6
}

test "a fragile word can begin again inside a false start" {
  expect solved([fragile("cocoa"), fragile("cococoa")]) == "cococoa"
}

test "odd sets of words" {
  expect solved([]) == "" and solved([fragile(""), sturdy("")]) == ""
  expect solved([sturdy("az"), fragile("az"), sturdy("az")]) == "az"
}

type ShortWord = List<FewLetters> where it.size <= 4
type FewItems = List<(ShortWord, Bool)> where it.size <= 3

test "agrees with trying every load" (drawn: FewItems) {
  items = drawn.map(((word, is_fragile)) => Item { word: plain.widened(word), is_fragile })
  load = shortest_load(items)
  expect items.all(item => plain.holds(load, item))
  expect load.size == plain.shortest_size(items)
}
