import ./plain { FewLetters }

test "letters may have gaps between them, but have to be in order" {
  expect sturdy("table").thread(letters("stamble")) == [1, 2, 4, 5, 6]
  expect sturdy("table").is_packed(letters("stamble"))
  expect not sturdy("table").is_packed(letters("bleat"))
}

test "a doubled letter needs two places" {
  expect not sturdy("stool").is_packed(letters("stol"))
  expect sturdy("stool").is_packed(letters("stotol"))
}

test "a fragile item can't have a gap" {
  expect not fragile("vase").is_packed(letters("vasle"))
  expect fragile("vase").thread(letters("vasvasel")) == [3, 4, 5, 6]
  expect fragile("aab").is_packed(letters("aaab"))
}

test "a thread goes as far as the word can be read" {
  expect sturdy("lamp").thread(letters("pmlxa")) == [2, 4]
  expect fragile("vase").thread(letters("vaxsevaxv")) == [5, 6]
  expect each(sturdy("cup"), fragile("cup")).thread(letters(each("", "up"))).is_empty()
}

test "of several readings, a sturdy thread takes the first and a fragile one the last" {
  expect sturdy("cup").thread(letters("ccuupcup")) == [0, 2, 4]
  expect fragile("cup").thread(letters("cupcupcu")) == [3, 4, 5]
  expect fragile("aaa").thread(letters("aaaa")) == [1, 2, 3]
}

type ShortWord = List<FewLetters> where it.size <= 5
type ShortCargo = List<FewLetters> where it.size <= 12

test "agrees with the plain rules" (word: ShortWord, is_fragile: Bool, typed: ShortCargo) {
  item = Item { word: plain.widened(word), is_fragile }
  cargo = plain.widened(typed)
  expect item.is_packed(cargo) == plain.holds(cargo, item)
  expect item.thread(cargo) == plain.thread(cargo, item)
}
