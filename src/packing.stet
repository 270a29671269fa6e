// What it means for an item to be packed in a line of cargo.

pub type Letter = u8 where 'a' <= it <= 'z'

pub data Item { word: List<Letter>, is_fragile: Bool }

// The text has to be in lower-case letters.
pub fn letters(text: Str) -> List<Letter> { text.bytes.map(byte => Letter(byte)) }

pub fn spelled(word: [Letter]) -> Text {
  var text = ""
  for letter in word { text.push(letter) }
  text
}

pub fn sturdy(word: Str) -> Item { Item { word: letters(word), is_fragile: false } }
pub fn fragile(word: Str) -> Item { Item { word: letters(word), is_fragile: true } }

// Returns the places in the cargo of the item's letters, from its first letter to as far as the
// word can be read.
pub fn Item.thread(self, cargo: [Letter]) -> List<Size> {
  if @is_fragile { unbroken_thread(@word, cargo) } else { earliest_thread(@word, cargo) }
}

pub fn Item.is_packed(self, cargo: [Letter]) -> Bool { @thread(cargo).size == @word.size }

// Taking each letter at its first chance leaves the most cargo for the rest of the word.
fn earliest_thread(word: [Letter], cargo: [Letter]) -> List<Size> {
  var places = List<Size>()
  for place, letter in cargo {
    if places.size < word.size and word[places.size] == letter { places.push(place) }
  }

  places
}

// Of several equally long runs this takes the last, which is the one that's likely being typed.
fn unbroken_thread(word: [Letter], cargo: [Letter]) -> List<Size> {
  var best_start: Size = 0, best_size: Size = 0
  for start in 0..cargo.size {
    size = common_prefix_size(word, cargo[start..])
    if size >= best_size { (best_start, best_size) = (start, size) }
  }

  List.filled_by(best_size, at => best_start + at)
}

fn common_prefix_size(a: [Letter], b: [Letter]) -> Size {
  var size: Size = 0
  while size < a.size and size < b.size and a[size] == b[size] { size += 1 }
  size
}
