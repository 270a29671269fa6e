// The line of cargo that's being typed.
import ./packing { Letter }

pub type Line { pub readonly letters: List<Letter> = [], pub readonly cursor: Size = 0 }
  where cursor <= letters.size

pub type Edit = insert(List<Letter>) | erase_left | erase_right | clear | left | right | home | end

pub fn Line.new(letters: [Letter] = []) -> Line {
  claim result.letters == letters and result.cursor == letters.size

  Line { letters, cursor: letters.size }
}

// What each edit does to the letters on either side of the cursor.
pub spec fn is_edited(was: Line, change: Edit, now: Line) -> Bool {
  (left, right) = (was.letters[..was.cursor], was.letters[was.cursor..])
  match change {
    :insert(typed) => now.letters == left + typed + right and now.cursor == left.size + typed.size
    :erase_left => now.cursor == max(left.size - 1, 0) and now.letters == left[..now.cursor] + right
    :erase_right => now.cursor == left.size and now.letters == left + right[min(1, right.size)..]
    :clear => now.letters.size == 0
    :left => now.letters == was.letters and now.cursor == max(was.cursor - 1, 0)
    :right => now.letters == was.letters and now.cursor == min(was.cursor + 1, was.letters.size)
    :home => now.letters == was.letters and now.cursor == 0
    :end => now.letters == was.letters and now.cursor == was.letters.size
  }
}

pub fn Line.apply(edit self, change: Edit) {
  claim is_edited(old self, change, self)

  match change {
    :insert(typed) => {
      @letters.replace_range(@cursor, @cursor, typed)
      @cursor += typed.size
    }
    :erase_left => if @cursor > 0 {
      @cursor -= 1
      _ = @letters.remove(@cursor)
    }
    :erase_right => if @cursor < @letters.size { _ = @letters.remove(@cursor) }
    :clear => self = Line {}
    :left => if @cursor > 0 { @cursor -= 1 }
    :right => if @cursor < @letters.size { @cursor += 1 }
    :home => @cursor = 0
    :end => @cursor = @letters.size
  }
}
