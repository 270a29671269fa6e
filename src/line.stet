// The line of cargo that's being typed, and the changes that can be taken back.
import ./packing { Letter }

pub type Line {
  pub readonly letters: List<Letter> = [],
  pub readonly cursor: Size = 0,
  latest: Frozen<Change>? = none,
} where cursor <= letters.size

// A change holds only what it replaced, so a typed letter costs the same in any cargo. The game's
// state is copied for each key, and Frozen lets those copies share the whole chain.
data Change {
  at: Size,
  added: Size,
  removed: List<Letter>,
  cursor_before: Size,
  earlier: Frozen<Change>?,
}

pub type Edit = insert(List<Letter>) | erase_left | erase_right | clear | left | right | home | end

pub fn Line.new(letters: [Letter] = []) -> Line {
  claim result.letters == letters and result.cursor == letters.size

  Line { letters, cursor: letters.size }
}

// What each edit does to the letters on either side of the cursor.
pub spec fn is_edited(was: Line, change: Edit, now: Line) -> Bool {
  (left, right) = (was.letters[..was.cursor], was.letters[was.cursor..])
  match change {
    :insert(typed) => now.letters == left + typed + right and now.cursor == left.size + typed.size
    :erase_left => now.cursor == max(left.size - 1, 0) and now.letters == left[..now.cursor] + right
    :erase_right => now.cursor == left.size and now.letters == left + right[min(1, right.size)..]
    :clear => now.letters.size == 0
    :left => now.letters == was.letters and now.cursor == max(was.cursor - 1, 0)
    :right => now.letters == was.letters and now.cursor == min(was.cursor + 1, was.letters.size)
    :home => now.letters == was.letters and now.cursor == 0
    :end => now.letters == was.letters and now.cursor == was.letters.size
  }
}

pub fn Line.apply(edit self, change: Edit) {
  claim is_edited(old self, change, self)

  match change {
    :insert(typed) => @splice(@cursor, @cursor, typed)
    :erase_left => if @cursor > 0 { @splice(@cursor - 1, @cursor, []) }
    :erase_right => if @cursor < @letters.size { @splice(@cursor, @cursor + 1, []) }
    :clear => @replace_all([])
    :left => if @cursor > 0 { @cursor -= 1 }
    :right => if @cursor < @letters.size { @cursor += 1 }
    :home => @cursor = 0
    :end => @cursor = @letters.size
  }
}

pub fn Line.replace_all(edit self, letters: [Letter]) {
  claim @letters == letters and @cursor == letters.size

  @splice(0, @letters.size, letters)
}

// Puts `letters` in place of a range, with the cursor after them. It's remembered as a change only
// if they differ from what was there.
fn Line.splice(edit self, from: Size, to: Size, letters: [Letter]) {
  require from <= to <= @letters.size

  removed = copy @letters[from..to]
  if removed != letters {
    @latest = Frozen.of(Change {
      at: from,
      added: letters.size,
      removed,
      cursor_before: @cursor,
      earlier: @latest,
    })

    @letters.replace_range(from, to, letters)
  }

  @cursor = from + letters.size
}

pub fn Line.can_undo(self) -> Bool { @latest is not none }

// Takes back the latest change, if there is one.
pub fn Line.undo(edit self) {
  change = @latest.take() else return
  @letters.replace_range(change.at, change.at + change.added, change.removed)
  @cursor = change.cursor_before
  @latest = change.earlier
}
