// The line of cargo that's being typed, and the changes that can be taken back.
import ./packing { Letter }

pub type Line {
  pub readonly letters: List<Letter> = [],
  pub readonly cursor: Size = 0,
  latest: Frozen<Change>? = none,
} where cursor <= letters.size
  claim fits(@latest, @letters.size)

// A change holds only what it replaced, so a typed letter costs the same in any cargo. The game's
// state is copied for each key, and Frozen lets those copies share the whole chain.
data Change {
  at: Size,
  added: Size,
  removed: List<Letter>,
  cursor_before: Size,
  earlier: Frozen<Change>?,
}

// Each change lies within the line that it left, and its cursor within the line that it found.
spec fn fits(latest: Frozen<Change>?, size: Int) -> Bool {
  change = latest else return true
  size_before = size - change.added + change.removed.size
  change.at + change.added <= size
    and change.cursor_before <= size_before
    and fits(change.earlier, size_before)
}

pub spec data Version { letters: List<Letter>, cursor: Int }

pub spec fn Line.version(self) -> Version { Version { letters: @letters, cursor: @cursor } }

// The line as it was just before each change that can be taken back, the oldest first.
pub spec fn Line.past(self) -> [Version] { versions_before(@latest, @letters) }

spec fn versions_before(latest: Frozen<Change>?, letters: [Letter]) -> [Version] {
  require fits(latest, letters.size)

  change = latest else return []
  earlier = letters[..change.at] + change.removed + letters[change.at + change.added..]
  versions_before(change.earlier, earlier)
    + [Version { letters: earlier, cursor: change.cursor_before }]
}

// What's left once every change has been taken back.
pub spec fn Line.first_letters(self) -> [Letter] {
  if @past().size == 0 { @letters } else { @past()[0].letters }
}

// An edit is one change if it leaves the letters different, and otherwise it's none.
pub spec fn is_remembered(was: Line, now: Line) -> Bool {
  now.past() == if now.letters == was.letters { was.past() } else { was.past() + [was.version()] }
}

// The line is as it was just before its latest change, and only that change is forgotten.
pub spec fn is_taken_back(was: Line, now: Line) -> Bool {
  was.past() == now.past() + [now.version()]
}

pub type Edit = insert(List<Letter>) | erase_left | erase_right | clear | left | right | home | end

pub fn Line.new(letters: [Letter] = []) -> Line {
  claim result.letters == letters and result.cursor == letters.size and result.past().size == 0

  Line { letters, cursor: letters.size }
}

// What each edit does to the letters on either side of the cursor.
pub spec fn is_edited(was: Line, change: Edit, now: Line) -> Bool {
  (left, right) = (was.letters[..was.cursor], was.letters[was.cursor..])
  match change {
    :insert(typed) => now.letters == left + typed + right and now.cursor == left.size + typed.size
    :erase_left => now.cursor == max(left.size - 1, 0) and now.letters == left[..now.cursor] + right
    :erase_right => now.cursor == left.size and now.letters == left + right[min(1, right.size)..]
    :clear => now.letters.size == 0
    :left => now.letters == was.letters and now.cursor == max(was.cursor - 1, 0)
    :right => now.letters == was.letters and now.cursor == min(was.cursor + 1, was.letters.size)
    :home => now.letters == was.letters and now.cursor == 0
    :end => now.letters == was.letters and now.cursor == was.letters.size
  }
}

pub fn Line.apply(edit self, change: Edit) {
  claim is_edited(old self, change, self) and is_remembered(old self, self)

  match change {
    :insert(typed) => @splice(@cursor, @cursor, typed)
    :erase_left => if @cursor > 0 { @splice(@cursor - 1, @cursor, []) }
    :erase_right => if @cursor < @letters.size { @splice(@cursor, @cursor + 1, []) }
    :clear => @replace_all([])
    :left => if @cursor > 0 { @cursor -= 1 }
    :right => if @cursor < @letters.size { @cursor += 1 }
    :home => @cursor = 0
    :end => @cursor = @letters.size
  }
}

pub fn Line.replace_all(edit self, letters: [Letter]) {
  claim @letters == letters and @cursor == letters.size and is_remembered(old self, self)

  @splice(0, @letters.size, letters)
}

// Puts `letters` in place of a range, with the cursor after them. It's remembered as a change only
// if they differ from what was there.
fn Line.splice(edit self, from: Size, to: Size, letters: [Letter]) {
  require from <= to <= @letters.size
  claim @letters == (old @letters)[..from] + letters + (old @letters)[to..]
  claim @cursor == from + letters.size and is_remembered(old self, self)

  removed = copy @letters[from..to]
  if removed != letters {
    @latest = Frozen.of(Change {
      at: from,
      added: letters.size,
      removed,
      cursor_before: @cursor,
      earlier: @latest,
    })

    @letters.replace_range(from, to, letters)
  }

  @cursor = from + letters.size
}

pub fn Line.can_undo(self) -> Bool {
  claim result == (@past().size > 0)

  @latest is not none
}

// Takes back the latest change, if there is one.
pub fn Line.undo(edit self) {
  claim never panics
  claim if (old self).past().size > 0 { is_taken_back(old self, self) } else { self == old self }

  change = @latest.take() else return
  @letters.replace_range(change.at, change.at + change.added, change.removed)
  @cursor = change.cursor_before
  @latest = change.earlier
}

// Taking back a change straight away gives exactly the letters and cursor from just before it.
pub proof fn a_slip_loses_nothing(was: Line, slipped: Line, now: Line) {
  require slipped.letters != was.letters and is_remembered(was, slipped)
  claim slipped.past().size > 0
  claim if is_taken_back(slipped, now) {
    now.letters == was.letters and now.cursor == was.cursor and now.past() == was.past()
  }
}
