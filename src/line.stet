// The line of cargo that's being typed.
import ./packing { Letter }

pub type Line { pub readonly letters: List<Letter> = [], pub readonly cursor: Size = 0 }
  where cursor <= letters.size

pub type Edit = insert(Letter) | erase_left | erase_right | clear | left | right | home | end

pub fn Line.new() -> Line { Line {} }

pub fn Line.apply(edit self, change: Edit) {
  match change {
    :insert(letter) => {
      @letters.insert(@cursor, letter)
      @cursor += 1
    }
    :erase_left => if @cursor > 0 {
      @cursor -= 1
      _ = @letters.remove(@cursor)
    }
    :erase_right => if @cursor < @letters.size { _ = @letters.remove(@cursor) }
    :clear => self = Line {}
    :left => if @cursor > 0 { @cursor -= 1 }
    :right => if @cursor < @letters.size { @cursor += 1 }
    :home => @cursor = 0
    :end => @cursor = @letters.size
  }
}
