// A terminal that takes only so many bytes before a signal ends the wait.
shared type SlowTerminal { room: Size = 0, shown: List<u8> = [] }

SlowTerminal is Stdout {
  fn write(edit self, _data: [u8]) { panic("this would block") }
  fn flush(edit self) -> Stdout.flush { panic("this would block") }

  fn write_unbuffered(edit self, data: [u8], more_ms: Int) -> Stdout.write_unbuffered {
    expect more_ms == 0
    taken = min(@room, data.size)
    @shown.extend(data[..taken])
    if taken == data.size { :done } else if taken > 0 { :torn(taken) } else { :canceled }
  }
}

type Write = tidy(List<u8>) | draw(List<u8>, room: u8)

test "only a frame waits, and every byte is sent once and in order, or is kept as unsent" (
  writes: List<Write>,
) with Stdout = SlowTerminal {}, Unsent = UnsentBytes.new() {
  var written = List<u8>()
  for write in writes {
    match write {
      :tidy(data) => {
        written.extend(data)
        with Stdout = InterruptibleOutput {} {
          Stdout.write(data)
          expect Stdout.flush() is :done
        }
      }
      :draw(data, room) => {
        written.extend(data)
        Stdout.room = room
        fits = written.size - Stdout.shown.size <= room
        with Stdout = InterruptibleOutput {} { expect Stdout.write_unbuffered(data, 2000) is :done }
        if fits { expect Stdout.shown == written }
      }
    }

    expect Stdout.shown + Unsent.all() == written
  }
}
