// Keeps a terminal that has stopped taking output from holding up the save on leaving.
//
// The screen's libraries use `Stdout.write`, which blocks the whole program, signals and all, until
// the terminal has taken it. Here that output is set aside instead, and goes with the next frame.
// The game still waits for the terminal to take each frame, but a signal can end that wait.

pub type UnsentBytes { bytes: List<u8> = [] }

pub fn UnsentBytes.new() -> UnsentBytes { UnsentBytes {} }
fn UnsentBytes.add(edit self, data: [u8]) { @bytes.extend(data) }
fn UnsentBytes.all(self) -> List<u8> { @bytes }
fn UnsentBytes.remove_first(edit self, size: Size) { @bytes.remove_range(0, size) }

// What has been written, but hasn't reached the terminal.
pub shared port Unsent = UnsentBytes { add, all, remove_first }

pub data InterruptibleOutput {}

pub InterruptibleOutput is Stdout {
  fn write(self, data: [u8]) { Unsent.add(data) }
  fn flush(self) -> Stdout.flush { :done }

  // Each frame comes this way, after any bytes that are still unsent. A signal ends the wait at
  // once, even in the middle of a frame, and leaves the rest unsent.
  fn write_unbuffered(self, data: [u8], _more_ms: Int) -> Stdout.write_unbuffered {
    Unsent.add(data)
    unsent = Unsent.all()
    match Stdout.write_unbuffered(unsent, more_ms: 0) {
      :done => Unsent.remove_first(unsent.size)
      :torn(size) => Unsent.remove_first(size)
      :canceled | :timed_out | :malformed => {}
      :failed(error) => return :failed(error)
    }

    :done
  }
}
