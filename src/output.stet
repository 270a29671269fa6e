// Keeps a terminal that has stopped taking output from holding up the save on leaving.
//
// The screen's libraries use `Stdout.write`, which blocks the whole program, signals and all, until
// the terminal has taken it. Here that output waits its turn in a backlog instead.

pub type Backlog { bytes: List<u8> = [] }

pub fn Backlog.new() -> Backlog { Backlog {} }
fn Backlog.add(edit self, data: [u8]) { @bytes.extend(data) }
fn Backlog.all(self) -> List<u8> { @bytes }
fn Backlog.remove_first(edit self, size: Size) { @bytes.remove_range(0, size) }

// What has been written, but hasn't reached the terminal.
pub shared port Unsent = Backlog { add, all, remove_first }

pub data NeverBlocking {}

pub NeverBlocking is Stdout {
  fn write(self, data: [u8]) { Unsent.add(data) }
  fn flush(self) -> Stdout.flush { :done }

  // Each frame comes this way, and takes the backlog with it. A signal ends the wait at once, even
  // in the middle of a frame, and leaves the rest in the backlog.
  fn write_unbuffered(self, data: [u8], _more_ms: Int) -> Stdout.write_unbuffered {
    Unsent.add(data)
    unsent = Unsent.all()
    match Stdout.write_unbuffered(unsent, more_ms: 0) {
      :done => Unsent.remove_first(unsent.size)
      :torn(size) => Unsent.remove_first(size)
      :canceled | :timed_out | :malformed => {}
      :failed(error) => return :failed(error)
    }

    :done
  }
}
