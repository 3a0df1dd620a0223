// A file that's read in pieces, all of which have to come from one version of it.
import io

pub type Input { pub readonly file: io.File, pub readonly size: Size, at_first: io.Stat }

pub fn Input.new(take file: io.File) -> Input {
  at_first = file.stat()
  size = file.size()
  Input { file, size, at_first }
}

// Runs `read`, and fails with `changed` if the file has changed since it was opened. That takes the
// place of any other failure, since pieces of two good versions can look like a bad one.
pub inline fn Input.if_unchanged<T: Owned, E>(self, read: fn() -> T fails E | io.Error) -> T {
  result = read() catch failure {
    @check_unchanged()
    fail failure
  }

  @check_unchanged()
  result
}

// This goes by the open file's size and time, so renaming another over it isn't a change.
fn Input.check_unchanged(self) {
  if @file.stat() != @at_first { fail @file.error(:changed) }
}
