// Decides which files a command's output may replace, and saves it. In this order, it refuses:
//
//   1. one of the command's inputs, in `Destination.new`
//   2. the file that standard output is going to, in `check_path`
//   3. a file that's neither empty nor of the output's kind, in `check_path`
import io
import ./formats { magic_bytes }
import ./jobs { Canceled }
import ./output
import ./report

pub table Kind | noun: LogLine {
  index        | "an index"
  list         | "a list"
}

// The file would be both read and replaced.
pub data IsAnInput { name: Text }

// Standard output is going to the file, so all that's printed would be lost with it.
pub data PrintedTo { name: Text }

// The file is neither empty nor of the output's kind.
pub data Unrelated { name: Text, kind: Kind }

// Where a command's output goes, which is none of its inputs.
pub type Destination { path: Path, kind: Kind }

pub fn Destination.new(path: Path, kind: Kind, inputs: [Path]) -> Destination {
  for input in inputs {
    if io.is_same_file(input, path) { fail IsAnInput { name: "{path}" } }
  }

  Destination { path, kind }
}

// Fails now if `write` would refuse the file.
pub fn Destination.check(self) { check_path(@path, @kind) }

// Saves all that `produce` sends. The save begins first, so that a path that can't be written fails
// at once.
pub inline fn Destination.write<T: Owned, E>(
  self,
  produce: fn() -> T fails E | io.Error | Canceled | Unrelated | PrintedTo,
) -> T {
  check_path(@path, @kind)
  output.connect(
    () => {
      produced = produce()

      // The file may have been written meanwhile, as in
      // `export | tee links | ripple index - links`.
      check_path(@path, @kind)
      produced
    },
    () => save(@path, @kind),
  )
}

// Each of these replaces a file all at once, or leaves it as it was.
fn save(path: Path, kind: Kind) {
  // This is the quickest, since it syncs while the work goes on. But it needs an ordinary file.
  if output.is_plain_file(path) { return output.save(path) }

  // Both of these follow a symbolic link, and accept /dev/null.
  match kind {
    // A list is read from start to end, so it may also go to a pipe, a device or standard output.
    :list => io.save_or_print(path, add => output.receive(add))

    // An index can be searched only as a file, so those are refused.
    :index => io.save_with(path, add => output.receive(add))
  }
}

// Fails if the path leads to an ordinary file that mustn't be replaced.
pub fn check_path(path: Path, kind: Kind) {
  if names_a_stream(path) { return }
  found = io.stat(path) else return
  if found.kind is not :file { return }
  if io.is_same_file(path, "/dev/stdout") { fail PrintedTo { name: "{path}" } }
  if found.size > 0 and not kind.is_in(io.open(path)) { fail Unrelated { name: "{path}", kind } }
}

// Such a name leads to whatever the shell has opened, which a save never replaces.
fn names_a_stream(path: Path) -> Bool {
  text = path.display()
  names = text.split('/').filter(name => name != "" and name != ".")
  text.starts_with("/")
    and names is ["dev", "stdout" | "stderr"] | ["dev", "fd", _] | ["proc", _, "fd", _]
}

fn Kind.is_in(self, file: io.File) -> Bool {
  match self {
    :index => {
      start = Size.of(file.size() - magic_bytes) else return false
      file.read_exact(start, magic_bytes) is some(ending) and formats.named_by(ending) is not none
    }
    :list => [report.list_heading, report.titled_list_heading].any(
      heading => file.read_exact(0, heading.size) == heading.bytes
    )
  }
}
