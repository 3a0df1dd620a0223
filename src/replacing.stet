// Writes a command's output, unless that would destroy a file of another kind, or what it prints.
import io
import ./jobs { Canceled }
import ./links
import ./output
import ./report

pub table Kind | noun: LogLine {
  index        | "an index"
  list         | "a list"
}

// The file is neither empty nor of the output's kind.
pub data Unrelated { name: Text, kind: Kind }

// Standard output is going to the file, so all that's printed would be lost with it.
pub data PrintedTo { name: Text }

// Saves all that `produce` sends. The save begins first, so that a path that can't be written fails
// at once.
pub inline fn write<T: Owned, E>(
  path: Path,
  kind: Kind,
  produce: fn() -> T fails E | io.Error | Canceled | Unrelated | PrintedTo,
) -> T {
  check_path(path, kind)
  output.connect(
    () => {
      produced = produce()

      // The file may have been written meanwhile, as in
      // `export | tee links | ripple index - links`.
      check_path(path, kind)
      produced
    },
    () => if output.is_plain_file(path) {
      output.save(path)
    } else if kind is :list {
      io.save_or_print(path, add => output.receive(add))
    } else {
      io.save_with(path, add => output.receive(add))
    },
  )
}

// Fails if the path leads to an ordinary file that mustn't be replaced.
pub fn check_path(path: Path, kind: Kind) {
  if names_a_stream(path) { return }
  found = io.stat(path) else return
  if found.kind is not :file { return }
  if io.is_same_file(path, "/dev/stdout") { fail PrintedTo { name: "{path}" } }
  if found.size > 0 and not kind.is_in(io.open(path)) { fail Unrelated { name: "{path}", kind } }
}

// Such a name leads to whatever the shell has opened, which a save never replaces.
fn names_a_stream(path: Path) -> Bool {
  text = path.display()
  names = text.split('/').filter(name => name != "" and name != ".")
  text.starts_with("/")
    and names is ["dev", "stdout" | "stderr"] | ["dev", "fd", _] | ["proc", _, "fd", _]
}

fn Kind.is_in(self, file: io.File) -> Bool {
  match self {
    :index => links.magics.any(magic => has_at(file, file.size() - magic.size, magic))
    :list =>
      [report.list_heading, report.titled_list_heading].any(heading => has_at(file, 0, heading))
  }
}

fn has_at(file: io.File, at: Int, text: Str) -> Bool {
  at >= 0 and file.read_exact(at, text.size) == text.bytes
}
