// Reads the command line, runs its command, and turns each failure into a message and an exit code.
import cli
import file_changes
import io
import sockets
import system
import ./command_line { Ripple }
import ./index_command { SharedInput }
import ./indexing { NoLinks }
import ./jobs { Canceled }
import ./list_reading { BadLine }
import ./index_file { NotAnIndex, UnknownTitle }
import ./output { Outbox }
import ./replacing { IsAnInput, PrintedTo, Unrelated }
import ./scratch { Damaged }
import ./search_command { Untitled }
import ./title_indexing { BadTitles, Conflict, NoEntries }

// No file is saved, by any code, until its path has passed the check of what may be replaced.
claim before file_changes.save_by_writer(path, _, _) { replacing.check_path(path, _) returned _ }
claim before io.save_with(path, _, _) { replacing.check_path(path, _) returned _ }

claim before io.save_or_print(out, _) {
  if out is some(path) { replacing.check_path(path, _) returned _ }
}

claim never uses files except [
  files.read,
  file_changes.save_by_writer,
  file_changes.Writer.add,
  file_changes.Writer.sync,
  io.save_with,
  io.save_or_print,
  scratch.Shelf.write,
]

fn run(options: Ripple) {
  memory = options.memory.bytes
  with Outbox = output.outbox() {
    match options.command {
      :index(list, file, wanted) => index_command.run(list.path(), file.path(), wanted, memory)
      :search(file, template, wanted) => search_command.run(file.path(), template, wanted, memory)
    }
  }
}

fn run_and_report(options: Ripple) -> u8 {
  run(options) catch failure {
    return match failure {
      BadLine(line) => io.report(1, "ripple: line {line.number}: {line.problem.message}")
      NoLinks(_) => io.report(1, "ripple: the list has no links")
      BadTitles { line } =>
        io.report(1, "ripple: titles line {line.number}: {line.problem.message}")
      NoEntries(_) => io.report(1, "ripple: the file given to --titles has no titles")
      Conflict(:page(page)) =>
        io.report(1, "ripple: conflict: page {page} has two different entries")
      Conflict(:title(title)) =>
        io.report(1, "ripple: conflict: two pages are titled {system.unquoted_line(title)}")
      NotAnIndex(file) => io.report(1, "ripple: {file.name} isn't an index, or is cut short")
      Damaged(file) => io.report(1, "ripple: {file.name} is damaged")
      UnknownTitle { title } => {
        shown = system.unquoted_line(system.decode_file_name(title))
        io.report(2, "ripple: no page is titled {shown}")
      }
      Untitled(file) => io.report(2, "ripple: {file.name} has no titles, and so no namespaces")
      IsAnInput(file) => io.report(2, "ripple: {file.name} is both the input and the output")
      Unrelated { name, kind } =>
        io.report(2, "ripple: won't replace {name}, which is neither empty nor {kind.noun}")
      PrintedTo { name } =>
        io.report(2, "ripple: won't replace {name}, which standard output is going to")
      SharedInput(_) => io.report(2, "ripple: LINKS and --titles can't both be standard input")
      // The signal says what happened.
      Canceled(_) | io.Error { reason: :canceled, .. } => 3
      io.Error { reason: :closed, .. } => 141  // As for SIGPIPE.
      io.Error(e) => io.report(3, "ripple: {e}")
    }
  }

  0
}

fn main() -> u8 {
  options = cli.read<Ripple>("ripple", reject_repeats: true) catch e { return cli.report(e) }

  // A signal cancels the work, so that a save can remove its unfinished file, which may be huge.
  (exit_code, received) =
    sockets.until_signal([:int, :term, :hup], 10s, () => run_and_report(options))
  if received is some(signal) { Signals.exit_with_signal(signal) }
  exit_code
}
