// ripple index LINKS INDEX
// ripple search INDEX TEMPLATE
import cli
import io
import settings
import sockets
import ./following { Sizes }
import ./index
import ./jobs { Canceled }
import ./link_list { BadLine }
import ./links { NotAnIndex }
import ./merging
import ./output { Outbox }
import ./pairs { Page, key_of, value_of }
import ./report
import ./scratch { Damaged, Scratch }
import ./search { Query, search }
import ./sorting { Sorter, Space }

// 16 KB of pairs. Smaller blocks would skip more, but their outline would take more memory.
const block_size = 2048

// Finds every page that a change to a template affects.
data Ripple {
  // sort in this much memory, and beyond it in $TMPDIR
  memory: Memory = Memory { bytes: 256 << 20 },
  command: Command,
}

type Command =
  | index(links: cli.FileOrDash, index: cli.File)  // sort lines of "PAGE TEMPLATE" into an index
  | search(index: cli.File, template: Page, SearchOptions)  // count the affected pages by depth

data SearchOptions {
  chain: List<Page>,  // show how this page includes the template
  list: cli.File?,    // write every affected page to this file
  scan_all: Bool,     // read every block at every level, for the same answer
  stats: Bool,        // say on standard error how many link blocks were read
}

Ripple is cli.Cli { memory as "-m --memory SIZE", command as "COMMAND" }
SearchOptions is cli.Cli { chain as "-c --chain PAGE", list as "-l --list FILE" }

type Memory { bytes: Size where it >= 1024 }

Memory is Shown {
  fn text(self) -> Text {
    if @bytes % (1 << 20) == 0 { "{@bytes >> 20}M" } else { "{@bytes}" }
  }
}

Memory is FromText {
  misfit = "must be a size of at least 1K, such as 512M or 2G"

  fn read(text: Str) -> Memory? {
    bytes = try Size.of(try settings.SizeBase.binary.parse_size(text))
    if bytes >= 1024 { Memory { bytes } } else { none }
  }
}

// A file that would be both read and replaced.
data Overwrite { name: Text }

fn refuse_overwrite(input: Path?, to: Path) {
  if input is some(path) and io.is_same_file(path, to) { fail Overwrite { name: "{to}" } }
}

fn build_index(from: Path?, to: Path, space: Space) {
  refuse_overwrite(from, to)

  // The links are read inside the save, so that a path that can't be written fails at once.
  var writer = index.Writer.new()
  io.save_with(to, write => {
    var sorter = Sorter.new(space, :same_pair)
    link_list.read(io.reader_or_stdin(from), batch => sorter.add(batch))
    sorter.drain(batch => {
      for own in batch.chunks_by(link => key_of(link)) {
        writer.add_pages(key_of(own[0]), own.map(link => value_of(link)))
      }

      write(writer.take_bytes())
    })

    writer.finish()
    write(writer.take_bytes())
  })

  Console.print("indexed {writer.links.with_noun("link", "links")}")
}

fn search_index(path: Path, template: Page, options: SearchOptions, memory: Size) {
  opened = links.open(path)
  query = Query {
    template,
    chains: options.chain,
    sends_list: options.list is not none,
    scan: if options.scan_all { :everything } else { :skip_blocks },
  }

  sizes = Sizes { largest_job: (memory / 128).clamp(1 << 17, 1 << 22) }
  answer = if options.list is some(file) {
    refuse_overwrite(path, file.path())
    output.connect(
      () => {
        output.send(copy report.list_heading.bytes)
        search(opened, query, sizes)
      },
      () => if output.is_plain_file(file.path()) {
        output.save(file.path())
      } else {
        io.save_or_print(file.path(), write => output.receive(write))
      },
    )
  } else {
    search(opened, query, sizes)
  }

  // The answer is printed only when it's whole, so a failure can't leave part of one.
  var text = report.counts_by_depth(answer.counts)
  for at, page in query.chains { text.add(report.chain_line(page, answer.chains[at])) }
  io.with_stdout(add => add(text))
  if options.stats {
    full_scan = (answer.counts.size + 1) * opened.block_count()
    io.print_error("link blocks read: {answer.link_blocks_read} of {full_scan}")
  }
}

fn run(options: Ripple) {
  space = Space {
    scratch: merging.Scratch { folder: io.temp_folder(), block_size },
    pairs_in_memory: options.memory.bytes / 8,
  }

  // The rest of the memory is for the jobs that are running. More for scratch data gains no time.
  with Outbox = output.outbox(),
      Scratch = scratch.shelves(io.temp_folder(), options.memory.bytes / 3) {
    match options.command {
      :index(list, file) => build_index(list.path(), file.path(), space)
      :search(file, template, wanted) =>
        search_index(file.path(), template, wanted, options.memory.bytes)
    }
  }
}

fn run_and_report(options: Ripple) -> u8 {
  run(options) catch failure {
    return match failure {
      BadLine(line) => io.report(1, "ripple: line {line.number}: {line.problem.message}")
      NotAnIndex(file) => io.report(1, "ripple: {file.name} isn't an index, or is cut short")
      Damaged(file) => io.report(1, "ripple: {file.name} is damaged")
      Overwrite(file) => io.report(2, "ripple: {file.name} is both the input and the output")
      // The signal says what happened.
      Canceled(_) | io.Error { reason: :canceled | :closed, .. } => 3
      io.Error(e) => io.report(3, "ripple: {e}")
    }
  }

  0
}

fn main() -> u8 {
  options = cli.read<Ripple>("ripple") catch e { return cli.report(e) }

  // A signal cancels the work, so that a save can remove its unfinished file, which may be huge.
  (exit_code, received) =
    sockets.until_signal([:int, :term, :hup], 10s, () => run_and_report(options))
  if received is some(signal) { Signals.exit_with_signal(signal) }
  exit_code
}
