// ripple index LINKS INDEX
// ripple search INDEX TEMPLATE
import cli
import file_changes
import io
import settings
import sockets
import system
import ./budget { Budget }
import ./index
import ./indexing { NoLinks }
import ./jobs { Canceled }
import ./link_list { BadLine, Source }
import ./links { Links, NotAnIndex, UnknownTitle }
import ./names { Name, TemplateName }
import ./output { Outbox }
import ./replacing { Destination, IsAnInput, PrintedTo, Unrelated }
import ./report
import ./scratch { Damaged, Scratch }
import ./search { Query, search }
import ./title_indexing { BadTitles, Conflict, Indexed, NoEntries }
import ./title_list { Namespace }

// No file is saved, by any code, until its path has passed the check of what may be replaced.
claim before file_changes.save_by_writer(path, _, _) { replacing.check_path(path, _) returned _ }
claim before io.save_with(path, _, _) { replacing.check_path(path, _) returned _ }

claim before io.save_or_print(out, _) {
  if out is some(path) { replacing.check_path(path, _) returned _ }
}

claim never uses files except [
  files.read,
  file_changes.save_by_writer,
  file_changes.Writer.add,
  file_changes.Writer.sync,
  io.save_with,
  io.save_or_print,
  scratch.Shelf.write,
]

// Finds every page that a change to a template affects.
data Ripple {
  // sort in this much memory, and beyond it in $TMPDIR
  memory: Memory = Memory { bytes: 256 << 20 },
  command: Command,
}

type Command =
  // sort lines of "PAGE TEMPLATE" into an index
  | index(links: cli.FileOrDash, index: cli.File, IndexOptions)
  // count the affected pages by depth
  // TEMPLATE is a number, a title or a short name, such as Flag for Template:Flag
  | search(index: cli.File, template: TemplateName, SearchOptions)

data IndexOptions {
  titles: cli.FileOrDash?,  // also store these lines of a page, a namespace and a title
}

data SearchOptions {
  chain: List<Name>,           // show how this page, a number or a title, includes the template
  list: cli.File?,             // write every affected page to this file
  namespace: List<Namespace>,  // count and list only the pages in this namespace
  scan_all: Bool,              // read every block at every level, for the same answer
  stats: Bool,                 // say on standard error how many link blocks were read
}

Ripple is cli.Cli { memory as "-m --memory SIZE", command as "COMMAND" }
IndexOptions is cli.Cli { titles as "--titles FILE" }

SearchOptions is cli.Cli {
  chain as "-c --chain PAGE", list as "-l --list FILE", namespace as "--namespace N"
}

type Memory { bytes: Size where it >= 1024 }

Memory is Shown {
  fn text(self) -> Text {
    if @bytes % (1 << 20) == 0 { "{@bytes >> 20}M" } else { "{@bytes}" }
  }
}

Memory is FromText {
  misfit = "must be a size of at least 1K, such as 512M or 2G"

  fn read(text: Str) -> Memory? {
    bytes = try Size.of(try settings.SizeBase.binary.parse_size(text))
    if bytes >= 1024 { Memory { bytes } } else { none }
  }
}

// The links and the titles would both come from standard input.
data SharedInput {}

fn send_links(take source: Source, memory: Size) -> index.Writer {
  Budget { sizes, scratch_bytes } = budget.for_links(source, memory)
  with Scratch = scratch.shelves(io.temp_folder(), scratch_bytes) {
    indexing.add_links(source, sizes, index.Writer.new())
  }
}

fn send_titles(take source: Source, memory: Size, edit writer: index.Writer) -> Indexed {
  Budget { sizes, scratch_bytes } = budget.for_titles(memory)
  with Scratch = scratch.shelves(io.temp_folder(), scratch_bytes) {
    title_indexing.add(source, sizes, edit writer)
  }
}

// Returns what it indexed, in words.
fn send_index(from: Path?, options: IndexOptions, memory: Size) -> Text {
  var writer = send_links(link_list.open(from), memory)
  list = options.titles else return indexing.finish(writer).with_noun("link")
  titled = send_titles(link_list.open(list.path()), memory, edit writer)
  "{indexing.finish(writer, titled.roots).with_noun("link")} and {titled.count.with_noun("title")}"
}

fn build_index(from: Path?, to: Path, options: IndexOptions, memory: Size) {
  budget.limit_cores(:indexing, memory)
  var inputs: List<Path> = [from else "/dev/stdin"]
  if options.titles is some(list) { inputs.push(list.path() else "/dev/stdin") }
  destination = Destination.new(to, :index, inputs)
  if from is none and options.titles is some(list) and list.path() is none { fail SharedInput {} }

  indexed = destination.write(() => send_index(from, options, memory))
  io.with_stdout(add => add("indexed {indexed}\n"))
}

// Namespaces were asked for, but only titles have them.
data Untitled { name: Text }

fn query_for(opened: Links, template: TemplateName, options: SearchOptions) -> Query {
  namespaces = if options.namespace.is_empty() { none } else { some(Set.of(options.namespace)) }
  if namespaces is not none and opened.titles() is none {
    fail Untitled { name: opened.input.file.name }
  }

  Query {
    template: opened.template_named(template),
    chains: options.chain.map(name => opened.page_named(name)),
    sends_list: options.list is not none,
    scan: if options.scan_all { :everything } else { :skip_blocks },
    namespaces,
  }
}

fn list_destination(index: Path, options: SearchOptions) -> Destination? {
  Destination.new((try options.list).path(), :list, [index])
}

// Before it writes even a list's heading, a search refuses, in this order:
//
//   if it skips blocks   an index that won't open, a bad query, the list's file
//   with --scan-all      an index that won't open, the list's file, a bad query
//
// A scan takes the file first because it reads every link before it blames the query.
fn search_index(path: Path, template: TemplateName, options: SearchOptions, memory: Size) {
  budget.limit_cores(if options.list is none { :counting } else { :listing }, memory)
  opened = links.open(path)
  query = opened.input.if_unchanged(() => {
    if not options.scan_all { return query_for(opened, template, options) }
    if list_destination(path, options) is some(list) { list.check() }
    query_for(opened, template, options) catch failure {
      // A file that's part of another index may seem to lack a title, and a scan has to say why.
      opened.check()
      fail failure
    }
  })

  Budget { sizes, scratch_bytes } = budget.for_search(memory)
  answer = with Scratch = scratch.shelves(io.temp_folder(), scratch_bytes) {
    if list_destination(path, options) is some(list) {
      list.write(() => {
        heading = if opened.titles() is none {
          report.list_heading
        } else {
          report.titled_list_heading
        }

        output.send(copy heading.bytes)
        search(opened, query, sizes)
      })
    } else {
      search(opened, query, sizes)
    }
  }

  // The answer is printed only when it's whole, so a failure can't leave part of one.
  var text = report.counts_by_depth(answer.counts).into_bytes()
  for at, page in query.chains {
    text.extend(report.chain_line(page, answer.chains[at], answer.titles, answer.shadowed))
  }

  io.with_stdout(add => add(text))
  if answer.affects_no_pages() {
    // A log would escape some titles. If this fails, there's nowhere left to say so.
    _ = Stderr.write(report.unused_line(query.template, answer.template_title))
  }

  if options.stats {
    full_scan = (answer.counts.size + 1) * opened.block_count()
    io.print_error("link blocks read: {answer.link_blocks_read} of {full_scan}")
  }
}

fn run(options: Ripple) {
  memory = options.memory.bytes
  with Outbox = output.outbox() {
    match options.command {
      :index(list, file, wanted) => build_index(list.path(), file.path(), wanted, memory)
      :search(file, template, wanted) => search_index(file.path(), template, wanted, memory)
    }
  }
}

fn run_and_report(options: Ripple) -> u8 {
  run(options) catch failure {
    return match failure {
      BadLine(line) => io.report(1, "ripple: line {line.number}: {line.problem.message}")
      NoLinks(_) => io.report(1, "ripple: the list has no links")
      BadTitles { line } =>
        io.report(1, "ripple: titles line {line.number}: {line.problem.message}")
      NoEntries(_) => io.report(1, "ripple: the file given to --titles has no titles")
      Conflict(:page(page)) =>
        io.report(1, "ripple: conflict: page {page} has two different entries")
      Conflict(:title(title)) =>
        io.report(1, "ripple: conflict: two pages are titled {system.unquoted_line(title)}")
      NotAnIndex(file) => io.report(1, "ripple: {file.name} isn't an index, or is cut short")
      Damaged(file) => io.report(1, "ripple: {file.name} is damaged")
      UnknownTitle { title } => {
        shown = system.unquoted_line(system.decode_file_name(title))
        io.report(2, "ripple: no page is titled {shown}")
      }
      Untitled(file) => io.report(2, "ripple: {file.name} has no titles, and so no namespaces")
      IsAnInput(file) => io.report(2, "ripple: {file.name} is both the input and the output")
      Unrelated { name, kind } =>
        io.report(2, "ripple: won't replace {name}, which is neither empty nor {kind.noun}")
      PrintedTo { name } =>
        io.report(2, "ripple: won't replace {name}, which standard output is going to")
      SharedInput(_) => io.report(2, "ripple: LINKS and --titles can't both be standard input")
      // The signal says what happened.
      Canceled(_) | io.Error { reason: :canceled, .. } => 3
      io.Error { reason: :closed, .. } => 141  // As for SIGPIPE.
      io.Error(e) => io.report(3, "ripple: {e}")
    }
  }

  0
}

fn main() -> u8 {
  options = cli.read<Ripple>("ripple", reject_repeats: true) catch e { return cli.report(e) }

  // A signal cancels the work, so that a save can remove its unfinished file, which may be huge.
  (exit_code, received) =
    sockets.until_signal([:int, :term, :hup], 10s, () => run_and_report(options))
  if received is some(signal) { Signals.exit_with_signal(signal) }
  exit_code
}
