// ripple search INDEX TEMPLATE
import io
import ./budget { Budget }
import ./command_line { SearchOptions }
import ./index_file { IndexFile }
import ./names { TemplateName }
import ./output
import ./replacing { Destination }
import ./report
import ./scratch { Scratch }
import ./search { Query, search }

// Namespaces were asked for, but only titles have them.
pub data Untitled { name: Text }

// Before it writes even a list's heading, a search refuses, in this order:
//
//   if it skips blocks   an index that won't open, a bad query, the list's file
//   with --scan-all      an index that won't open, the list's file, a bad query
//
// A scan takes the file first because it reads every link before it blames the query.
pub fn run(path: Path, template: TemplateName, options: SearchOptions, memory: Size) {
  budget.limit_cores(if options.list is none { :counting } else { :listing }, memory)
  opened = index_file.open(path)
  query = opened.input.if_unchanged(() => {
    if not options.scan_all { return query_for(opened, template, options) }
    if list_destination(path, options) is some(list) { list.check() }
    query_for(opened, template, options) catch failure {
      // A file that's part of another index may seem to lack a title, and a scan has to say why.
      opened.check()
      fail failure
    }
  })

  Budget { sizes, scratch_bytes } = budget.for_search(memory)
  answer = with Scratch = scratch.shelves(io.temp_folder(), scratch_bytes) {
    if list_destination(path, options) is some(list) {
      list.write(() => {
        heading = if opened.titles() is none {
          report.list_heading
        } else {
          report.titled_list_heading
        }

        output.send(copy heading.bytes)
        search(opened, query, sizes)
      })
    } else {
      search(opened, query, sizes)
    }
  }

  // The answer is printed only when it's whole, so a failure can't leave part of one.
  var text = report.counts_by_depth(answer.counts).into_bytes()
  for at, page in query.chains {
    text.extend(report.chain_line(page, answer.chains[at], answer.titles, answer.shadowed))
  }

  io.with_stdout(add => add(text))
  if answer.affects_no_pages() {
    // A log would escape some titles. If this fails, there's nowhere left to say so.
    _ = Stderr.write(report.unused_line(query.template, answer.template_title))
  }

  if options.stats {
    full_scan = (answer.counts.size + 1) * opened.block_count()
    io.print_error("link blocks read: {answer.link_blocks_read} of {full_scan}")
  }
}

fn query_for(opened: IndexFile, template: TemplateName, options: SearchOptions) -> Query {
  namespaces = if options.namespace.is_empty() { none } else { some(Set.of(options.namespace)) }
  if namespaces is not none and opened.titles() is none {
    fail Untitled { name: opened.input.file.name }
  }

  Query {
    template: opened.template_named(template),
    chains: options.chain.map(name => opened.page_named(name)),
    sends_list: options.list is not none,
    scan: if options.scan_all { :everything } else { :skip_blocks },
    namespaces,
  }
}

fn list_destination(index: Path, options: SearchOptions) -> Destination? {
  Destination.new((try options.list).path(), :list, [index])
}
