// ripple search INDEX TEMPLATE
import io
import ./budget { Budget }
import ./command_line { SearchOptions }
import ./index_file { IndexFile }
import ./names { TemplateName }
import ./output
import ./queries { Query }
import ./replacing { Destination }
import ./replies { reply_to }
import ./report
import ./scratch { Scratch }

// Namespaces were asked for, but only titles have them.
pub data Untitled { name: Text }

// Before it writes even a list's heading, a search refuses, in this order:
//
//   if it skips blocks   an index that won't open, a bad query, the list's file
//   with --scan-all      an index that won't open, the list's file, a bad query
//
// A scan takes the file first because it reads every link before it blames the query.
pub fn run(path: Path, template: TemplateName, options: SearchOptions, memory: Size) {
  budget.limit_cores(if options.list is none { :counting } else { :listing }, memory)
  opened = index_file.open(path)
  query = opened.input.if_unchanged(() => {
    if not options.scan_all { return query_for(opened, template, options) }
    if list_destination(path, options) is some(list) { list.check() }
    query_for(opened, template, options) catch failure {
      // A file that's part of another index may seem to lack a title, and a scan has to say why.
      opened.check()
      fail failure
    }
  })

  Budget { sizes, scratch_bytes } = budget.for_search(memory)
  reply = with Scratch = scratch.shelves(io.temp_folder(), scratch_bytes) {
    match list_destination(path, options) {
      none => reply_to(opened, query, sizes)
      some(list) => list.write(() => {
        output.send(copy list_heading(opened).bytes)
        reply_to(opened, query, sizes)
      })
    }
  }

  io.with_stdout(add => add(reply.text))

  // A log would escape some titles. If this fails, there's nowhere left to say so.
  if reply.warning is some(line) { _ = Stderr.write(line) }
  if options.stats {
    full_scan = (reply.answer.counts.size + 1) * opened.block_count()
    io.print_error("link blocks read: {reply.answer.link_blocks_read} of {full_scan}")
  }
}

fn query_for(opened: IndexFile, template: TemplateName, options: SearchOptions) -> Query {
  namespaces = if options.namespace.is_empty() { none } else { some(Set.of(options.namespace)) }
  if namespaces is not none and opened.titles() is none {
    fail Untitled { name: opened.input.file.name }
  }

  Query {
    template: opened.template_named(template),
    chains: options.chain.map(name => opened.page_named(name)),
    sends_list: options.list is not none,
    scan: if options.scan_all { :everything } else { :skip_blocks },
    namespaces,
  }
}

fn list_destination(index: Path, options: SearchOptions) -> Destination? {
  Destination.new((try options.list).path(), :list, [index])
}

fn list_heading(opened: IndexFile) -> Str {
  if opened.titles() is none { report.list_heading } else { report.titled_list_heading }
}
