// ripple index LINKS INDEX
import io
import ./budget { Budget }
import ./command_line { IndexOptions }
import ./index { Writer }
import ./indexing
import ./list_reading { Source }
import ./replacing { Destination }
import ./scratch { Scratch }
import ./title_indexing { Indexed }

// The links and the titles would both come from standard input.
pub data SharedInput {}

// Reads the links from standard input if `from` is none.
pub fn run(from: Path?, to: Path, options: IndexOptions, memory: Size) {
  budget.limit_cores(:indexing, memory)
  var inputs: List<Path> = [from else "/dev/stdin"]
  if options.titles is some(list) { inputs.push(list.path() else "/dev/stdin") }
  destination = Destination.new(to, :index, inputs)
  if from is none and options.titles is some(list) and list.path() is none { fail SharedInput {} }

  indexed = destination.write(() => send_index(from, options, memory))
  io.with_stdout(add => add("indexed {indexed}\n"))
}

// Returns what it indexed, in words.
fn send_index(from: Path?, options: IndexOptions, memory: Size) -> Text {
  var writer = send_links(list_reading.open(from), memory)
  list = options.titles else return indexing.finish(writer).with_noun("link")
  titled = send_titles(list_reading.open(list.path()), memory, edit writer)
  "{indexing.finish(writer, titled.roots).with_noun("link")} and {titled.count.with_noun("title")}"
}

fn send_links(take source: Source, memory: Size) -> Writer {
  Budget { sizes, scratch_bytes } = budget.for_links(source, memory)
  with Scratch = scratch.shelves(io.temp_folder(), scratch_bytes) {
    indexing.add_links(source, sizes, Writer.new())
  }
}

fn send_titles(take source: Source, memory: Size, edit writer: Writer) -> Indexed {
  Budget { sizes, scratch_bytes } = budget.for_titles(memory)
  with Scratch = scratch.shelves(io.temp_folder(), scratch_bytes) {
    title_indexing.add(source, sizes, edit writer)
  }
}
