// Inputs and plain versions that several modules' tests share.
import crc
import io
import ./blocks { Block, Encoded, Shape }
import ./external_record_sort
import ./frontier { Frontier }
import ./index
import ./index_file { IndexFile }
import ./indexing
import ./list_reading
import ./model { Titled }
import ./output { Outbox }
import ./pairs { Duplicates, Page, Pair, key_of, pair, value_of }
import ./records { Records }
import ./scratch { Scratch }
import ./search_sizes { SearchSizes }
import ./sections { Range }
import ./title_indexing

// With so few page numbers, generated pairs often share one.
pub type Few = Int where 0 <= it < 12

// Spreads the numbers over the whole range of pages, from 0 to the largest, in the same order.
pub fn page(number: Few) -> Page {
  if number < 6 { u32(number) } else { u32((1 << 32) - 12 + number) }
}

pub fn as_pairs(numbers: [(Few, Few)]) -> List<Pair> {
  numbers.map(((key, value)) => pair(page(key), page(value)))
}

pub fn sorted_pairs(numbers: [(Few, Few)]) -> List<Pair> { as_pairs(numbers).sorted() }

pub fn lowest_of_each(items: [Pair], duplicates: Duplicates) -> List<Pair> {
  distinct = Set.of(items).keys().sorted()
  if duplicates is :same_pair { return distinct }
  distinct.filter(item => not items.any(other => key_of(other) == key_of(item) and other < item))
}

// With blocks this small, a short list is on disk and a key's pairs span several blocks.
pub type SmallBlock = Int where 1 <= it <= 5
pub type SmallFanIn = Int where 2 <= it <= 4

// Makes a search of a few dozen links take several jobs, tables and files.
pub data SmallSizes {
  format: SmallFormat,
  job: Int where 1 <= it <= 1000,
  few_visits: Int where 1 <= it <= 8,
  memory: Int where 0 <= it <= 500,
}

pub fn SmallSizes.sizes(self) -> SearchSizes {
  SearchSizes {
    least_job: 1,
    usual_job: @job,
    largest_job: @job,
    few_visits: @few_visits,
    titled_lines: @job % 7 + 1,
    known_vias: @memory % 20,
  }
}

pub type SmallFormat =
  | blocks(max_links: SmallBlock, dense_links: SmallBlock, section_size: SmallBlock)
  | unsealed(max_links: SmallBlock, dense_links: SmallBlock, section_size: SmallBlock)
  | pairs(section_size: SmallBlock)

// Takes links that are in order, with no duplicates.
pub fn SmallFormat.bytes(self, sorted: [Pair]) -> List<u8> {
  match self {
    :pairs(section_size) => pair_index_bytes(sorted, section_size)
    :unsealed(max_links, dense_links, section_size) =>
      unsealed_index_bytes(sorted, Shape { max_links, dense_links }, section_size)
    :blocks(max_links, dense_links, section_size) => {
      var writer = small_writer(Shape { max_links, dense_links }, section_size)
      for link in sorted { writer.add_pages(key_of(link), [value_of(link)]) }
      writer.finish()
      writer.take_bytes()
    }
  }
}

// Its spans are of 4 to 64 bytes, so that one can have several pieces, or lie within a piece.
pub fn small_writer(shape: Shape, section_size: SmallBlock) -> index.Writer {
  index.Writer.new(shape, section_size, span_bits: section_size + 1)
}

// An index with titles, whose trees have a few records in each node.
pub fn titled_bytes(sorted: [Pair], entries: [Titled], size: SmallBlock) -> List<u8> {
  io.save("titles", model.titles_text(entries))
  var writer = small_writer(Shape { max_links: size, dense_links: 2 }, size)
  for link in sorted { writer.add_pages(key_of(link), [value_of(link)]) }
  sizes = title_indexing.Sizes {
    reading: list_reading.Sizes { span_bytes: 1000, batch_items: 100 },
    sorting: external_record_sort.Sizes { fan_in: 4 },
    node_bytes: 12 * size,
  }

  with Scratch = scratch.shelves("/tmp", 1 << 20), Outbox = output.outbox() {
    output.collect(() => {
      indexed = title_indexing.add(list_reading.open("titles"), sizes, edit writer)
      indexing.finish(writer, indexed.roots)
    }).1
  }
}

// The second format, "ripple/2".
pub fn unsealed_index_bytes(sorted: [Pair], shape: Shape, section_size: Size) -> List<u8> {
  var encoded = Encoded {}
  for own in sorted.chunks_by(link => key_of(link)) {
    _ = encoded.add(key_of(own[0]), own.map(link => value_of(link)), false, shape)
  }

  var bytes = List<u8>(), outline = List<u8>(), rest = encoded.bytes[..]
  for number, entries in encoded.entries.chunks(section_size).list() {
    for entry in entries {
      block = Block { entry, at: bytes.size }
      bytes.extend(rest[..block.size()])
      block.stamp(edit bytes[block.at..])
      rest = rest[block.size()..]
    }

    start = bytes.size
    bytes.put_le64s(entries, entry => entry)
    bytes.put_le32(crc.crc32c(u32(number), bytes[start..]))
    outline.put_le64(u64(bytes.size))
    outline.put_le32(Block { entry: entries[entries.size - 1], at: 0 }.template())
  }

  outline.put_le64(u64(encoded.entries.size))
  outline.put_le32(u32(section_size))
  concat([bytes, outline, crc.crc32c(0, outline).le_bytes(), "ripple/2"])
}

// The first format, "ripple/1".
pub fn pair_index_bytes(sorted: [Pair], section_size: Size) -> List<u8> {
  var bytes = List<u8>(), outline = List<u8>()
  for number, section in sorted.chunks(section_size).list() {
    if section.size < section_size {
      outline.put_le64s(section, link => link)
    } else {
      start = bytes.size
      bytes.put_le64s(section, link => link)
      bytes.put_le32(crc.crc32c(u32(number), bytes[start..]))
      outline.put_le32(key_of(section[section_size - 1]))
    }
  }

  outline.put_le64(u64(sorted.size))
  outline.put_le32(u32(section_size))
  concat([bytes, outline, crc.crc32c(0, outline).le_bytes(), "ripple/1"])
}

pub fn SmallFormat.index_of(self, sorted: [Pair]) -> IndexFile {
  io.save("index", @bytes(sorted))
  index_file.open("index")
}

// Reads and checks a whole index.
pub fn links_in(path: Path) -> List<Pair> { read_links(index_file.open(path)) }

pub fn read_links(opened: IndexFile) -> List<Pair> {
  var found = List<Pair>()
  whole = Range { first: 0, last: u32.max_value() }
  _ = opened.select(whole, :everything, frontier_of([]), step => {
    template = step.block.template()
    opened.read([step.block], (_, pages) => found.extend(pages.map(user => pair(template, user))))
  })

  found
}

pub fn frontier_of(pages: [Page]) -> Frontier {
  :sorted(Set.of(pages).keys().sorted().map(number => pair(number, 0)))
}

pub fn records_of(list: [(u32, List<u8>)]) -> Records {
  var made = Records.new()
  for (key, value) in list { made.add(key, value) }
  made
}

pub fn as_list(found: Records) -> List<(u32, List<u8>)> {
  List.filled_by(found.size(), at => (found.keys[at], copy found.value(at)))
}
