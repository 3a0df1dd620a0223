// Adds a list of titles to an index. Each of their trees (titles.stet) has a sort of its own, which
// brings together any entries that are repeated or in conflict.
import ./external_record_sort { Run }
import ./index { Place, Roots, Writer }
import ./indexing
import ./list_reading { BadLine, Source }
import ./pairs { Page }
import ./records { Records }
import ./title_list { Entry }
import ./titles
import ./trees { NodeBytes, TreeWriter }

pub data BadTitles { line: BadLine }
pub data NoEntries {}

// A page that has two different entries, or a title that two pages have.
pub type Conflict = page(Page) | title(Text)

pub data Sizes {
  reading: list_reading.Sizes,
  sorting: external_record_sort.Sizes,
  node_bytes: NodeBytes = 4096,  // This is part of the index's bytes, so only tests change it.
}

pub data Indexed { roots: Roots, count: Size }

// The writer has to have all its links.
pub fn add(take source: Source, sizes: Sizes, edit writer: Writer) -> Indexed {
  batches = list_reading.read_items<Entry, List<Run>>(
    source,
    sizes.reading,
    (text, edit entries) => title_list.parse(text, sizes.reading.max_line_bytes, edit entries),
    (span, edit entries) => Kind.all.map(kind => {
      external_record_sort.sort_batch(span, kind.records(entries), sizes.sorting)
    }),
  ) catch BadLine(line) {
    fail BadTitles { line }
  }

  if batches.is_empty() { fail NoEntries {} }

  var runs = Kind.all.map(_ => List<Run>())
  for batch in take batches {
    for kind, run in take batch { runs[kind].push(run) }
  }

  (by_page, count) = Kind.titles.write(edit runs, sizes, edit writer)
  (namespaces, _) = Kind.namespaces.write(edit runs, sizes, edit writer)
  (hashes, _) = Kind.hashes.write(edit runs, sizes, edit writer)
  Indexed { roots: Roots { titles: by_page, namespaces, hashes }, count }
}

type Kind = titles | namespaces | hashes

// While a hash is being sorted, its page has the title and a zero in front. No title has a zero, so
// nothing can come between two pages with the same title.
fn Kind.records(self, entries: [Entry]) -> Records {
  var made = Records.new(), value = List<u8>()
  for entry in entries {
    match self {
      :titles => made.add(entry.page, entry.title)
      :namespaces => made.add(entry.page, entry.namespace.le_bytes())
      :hashes => {
        value.clear()
        value.extend(entry.title)
        value.push(0)
        value.put_le32(entry.page)
        made.add(titles.hash_of(entry.title), value)
      }
    }
  }

  made
}

fn title_in(value: [u8]) -> [u8] { value[..value.size - 5] }

// The part of a sorted record's value that's kept in the tree.
fn Kind.stored(self, value: [u8]) -> [u8] {
  if self is :hashes { value.last_items(4) } else { value }
}

// Takes two different values that have the same key.
fn Kind.conflict(self, key: u32, a: [u8], b: [u8]) -> Conflict? {
  match self {
    :titles | :namespaces => :page(key)
    :hashes => if title_in(a) == title_in(b) { :title(title_in(a).utf8_lossy()) } else { none }
  }
}

// Merges its runs into its tree. Returns the root, and the number of different records.
fn Kind.write(self, edit runs: [List<Run>], sizes: Sizes, edit writer: Writer) -> (Place, Size) {
  var tree = TreeWriter.new(sizes.node_bytes), count: Size = 0
  var last_key: u32? = none, last_value = List<u8>()
  external_record_sort.merge(runs[Int(self)].take(), sizes.sorting, (key, value) => {
    if last_key == key {
      if value == last_value { return }
      if @conflict(key, last_value, value) is some(conflict) { fail conflict }
    }

    last_key = key
    last_value.clear()
    last_value.extend(value)
    count += 1

    before = writer.file_size
    tree.add(key, @stored(value), edit writer)
    if writer.file_size > before { indexing.send_sealed(edit writer, before) }
  })

  (tree.finish(edit writer), count)
}
