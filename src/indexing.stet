// Turns a list of links into an index, which it sends to the output.
import ./blocks { Encoded, Shape }
import ./external_link_sort
import ./in_memory_link_sort
import ./index { Roots, Writer }
import ./list_reading { Source }
import ./output
import ./pairs { Page, Pair }

// The jobs can run ahead for about as long as a disk takes to sync this much.
const sync_bytes = 8 << 20

// A pipe whose writer has failed gives such a list, which mustn't replace a good index.
pub data NoLinks {}

pub data Sizes { reading: list_reading.Sizes, sorting: external_link_sort.Sizes }

// Returns the writer, which has all the links and can then take titles.
pub fn add_links(take source: Source, sizes: Sizes, take writer: Writer) -> Writer {
  shape = writer.shape
  runs = list_reading.read_links(
    source,
    sizes.reading,
    (span, edit links) => external_link_sort.sort_batch(span, edit links, sizes.sorting),
  )
  if runs.is_empty() { fail NoLinks {} }

  external_link_sort.merge(
    runs,
    sizes.sorting,
    writer,
    (edit links) => pack(edit links, shape),
    (edit whole, take part) => {
      before = whole.file_size
      if part.first is some(first) { whole.add_pages(first.template, first.pages) }
      whole.add_blocks(part.middle)
      if part.last is some(last) { whole.add_pages(last.template, last.pages) }
      send_sealed(edit whole, before)
    },
  )
}

// Sends what's ready, after the writer has grown from a size of `before`.
pub fn send_sealed(edit writer: Writer, before: Size) {
  output.send(writer.take_bytes())
  if writer.file_size / sync_bytes > before / sync_bytes { output.pause() }
}

// Sends the rest of the index. Returns the number of different links.
pub fn finish(take writer: Writer, roots: Roots? = none) -> Size {
  writer.finish(roots)
  output.send(writer.take_bytes())
  writer.links
}

data Users { template: Page, pages: List<Page> }

// A range's first and last templates may have links in other ranges, so they aren't encoded yet.
data Packed { first: Users? = none, middle: Encoded = Encoded {}, last: Users? = none }

fn pack(edit links: List<Pair>, shape: Shape) -> Packed {
  grouped = in_memory_link_sort.group(edit links)
  var packed = Packed {}
  packed.middle.bytes.reserve_exact(4 * (grouped.pages.size + grouped.groups.size))
  for number, group in grouped.groups {
    pages = grouped.pages[group.start..group.end]
    if number == 0 {
      packed.first = Users { template: group.template, pages }
    } else if number == grouped.groups.size - 1 {
      packed.last = Users { template: group.template, pages }
    } else {
      _ = packed.middle.add(group.template, pages, false, shape)
    }
  }

  packed
}
