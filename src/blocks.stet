// A block is some of the links to one template. A search reads only the blocks that it needs.
//
//   4 bytes         the lowest page that includes the template
//   1 to 4 each     the gap from each page to the next, all in the fewest bytes that fit the largest
//   4 bytes         the CRC-32C of those, XORed with the block's position in its file
//
// In the file, the checksum also has a seal (seals.stet), which is taken off before it's decoded.
//
// The rest of what's known about it is in an entry of 64 bits, which the index lists:
//
//   bits 32 to 63   the template
//   bits 17 to 31   0, or one more than the window that all of its pages are in
//   bits 15 and 16  the bytes in a gap, less one
//   bits 0 to 14    the number of gaps
part proofs/blocks

import crc
import ./pairs { Page, rises }
import ./windows { Window, window_of }

pub const link_limit = 1 << 15
pub type LinkCount = Int where 1 <= it <= link_limit
type GapBytes = Int where 1 <= it <= 4

pub data Block { entry: u64, at: Size }

pub fn entry(template: Page, links: LinkCount, gap_bytes: GapBytes, window: Window?) -> u64 {
  spec block = Block { entry: result, at: 0 }
  claim block.template() == template and block.links() == links
  claim block.gap_bytes() == gap_bytes and block.window() == window

  window_field = if window is some(number) { number + 1 } else { 0 }
  (u64(template) << 32) | u64((window_field << 17) | ((gap_bytes - 1) << 15) | (links - 1))
}

pub fn Block.template(self) -> Page { u32(@entry >> 32) }
pub fn Block.links(self) -> LinkCount { Int(@entry & 0x7fff) + 1 }
fn Block.gap_bytes(self) -> GapBytes { Int((@entry >> 15) & 3) + 1 }
pub fn Block.size(self) -> Size { 8 + (@links() - 1) * @gap_bytes() }

// A block that has a window needs no sorting by window, so that window's job reads it directly.
pub fn Block.window(self) -> Window? { Window.of(Int((@entry >> 17) & 0x7fff) - 1) }

// The bytes have these pages, in the format above. This leaves out the checksum.
spec fn spells(entry: u64, bytes: [u8], pages: [Page]) -> Bool {
  block = Block { entry, at: 0 }
  bytes.size == block.size()
    and pages.size == block.links()
    and has_gaps(bytes, block.gap_bytes(), pages, pages.size)
    and if block.window() is some(window) {
      every page in pages { window_of(page) == window }
    }
}

// The first `count` of the pages are in the bytes.
spec fn has_gaps(bytes: [u8], gap_bytes: GapBytes, pages: [Page], count: Int) -> Bool {
  1 <= count <= pages.size
    and bytes.size == 8 + (pages.size - 1) * gap_bytes
    and bytes.load_le32(0) == pages[0]
    and every at in 1..count {
      gap_before(bytes, gap_bytes, at) == pages[at] - pages[at - 1]
    }
}

spec fn gap_before(bytes: [u8], gap_bytes: GapBytes, number: Int) -> Int {
  at = 4 + (number - 1) * gap_bytes
  if not (0 <= at <= bytes.size - 4) { return 0 }
  bytes[at]
    + (if gap_bytes > 1 { 0x100 * bytes[at + 1] } else { 0 })
    + (if gap_bytes > 2 { 0x1_0000 * bytes[at + 2] } else { 0 })
    + (if gap_bytes > 3 { 0x100_0000 * bytes[at + 3] } else { 0 })
}

spec fn has_checksum(bytes: [u8], position: Size) -> Bool {
  8 <= bytes.size <= 8 + 4 * link_limit
    and bytes.load_le32(bytes.size - 4)
      == crc.crc32c(0, bytes[..bytes.size - 4]) ^ u32.wrap(position)
}

// The blocks are all for this template, and have exactly these pages between them, in order.
spec fn are_blocks_of(entries: [u64], bytes: [u8], template: Page, pages: [Page]) -> Bool {
  decreases entries.size

  if entries.size == 0 { return bytes.size == 0 and pages.size == 0 }
  last = Block { entry: entries[entries.size - 1], at: 0 }
  (start, first) = (bytes.size - last.size(), pages.size - last.links())
  start >= 0
    and first >= 0
    and last.template() == template
    and spells(last.entry, bytes[start..], pages[first..])
    and has_checksum(bytes[start..], 0)
    and are_blocks_of(entries[..entries.size - 1], bytes[..start], template, pages[..first])
}

// Where a template's links are cut into blocks. The defaults suit real indexes.
pub data Shape {
  max_links: LinkCount = 1 << 14,
  // This many links from one window are worth a read of their own.
  dense_links: LinkCount = 1 << 8,
}

// Blocks that haven't been given their positions.
pub data Encoded { entries: List<u64> = [], bytes: List<u8> = [] }

// Adds blocks for the pages that include a template, which have to rise. Returns how many it used,
// which is all of them unless `has_more` says that others may follow. The blocks are the same
// however the pages arrive.
pub fn Encoded.add(edit self, template: Page, pages: [Page], has_more: Bool, shape: Shape) -> Size {
  spec entries_before = old @entries.size
  spec bytes_before = old @bytes.size
  claim result <= pages.size and (has_more or result == pages.size)
  claim (old @entries).is_prefix_of(@entries) and (old @bytes).is_prefix_of(@bytes)
  claim if rises(pages) {
    are_blocks_of(@entries[entries_before..], @bytes[bytes_before..], template, pages[..result])
  }

  undecided = if has_more { shape.max_links + shape.dense_links } else { 0 }
  var rest = pages
  while rest.size > undecided {
    invariant rest.size <= pages.size and rest == pages[pages.size - rest.size..]

    // The blocks so far have the pages before `rest`.
    invariant if rises(pages) {
      are_blocks_of(
        @entries[entries_before..],
        @bytes[bytes_before..],
        template,
        pages[..pages.size - rest.size],
      )
    }

    before_dense = find_dense(rest, shape)
    if before_dense > 0 {
      @add_block(template, rest[..before_dense], none)
      rest = rest[before_dense..]
    } else {
      window = window_of(rest[0])
      count = rest.first_items(shape.max_links).partition_point(page => window_of(page) == window)
      @add_block(template, rest[..count], window)
      rest = rest[count..]
    }
  }

  pages.size - rest.size
}

// Returns how many pages come before the first dense window, up to as many as fit in a block.
simd fn find_dense(pages: [Page], shape: Shape) -> Size {
  reach = shape.dense_links - 1
  for at in 0..min(shape.max_links, pages.size - reach) {
    if window_of(pages[at]) == window_of(pages[at + reach]) { return at }
  }

  min(shape.max_links, pages.size)
}

simd fn Encoded.add_block(edit self, template: Page, pages: [Page], window: Window?) {
  claim @entries.size == old @entries.size + 1 and (old @entries).is_prefix_of(@entries)
  claim (old @bytes).is_prefix_of(@bytes)
  claim Block { entry: @entries[old @entries.size], at: 0 }.template() == template
  claim if window is none or every page in pages { window == window_of(page) } {
    spells(@entries[old @entries.size], @bytes[old @bytes.size..], pages)
  }

  claim has_checksum(@bytes[old @bytes.size..], 0)

  var largest: u32 = 1
  for at in 1..pages.size { largest = max(largest, pages[at] -% pages[at - 1]) }
  gap_bytes = largest.bit_width().ceil_div(8)
  block = Block { entry: entry(template, pages.size, gap_bytes, window), at: @bytes.size }
  @entries.push(block.entry)
  @bytes.grow_by(block.size(), 0)

  store_block(pages, gap_bytes, edit @bytes[block.at..])
}

inline fn store_block(pages: [Page], gap_bytes: GapBytes, edit bytes: [u8]) {
  proved require 1 <= pages.size <= link_limit, bytes.size == 8 + (pages.size - 1) * gap_bytes
  proved require every at in 1..pages.size { pages[at] -% pages[at - 1] < 1 << (8 * gap_bytes) }
  claim has_gaps(bytes, gap_bytes, pages, pages.size) and has_checksum(bytes, 0)

  // Each store runs into what follows, which is stored next.
  bytes.store_le32(0, pages[0])
  for at in 1..pages.size {
    invariant has_gaps(bytes, gap_bytes, pages, at)

    bytes.store_le32(4 + (at - 1) * gap_bytes, pages[at] - pages[at - 1])
  }

  end = bytes.size - 4
  spec before = bytes
  bytes.store_le32(end, crc.crc32c(0, bytes[..end]))
  proof gaps_kept(before, bytes, gap_bytes, pages, pages.size)
}

// Puts a block's position in the checksum at the end of its bytes, so that a block in the wrong
// place is noticed.
pub fn Block.stamp(self, edit bytes: [u8]) {
  claim bytes[..bytes.size - 4] == (old bytes)[..bytes.size - 4]
  claim if has_checksum(old bytes, 0) { has_checksum(bytes, @at) }

  bytes.store_le32(bytes.size - 4, bytes.load_le32(bytes.size - 4) ^ u32.wrap(@at))
}

// Returns false if the bytes are damaged.
pub fn Block.decode(self, bytes: [u8], edit pages: [Page]) -> Bool {
  require bytes.size == @size(), pages.size == @links()
  claim if result { has_checksum(bytes, @at) and spells(@entry, bytes, pages) }
  claim every stored: List<Page> {
    if has_checksum(bytes, @at) and spells(@entry, bytes, stored) { result and pages == stored }
  }

  end = bytes.size - 4
  if bytes.load_le32(end) != crc.crc32c(0, bytes[..end]) ^ u32.wrap(@at) { return false }
  last = match @gap_bytes() {
    1 => add_up_gaps(bytes, 1, edit pages)
    2 => add_up_gaps(bytes, 2, edit pages)
    3 => add_up_gaps(bytes, 3, edit pages)
    else => add_up_gaps(bytes, 4, edit pages)
  }

  last_page = u32.of(last) else return false
  window = @window() else return true
  window_of(pages[0]) == window and window_of(last_page) == window
}

// Returns the last page. The others are right only if that one fits in a page number.
inline fn add_up_gaps(bytes: [u8], gap_bytes: GapBytes, edit pages: [Page]) -> u64 {
  require 1 <= pages.size <= link_limit, bytes.size == 8 + (pages.size - 1) * gap_bytes
  claim if result <= u32.max_value() {
    has_gaps(bytes, gap_bytes, pages, pages.size)
      and every other in pages { pages[0] <= other <= result }
  }

  claim every stored: List<Page> {
    if has_gaps(bytes, gap_bytes, stored, pages.size) and stored.size == pages.size {
      pages == stored and result == stored[stored.size - 1]
    }
  }

  var page = u64(bytes.load_le32(0))
  pages[0] = u32.wrap(page)
  for at in 1..pages.size {
    invariant if page <= u32.max_value() {
      has_gaps(bytes, gap_bytes, pages, at)
        and page == pages[at - 1]
        and every i in 0..at { pages[0] <= pages[i] <= page }
    }

    invariant every stored: List<Page> {
      if has_gaps(bytes, gap_bytes, stored, pages.size) and stored.size == pages.size {
        page == stored[at - 1] and every i in 0..at { pages[i] == stored[i] }
      }
    }

    proof gap_is_loaded(bytes, gap_bytes, at)
    page += bytes.load_le32(4 + (at - 1) * gap_bytes) & (u32.max_value() >> (32 - 8 * gap_bytes))
    pages[at] = u32.wrap(page)
  }

  page
}
