// A block is some of the links to one template. A search reads only the blocks that it needs.
//
//   4 bytes         the lowest page that includes the template
//   1 to 4 each     the gap from each page to the next, all in the fewest bytes that fit the largest
//   4 bytes         the CRC-32C of those, XORed with the block's position in its file
//
// The rest of what's known about it is in an entry of 64 bits, which the index lists:
//
//   bits 32 to 63   the template
//   bits 17 to 31   0, or one more than the window that all of its pages are in
//   bits 15 and 16  the bytes in a gap, less one
//   bits 0 to 14    the number of gaps
import crc
import ./pairs { Page }
import ./windows { Window, window_of }

pub const link_limit = 1 << 15
pub type LinkCount = Int where 1 <= it <= link_limit
type GapBytes = Int where 1 <= it <= 4

pub data Block { entry: u64, at: Size }

pub fn entry(template: Page, links: LinkCount, gap_bytes: GapBytes, window: Window?) -> u64 {
  window_field = if window is some(number) { number + 1 } else { 0 }
  (u64(template) << 32) | u64((window_field << 17) | ((gap_bytes - 1) << 15) | (links - 1))
}

pub fn Block.template(self) -> Page { u32(@entry >> 32) }
pub fn Block.links(self) -> LinkCount { Int(@entry & 0x7fff) + 1 }
fn Block.gap_bytes(self) -> GapBytes { Int((@entry >> 15) & 3) + 1 }
pub fn Block.size(self) -> Size { 8 + (@links() - 1) * @gap_bytes() }

// A block that has a window needs no sorting by window, so that window's job reads it directly.
pub fn Block.window(self) -> Window? { Window.of(Int((@entry >> 17) & 0x7fff) - 1) }

// Where a template's links are cut into blocks. The defaults suit real indexes.
pub data Shape {
  max_links: LinkCount = 1 << 14,
  // This many links from one window are worth a read of their own.
  dense_links: LinkCount = 1 << 8,
}

// Blocks that haven't been given their positions.
pub data Encoded { entries: List<u64> = [], bytes: List<u8> = [] }

// Adds blocks for the pages that include a template, which have to rise. Returns how many it used,
// which is all of them unless `has_more` says that others may follow. The blocks are the same
// however the pages arrive.
pub fn Encoded.add(edit self, template: Page, pages: [Page], has_more: Bool, shape: Shape) -> Size {
  undecided = if has_more { shape.max_links + shape.dense_links } else { 0 }
  var rest = pages
  while rest.size > undecided {
    before_dense = find_dense(rest, shape)
    if before_dense > 0 {
      @add_block(template, rest[..before_dense], none)
      rest = rest[before_dense..]
    } else {
      window = window_of(rest[0])
      count = rest.first_items(shape.max_links).partition_point(page => window_of(page) == window)
      @add_block(template, rest[..count], window)
      rest = rest[count..]
    }
  }

  pages.size - rest.size
}

// Returns how many pages come before the first dense window, up to as many as fit in a block.
simd fn find_dense(pages: [Page], shape: Shape) -> Size {
  reach = shape.dense_links - 1
  for at in 0..min(shape.max_links, pages.size - reach) {
    if window_of(pages[at]) == window_of(pages[at + reach]) { return at }
  }

  min(shape.max_links, pages.size)
}

simd fn Encoded.add_block(edit self, template: Page, pages: [Page], window: Window?) {
  var largest: u32 = 1
  for at in 1..pages.size { largest = max(largest, pages[at] -% pages[at - 1]) }
  gap_bytes = largest.bit_width().ceil_div(8)
  block = Block { entry: entry(template, pages.size, gap_bytes, window), at: @bytes.size }
  @entries.push(block.entry)
  @bytes.grow_by(block.size(), 0)

  // Each store runs into what follows, which is stored next.
  edit bytes = @bytes[block.at..]
  bytes.store_le32(0, pages[0])
  for at in 1..pages.size {
    bytes.store_le32(4 + (at - 1) * gap_bytes, pages[at] - pages[at - 1])
  }

  end = bytes.size - 4
  bytes.store_le32(end, crc.crc32c(0, bytes[..end]))
}

// Puts a block's position in the checksum at the end of its bytes, so that a block in the wrong
// place is noticed.
pub fn Block.stamp(self, edit bytes: [u8]) {
  bytes.store_le32(bytes.size - 4, bytes.load_le32(bytes.size - 4) ^ u32.wrap(@at))
}

// Returns false if the bytes are damaged.
pub fn Block.decode(self, bytes: [u8], edit pages: [Page]) -> Bool {
  require bytes.size == @size(), pages.size == @links()

  end = bytes.size - 4
  if bytes.load_le32(end) != crc.crc32c(0, bytes[..end]) ^ u32.wrap(@at) { return false }
  last = match @gap_bytes() {
    1 => add_up_gaps(bytes, 1, edit pages)
    2 => add_up_gaps(bytes, 2, edit pages)
    3 => add_up_gaps(bytes, 3, edit pages)
    else => add_up_gaps(bytes, 4, edit pages)
  }

  last_page = u32.of(last) else return false
  window = @window() else return true
  window_of(pages[0]) == window and window_of(last_page) == window
}

// Returns the last page. The others are right only if that one fits in a page number.
inline fn add_up_gaps(bytes: [u8], gap_bytes: GapBytes, edit pages: [Page]) -> u64 {
  require 1 <= pages.size <= link_limit, bytes.size == 8 + (pages.size - 1) * gap_bytes

  var page = u64(bytes.load_le32(0))
  pages[0] = u32.wrap(page)
  for at in 1..pages.size {
    page += bytes.load_le32(4 + (at - 1) * gap_bytes) & (u32.max_value() >> (32 - 8 * gap_bytes))
    pages[at] = u32.wrap(page)
  }

  page
}
