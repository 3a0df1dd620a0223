// A run is a sorted list of different links, in memory or on disk, which many cores can read a
// range of at once.
//
// It's kept in parts. A part leaves out the bits that its pages don't vary in, and has the gap from
// each link to the next in the fewest bytes that fit the largest. For a list in page order, that
// halves what's written.
import ./pairs { Page, Pair, key_of, pair, value_of }
import ./scratch { Kept }

pub data Run { parts: List<Part> = [] }

pub type Part {
  packing: Packing,
  gap_bytes: Int where 1 <= it <= 8,
  links: Size,
  fence_links: Size where it >= 1,
  pub readonly fences: List<Pair>,  // The first of every `fence_links` links.
  gaps: Kept,
}

// A gap is stored and loaded as 8 bytes, whatever its size.
const padding = 8

data Packing { first_page: Page, page_bits: Int where 0 <= it <= 32 }

inline fn Packing.pack(self, link: Pair) -> u64 {
  (u64(key_of(link)) << @page_bits) | u64(value_of(link) - @first_page)
}

inline fn Packing.unpack(self, packed: u64) -> Pair {
  pair(u32(packed >> @page_bits), @first_page + u32(packed & ((u64(1) << @page_bits) - 1)))
}

// The links have to rise.
pub simd fn Part.new(job: Size, links: [Pair], fence_links: Size) -> Part {
  require not links.is_empty(), fence_links >= 1

  var first_page = u32.max_value(), last_page: Page = 0
  for link in links {
    first_page = min(first_page, value_of(link))
    last_page = max(last_page, value_of(link))
  }

  packing = Packing { first_page, page_bits: (last_page - first_page).bit_width() }
  var gaps = List.filled(links.size, u64(0)), all_bits: u64 = 1
  for at in 1..links.size {
    gaps[at] = packing.pack(links[at]) - packing.pack(links[at - 1])
  }

  for gap in gaps { all_bits |= gap }

  gap_bytes = all_bits.bit_width().ceil_div(8)
  var bytes = List.filled(links.size * gap_bytes + padding, u8(0))
  for at, gap in gaps { bytes.store_le64(at * gap_bytes, gap) }
  fences = List.filled_by(links.size.ceil_div(fence_links), number => links[number * fence_links])
  Part {
    packing,
    gap_bytes,
    links: links.size,
    fence_links,
    fences,
    gaps: scratch.keep(job, bytes),
  }
}

// Adds its links that are in `first..=last` to `found`.
pub fn Run.read(self, first: Pair, last: Pair, edit found: List<Pair>) {
  start = max(@parts.partition_point(part => part.fences[0] <= first) - 1, 0)
  for part in @parts[start..] {
    if part.fences[0] > last { break }
    part.read(first, last, edit found)
  }
}

fn Part.read(self, first: Pair, last: Pair, edit found: List<Pair>) {
  fence = max(@fences.partition_point(link => link <= first) - 1, 0)
  from = fence * @fence_links
  to = min(@fences.partition_point(link => link <= last) * @fence_links, @links)
  start = found.size
  found.grow_by(to - from, 0)
  @gaps.read((from + 1) * @gap_bytes, to * @gap_bytes + padding, gaps => {
    @add_up(@fences[fence], gaps, edit found[start..])
  })

  found.truncate(start + found[start..].partition_point(link => link <= last))
  found.remove_range(start, start + found[start..].partition_point(link => link < first))
}

// Fills `links` with the fence and those that follow it.
simd fn Part.add_up(self, fence: Pair, gaps: [u8], edit links: [Pair]) {
  (packing, gap_bytes) = (@packing, @gap_bytes)
  mask = u64.max_value() >> (64 - 8 * gap_bytes)
  var packed = packing.pack(fence)
  for at, edit link in links {
    link = packed
    packed += gaps.load_le64(at * gap_bytes) & mask
  }

  for edit link in links { link = packing.unpack(link) }
}

pub fn Run.discard(take self) {
  for part in take @parts { (take part.gaps).discard() }
}
