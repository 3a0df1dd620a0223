// Sorts links in memory. It's quickest when they were listed in page order, and otherwise falls
// back on comparing whole pairs.
import sorted/numbers
import ./pairs { Page, Pair, keep_lowest, key_of, pair, value_of }

// With more buckets than this, filling them misses the cache.
const max_bucket_bits = 11

// A batch of a list in page order has a narrow range of pages. So once it's in buckets by its
// templates' highest bits, the rest of a link fits in 32 bits, which sort twice as fast.
pub simd fn sort(edit links: [Pair]) {
  tested claim links == (old links).sorted()

  if links.size < 2 { return }
  (keys, pages) = (extent(links, key_of), extent(links, value_of))
  bits = keys.bits + pages.bits
  bucket_bits = max(bits - 32, min((links.size / 256).bit_width(), min(bits, max_bucket_bits)))
  if bucket_bits > max_bucket_bits { return numbers.sort_u64s(edit links) }

  // Each link is packed into the lowest bits of its word.
  for edit link in links {
    link = (u64(key_of(link) - keys.lowest) << pages.bits) | u64(value_of(link) - pages.lowest)
  }

  rest_bits = bits - bucket_bits
  rest_mask = (u64(1) << rest_bits) - 1
  var (rests, ends) = distribute(
    links,
    1 << bucket_bits,
    link => Int(link >> rest_bits),
    link => u32.wrap(link & rest_mask),
  )
  var start: Size = 0
  for bucket, end in ends {
    numbers.sort_u32s(edit rests[start..end])
    unpack(
      rests[start..end],
      u64(bucket) << rest_bits,
      pages.bits,
      pair(keys.lowest, pages.lowest),
      edit links[start..end],
    )
    start = end
  }
}

// Some page numbers are all at least `lowest`, and exceed it by a number of this many bits.
data Extent { lowest: Page, bits: Int where 0 <= it <= 32 }

inline fn extent(links: [Pair], half: fn(Pair) -> Page) -> Extent {
  require not links.is_empty()

  var lowest = u32.max_value(), highest: Page = 0
  for link in links {
    (lowest, highest) = (min(lowest, half(link)), max(highest, half(link)))
  }

  Extent { lowest, bits: (highest - lowest).bit_width() }
}

inline fn unpack(rests: [u32], high_bits: u64, page_bits: Int, lowest: Pair, edit links: [Pair]) {
  require rests.size == links.size, 0 <= page_bits <= 32

  page_mask = (u64(1) << page_bits) - 1
  for i in 0..links.size {
    packed = high_bits | u64(rests[i])
    links[i] = lowest + (((packed >> page_bits) << 32) | (packed & page_mask))
  }
}

// A stable counting sort. Returns what's kept of each link, and where each bucket ends.
inline fn distribute(
  links: [Pair],
  buckets: Size,
  bucket_of: fn(Pair) -> Int,
  kept: fn(Pair) -> u32,
) -> (List<u32>, List<u32>) {
  var places = List.filled(buckets, u32(0)), items = List.filled(links.size, u32(0)), end: u32 = 0
  for link in links { places[bucket_of(link)] += 1 }
  for edit place in places { (place, end) = (end, end + place) }
  for link in links {
    edit place = places[bucket_of(link)]
    items[place] = kept(link)
    place += 1
  }

  (items, places)
}

// The pages that include each template, in order and without duplicates.
pub data Grouped { pages: List<Page> = [], groups: List<Group> = [] }
pub data Group { template: Page, start: Size, end: Size }

// If each template's links are in order already, they only have to be brought together.
pub simd fn group(edit links: [Pair]) -> Grouped {
  if links.is_empty() { return Grouped {} }
  keys = extent(links, key_of)
  if 1 << keys.bits > links.size { return group_by_sorting(edit links) }

  var (pages, ends) =
    distribute(links, 1 << keys.bits, link => Int(key_of(link) - keys.lowest), value_of)
  var groups = List<Group>(), start: Size = 0
  for offset, end in ends {
    if end == start { continue }
    count = put_in_order(edit pages[start..end])
    groups.push(Group { template: keys.lowest + u32(offset), start, end: start + count })
    start = end
  }

  Grouped { pages, groups }
}

// Moves the different pages to the front, in order, and returns how many there are.
inline fn put_in_order(edit pages: [Page]) -> Size {
  var faults: u32 = 0
  for at in 1..pages.size { faults |= u32(pages[at - 1] >= pages[at]) }
  if faults == 0 { return pages.size }

  if not pages.is_sorted() { numbers.sort_u32s(edit pages) }
  var kept: Size = 1
  for at in 1..pages.size {
    pages[kept] = pages[at]
    kept += Int(pages[kept] != pages[kept - 1])
  }

  kept
}

fn group_by_sorting(edit links: [Pair]) -> Grouped {
  sort(edit links)
  count = keep_lowest(edit links, :same_pair)
  var groups = List<Group>(), start: Size = 0
  for own in links[..count].chunks_by(key_of) {
    groups.push(Group { template: key_of(own[0]), start, end: start + own.size })
    start += own.size
  }

  Grouped { pages: links[..count].map(value_of), groups }
}
