// Sorts links in memory. It's quickest when they were listed in page order, and otherwise falls
// back on comparing whole pairs.
part proofs/in_memory_link_sort

import sorted/numbers
import ./pairs { Page, Pair, keep_lowest, key_of, pair, rises, value_of }
import ./proofs/counting_sort { are_below, are_next_places, item_at, place_of, start_of }

// With more buckets than this, filling them misses the cache.
const max_bucket_bits = 11

// `sorted` has each of the links once, in order, and nothing else.
pub spec fn is_sort_of(sorted: [Pair], links: [Pair]) -> Bool {
  (every j in 0..sorted.size {
    every i in 0..j { sorted[i] < sorted[j] }
  })
    and (every link in sorted { links.has(link) })
    and every link in links { sorted.has(link) }
}

// The same, for pages.
spec fn is_set_of(sorted: [u32], items: [u32]) -> Bool {
  rises(sorted)
    and (every item in sorted { items.has(item) })
    and every item in items { sorted.has(item) }
}

// Moves the different links to the front, in order, and returns how many there are.
//
// A batch of a list in page order has a narrow range of pages. So once it's in buckets by its
// templates' highest bits, the rest of a link fits in 32 bits, which sort twice as fast.
pub simd fn sort(edit links: [Pair]) -> Size {
  claim result <= links.size and is_sort_of(links[..result], old links)

  if links.is_empty() { return 0 }
  (keys, pages) = extents(links)
  least_bits = max(keys.bits + pages.bits - 32, 0)
  if least_bits > max_bucket_bits {
    numbers.sort_u64s(edit links)
    return keep_lowest(edit links, :same_pair)
  }

  bucket_bits = (links.size / 256).bit_width().clamp(least_bits, min(keys.bits, max_bucket_bits))
  low_bits = keys.bits - bucket_bits
  low_mask = (u64(1) << low_bits) - 1
  lowest = pair(keys.lowest, pages.lowest)
  spec split = Split { lowest, low_bits, page_bits: pages.bits }
  prove every link in links { split.fits(link) }
  var (rests, ends) = distribute(
    links,
    1 << bucket_bits,
    link => Int((link >> 32) - u64(keys.lowest)) >> low_bits,
    link => u32.wrap((((link - lowest) >> 32) & low_mask) <<% pages.bits) | u32.wrap(link - lowest),
  )

  spec unsorted = rests
  prove every link in links {
    split.bucket_of(link) == Int((link >> 32) - u64(keys.lowest)) >> low_bits
  }

  prove every bucket in 0..ends.size {
    split.is_bucket(links, bucket, bucket_in(rests, ends, bucket))
  }

  var start: Size = 0, kept: Size = 0
  for bucket, end in ends {
    invariant kept <= start and start == start_in(ends, bucket) and rests.size == links.size
    invariant every at in start..rests.size { rests[at] == unsorted[at] }

    // The front of `links` has those of the earlier buckets, in order.
    invariant split.is_sorted_below(old links, bucket, links[..kept])

    spec done = links[..kept]
    prove rests[start..end] == bucket_in(unsorted, ends, bucket)
    prove split.is_bucket(old links, bucket, rests[start..end])
    if end == start { continue }
    edit own = rests[start..end]
    numbers.sort_u32s(edit own)
    spec in_order = own
    prove split.is_bucket(old links, bucket, own) by {
      split.same_rests(old links, bucket, bucket_in(unsorted, ends, bucket), own)
    }

    count = drop_repeats(edit own)
    prove split.is_bucket(old links, bucket, own[..count]) by {
      split.same_rests(old links, bucket, in_order, own[..count])
    }

    unpack(
      own[..count],
      lowest + ((u64(bucket) << low_bits) << 32),
      pages.bits,
      edit links[kept..kept + count],
    )
    proof split.adds_bucket(old links, bucket, done, own[..count], links[kept..kept + count])
    (start, kept) = (end, kept + count)
  }

  kept
}

// Some page numbers are all at least `lowest`, and exceed it by a number of this many bits.
data Extent { lowest: Page, bits: Int where 0 <= it <= 32 }

spec fn Extent.has(self, page: Page) -> Bool { 0 <= page - @lowest < 1 << @bits }

// Returns the extent of the templates, and that of the pages.
inline fn extents(links: [Pair]) -> (Extent, Extent) {
  require not links.is_empty()
  claim every link in links { result.0.has(key_of(link)) and result.1.has(value_of(link)) }

  var first_key = u32.max_value()
  var last_key: Page = 0
  var first_page = u32.max_value()
  var last_page: Page = 0
  for at, link in links {
    invariant every i in 0..at {
      first_key <= key_of(links[i]) <= last_key and first_page <= value_of(links[i]) <= last_page
    }

    first_key = min(first_key, key_of(link))
    last_key = max(last_key, key_of(link))
    first_page = min(first_page, value_of(link))
    last_page = max(last_page, value_of(link))
  }

  (
    Extent { lowest: first_key, bits: (last_key - first_key).bit_width() },
    Extent { lowest: first_page, bits: (last_page - first_page).bit_width() },
  )
}

inline fn unpack(rests: [u32], lowest: Pair, page_bits: Int, edit links: [Pair]) {
  require rests.size == links.size, 0 <= page_bits <= 32
  claim every i in 0..links.size { links[i] == lowest + spread(rests[i], page_bits) }

  page_mask = (u64(1) << page_bits) - 1
  for i in 0..links.size {
    links[i] = lowest + (((u64(rests[i]) >> page_bits) << 32) | (u64(rests[i]) & page_mask))
  }
}

// A stable counting sort. Returns what's kept of each link, and where each bucket ends.
inline fn distribute(
  links: [Pair],
  buckets: Size,
  bucket_of: fn(Pair) -> Int,
  kept: fn(Pair) -> u32,
) -> (List<u32>, List<u32>) {
  claim result.0.size == links.size and result.1.size == buckets
  claim every bucket in 0..buckets {
    start_in(result.1, bucket) <= result.1[bucket] <= result.0.size
  }

  // Each link is in its own bucket, and nothing else is in any.
  claim every link in links {
    0 <= bucket_of(link) < buckets
      and bucket_in(result.0, result.1, bucket_of(link)).has(kept(link))
  }

  claim every bucket in 0..buckets {
    every item in bucket_in(result.0, result.1, bucket) {
      any link in links { bucket_of(link) == bucket and kept(link) == item }
    }
  }

  var places = List.filled(buckets, u32(0)), items = List.filled(links.size, u32(0)), end: u32 = 0
  spec var keys: [Int] = []
  for at, link in links {
    invariant keys.size == at and are_below(keys, buckets) and places.size == buckets
    invariant every i in 0..at { keys[i] == bucket_of(links[i]) }
    invariant every key in 0..buckets { places[key] == keys.count_of(key) }

    bucket = bucket_of(link)
    places[bucket] += 1
    spec keys = keys + [bucket]
  }

  proof counting_sort.starts_span_all(keys, buckets)
  for at, edit place in places {
    invariant end == start_of(keys, at)
    invariant every key in 0..buckets {
      places[key] == if key < at { start_of(keys, key) } else { keys.count_of(key) }
    }

    proof counting_sort.next_start(keys, at)
    (place, end) = (end, end + place)
  }

  for at, link in links {
    invariant are_next_places(places, keys, at)
      and places.size == buckets
      and items.size == links.size
    invariant every i in 0..at {
      0 <= place_of(keys, i) < items.size and items[place_of(keys, i)] == kept(links[i])
    }

    proof counting_sort.place_is_free(keys, at)
    prove keys[..at + 1] == keys[..at] + [keys[at]]
    edit place = places[bucket_of(link)]
    items[place] = kept(link)
    place += 1
  }

  prove every key in 0..buckets { places[key] == start_of(keys, key + 1) } by {
    counting_sort.next_start(keys, key)
  }

  prove every key in 0..buckets { start_in(places, key) == start_of(keys, key) <= places[key] } by {
    counting_sort.next_start(keys, key)
  }

  prove every i in 0..links.size { bucket_in(items, places, keys[i]).has(kept(links[i])) } by {
    counting_sort.place_is_with_its_key(keys, i)
    prove bucket_in(items, places, keys[i])[place_of(keys, i) - start_of(keys, keys[i])]
      == kept(links[i])
  }

  prove every key in 0..buckets {
    every place in start_of(keys, key)..start_of(keys, key + 1) {
      keys[item_at(keys, place)] == key and kept(links[item_at(keys, place)]) == items[place]
    }
  } by {
    counting_sort.key_at(keys, place, key)
  }

  (items, places)
}

spec fn start_in(ends: [u32], bucket: Int) -> Int {
  if 0 < bucket <= ends.size { ends[bucket - 1] } else { 0 }
}

spec fn bucket_in(items: [u32], ends: [u32], bucket: Int) -> [u32] {
  if 0 <= bucket < ends.size and start_in(ends, bucket) <= ends[bucket] <= items.size {
    items[start_in(ends, bucket)..ends[bucket]]
  } else {
    []
  }
}

// The pages that include each template, in order and without duplicates.
pub data Grouped { pages: List<Page> = [], groups: List<Group> = [] }
pub data Group { template: Page, start: Size, end: Size }

spec fn Group.pages_in(self, pages: [Page]) -> [Page] {
  if @start <= @end <= pages.size { pages[@start..@end] } else { [] }
}

// The groups have each link whose template is below `limit` once, in order, and nothing else.
spec fn are_groups_of(groups: [Group], pages: [Page], links: [Pair], limit: Int) -> Bool {
  (every j in 0..groups.size {
    every i in 0..j { groups[i].template < groups[j].template }
  })
    and (every own in groups { own.template < limit and own.is_group_of(pages, links) })
    and every link in links {
      key_of(link) >= limit or any own in groups { own.template == key_of(link) }
    }
}

spec fn Group.is_group_of(self, pages: [Page], links: [Pair]) -> Bool {
  @start < @end <= pages.size
    and are_users_of(@pages_in(pages), @template, links)
    and rises(@pages_in(pages))
}

// These are the pages that include the template, in any order.
spec fn are_users_of(pages: [Page], template: Page, links: [Pair]) -> Bool {
  (every page in pages { links.has(pair(template, page)) })
    and every link in links { key_of(link) != template or pages.has(value_of(link)) }
}

// If each template's links are in order already, they only have to be brought together.
pub simd fn group(edit links: [Pair]) -> Grouped {
  claim are_groups_of(result.groups, result.pages, old links, 1 << 32)

  if links.is_empty() { return Grouped {} }
  (keys, _) = extents(links)
  if 1 << keys.bits > links.size { return group_by_sorting(edit links) }

  var (pages, ends) =
    distribute(links, 1 << keys.bits, link => Int(key_of(link) - keys.lowest), value_of)
  spec unsorted = pages
  prove every link in links { pair(key_of(link), value_of(link)) == link } by {
    pairs.halves_make_a_pair(link)
  }

  var groups = List<Group>(), start: Size = 0
  for offset, end in ends {
    invariant start == start_in(ends, offset) and pages.size == unsorted.size
    invariant every at in start..pages.size { pages[at] == unsorted[at] }

    // Each earlier template has its group.
    invariant are_groups_of(groups, pages, links, keys.lowest + offset)

    if end == start { continue }
    spec before = pages
    count = put_in_order(edit pages[start..end])
    own = Group { template: keys.lowest + u32(offset), start, end: start + count }
    prove own.is_group_of(pages, links) by {
      same_users(before[start..end], own.pages_in(pages), own.template, links)
    }

    proof adds_group(groups, before, pages, links, keys.lowest + offset, own)
    groups.push(own)
    start = end
  }

  Grouped { pages, groups }
}

// Moves the different pages to the front, in order, and returns how many there are.
inline fn put_in_order(edit pages: [Page]) -> Size {
  claim result <= pages.size and is_set_of(pages[..result], old pages)

  if is_rising(pages) { return pages.size }
  if not pages.is_sorted() { numbers.sort_u32s(edit pages) }
  drop_repeats(edit pages)
}

// It doesn't stop early, so that it's vectorized.
inline fn is_rising(items: [u32]) -> Bool {
  claim result == rises(items)

  var faults: u32 = 0
  for at in 1..items.size { faults |= u32(items[at - 1] >= items[at]) }

  faults == 0
}

// Moves the different items of a sorted slice to the front, and returns how many there are.
inline fn drop_repeats(edit items: [u32]) -> Size {
  claim result <= items.size
  claim if (old items).is_sorted() { is_set_of(items[..result], old items) }

  if is_rising(items) { return items.size }
  var previous = items[0], kept: Size = 1
  for at in 1..items.size {
    invariant 1 <= kept <= at and previous == items[kept - 1] and previous == (old items)[at - 1]
    invariant if (old items).is_sorted() { is_set_of(items[..kept], (old items)[..at]) }

    item = items[at]
    items[kept] = item
    kept += Int(item != previous)
    previous = item
  }

  kept
}

fn group_by_sorting(edit links: [Pair]) -> Grouped {
  claim are_groups_of(result.groups, result.pages, old links, 1 << 32)

  count = sort(edit links)
  sorted = links[..count]
  pages = sorted.map(value_of)
  var groups = List<Group>(), start: Size = 0

  while start < count {
    invariant start == 0 or start == count or key_of(sorted[start - 1]) < key_of(sorted[start])
    invariant are_groups_of(
      groups,
      pages,
      old links,
      if start == count { 1 << 32 } else { key_of(sorted[start]) },
    )

    template = key_of(sorted[start])
    var end = start + 1
    while end < count and key_of(sorted[end]) == template { end += 1 }

    own = Group { template, start, end }
    proof run_is_group(sorted, pages, old links, own)
    groups.push(own)
    start = end
  }

  Grouped { pages, groups }
}
