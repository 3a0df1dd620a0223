import ./samples { Few, SmallBlock, page }

// Returns the pages of each block, or none if one is damaged.
fn Encoded.decoded(self) -> List<List<Page>>? {
  var lists = List<List<Page>>(), at: Size = 0
  for each_entry in @entries {
    block = Block { entry: each_entry, at }
    var bytes = copy @bytes[at..][..block.size()], pages = List.filled(block.links(), u32(0))
    block.stamp(edit bytes)
    if not block.decode(bytes, edit pages) { return none }
    lists.push(pages)
    at += block.size()
  }

  lists
}

fn encoded(pages: [Page], shape: Shape = Shape {}) -> Encoded {
  var blocks = Encoded {}
  expect blocks.add(7, pages, false, shape) == pages.size
  blocks
}

test "pages read back, and their blocks don't depend on how they arrive" (
  near: List<Few>,
  far: List<Page>,
  max_links: SmallBlock,
  dense_links: SmallBlock,
  first_part: u8,
) {
  pages = Set.of(near.map(number => page(number)) + far).keys().sorted()
  shape = Shape { max_links, dense_links }
  whole = encoded(pages, shape)
  expect whole.decoded()?.flatten() == pages

  var in_parts = Encoded {}
  used = in_parts.add(7, pages.first_items(first_part % 32), true, shape)
  _ = in_parts.add(7, pages[used..], false, shape)
  expect in_parts == whole
}

test "a gap takes the fewest bytes that it can" {
  gap_bytes = each(1..=4)
  gap = u32(each(1 << (8 * gap_bytes - 8), (1 << (8 * gap_bytes)) - 1))
  blocks = encoded([0, gap])
  expect blocks.bytes.size == 8 + gap_bytes and blocks.decoded() == [[0, gap]]
}

test "a dense window has a block of its own" {
  (second, third) = (u32(1 << 18), u32(2 << 18))
  blocks =
    encoded([1, 2, second, second + 1, second + 2, third], Shape { max_links: 9, dense_links: 3 })
  expect blocks.decoded() == [[1, 2], [second, second + 1, second + 2], [third]]
  expect blocks.entries.map(entry => Block { entry, at: 0 }.window() else -1) == [-1, 1, -1]
}

test "a good checksum doesn't excuse pages that are out of range" {
  var outside = encoded([1, 1 << 18])
  outside.entries[0] = entry(7, 2, 3, each(0, 1))
  expect outside.decoded() is none

  var too_large: List<u8> = [255, 255, 255, 255, 1]
  too_large.put_le32(crc.crc32c(0, too_large))
  expect Encoded { entries: [entry(7, 2, 1, none)], bytes: too_large }.decoded() is none
}
