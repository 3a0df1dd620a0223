import system { FakeDisk }
import ./pairs { Pair, key_of, pair }
import ./samples { Few, SmallFormat, frontier_of, links_in, page, read_links, sorted_pairs }

with Fs, Disk, FileInfo, FileControl = FakeDisk.new()

// Returns the links of the blocks that are wanted, and of the others that are read.
fn IndexFile.merged(self, range: Range, scan: Scan, frontier: [Page]) -> (List<Pair>, List<Pair>) {
  var wanted = List<Pair>(), others = List<Pair>()
  _ = @select(range, scan, frontier_of(frontier), step => @read([step.block], (_, pages) => {
    edit found = if step.is_wanted { wanted } else { others }
    found.extend(pages.map(each_page => pair(step.block.template(), each_page)))
  }))

  (wanted, others)
}

test "the merge finds what a nested loop does, and only a scan reads other blocks" (
  numbers: List<(Few, Few)>,
  pages: List<Few>,
  ends: (Few, Few),
  format: SmallFormat,
) {
  all_links = Set.of(sorted_pairs(numbers)).keys()
  range = Range { first: page(min(ends.0, ends.1)), last: page(max(ends.0, ends.1)) }
  frontier = pages.map(number => page(number)).filter(key => range.first <= key <= range.last)
  in_range = all_links.filter(link => range.first <= key_of(link) <= range.last)
  wanted = in_range.filter(link => frontier.has(key_of(link)))
  opened = format.index_of(all_links)
  expect opened.merged(range, :skip_blocks, frontier) == (wanted, [])
  expect opened.merged(range, :everything, frontier)
    == (wanted, in_range.filter(link => not wanted.has(link)))
}

test "an index reads back as it was saved" (numbers: List<(Few, Few)>, format: SmallFormat) {
  links = Set.of(sorted_pairs(numbers)).keys()
  expect read_links(format.index_of(links)) == links
}

fn sample_index() -> List<u8> {
  each(SmallFormat.blocks(2, 2, 2), :unsealed(2, 2, 2), :pairs(2))
    .bytes([pair(1, 2), pair(1, 3), pair(3, 4), pair(5, 6), pair(5, 1 << 20)])
}

test "a change to any bit is noticed" {
  sample = sample_index()
  for bit in 0..sample.size * 8 {
    var bytes = copy sample
    bytes[bit / 8] ^= u8(1) << (bit % 8)
    Fs.files["changed"] = bytes

    // One bit can turn the name of a format into another's.
    if ["ripple/1", "ripple/2", "ripple/3"].any(magic => bytes.ends_with(magic)) {
      expect links_in("changed") fails Damaged { name: "changed" }
    } else {
      expect open("changed") fails NotAnIndex { name: "changed" }
    }
  }
}

test "an index that has lost its start or its end is refused" {
  sample = sample_index()
  lost = each(1..=32)
  io.save("no-start", sample[lost..])
  io.save("no-end", sample[..sample.size - lost])
  expect open("no-start") fails Damaged { .. }
  expect open("no-end") fails NotAnIndex { .. }
}
