import system { FakeDisk }
import ./pairs { Pair, key_of, pair }
import ./samples { Few, SmallBlock, page, sorted_pairs }

with Fs, Disk, FileInfo, FileControl = FakeDisk.new()

// Returns the links of the blocks that are wanted, and of the others that are read.
fn Links.merged(self, range: Range, scan: Scan, frontier: [Page]) -> (List<Pair>, List<Pair>) {
  var wanted = List<Pair>(), others = List<Pair>()
  _ = @select(
    range,
    scan,
    lowest => frontier.filter(each_page => each_page >= lowest).min(),
    template => frontier.has(template),
    (block, is_wanted) => @read([block], (_, pages) => {
      edit found = if is_wanted { wanted } else { others }
      found.extend(pages.map(each_page => pair(block.template(), each_page)))
    }),
  )

  (wanted, others)
}

test "the merge finds what a nested loop does, and only a scan reads other blocks" (
  numbers: List<(Few, Few)>,
  pages: List<Few>,
  ends: (Few, Few),
  block_size: SmallBlock,
) {
  all_links = Set.of(sorted_pairs(numbers)).keys()
  _ = index.save("index", block_size, add => add(all_links))
  range = Range { first: page(min(ends.0, ends.1)), last: page(max(ends.0, ends.1)) }
  frontier = pages.map(number => page(number)).filter(key => range.first <= key <= range.last)
  in_range = all_links.filter(link => range.first <= key_of(link) <= range.last)
  wanted = in_range.filter(link => frontier.has(key_of(link)))
  links = open("index")
  expect links.merged(range, :skip_blocks, frontier) == (wanted, [])
  expect links.merged(range, :everything, frontier)
    == (wanted, in_range.filter(link => not wanted.has(link)))
}
