import system { FakeDisk }
import ./pairs { value_of }
import ./samples { Few, SmallSizes, frontier_of, sorted_pairs }
import ./scratch { Scratch }
import ./sections { Range }
import ./windows { last_page_of }

with Fs, Disk, FileInfo, FileControl = FakeDisk.new()

fn Reached.visits_in(self, opened: IndexFile, window: Window, layout: Layout) -> List<Pair> {
  var visits = List<Pair>()
  for segment in @segments {
    last = pair(last_page_of(window), u32.max_value())
    segment.read(pair(first_page_of(window), 0), last, entries => {
      for number in 0..entries.size / layout.bytes { visits.push(layout.load(entries, number)) }
    })
  }

  for block in @share_of(window).blocks {
    via = if layout is :pairs { block.template() } else { 0 }
    opened.read([block], (_, pages) => visits.extend(pages.map(page => pair(page, via))))
  }

  visits.sorted()
}

test "each link of a wanted block becomes a visit in its page's window" (
  numbers: List<(Few, Few)>,
  layout: Layout,
  small: SmallSizes,
) {
  all_links = Set.of(sorted_pairs(numbers)).keys()
  opened = small.format.index_of(all_links)
  expected = all_links
    .filter(link => key_of(link) % 2 == 1)
    .map(link => pair(value_of(link), if layout is :pairs { key_of(link) } else { 0 }))
    .sorted()

  with Scratch = scratch.shelves("/tmp", small.memory) {
    var plan = Plan.new(0, small.sizes())
    everything = Range { first: 0, last: u32.max_value() }
    frontier = frontier_of(all_links.map(key_of).filter(page => page % 2 == 1))
    _ = opened.select(everything, :everything, frontier, step => plan.add(step))
    reached = follow(opened, plan.finish(), layout, small.sizes())
    by_window = expected.group_by(visit => window_of(key_of(visit)))
    expect reached.windows.size == by_window.size
    for window, visits in by_window {
      expect reached.share_of(window).visits == visits.size
      expect reached.visits_in(opened, window, layout) == visits
    }
  }
}

test "dense blocks are left for their windows, up to a limit" {
  small = SmallSizes { format: :blocks(1, 1, 2), job: 3, few_visits: 1, memory: 0 }
  opened = small.format.index_of(List.filled_by(5, i => pair(1, u32(i))))
  with Scratch = scratch.shelves("/tmp", 0) {
    var plan = Plan.new(0, small.sizes())
    range = Range { first: 1, last: 1 }
    _ = opened.select(range, :skip_blocks, frontier_of([1]), step => plan.add(step))
    reached = follow(opened, plan.finish(), :pairs, small.sizes())
    expect reached.share_of(0).blocks.size == 3
    expect reached.visits_in(opened, 0, :pairs) == List.filled_by(5, i => pair(u32(i), 1))
  }
}
