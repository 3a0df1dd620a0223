import system { FakeDisk }
import ./links { Range }
import ./pairs { value_of }
import ./samples { Few, SmallSizes, sorted_pairs }
import ./scratch { Scratch }
import ./windows { first_page_of, last_page_of }

with Fs, Disk, FileInfo, FileControl = FakeDisk.new()

fn Reached.visits_in(self, window: Window, layout: Layout) -> List<Pair> {
  var visits = List<Pair>()
  for segment in @segments {
    last = pair(last_page_of(window), u32.max_value())
    segment.read(pair(first_page_of(window), 0), last, entries => {
      for number in 0..entries.size / layout.bytes { visits.push(layout.load(entries, number)) }
    })
  }

  visits.sorted()
}

test "each link of a wanted block becomes a visit in its page's window" (
  numbers: List<(Few, Few)>,
  layout: Layout,
  small: SmallSizes,
) {
  all_links = Set.of(sorted_pairs(numbers)).keys()
  opened = small.format.index_of(all_links)
  expected = all_links
    .filter(link => key_of(link) % 2 == 1)
    .map(link => pair(value_of(link), if layout is :pairs { key_of(link) } else { 0 }))
    .sorted()

  with Scratch = scratch.shelves("/tmp", small.memory) {
    var plan = Plan.new(0, small.sizes())
    everything = Range { first: 0, last: u32.max_value() }
    _ = opened.select(
      everything,
      :everything,
      page => page,
      page => page % 2 == 1,
      (block, is_wanted) => plan.add(block, is_wanted),
    )
    reached = follow(opened, plan.finish(), layout, small.sizes())
    by_window = expected.group_by(visit => window_of(key_of(visit)))
    expect reached.visits_by_window.size == by_window.size
    for window, visits in by_window {
      expect reached.visits_by_window.get(window) == visits.size
      expect reached.visits_in(window, layout) == visits
    }
  }
}
