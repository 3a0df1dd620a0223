part of following

// The counter that `each_counter` gives each page.
spec fn counters_of(pages: [Page]) -> [Int] {
  claim result.size == pages.size
  claim every at in 0..pages.size {
    result[at] / lanes == window_of(pages[at]) and result[at] >= 0
  }

  claim every at in 0..pages.size {
    result[at] == lanes * window_of(pages[at]) + lane_of(at, pages.size)
  }

  range_list(0, pages.size)
    .map(at => lanes * window_of(pages.get(at) else 0) + lane_of(at, pages.size))
}

spec fn lane_of(at: Int, size: Int) -> Int {
  if at < size - size % lanes { at % lanes } else { 0 }
}

// The counters below `limit` say where their pages begin, and the others still count theirs.
spec fn are_starts_below(places: [u32], keys: [Int], limit: Int) -> Bool {
  every key in 0..places.size {
    places[key] == if key < limit { start_of(keys, key) } else { keys.count_of(key) }
  }
}

// Each counter that's used says where its next page goes, once `done` have been placed.
spec fn are_placed(places: [u32], keys: [Int], done: Int) -> Bool {
  0 <= done <= keys.size and every key in keys {
    0 <= key < places.size and places[key] == start_of(keys, key) + keys[..done].count_of(key)
  }
}

// The visits in the order that `distribute` puts them in.
spec fn distributed(pages: [Page], vias: [Page], layout: Layout) -> [Pair] {
  opaque

  claim result.size == pages.size
  claim every place in 0..pages.size {
    result[place] == visit_of(pages, vias, layout, item_at(counters_of(pages), place))
  }

  range_list(0, pages.size).map(place => if 0 <= place < pages.size {
    visit_of(pages, vias, layout, item_at(counters_of(pages), place))
  } else {
    0
  })
}

proof fn is_distributed(pages: [Page], vias: [Page], layout: Layout, visits: [Pair]) {
  spec keys = counters_of(pages)

  require visits.size == pages.size
  require every at in 0..pages.size {
    visits.get(place_of(keys, at)) == visit_of(pages, vias, layout, at)
  }

  claim visits == distributed(pages, vias, layout) and are_visits_of(visits, pages, vias, layout)
}

proof fn window_at(pages: [Page], vias: [Page], layout: Layout, place: Int, window: Int) {
  spec keys = counters_of(pages)

  require 0 <= place < pages.size

  claim (place < start_of(keys, lanes * window))
    == (window_of(key_of(distributed(pages, vias, layout)[place])) < window)

  item = item_at(keys, place)
  counting_sort.place_is_with_its_key(keys, item)
  if keys[item] < lanes * window {
    counting_sort.starts_rise(keys, keys[item] + 1, lanes * window)
  }
}

proof fn counts_window(
  pages: [Page],
  vias: [Page],
  layout: Layout,
  counts: [(Window, Size)],
  window: Window,
) {
  spec sorted = distributed(pages, vias, layout)
  spec start = start_of(counters_of(pages), lanes * window)
  spec end = start_of(counters_of(pages), lanes * (window + 1))

  require pages.size <= 1 << 48, are_counts_of(counts, sorted[..start])

  claim start <= end
  claim if start < end {
    are_counts_of(counts + [(window, end - start)], sorted[..end])
  }

  prove every place in 0..end {
    (place < start) == (window_of(key_of(sorted[place])) < window)
      and window_of(key_of(sorted[place])) <= window
  } by {
    window_at(pages, vias, layout, place, window)
    window_at(pages, vias, layout, place, window + 1)
  }
}

spec fn total_of(counts: [(Window, Size)]) -> Int {
  decreases counts.size

  if counts.size == 0 {
    0
  } else {
    total_of(counts[..counts.size - 1]) + counts[counts.size - 1].1
  }
}

// The counts before a window's add up to where its visits begin.
proof fn window_begins(counts: [(Window, Size)], visits: [Pair], number: Int) {
  require are_counts_of(counts, visits), 0 <= number < counts.size
  decreases counts.size

  spec start = total_of(counts[..number])
  claim 0 <= start < visits.size and window_of(key_of(visits[start])) == counts[number].0
  claim every at in 0..visits.size {
    (at < start) == (window_of(key_of(visits[at])) < counts[number].0)
  }

  (earlier, rest) = (counts[..counts.size - 1], visits[..visits.size - counts[counts.size - 1].1])
  if number < counts.size - 1 { window_begins(earlier, rest, number) }
}
