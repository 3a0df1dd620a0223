part of search

// `Level.next_frontier` has two ways to turn a window's visits into its part of the frontier. The
// two functions here make its calls, without the files, and are proved to meet one description.

// `fresh` has one visit for each page that hasn't been seen, which is its lowest, in order.
spec fn is_next_frontier(fresh: [Pair], visits: [Pair], seen: Seen) -> Bool {
  keys_rise(fresh)
    and (every kept in fresh { visits.has(kept) and not seen.has(key_of(kept)) })
    and every visit in visits {
      seen.has(key_of(visit))
        or any kept in fresh { key_of(kept) == key_of(visit) and kept <= visit }
    }
}

// `after` has the pages of `before` and of the visits, and no others.
spec fn has_seen_both(after: Seen, before: Seen, visits: [Pair], window: Window) -> Bool {
  after.is_valid(window) and every page: Page {
    if window_of(page) == window {
      after.has(page) == (before.has(page) or has_key(visits, page))
    }
  }
}

pub fn sift_by_comparing(_window: Window, visits: [Pair], edit seen: Seen) -> Frontier {
  claim if (old seen).is_valid(_window) and are_in_window(visits, _window) {
    result.is_valid()
      and is_next_frontier(result.visits(), visits, old seen)
      and has_seen_both(seen, old seen, visits, _window)
  }

  var fresh = List<Pair>()
  seen.merge(lowest_visits(copy visits), edit fresh)
  :sorted(fresh)
}

pub fn sift_in_table(window: Window, visits: [Pair], edit seen: Seen) -> Frontier {
  claim if (old seen).is_valid(window) and are_in_window(visits, window) {
    result.is_valid()
      and is_next_frontier(result.visits(), visits, old seen)
      and has_seen_both(seen, old seen, visits, window)
  }

  var table = Table.new(window, true)
  table.add(visits.size, i => (key_of(visits[i]), value_of(visits[i])))
  prove every i in 0..visits.size { table.added[i] == visits[i] } by {
    pairs.halves_make_a_pair(visits[i])
  }

  prove table.added == visits
  seen = table.subtract(seen)
  prove if are_in_window(visits, window) {
    every page: Page {
      if table.holds(page) {
        visits.has(table.kept_visit(page))
          and every visit in visits { key_of(visit) != page or table.kept_visit(page) <= visit }
      }
    }
  }

  :table(table)
}

// The description allows one answer, so the amount of memory, which picks the way, can't change it.
pub proof fn next_frontier_is_unique(a: [Pair], b: [Pair], visits: [Pair], seen: Seen) {
  require is_next_frontier(a, visits, seen), is_next_frontier(b, visits, seen)
  claim a == b
}
