// The two merges that a level of the search is made of, on slices that are sorted by key.
//
// Each stops as soon as either slice runs out, and returns how much of each it has used, so that
// the caller can carry on with the next block.
import ./pairs { Page, Pair, key_of, pair, value_of }

spec fn has_key(items: [Pair], key: Page) -> Bool {
  any item in items { key_of(item) == key }
}

spec fn keys_never_fall(items: [Pair]) -> Bool {
  every i in 0..items.size {
    every j in i..items.size { key_of(items[i]) <= key_of(items[j]) }
  }
}

spec fn keys_rise(items: [Pair]) -> Bool {
  every i in 0..items.size {
    every j in i + 1..items.size { key_of(items[i]) < key_of(items[j]) }
  }
}

// Adds a visit to `found` for each link to a page of the frontier.
pub fn follow(frontier: [Pair], links: [Pair], edit found: List<Pair>) -> (Size, Size) {
  claim result.0 == frontier.size or result.1 == links.size

  // It makes up no link.
  claim every visit in found[old found.size..] {
    links.has(pair(value_of(visit), key_of(visit))) and has_key(frontier, value_of(visit))
  }

  // It misses no link.
  claim if keys_never_fall(frontier) and keys_never_fall(links) {
    every link in links {
      if has_key(frontier, key_of(link)) { found.has(pair(value_of(link), key_of(link))) }
    }
  }

  var pages_used: Size = 0, links_used: Size = 0
  while pages_used < frontier.size and links_used < links.size {
    page = key_of(frontier[pages_used])
    link = links[links_used]
    if page == key_of(link) {
      found.push(pair(value_of(link), page))
      links_used += 1
    } else if page < key_of(link) {
      pages_used = gallop(frontier, pages_used, key_of(link))
    } else {
      links_used = gallop(links, links_used, page)
    }
  }

  (pages_used, links_used)
}

// Adds to `fresh` each of the visits whose page hasn't been seen. No two visits may share a page.
pub fn subtract(visits: [Pair], seen: [Pair], edit fresh: List<Pair>) -> (Size, Size) {
  claim result.0 == visits.size or result.1 == seen.size
  claim if keys_rise(visits) and keys_never_fall(seen) {
    fresh == old fresh + visits[..result.0].filter(visit => not has_key(seen, key_of(visit)))
  }

  var visits_used: Size = 0, seen_used: Size = 0, kept = fresh.size
  fresh.grow_by(visits.size, 0)
  while visits_used < visits.size and seen_used < seen.size {
    // What has been passed in `seen` can't match any visit that's left.
    invariant if keys_rise(visits) and keys_never_fall(seen) {
      every i in visits_used..visits.size {
        every j in 0..seen_used { key_of(seen[j]) < key_of(visits[i]) }
      }
    }

    // The two lists interleave at random, so a branch here would often be mispredicted.
    visit = visits[visits_used]
    seen_page = key_of(seen[seen_used])
    fresh[kept] = visit
    kept += Int(key_of(visit) < seen_page)
    visits_used += Int(key_of(visit) <= seen_page)
    seen_used += Int(key_of(visit) >= seen_page)
  }

  fresh.truncate(kept)
  (visits_used, seen_used)
}

// Returns the first position after `from` whose key isn't below `key`, or the slice's size. The
// steps double, so the cost grows only with the logarithm of the distance.
inline fn gallop(items: [Pair], from: Size, key: Page) -> Size {
  require from < items.size, key_of(items[from]) < key
  claim from < result <= items.size and key_of(items[result - 1]) < key

  var below = from, step = 1
  while below + step < items.size and key_of(items[below + step]) < key {
    below += step
    step *= 2
  }

  below
    + 1
    + items[below + 1..min(below + step, items.size)].partition_point(item => key_of(item) < key)
}
