// The two merges that a level of the search is made of, on slices that are sorted by key.
//
// Each stops as soon as either slice runs out, and returns how much of each it has used, so that
// the caller can carry on with the next block.
import ./pairs { Pair, key_of, pair, value_of }

// Adds a visit to `found` for each link to a page of the frontier.
pub fn follow(frontier: [Pair], links: [Pair], edit found: List<Pair>) -> (Size, Size) {
  var pages_used: Size = 0, links_used: Size = 0
  while pages_used < frontier.size and links_used < links.size {
    page = key_of(frontier[pages_used])
    link = links[links_used]
    if page < key_of(link) {
      pages_used += 1
    } else {
      if page == key_of(link) { found.push(pair(value_of(link), page)) }
      links_used += 1
    }
  }

  (pages_used, links_used)
}

// Adds to `fresh` each of the visits whose page hasn't been seen.
pub fn subtract(visits: [Pair], seen: [Pair], edit fresh: List<Pair>) -> (Size, Size) {
  var visits_used: Size = 0, seen_used: Size = 0
  while visits_used < visits.size and seen_used < seen.size {
    visit = visits[visits_used]
    seen_page = key_of(seen[seen_used])
    if seen_page < key_of(visit) {
      seen_used += 1
    } else {
      if seen_page != key_of(visit) { fresh.push(visit) }
      visits_used += 1
    }
  }

  (visits_used, seen_used)
}
