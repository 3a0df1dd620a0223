import ./samples { Few, as_pairs, lowest_of_each, sorted_pairs }

fn keys_of(items: [Pair]) -> List<Page> { items.map(item => key_of(item)) }

test "following links finds what a nested loop does" (
  pages: List<(Few, Few)>,
  numbers: List<(Few, Few)>,
) {
  frontier = lowest_of_each(as_pairs(pages), :same_key)
  links = sorted_pairs(numbers)
  var found = List<Pair>()
  (pages_used, links_used) = follow(frontier, links, edit found)
  matching = links.filter(link => keys_of(frontier).has(key_of(link)))
  expect found == matching.map(link => pair(value_of(link), key_of(link)))
  expect pages_used == frontier.size or links_used == links.size
}

test "subtracting leaves what a nested loop does" (
  reached: List<(Few, Few)>,
  earlier: List<(Few, Few)>,
) {
  visits = lowest_of_each(as_pairs(reached), :same_key)
  seen = lowest_of_each(as_pairs(earlier), :same_key)
  var fresh = List<Pair>()
  (visits_used, seen_used) = subtract(visits, seen, edit fresh)
  expect fresh + visits[visits_used..]
    == visits.filter(visit => not keys_of(seen).has(key_of(visit)))
  expect visits_used == visits.size or seen_used == seen.size
}

test "a gallop of any length stops at the first pair of its key" {
  items = List.filled_by(70, i => pair(u32(i / 2), u32(i)))
  for from in 0..items.size {
    for key in from / 2 + 1..40 {
      expect gallop(items, from, u32(key)) == min(2 * key, items.size)
    }
  }
}
