import random

type Bits = Int where 0 <= it <= 32

// Returns links whose halves each vary in so many bits, at either end of their range.
fn random_links(count: Size, key_bits: Bits, page_bits: Bits, is_high: Bool) -> List<Pair> {
  var rng = random.new(count)
  flip = if is_high { u64.max_value() } else { 0 }
  List.filled_by(
    count,
    _ => pair(u32(rng.below(1 << key_bits)), u32(rng.below(1 << page_bits))) ^ flip,
  )
}

fn check_sorts(links: [Pair]) {
  var sorted = copy links, scrambled = copy links
  count = sort(edit sorted)
  distinct = Set.of(links.sorted()).keys()
  expect sorted[..count] == distinct

  grouped = group(edit scrambled)
  found = grouped.groups.flat_map(
    own => grouped.pages[own.start..own.end].map(page => pair(own.template, page))
  )
  expect found == distinct
  expect grouped.groups.size == Set.of(links.map(key_of)).size
}

test "links of any spread are sorted and grouped" (
  count: u8,
  key_bits: Bits,
  page_bits: Bits,
  is_high: Bool,
) {
  links = random_links(count, key_bits, page_bits, is_high)
  check_sorts(links)
  check_sorts(links.sorted_by(value_of))
}

test "so are enough to fill several buckets" {
  (key_bits, page_bits) =
    each((0, 0), (0, 32), (32, 0), (1, 1), (5, 9), (25, 18), (11, 32), (25, 19), (32, 32))
  check_sorts(random_links(1100, key_bits, page_bits, each(false, true)))
}
