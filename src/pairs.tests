import ./samples { Few, sorted_pairs }

test "a pair holds the largest page numbers" {
  largest = pair(4_294_967_295, 4_294_967_294)
  expect key_of(largest) == 4_294_967_295 and value_of(largest) == 4_294_967_294
  expect pair(0, 4_294_967_295) < pair(1, 0)
}

test "only the lowest of each group of duplicates is kept" (
  numbers: List<(Few, Few)>,
  duplicates: Duplicates,
) {
  var items = sorted_pairs(numbers)
  expected = samples.lowest_of_each(items, duplicates)
  kept = keep_lowest(edit items, duplicates)
  expect items[..kept] == expected
}
