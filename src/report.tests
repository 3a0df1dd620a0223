import ./pairs { pair }

fn plain_list_pages(visits: [Pair], depth: Size, edit lines: List<u8>) {
  for visit in visits {
    lines.extend("{key_of(visit)}\t{depth}\t{value_of(visit)}\n")
  }
}

test "any visits are listed, at any depth" (visits: List<Pair>, depth: Size, before: List<u8>) {
  var fast = copy before, plain = copy before
  list_pages(visits, depth, edit fast)
  plain_list_pages(visits, depth, edit plain)
  expect fast == plain
}

test "numbers of every length are listed in full" {
  var numbers: List<Page> = [u32.max_value(), 1_234_567_890, 100_000_007]
  for digits in 0..=9 {
    numbers.extend([u32((10).pow(digits) - 1), u32((10).pow(digits))])
  }

  visits = numbers.flat_map(page => numbers.map(via => pair(page, via)))
  depth = each(1, 10, 4_294_967_295)
  var fast: List<u8> = [1], plain: List<u8> = [1]
  list_pages(visits, depth, edit fast)
  plain_list_pages(visits, depth, edit plain)
  expect fast == plain
}
