import ./pairs { pair }

test "numbers of every length are listed in full" {
  var numbers: List<Page> = [u32.max_value(), 1_234_567_890, 100_000_007]
  for digits in 0..=9 {
    numbers.extend([u32((10).pow(digits) - 1), u32((10).pow(digits))])
  }

  visits = numbers.flat_map(page => numbers.map(via => pair(page, via)))
  depth = each(1, 10, 4_294_967_295)
  var fast: List<u8> = [1], plain: List<u8> = [1]
  list_pages(visits, depth, edit fast)
  plain_list_pages(visits, depth, edit plain)
  expect fast == plain
}
