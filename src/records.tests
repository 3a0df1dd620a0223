import ./samples { as_list, records_of }

test "the format, worked by hand" {
  bytes: List<u8> = [2, 0, 0, 0, 7, 0, 0, 0, 0, 1, 0, 0, 2, 0, 0, 0, 'a', 'b']
  expect records_of([(7, ['a', 'b']), (256, [])]).encode() == bytes
}

test "records read back, but not if they're cut short or run on" (list: List<(u32, List<u8>)>) {
  bytes = records_of(list).encode()
  expect bytes.size == records_of(list).encoded_size()
  expect decode(bytes).map(found => as_list(found)) == list
  expect decode(bytes + [0]) is none
  for size in 0..bytes.size { expect decode(bytes[..size]) is none }
}
