import system { FakeDisk }
import ./samples { Few, SmallBlock, read_all, run_of, sorted_pairs }

with Fs, Disk, FileInfo, FileControl = FakeDisk.new()

test "a run reads back as it was written, however it was batched" (
  numbers: List<(Few, Few)>,
  block_size: SmallBlock,
  batch_size: SmallBlock,
) {
  items = sorted_pairs(numbers)
  run = temporary("/tmp", block_size, add => for batch in items.chunks(batch_size) { add(batch) })
  expect read_all(run) == items
  expect run.size() == items.size
  expect (run.file is none) == (items.size < block_size)
}

test "a run that takes several writes reads back" {
  items = List.filled_by(70_000, i => u64(i) << 31)
  expect read_all(run_of(items, 1000)) == items
}

test "a change to any byte of a block is noticed" {
  run = run_of([1, 2, 3, 4], 2)
  file = try run.file
  at = each(0..40)
  file.write_at(at, [(try file.read_exact(at, 1))[0] ^ 1])
  expect read_all(run) fails Damaged { .. }
}

test "a block in the wrong place is noticed" {
  run = run_of([1, 2, 3, 4], 2)
  file = try run.file
  file.write_at(20, try file.read_exact(0, 20))
  expect read_all(run) fails Damaged { .. }
}

test "a file that's cut short is noticed" {
  run = run_of([1, 2, 3, 4], 2)
  (try run.file).resize(each(0..40))
  expect read_all(run) fails Damaged { .. }
}

test "a seek stops at the first pair of a key, and never goes back" (
  numbers: List<(Few, Few)>,
  keys: List<Few>,
  block_size: SmallBlock,
) {
  var left = sorted_pairs(numbers)
  run = run_of(left, block_size)
  var cursor = run.cursor()
  for key in keys.map(number => samples.page(number)) {
    blocks_read = cursor.blocks_read
    left.retain(item => key_of(item) >= key)
    expect cursor.seek(key) == not left.is_empty()
    expect cursor.rest().first() == left.first() and left.starts_with(cursor.rest())
    expect cursor.blocks_read <= blocks_read + 1
  }
}
