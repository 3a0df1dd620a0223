import system { FakeDisk }
import xxh
import ./pairs { pair }
import ./samples { SmallFormat, links_in, read_links }

with Fs, Disk, FileInfo, FileControl = FakeDisk.new()

test "the format, worked by hand" {
  first: List<u8> = [2, 0, 0, 0, 1, 1]
  second: List<u8> = [4, 0, 0, 0]
  entries: List<u8> = [1, 0x80, 2, 0, 1, 0, 0, 0, 0, 0, 0, 0, 3, 0, 0, 0]
  sums = [crc.crc32c(0, first), crc.crc32c(0, second) ^ 10, crc.crc32c(0, entries)]

  // Both blocks begin in the first span of 16 bytes, and the entries begin at 18.
  both = concat([first, sums[0].le_bytes(), second, sums[1].le_bytes()])
  early = u32.wrap(xxh.xxh64(both, 0))
  late = u32.wrap(xxh.xxh64(concat([entries, sums[2].le_bytes()]), 18))
  item: List<u8> = [38, 0, 0, 0, 0, 0, 0, 0, 3, 0, 0, 0]
  counts: List<u8> = [2, 0, 0, 0, 4, 0, 0, 0, 2, 0, 0, 0, 0, 0, 0, 0, 3, 0, 0, 0]
  outline = concat([item, early.le_bytes(), late.le_bytes(), counts])
  expect SmallFormat.blocks(2, 2, 3).bytes([pair(1, 2), pair(1, 259), pair(3, 4)]) == concat([
    first,
    (sums[0] ^ early).le_bytes(),
    second,
    (sums[1] ^ early).le_bytes(),
    entries,
    (sums[2] ^ late).le_bytes(),
    outline,
    crc.crc32c(0, outline).le_bytes(),
    "ripple/3",
  ])
}

test "the second format, worked by hand" {
  first: List<u8> = [2, 0, 0, 0, 1, 1]
  second: List<u8> = [4, 0, 0, 0]
  entries: List<u8> = [1, 0x80, 2, 0, 1, 0, 0, 0, 0, 0, 0, 0, 3, 0, 0, 0]
  outline: List<u8> = [38, 0, 0, 0, 0, 0, 0, 0, 3, 0, 0, 0, 2, 0, 0, 0, 0, 0, 0, 0, 3, 0, 0, 0]
  bytes = concat([
    first,
    crc.crc32c(0, first).le_bytes(),
    second,
    (crc.crc32c(0, second) ^ 10).le_bytes(),
    entries,
    crc.crc32c(0, entries).le_bytes(),
    outline,
    crc.crc32c(0, outline).le_bytes(),
    "ripple/2",
  ])

  sorted = [pair(1, 2), pair(1, 259), pair(3, 4)]
  io.save("index", bytes)
  expect links_in("index") == sorted
  expect SmallFormat.unsealed(2, 2, 3).bytes(sorted) == bytes
}

test "a block or a section in the wrong place is noticed" {
  // The first link's block, entries or section is copied over the second's.
  (format, from, to, size) = each(
    (SmallFormat.blocks(1, 2, 1), 0, 20, 8),
    (SmallFormat.blocks(1, 2, 1), 8, 28, 12),
    (SmallFormat.unsealed(1, 2, 1), 0, 20, 8),
    (SmallFormat.unsealed(1, 2, 1), 8, 28, 12),
    (SmallFormat.pairs(1), 0, 12, 12),
  )

  var bytes = format.bytes([pair(1, 2), pair(1, 3)])
  bytes.copy_items(from, to, size)
  io.save("index", bytes)
  expect links_in("index") fails Damaged { .. }
}

test "an index that's cut short after it's opened is noticed" {
  opened = each(SmallFormat.blocks(1, 2, 1), :unsealed(1, 2, 1), :pairs(1))
    .index_of([pair(1, 2), pair(1, 3)])
  io.open_to_write("index").resize(each(0..24))
  expect read_links(opened) fails Damaged { .. }
}

test "blocks are read together while they're near, in order and not too many" {
  block = blocks.entry(1, 1001, 4, none)
  starts = [0, 4008, 2 * 4008 + max_gap_bytes, 3 * 4008 + 2 * max_gap_bytes + 1]
  expect one_read(starts.map(at => Block { entry: block, at })) == (3, 3 * 4008 + max_gap_bytes)
  expect one_read([4008, 0].map(at => Block { entry: block, at })) == (1, 4008)
  expect one_read(List.filled_by(20, i => Block { entry: block, at: i * 4008 })) == (17, 17 * 4008)
}
