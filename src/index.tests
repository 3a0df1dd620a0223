import system { FakeDisk }
import ./pairs { pair }
import ./samples { Few, SmallBlock, read_all, sorted_pairs }

with Fs, Disk, FileInfo, FileControl = FakeDisk.new()

fn links_in(path: Path) -> List<Pair> { read_all(open(path)) }

test "an index reads back as it was saved" (numbers: List<(Few, Few)>, block_size: SmallBlock) {
  links = sorted_pairs(numbers)
  expect save("index", block_size, add => add(links)) == links.size
  expect links_in("index") == links
}

fn sample_index() -> List<u8> {
  _ = save("index", 2, add => add([pair(1, 2), pair(3, 4), pair(5, 6)]))
  io.read("index")
}

test "the format, worked by hand" {
  block: List<u8> = [2, 0, 0, 0, 1, 0, 0, 0, 4, 0, 0, 0, 3, 0, 0, 0]
  outline: List<u8> = [3, 0, 0, 0, 6, 0, 0, 0, 5, 0, 0, 0, 3, 0, 0, 0, 0, 0, 0, 0, 2, 0, 0, 0]
  expect sample_index() == concat([
    block,
    crc.crc32c(0, block).le_bytes(),
    outline,
    crc.crc32c(0, outline).le_bytes(),
    "ripple/1",
  ])
}

test "a change to any bit is noticed" {
  sample = sample_index()
  for bit in 0..sample.size * 8 {
    var bytes = copy sample
    bytes[bit / 8] ^= u8(1) << (bit % 8)
    Fs.files["changed"] = bytes
    if bit / 8 < sample.size - magic.size {
      expect links_in("changed") fails Damaged { name: "changed" }
    } else {
      expect open("changed") fails NotAnIndex { name: "changed" }
    }
  }
}

test "an index that has lost its start or its end is refused" {
  sample = sample_index()
  lost = each(1..=32)
  io.save("no-start", sample[lost..])
  io.save("no-end", sample[..sample.size - lost])
  expect open("no-start") fails Damaged { .. }
  expect open("no-end") fails NotAnIndex { .. }
}
