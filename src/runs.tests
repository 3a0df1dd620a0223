import system { FakeDisk }
import ./samples { Few, SmallBlock, as_pairs }
import ./scratch { Scratch }

with Fs, Disk, FileInfo, FileControl = FakeDisk.new()

test "any range of a run reads back" (
  near: List<(Few, Few)>,
  far: List<Pair>,
  shift: u8,
  ends: [(Few, Few); 2],
  part_links: SmallBlock,
  fence_links: SmallBlock,
  memory: u8,
) {
  links = Set.of(as_pairs(near) + far.map(link => link >> (shift % 64))).keys().sorted()
  bounds = as_pairs(ends).sorted()
  with Scratch = scratch.shelves("/tmp", memory) {
    run = Run { parts: links.chunks(3 * part_links).map(own => Part.new(0, own, fence_links)) }
    var whole = List<Pair>(), found: List<Pair> = [9]
    run.read(0, u64.max_value(), edit whole)
    run.read(bounds[0], bounds[1], edit found)
    expect whole == links
    expect found[0] == 9 and found[1..] == links.filter(link => bounds[0] <= link <= bounds[1])
  }
}

test "links from a narrow range of pages take few bytes" with Scratch = scratch.shelves("/tmp", 0) {
  links = List.filled_by(1000, i => pair(u32(i * 5000), u32(3_000_000_000 + i * 7919 % 50_000)))
  expect Part.new(0, links, 256).gap_bytes == 4
}
