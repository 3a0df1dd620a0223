// A segment is a few megabytes of sorted pairs, in memory or on disk, which many cores can read a
// range of at once.
import ./pairs { Pair, pair }
import ./scratch { Kept, sector_bytes }

// An entry is a whole pair, or just its key if the value doesn't matter. Both are little-endian.
pub table Layout | bytes: Size {
  keys           | 4
  pairs          | 8
}

pub inline fn Layout.load(self, entries: [u8], number: Size) -> Pair {
  match self {
    :keys => pair(entries.load_le32(4 * number), 0)
    :pairs => entries.load_le64(8 * number)
  }
}

pub type Segment {
  layout: Layout,
  entries: Kept,
  pub readonly last_pairs: List<Pair>,  // Of each sector, so that the others needn't be read.
}

// The entries only have to be in order as far as the ranges that are read can tell.
pub fn Segment.new(job: Int, layout: Layout, take entries: List<u8>) -> Segment {
  last_pairs = entries.chunks(sector_bytes)
    .map(sector => { layout.load(sector, sector.size / layout.bytes - 1) })

  Segment { layout, entries: scratch.keep(job, entries), last_pairs }
}

// Passes `use` the entries whose pairs are in `first..=last`, unless it's plain that there are
// none.
pub inline fn Segment.read<E>(self, first: Pair, last: Pair, use: fn([u8]) fails E) {
  from = @last_pairs.partition_point(item => item < first) * sector_bytes
  to = (@last_pairs.partition_point(item => item <= last) + 1) * sector_bytes
  if from >= @entries.size { return }

  @entries.read(from, min(to, @entries.size), sectors => {
    start = bytes_before(sectors, @layout, item => item >= first)
    end = bytes_before(sectors, @layout, item => item > last)
    use(sectors[start..end])
  })
}

// Finds the first entry that passes the test, as all the later ones have to.
inline fn bytes_before(entries: [u8], layout: Layout, test: fn(Pair) -> Bool) -> Size {
  var low: Size = 0, high = entries.size / layout.bytes
  while low < high {
    middle = (low + high) / 2
    if test(layout.load(entries, middle)) { high = middle } else { low = middle + 1 }
  }

  low * layout.bytes
}

pub fn Segment.discard(take self) { (take @entries).discard() }
