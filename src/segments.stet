// A segment is a few megabytes of sorted pairs, in memory or on disk, which many cores can read a
// range of at once.
import ./pairs { Pair, key_of, pair }
import ./scratch { Kept }

// An entry is a whole pair, or just its key if the value doesn't matter. Both are little-endian.
pub table Layout | bytes: Size {
  keys           | 4
  pairs          | 8
}

pub inline fn Layout.load(self, entries: [u8], number: Size) -> Pair {
  match self {
    :keys => pair(entries.load_le32(4 * number), 0)
    :pairs => entries.load_le64(8 * number)
  }
}

// All of the entries, as pairs.
pub spec fn Layout.loaded(self, entries: [u8]) -> [Pair] {
  claim result.size == entries.size / @bytes
  claim every at in 0..result.size {
    result[at]
      == if self is :keys { pair(entries.load_le32(4 * at), 0) } else { entries.load_le64(8 * at) }
  }

  range_list(0, entries.size / @bytes).map(at => match self {
    :keys => pair(entries.le32(4 * at) else 0, 0)
    :pairs => entries.le64(8 * at) else 0
  })
}

// What an entry keeps of a pair.
pub spec fn Layout.kept_of(self, item: Pair) -> Pair {
  if self is :keys { pair(key_of(item), 0) } else { item }
}

// The entries from `start` on are at least `lowest`, and those before it are less.
pub data Fence { lowest: Pair, start: Size }

pub spec fn Layout.are_fences_of(self, fences: [Fence], items: [Pair]) -> Bool {
  every fence in fences {
    fence.start % @bytes == 0
      and fence.start <= items.size * @bytes
      and every at in 0..items.size { (at * @bytes < fence.start) == (items[at] < fence.lowest) }
  }
}

pub type Segment { layout: Layout, entries: Kept, fences: List<Fence> }

// The entries only have to be in order as far as the ranges that are read can tell. The fences have
// to rise, and should be about a sector apart. A range that's between two needs no search.
pub fn Segment.new(
  job: Int,
  layout: Layout,
  take entries: List<u8>,
  take fences: List<Fence>,
) -> Segment {
  Segment { layout, entries: scratch.keep(job, entries), fences }
}

// Passes `use` the entries whose pairs are in `first..=last`, if there are any.
pub inline fn Segment.read<E>(self, first: Pair, last: Pair, use: fn([u8]) fails E) {
  (from, to) = span_of(@fences, @entries.size, @layout, first, last)
  if from == to { return }

  @entries.read(from, to, entries => {
    (start, end) = find_range(entries, @layout, first, last)
    if start < end { use(entries[start..end]) }
  })
}

// Returns the bytes between the nearest fences, which have every entry in `first..=last`.
inline fn span_of(
  fences: [Fence],
  size: Size,
  _layout: Layout,
  first: Pair,
  last: Pair,
) -> (Size, Size) {
  claim every items: List<Pair> {
    if _layout.are_fences_of(fences, items) and size == items.size * _layout.bytes {
      result.0 % _layout.bytes == 0 and result.1 % _layout.bytes == 0 and every at, item in items {
        if first <= item <= last { result.0 <= at * _layout.bytes < result.1 }
      }
    }
  }

  (
    fences.get(fences.partition_point(fence => fence.lowest <= first) - 1)?.start else 0,
    fences.get(fences.partition_point(fence => fence.lowest <= last))?.start else size,
  )
}

// No pair that passes the test comes before one that doesn't.
spec fn is_divided(items: [Pair], test: fn(Pair) -> Bool) -> Bool {
  every j in 0..items.size {
    every i in 0..j { test(items[j]) or not test(items[i]) }
  }
}

// Returns the bytes of exactly the entries in `first..=last`.
inline fn find_range(entries: [u8], layout: Layout, first: Pair, last: Pair) -> (Size, Size) {
  spec items = layout.loaded(entries)
  claim if is_divided(items, item => item >= first) and is_divided(items, item => item > last) {
    every at, item in items {
      (result.0 <= at * layout.bytes < result.1) == (first <= item <= last)
    }
  }

  (
    bytes_before(entries, layout, item => item >= first),
    bytes_before(entries, layout, item => item > last),
  )
}

// Finds the first entry that passes the test, as all the later ones have to.
inline fn bytes_before(entries: [u8], layout: Layout, test: fn(Pair) -> Bool) -> Size {
  spec items = layout.loaded(entries)
  claim if is_divided(items, test) {
    every at, item in items { (at * layout.bytes >= result) == test(item) }
  }

  var low: Size = 0, high = entries.size / layout.bytes
  if test(layout.load(entries, 0)) { return 0 }
  if not test(layout.load(entries, high - 1)) { return entries.size }
  while low < high {
    invariant if is_divided(items, test) {
      every at, item in items { (at >= low or not test(item)) and (at < high or test(item)) }
    }

    middle = (low + high) / 2
    if test(layout.load(entries, middle)) { high = middle } else { low = middle + 1 }
  }

  low * layout.bytes
}

pub fn Segment.discard(take self) { (take @entries).discard() }
