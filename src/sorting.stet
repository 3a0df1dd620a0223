// An external sort that drops duplicates.
import parallel
import sorted/numbers
import ./merging { FanIn, Pile, Scratch, merge }
import ./pairs { Duplicates, Pair, keep_lowest }
import ./runs { Run }

// What a sort may use. The defaults suit real disks, and tests make them tiny.
pub data Space {
  scratch: Scratch,
  pairs_in_memory: Size where it >= 1,
  fan_in: FanIn = 64,  // Each run is an open file, and some systems allow only 256.
}

pub type Sorter { space: Space, duplicates: Duplicates, buffer: List<Pair> = [], spilled: Pile }

pub fn Sorter.new(space: Space, duplicates: Duplicates) -> Sorter {
  Sorter { space, duplicates, spilled: Pile.new(space.scratch, space.fan_in, duplicates) }
}

pub fn Sorter.add(edit self, items: [Pair]) {
  var rest = items
  while not rest.is_empty() {
    if @buffer.size == @space.pairs_in_memory { @spill() }
    fitting = rest.first_items(@space.pairs_in_memory - @buffer.size)
    @buffer.extend(fitting)
    rest = rest[fitting.size..]
  }
}

fn Sorter.sort_buffer(edit self) {
  sort_on_all_cores(edit @buffer)
  kept = keep_lowest(edit @buffer, @duplicates)
  @buffer.truncate(kept)
}

fn Sorter.spill(edit self) {
  @sort_buffer()
  run = @space.scratch.write_run(add => add(@buffer))
  @spilled.add(run)
  @buffer.clear()
}

// Passes `emit` all that was added, in order, with only the lowest of any duplicates. No batch is
// larger than a block.
pub fn Sorter.drain<E>(edit self, emit: fn([Pair]) fails E) {
  batch_size = @space.scratch.block_size
  if @spilled.runs.is_empty() {
    @sort_buffer()
    for batch in @buffer.chunks(batch_size) { emit(batch) }
    @buffer.clear()
  } else {
    @spill()
    merge(
      @spilled.runs,
      @duplicates,
      round => for batch in round.chunks(batch_size) { emit(batch) },
    )
    @spilled.clear()
  }
}

// A smaller slice isn't worth sharing between threads.
const min_parallel_size = 1 << 15

// Sorts in place. The library's parallel sorts need a second buffer, which would halve the runs.
// `splits` is how many more times to divide the work, which also bounds the cost of bad pivots.
fn sort_on_all_cores(edit items: [Pair], splits: Size = 4) {
  if splits == 0 or items.size < min_parallel_size {
    numbers.sort_u64s(edit items)
    return
  }

  pivot = estimate_median(items)
  lower = partition(edit items, pivot)
  parallel.parts(edit items, [0, lower, items.size], (_, edit part) => {
    sort_on_all_cores(edit part, splits - 1)
  })
}

fn estimate_median(items: [Pair]) -> Pair {
  require not items.is_empty()

  var sample = List.filled_by(255, i => items[i * (items.size / 255)])
  numbers.sort_u64s(edit sample)
  sample[127]
}

// Moves the items that are below the pivot to the front, without a branch, and returns their
// number.
fn partition(edit items: [Pair], pivot: Pair) -> Size {
  var lower: Size = 0
  for at in 0..items.size {
    item = items[at]
    items[at] = items[lower]
    items[lower] = item
    lower += Int(item < pivot)
  }

  lower
}
