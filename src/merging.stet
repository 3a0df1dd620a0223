// Merges sorted runs into one, without duplicates.
import io
import parallel
import sorted/numbers
import ./pairs { Duplicates, Pair, keep_lowest }
import ./runs { BlockSize, Cursor, Run }

// A round averages a block of pairs. This many are sorted side by side, on all cores.
const rounds_at_once = 64

// Passes `emit` the pairs of all the runs in order, with only the lowest of any duplicates. No run
// may have duplicates within itself.
//
// A heap would mispredict a branch or more for every pair. Instead, each round gathers all that's
// certain to come before the blocks that haven't been read, and gives it to a vector sort.
pub fn merge<E>(sources: [Run], duplicates: Duplicates, emit: fn([Pair]) fails E) {
  var cursors = sources.map(run => run.cursor()), gathered = List<Pair>()
  loop {
    var bounds: List<Int> = [0]
    while bounds.size <= rounds_at_once and gather_round(edit cursors, duplicates, edit gathered) {
      bounds.push(gathered.size)
    }

    if gathered.is_empty() { return }
    sizes = parallel.map_parts(edit gathered, bounds, (_, edit round) => {
      numbers.sort_u64s(edit round)
      keep_lowest(edit round, duplicates)
    })

    for number, size in sizes { emit(gathered[bounds[number]..][..size]) }
    gathered.clear()
  }
}

// Moves pairs to `out` as far as the end of whichever current block ends first. Duplicates always
// go in the same round. Returns false if there were none left.
fn gather_round(edit cursors: [Cursor], duplicates: Duplicates, edit out: List<Pair>) -> Bool {
  var first_end: u64? = none
  for edit cursor in cursors {
    if cursor.has_more() and cursor.rest().last() is some(last) {
      end = duplicates.identity(last)
      first_end = min(first_end else end, end)
    }
  }

  bound = first_end else return false
  for edit cursor in cursors {
    count = cursor.rest().partition_point(item => duplicates.identity(item) <= bound)
    out.extend(cursor.rest()[..count])
    cursor.advance(count)
  }

  true
}

// How many runs are merged at a time.
pub type FanIn = Int where it >= 2

// Where temporary runs go, and the size of their blocks.
pub data Scratch { folder: Path, block_size: BlockSize }

pub fn Scratch.write_run<E>(self, fill: fn(fn([Pair]) fails io.Error) fails E | io.Error) -> Run {
  runs.temporary(@folder, @block_size, fill)
}

// Runs that are merged as they're added, as digits are carried in counting. After n have been
// added, it holds fewer than `fan_in` for each digit of n in that base, and no pair has been
// rewritten more than once for each.
pub type Pile {
  scratch: Scratch,
  fan_in: FanIn,
  duplicates: Duplicates,
  added: Size = 0,
  pub readonly runs: List<Run> = [],  // The oldest is first.
}

pub fn Pile.new(scratch: Scratch, fan_in: FanIn, duplicates: Duplicates) -> Pile {
  Pile { scratch, fan_in, duplicates }
}

pub fn Pile.add(edit self, take run: Run) {
  @runs.push(run)
  @added += 1
  var carry = @added
  while carry % @fan_in == 0 {
    newest = @runs.split_off(@runs.size - @fan_in)
    merged = @scratch.write_run(add => merge(newest, @duplicates, add))

    @runs.push(merged)
    carry /= @fan_in
  }
}

pub fn Pile.clear(edit self) {
  @runs.clear()
  @added = 0
}
