// An external sort of links that drops duplicates. Each core sorts batches into runs, and then
// merges a range of all the runs at a time.
import io
import sorted/numbers
import ./in_memory_link_sort
import ./jobs { Canceled }
import ./pairs { Pair }
import ./runs { Part, Run }
import ./scratch { Damaged }

// The defaults suit real disks, and tests make them tiny.
pub data Sizes {
  job_links: Size where it >= 1,
  fan_in: Size where it >= 2,  // How many runs are merged at a time.
  part_links: Size where it >= 1 = 1 << 15,
  fence_links: Size where it >= 1 = 1 << 8,
}

pub fn sort_batch(job: Size, edit links: [Pair], sizes: Sizes) -> Run {
  kept = in_memory_link_sort.sort(edit links)
  Run {
    parts: links[..kept].chunks(sizes.part_links).map(own => Part.new(job, own, sizes.fence_links)),
  }
}

// Passes `work` the links of each range in turn, which are in order within each run's part of them,
// and adds up its results in order.
pub inline fn merge<T: Owned, R: Copy + Owned, E: Copy>(
  take runs: List<Run>,
  sizes: Sizes,
  take total: T,
  work: concurrent fn(edit List<Pair>) -> R fails E | io.Error | Damaged | Canceled,
  add: concurrent fn(edit T, take R) fails E | io.Error | Damaged | Canceled,
) -> T {
  few = reduce(runs, sizes)
  jobs.fold(ranges(few, sizes), 2, total, (_, take range) => {
    var links = gather(few, range, sizes)
    work(edit links)
  }, add)
}

// Merges runs until there are few enough that a range has a worthwhile piece of each.
fn reduce(take runs: List<Run>, sizes: Sizes) -> List<Run> {
  while runs.size > sizes.fan_in {
    later = runs.split_off(min(sizes.fan_in, runs.size - sizes.fan_in + 1))
    oldest = replace(edit runs, later)
    runs.push(
      jobs.fold(
        ranges(oldest, sizes),
        4,
        Run {},
        (job, take range) => {
          var links = gather(oldest, range, sizes)
          sort_batch(job, edit links, sizes)
        },
        (edit whole, take part) => whole.parts.append(take part.parts),
      )
    )

    for run in take oldest { run.discard() }
  }

  runs
}

data Range { first: Pair, last: Pair }

// The ranges follow each other, from the lowest pair to the highest.
spec fn cover_all_pairs(ranges: [Range]) -> Bool {
  ranges.size > 0
    and ranges[0].first == 0
    and ranges[ranges.size - 1].last == u64.max_value()
    and (every range in ranges { range.first <= range.last })
    and every at in 1..ranges.size { ranges[at].first == ranges[at - 1].last + 1 }
}

// Divides all pairs into ranges that each have about a job's worth of the links.
fn ranges(runs: [Run], sizes: Sizes) -> List<Range> {
  claim cover_all_pairs(result)

  var samples = List<Pair>(), ranges: List<Range> = [Range { first: 0, last: u64.max_value() }]
  samples.reserve_exact(runs.sum(run => run.parts.sum(part => part.fences.size)))
  for run in runs {
    for part in run.parts { samples.extend(part.fences) }
  }

  numbers.sort_u64s(edit samples)
  for group in samples.chunks(sizes.job_links.ceil_div(sizes.fence_links)) {
    edit previous = ranges[ranges.size - 1]
    if group[0] <= max(previous.first, samples[0]) { continue }
    previous.last = group[0] - 1
    ranges.push(Range { first: group[0], last: u64.max_value() })
  }

  ranges
}

// Returns each run's links in the range, one run after another.
fn gather(runs: [Run], range: Range, sizes: Sizes) -> List<Pair> {
  var links = List<Pair>()
  if runs.size > 1 { links.reserve_exact(sizes.job_links + sizes.job_links / 8) }
  for run in runs { run.read(range.first, range.last, edit links) }
  links
}
