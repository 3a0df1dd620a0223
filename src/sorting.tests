import io
import random
import system { FakeDisk }
import ./samples { Few, SmallSpace, as_pairs, lowest_of_each }

with Fs, Disk, FileInfo, FileControl = FakeDisk.new()

fn Sorter.drained(edit self) -> List<Pair> {
  var items = List<Pair>()
  @drain(batch => items.extend(batch))
  items
}

test "a sorter gives each pair once and in order, each time that it's used" (
  rounds: List<List<(Few, Few)>>,
  duplicates: Duplicates,
  small: SmallSpace,
) {
  var sorter = Sorter.new(small.space(), duplicates)
  for round in rounds {
    items = as_pairs(round)
    for batch in items.chunks(3) {
      sorter.add(batch)
      expect sorter.buffer.size <= small.pairs_in_memory
    }

    expect sorter.drained() == lowest_of_each(items, duplicates)
  }
}

test "a full disk fails the sort" {
  Fs.free_bytes = 100
  var sorter =
    Sorter.new(SmallSpace { block_size: 2, pairs_in_memory: 4, fan_in: 2 }.space(), :same_pair)
  expect sorter.add(List.filled_by(100, i => u64(i))) fails io.Error { reason: :full, .. }
}

test "a list that's long enough to divide among threads is sorted" {
  var rng = random.new(1)
  distinct_values = each(1, 2, 1 << 40)
  var items = List.filled_by(3 * min_parallel_size, _ => u64(rng.below(distinct_values)))
  expected = items.sorted()
  sort_on_all_cores(edit items)
  expect items == expected
}
