import system { FakeDisk }
import ./samples { Few, SmallBlock, SmallFanIn, as_pairs, lowest_of_each, run_of }

with Fs, Disk, FileInfo, FileControl = FakeDisk.new()

fn merged(sources: [Run], duplicates: Duplicates) -> List<Pair> {
  var items = List<Pair>()
  merge(sources, duplicates, batch => items.extend(batch))
  items
}

test "a merge gives each pair once, in order" (
  lists: List<List<(Few, Few)>>,
  duplicates: Duplicates,
  block_size: SmallBlock,
) {
  sources = lists.map(list => run_of(lowest_of_each(as_pairs(list), duplicates), block_size))
  expect merged(sources, duplicates) == lowest_of_each(as_pairs(lists.flatten()), duplicates)
}

test "a pile loses nothing as it merges" (
  numbers: List<(Few, Few)>,
  duplicates: Duplicates,
  block_size: SmallBlock,
  fan_in: SmallFanIn,
) {
  var pile = Pile.new(Scratch { folder: "/tmp", block_size }, fan_in, duplicates)
  items = as_pairs(numbers)
  for item in items { pile.add(run_of([item], block_size)) }
  expect merged(pile.runs, duplicates) == lowest_of_each(items, duplicates)
}

test "a pile holds few runs, however many were added" {
  var pile = Pile.new(Scratch { folder: "/tmp", block_size: 16 }, 10, :same_pair)
  for item in 0..234 { pile.add(run_of([u64(item)], 16)) }
  expect pile.runs.map(run => run.size()) == [100, 100, 10, 10, 10, 1, 1, 1, 1]
}

test "a merge of more rounds than are sorted at once" {
  multiples = [2, 3].map(step => List.filled_by(600 / step, i => u64(i * step)))
  sources = multiples.map(items => run_of(items, 2))
  expect merged(sources, :same_pair) == lowest_of_each(multiples.flatten(), :same_pair)
}
