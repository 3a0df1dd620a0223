import system { FakeDisk }
import ./samples { Few, SmallBlock, SmallFanIn, as_pairs, lowest_of_each }
import ./scratch { Scratch }

with Fs, Disk, FileInfo, FileControl = FakeDisk.new()

fn runs_of(batches: [List<Pair>], sizes: Sizes) -> List<Run> {
  List.filled_by(batches.size, job => {
    var links = copy batches[job]
    sort_batch(job, edit links, sizes)
  })
}

test "the ranges have every link between them, in order" (
  lists: List<List<(Few, Few)>>,
  job_links: SmallBlock,
  fan_in: SmallFanIn,
  part_links: SmallBlock,
  fence_links: SmallBlock,
  memory: u8,
) {
  sizes = Sizes { job_links, fan_in, part_links, fence_links }
  with Scratch = scratch.shelves("/tmp", memory) {
    runs = runs_of(lists.map(list => as_pairs(list)), sizes)
    merged = merge(
      runs,
      sizes,
      List<Pair>(),
      (edit links) => lowest_of_each(links, :same_pair),
      (edit whole, take part) => whole.append(part),
    )
    expect merged == lowest_of_each(as_pairs(lists.flatten()), :same_pair)
  }
}

test "many runs are merged into few, and no range is much larger than a job"
    with Scratch = scratch.shelves("/tmp", 0) {
  sizes = Sizes { job_links: 20, fan_in: 4, part_links: 8, fence_links: 2 }
  few = reduce(
    runs_of(List.filled_by(23, run => List.filled_by(10, i => u64(23 * i + run))), sizes),
    sizes,
  )
  expect few.size == 4
  counts = ranges(few, sizes).map(range => gather(few, range, sizes).size)
  expect counts.sum() == 230 and counts.all(count => count <= 20 + 4 * 2)
}

test "a full disk fails the sort" with Scratch = scratch.shelves("/tmp", 0) {
  Fs.free_bytes = 100
  expect runs_of([List.filled_by(100, i => u64(i) << 20)], Sizes {
    job_links: 4,
    fan_in: 2,
  }) fails io.Error { reason: :full, .. }
}
