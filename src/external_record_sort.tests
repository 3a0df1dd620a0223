import system { FakeDisk }
import ./samples { Few, SmallFanIn, page, records_of }
import ./scratch { Scratch }

with Fs, Disk, FileInfo, FileControl = FakeDisk.new()

test "records come out as a plain sort gives them, however they're divided" (
  batches: List<List<(Few, List<Bool>)>>,
  fan_in: SmallFanIn,
  part_bytes: u8,
  memory: u8,
) {
  lists = batches.map(batch => batch.map(((key, bits)) => (page(key), bits.map(bit => u8(bit)))))
  sizes = Sizes { fan_in, part_bytes }
  var merged = List<(u32, List<u8>)>()
  with Scratch = scratch.shelves("/tmp", 8 * Int(memory)) {
    runs = List.filled_by(lists.size, job => sort_batch(job, records_of(lists[job]), sizes))
    merge(runs, sizes, (key, value) => merged.push((key, copy value)))
  }

  expect merged == lists.flatten().sorted()
}
