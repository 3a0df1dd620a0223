import cores
import system { FakeDisk }

with Fs, Disk, FileInfo, FileControl = FakeDisk.new()

fn numbered(size: Size, seed: Int = 0) -> List<u8> {
  List.filled_by(size, i => u8((i + seed) % 251))
}

fn Kept.whole(self) -> List<u8> { @read(0, @size, bytes => copy bytes) }

test "any part reads back, from memory or from disk"
    with Scratch = shelves("/tmp", each(0, 1 << 20)) {
  bytes = numbered(2 * sector_bytes + 5)
  kept = keep(3, bytes)
  edges = [0, 1, sector_bytes - 1, sector_bytes, sector_bytes + 1, 2 * sector_bytes, bytes.size]
  for from in edges {
    for to in edges.filter(edge => edge >= from) {
      expect kept.read(from, to, part => copy part) == bytes[from..to]
    }
  }
}

test "memory is used until it's full, and again once it's given back"
    with Scratch = shelves("/tmp", 10 * shelf_count) {
  first = keep(0, numbered(10))
  expect first.place is :in_memory(_) and keep(0, numbered(1)).place is :on_disk(_, _)
  if each(false, true) { first.discard() } else { expect first.into_bytes() == numbered(10) }
  expect keep(0, numbered(10)).place is :in_memory(_)
}

test "a slot on disk is reused" with Scratch = shelves("/tmp", 0) {
  keep(0, numbered(100)).discard()
  expect keep(0, numbered(70)).into_bytes() == numbered(70)
  expect keep(0, numbered(120)).place is :on_disk(0, _)
  expect keep(0, numbered(120)).place is :on_disk(128, _)
}

test "jobs that share shelves read back their own bytes" (sizes: [u8; 6], memory: u8) {
  with Scratch = shelves("/tmp", memory) {
    jobs = List.filled_by(sizes.size, job => job)
    simulate(except: [:outage], () => {
      all_kept = cores.map(jobs, job => {
        keep(job % 2, numbered(sizes[job])).discard()
        keep(job % 2, numbered(sizes[job], job))
      }) catch _ {
        return
      }

      for job, kept in all_kept {
        bytes = kept.whole() catch io.Error(_) { return }
        expect bytes == numbered(sizes[job], job)
      }
    })
  }
}

// Returns a shelf whose file has been tampered with, and what it was given.
fn tampered(change: fn(io.File) fails io.Error) -> (Shelf, Kept) {
  bytes = numbered(2 * sector_bytes)
  var shelf = Shelf { folder: "/tmp", room: 0 }
  at = shelf.write(0, bytes)
  change(shelf.file else panic("it was just written"))
  (shelf, Kept { shelf: 0, size: bytes.size, place: :on_disk(at, checksums(bytes)) })
}

test "a changed byte, a sector in the wrong place or a file that's cut short is noticed" {
  at = each(0, 1, sector_bytes - 1, sector_bytes, 2 * sector_bytes - 1)
  (shelf, kept) = tampered(file => match each(0..3) {
    0 => file.write_at(at, [255])
    1 => file.write_at(sector_bytes, numbered(sector_bytes))
    else => file.resize(at)
  })

  with Scratch = take shelf { expect kept.whole() fails Damaged { .. } }
}

test "a full disk fails" with Scratch = shelves("/tmp", 0) {
  Fs.free_bytes = 100
  expect keep(0, numbered(200)) fails io.Error { reason: :full, .. }
}
