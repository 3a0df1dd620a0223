// Keeps bytes for later: in memory while there's room, and beyond that in temporary files.
import crc
import file_changes
import io

// A file doesn't hold what was written to it.
pub data Damaged { name: Text }

// Each shelf has its own lock, file and share of the memory, since writes to one file take turns.
pub port Scratch {
  hold(shelf: Int, size: Size) -> Bool
  release(shelf: Int, size: Size)
  write(shelf: Int, bytes: [u8]) -> Size fails io.Error
  read(shelf: Int, at: Size, size: Size, sums: [u32]) -> List<u8> fails io.Error | Damaged
  erase(shelf: Int, at: Size, size: Size)
}

const shelf_count = 8

// What's on disk has a checksum for each sector of this many bytes, and is read in whole sectors.
pub const sector_bytes = 4096

pub locked type Shelf {
  folder: Path,
  room: Size,  // The bytes of memory that aren't in use.
  file: io.File? = none,
  file_size: Size = 0,
  free_slots: Map<Size, List<Size>> = Map(),  // Where they are, by their size.
}

pub fn shelves(folder: Path, memory: Size) -> List<Shelf> {
  List.filled_by(shelf_count, _ => Shelf { folder, room: memory / shelf_count })
}

// With so few sizes, a slot is soon reused. The part that isn't written takes no space on disk.
fn slot_size(size: Size) -> Size { 1 << max(size - 1, 0).bit_width() }

pub Shelf is Scratch {
  fn hold(edit self, _shelf: Int, size: Size) -> Bool {
    if size > @room { return false }
    @room -= size
    true
  }

  fn release(edit self, _shelf: Int, size: Size) { @room += size }

  fn write(edit self, _shelf: Int, bytes: [u8]) -> Size fails io.Error {
    // The file has no name, so its space is freed however the program ends.
    if @file is none { @file = file_changes.create_unnamed(@folder) }
    size = slot_size(bytes.size)
    at = @free_slots.get_or_insert(size, []).pop() else replace(edit @file_size, @file_size + size)
    if @file is some(file) { file.write_at(at, bytes) }
    at
  }

  fn read(self, _shelf: Int, at: Size, size: Size, sums: [u32]) -> List<u8>
      fails io.Error | Damaged {
    file = @file else panic("only what was written is read")
    bytes = file.read_exact(at, size) else fail Damaged { name: file.name }
    if checksums(bytes) != sums { fail Damaged { name: file.name } }
    bytes
  }

  fn erase(edit self, _shelf: Int, at: Size, size: Size) {
    @free_slots.get_or_insert(slot_size(size), []).push(at)
  }
}

fn checksums(bytes: [u8]) -> List<u32> {
  bytes.chunks(sector_bytes).map(sector => crc.crc32c(0, sector))
}

pub type Kept { shelf: Int, pub readonly size: Size, place: Place }
type Place = in_memory(List<u8>) | on_disk(at: Size, sums: List<u32>)

// Jobs that run side by side should give different numbers, so that they use different shelves.
pub fn keep(job: Int, take bytes: List<u8>) -> Kept {
  size = bytes.size
  place: Place = if Scratch.hold(job, size) {
    :in_memory(bytes)
  } else {
    :on_disk(Scratch.write(job, bytes), checksums(bytes))
  }

  Kept { shelf: job, size, place }
}

// Passes `use` the bytes in `from..to`.
pub inline fn Kept.read<T: Owned, E>(self, from: Size, to: Size, use: fn([u8]) -> T fails E) -> T {
  require from <= to <= @size

  match @place {
    :in_memory(bytes) => use(bytes[from..to])
    :on_disk(at, sums) => {
      (first, end) = (from / sector_bytes, to.ceil_div(sector_bytes))
      start = first * sector_bytes
      size = min(end * sector_bytes, @size) - start
      sectors = Scratch.read(@shelf, at + start, size, sums[first..end])
      use(sectors[from - start..to - start])
    }
  }
}

// Gives back its memory or its slot.
pub fn Kept.discard(take self) {
  match @place {
    :in_memory(_) => Scratch.release(@shelf, @size)
    :on_disk(at, _) => Scratch.erase(@shelf, at, @size)
  }
}

// Returns all its bytes, and discards it.
pub fn Kept.into_bytes(take self) -> List<u8> {
  match take @place {
    :in_memory(bytes) => {
      Scratch.release(@shelf, @size)
      bytes
    }
    :on_disk(at, sums) => {
      bytes = Scratch.read(@shelf, at, @size, sums)
      Scratch.erase(@shelf, at, @size)
      bytes
    }
  }
}
