// An index is a run of links, sorted by the included page, and saved with its outline:
//
//   the full blocks, as runs.stet describes them
//   4 bytes each   the last key of each block
//   8 bytes each   the links that don't fill a block
//   8 bytes        the number of links
//   4 bytes        the number of links in a full block
//   4 bytes        the CRC-32C of all the above, apart from the blocks
//   8 bytes        "ripple/1"
//
// Numbers are little-endian. The outline comes last so that an index is written in one pass.
import crc
import io
import ./pairs { Pair }
import ./runs { BlockSize, Outline, Run, block_bytes }
import ./scratch { Damaged }

const magic = "ripple/1"
const trailer_bytes = 24

pub data NotAnIndex { name: Text }

// Saves the sorted links that `fill` adds, all or nothing, and returns how many there were.
pub fn save<E>(
  path: Path,
  block_size: BlockSize,
  fill: fn(fn([Pair]) fails io.Error) fails E | io.Error,
) -> Size {
  var links: Size = 0
  io.save_with(path, write => {
    outline = runs.encode(block_size, write, fill)
    write(encode_outline(outline))
    links = outline.size()
  })

  links
}

fn encode_outline(outline: Outline) -> List<u8> {
  var bytes = List<u8>()
  bytes.put_le32s(outline.last_keys, key => key)
  bytes.put_le64s(outline.tail, link => link)
  bytes.put_le64(u64(outline.size()))
  bytes.put_le32(u32(outline.block_size))
  bytes.put_le32(crc.crc32c(0, bytes))
  bytes.extend(magic)
  bytes
}

// Reads and checks just the outline. Each block is checked when it's read.
pub fn open(path: Path) -> Run {
  file = io.open(path)
  file_size = file.size()
  if file_size < trailer_bytes { fail NotAnIndex { name: file.name } }
  damaged = Damaged { name: file.name }
  trailer = file.read_exact(file_size - trailer_bytes, trailer_bytes) else fail damaged
  if not trailer.ends_with(magic) { fail NotAnIndex { name: file.name } }

  // The counts have to account for the file's whole size before they're used to allocate anything.
  links = Size.of(trailer.load_le64(0)) else fail damaged
  block_size = BlockSize.of(trailer.load_le32(8)) else fail damaged
  blocks = links / block_size
  keys_end = 4 * blocks
  tail_end = keys_end + 8 * (links % block_size)
  start = blocks * block_bytes(block_size)
  if start + tail_end + trailer_bytes != file_size { fail damaged }

  bytes = file.read_exact(start, tail_end) else fail damaged
  if crc.crc32c(crc.crc32c(0, bytes), trailer[..12]) != trailer.load_le32(12) { fail damaged }
  last_keys = bytes[..keys_end].load_le32s(key => key)
  tail = bytes[keys_end..].load_le64s(link => link)
  Run { outline: Outline { block_size, last_keys, tail }, file }
}
