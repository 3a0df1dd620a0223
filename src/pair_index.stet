// Reads an index in the format "ripple/1", which earlier versions wrote. It has every link as a
// pair, in order:
//
//   each full section   its pairs, and their CRC-32C, seeded with the section's number
//   4 bytes each        the last key of each full section
//   8 bytes each        the pairs that don't fill a section
//   8 bytes             the number of pairs
//   4 bytes             the number of pairs in a full section
//   4 bytes             the CRC-32C of all the above, apart from the full sections
//   8 bytes             "ripple/1"
//
// Numbers are little-endian. A block is the pairs of a section that share a key.
import crc
import io
import ./blocks { Block, entry, link_limit }
import ./formats { trailer_bytes }
import ./index { SectionSize }
import ./pairs { Page, key_of }
import ./scratch { Damaged }
import ./sections { Section }

pub type PairIndex {
  section_size: SectionSize,
  full_sections: Size,
  tail: List<u8>,
  pub readonly last_keys: List<Page>,  // The tail counts as a section, unless it's empty.
}

// Reads and checks just the outline. Each section is checked when it's read.
pub fn open(file: io.File, file_size: Size, trailer: [u8]) -> PairIndex {
  require trailer.size == trailer_bytes

  // The counts have to account for the file's whole size before they're used to allocate anything.
  damaged = Damaged { name: file.name }
  links = Size.of(trailer.load_le64(0)) else fail damaged
  section_size = SectionSize.of(trailer.load_le32(8)) else fail damaged
  full_sections = links / section_size
  keys_end = 4 * full_sections
  tail_end = keys_end + 8 * (links % section_size)
  start = full_sections * (8 * section_size + 4)
  if start + tail_end + trailer_bytes != file_size { fail damaged }

  bytes = file.read_exact(start, tail_end) else fail damaged
  if crc.crc32c(crc.crc32c(0, bytes), trailer[..12]) != trailer.load_le32(12) { fail damaged }
  var last_keys = bytes[..keys_end].load_le32s(key => key)
  if keys_end < tail_end { last_keys.push(key_of(bytes.load_le64(tail_end - 8))) }
  PairIndex { section_size, full_sections, tail: bytes[keys_end..], last_keys }
}

fn PairIndex.section_bytes(self) -> Size { 8 * @section_size + 4 }

fn PairIndex.read_section(self, file: io.File, section: Size) -> List<u8> {
  if section == @full_sections { return @tail }
  size = @section_bytes()
  var bytes = file.read_exact(section * size, size) else fail Damaged { name: file.name }
  if bytes.load_le32(size - 4) != crc.crc32c(u32.wrap(section), bytes[..size - 4]) {
    fail Damaged { name: file.name }
  }

  bytes.truncate(size - 4)
  bytes
}

pub fn PairIndex.section(self, file: io.File, number: Size) -> Section {
  pairs = @read_section(file, number)
  var entries = List<u8>(), from: Size = 0
  while from < pairs.size {
    template = key_of(pairs.load_le64(from))
    var to = from + 8
    end = min(from + 8 * link_limit, pairs.size)
    while to < end and key_of(pairs.load_le64(to)) == template { to += 8 }
    entries.put_le64(entry(template, (to - from) / 8, 4, none))
    from = to
  }

  Section { entries, start: number * @section_bytes(), holds_pairs: true }
}

// Passes `use` each block's position in `blocks`, and the pages that include its template.
pub inline fn PairIndex.read(self, file: io.File, blocks: [Block], use: fn(Size, [Page])) {
  var position: Size = 0
  for neighbors in blocks.chunks_by(block => block.at / @section_bytes()) {
    pairs = @read_section(file, neighbors[0].at / @section_bytes())
    for block in neighbors {
      own = pairs[block.at % @section_bytes()..][..8 * block.links()]
      use(position, own.load_le64s(link => u32.wrap(link)))
      position += 1
    }
  }
}
