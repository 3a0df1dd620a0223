// An index has the links in order of their templates, as blocks (blocks.stet), in sections:
//
//   each section    its blocks, 8 bytes for each one's entry, and the CRC-32C of the entries,
//                   seeded with the section's number
//   each node       of the titles' trees (trees.stet), and its CRC-32C, seeded with its position
//   12 bytes each   where each section ends, and its last template
//   10 bytes each   the position and the size of the three trees' roots
//   the seals       which are in the checksums of the blocks, entries and nodes too (seals.stet)
//   8 bytes         the number of blocks
//   4 bytes         the number of blocks in a full section
//   4 bytes         the CRC-32C of all the above, apart from the sections
//   8 bytes         "ripple/4"
//
// Numbers are little-endian. The outline comes last so that an index is written in one pass.
// An index without titles is a "ripple/3", which has no nodes or roots. Earlier versions wrote
// "ripple/2", which has no seals either.
import crc
import io
import ./blocks { Block, Encoded, Shape }
import ./formats { Format, trailer_bytes }
import ./pairs { Page }
import ./scratch { Damaged }
import ./seals { Seals, SpanBits }
import ./sections { Section }

const outline_item_bytes = 12

pub type SectionSize = Int where 1 <= it <= 1 << 16

// Where a node is, with its checksum.
pub data Place { at: Size, size: u16 }

const place_bytes = 10

pub fn Place.encode(self, edit bytes: List<u8>) {
  bytes.put_le64(u64(@at))
  bytes.put_le16(@size)
}

pub fn decode_place(bytes: [u8]) -> Place? {
  Place { at: try Size.of(try bytes.le64(0)), size: try bytes.le16(8) }
}

// The trees are written in this order. titles.stet says what's in them.
pub data Roots { titles: Place, namespaces: Place, hashes: Place }

fn Roots.encode(self, edit bytes: List<u8>) {
  for root in [@titles, @namespaces, @hashes] { root.encode(edit bytes) }
}

fn decode_roots(bytes: [u8]) -> Roots? {
  Roots {
    titles: try decode_place(bytes),
    namespaces: try decode_place(bytes[place_bytes..]),
    hashes: try decode_place(bytes[2 * place_bytes..]),
  }
}

// Turns links into an index's bytes. They have to come in order, with no duplicates.
pub type Writer {
  pub readonly shape: Shape,
  section_size: SectionSize,
  template: Page = 0,
  pending: List<Page> = [],  // The template's pages that aren't in a block yet.
  entries: List<u64> = [],   // Of the section that's being filled.
  outline: List<u8> = [],
  seals: Seals,
  unsealed: List<u8> = [],  // The pieces that begin in the latest span.
  piece_ends: List<Size> = [],
  ready: List<u8> = [],
  pub readonly file_size: Size = 0,
  blocks: Size = 0,
  pub readonly links: Size = 0,
}

pub fn Writer.new(
  shape: Shape = Shape {},
  section_size: SectionSize = 512,
  span_bits: SpanBits = 18,
) -> Writer {
  Writer { shape, section_size, seals: Seals.new(span_bits) }
}

pub fn Writer.add_pages(edit self, template: Page, pages: [Page]) {
  if template != @template { @encode_pending(false) }
  @template = template
  for part in pages.chunks(2 * @shape.max_links) {
    @pending.extend(part)
    @encode_pending(true)
  }
}

// The blocks have to hold all the links of their templates.
pub fn Writer.add_blocks(edit self, encoded: Encoded) {
  if encoded.entries.is_empty() { return }
  @encode_pending(false)
  @ready.reserve_exact(
    @unsealed.size + encoded.bytes.size + 12 * encoded.entries.size + 8 * @entries.size + 4
  )
  @place(encoded)
}

fn Writer.encode_pending(edit self, has_more: Bool) {
  var encoded = Encoded {}
  @pending.remove_range(0, encoded.add(@template, @pending, has_more, @shape))
  @place(encoded)
}

fn Writer.place(edit self, encoded: Encoded) {
  var rest = encoded.bytes[..]
  for entry in encoded.entries {
    block = Block { entry, at: @file_size }
    @add_piece(rest[..block.size()])
    block.stamp(edit @unsealed[@unsealed.size - block.size()..])
    rest = rest[block.size()..]
    @entries.push(entry)
    @links += block.links()
    if @entries.size == @section_size { @close_section() }
  }
}

fn Writer.add_piece(edit self, bytes: [u8]) {
  if @seals.span_of(@file_size) > @seals.span_of(@file_size - @unsealed.size) { @close_span() }
  @unsealed.extend(bytes)
  @piece_ends.push(@unsealed.size)
  @file_size += bytes.size
}

fn Writer.close_span(edit self) {
  @seals.add_span(@file_size - @unsealed.size, edit @unsealed, @piece_ends)
  @ready.extend(@unsealed)
  @unsealed.clear()
  @piece_ends.clear()
}

fn Writer.close_section(edit self) {
  last = Block { entry: @entries.last() else return, at: 0 }
  var bytes = List<u8>()
  bytes.put_le64s(@entries, entry => entry)
  bytes.put_le32(crc.crc32c(u32.wrap(@blocks / @section_size), bytes))
  @add_piece(bytes)
  @outline.put_le64(u64(@file_size))
  @outline.put_le32(last.template())
  @blocks += @entries.size
  @entries.clear()
}

fn Writer.close_links(edit self) {
  @encode_pending(false)
  @close_section()
}

// Nodes come after all the links.
pub fn Writer.add_node(edit self, take bytes: List<u8>) -> Place {
  @close_links()
  at = @file_size
  bytes.put_le32(crc.crc32c(u32.wrap(at), bytes))
  @add_piece(bytes)
  Place { at, size: u16(bytes.size) }
}

// Returns the bytes that have been sealed since the last call.
pub fn Writer.take_bytes(edit self) -> List<u8> { @ready.take() }

// Makes the last of the bytes.
pub fn Writer.finish(edit self, roots: Roots? = none) {
  @close_links()
  @close_span()
  var bytes = @outline.take()
  if roots is some(places) { places.encode(edit bytes) }
  @seals.encode(edit bytes)
  bytes.put_le64(u64(@blocks))
  bytes.put_le32(u32(@section_size))
  bytes.put_le32(crc.crc32c(0, bytes))
  format: Format = if roots is none { :untitled } else { :titled }
  bytes.extend(format.magic)
  @ready.extend(bytes)
  @file_size += bytes.size
}

pub type Index {
  section_size: SectionSize,
  ends: List<Size>,
  seals: Seals?,
  pub readonly last_keys: List<Page>,
  pub readonly blocks: Size,
  pub readonly roots: Roots?,
}

// Reads and checks just the outline. Each section's entries, each block and each node are checked
// when they're read.
pub fn open(file: io.File, file_size: Size, trailer: [u8], format: Format) -> Index {
  require trailer.size == trailer_bytes, format is not :pairs

  // The counts have to fit the file's size before they're used to allocate anything.
  damaged = Damaged { name: file.name }
  blocks = Size.of(trailer.load_le64(0)) else fail damaged
  section_size = SectionSize.of(trailer.load_le32(8)) else fail damaged
  item_bytes = outline_item_bytes * blocks.ceil_div(section_size)
  end = file_size - trailer_bytes
  seals_start = item_bytes + if format.has_titles { 3 * place_bytes } else { 0 }
  seal_bytes = if format.has_seals {
    seals.encoded_size(read_before(file, end, seals.footer_bytes))
  } else {
    0
  }

  bytes = read_before(file, end, seals_start + seal_bytes)
  if crc.crc32c(crc.crc32c(0, bytes), trailer[..12]) != trailer.load_le32(12) { fail damaged }

  items = bytes[..item_bytes].chunks(outline_item_bytes).list()
  ends = items.map(item => Size.of(item.load_le64(0)) else fail damaged)
  roots = if format.has_titles {
    some(decode_roots(bytes[item_bytes..]) else fail damaged)
  } else {
    none
  }

  pieces_end = roots.map(last => last.hashes.at + last.hashes.size) else ends.last() else 0
  if pieces_end != end - bytes.size { fail damaged }
  Index {
    section_size,
    ends,
    seals: if format.has_seals {
      some(seals.decode(bytes[seals_start..]) else fail damaged)
    } else {
      none
    },
    last_keys: items.map(item => item.load_le32(8)),
    blocks,
    roots,
  }
}

fn read_before(file: io.File, end: Size, size: Int) -> List<u8> {
  start = Size.of(end - size) else fail Damaged { name: file.name }
  file.read_exact(start, size) else fail Damaged { name: file.name }
}

inline fn Index.unseal(self, at: Size, edit piece: [u8]) {
  if @seals is some(own) { own.unseal(at, edit piece) }
}

// Reads and checks a piece that ends with a CRC-32C from this seed, and returns the rest of it.
fn Index.read_piece(self, file: io.File, at: Int, size: Size, seed: Size) -> List<u8> {
  start = Size.of(at) else fail Damaged { name: file.name }
  checked = Size.of(size - 4) else fail Damaged { name: file.name }
  var bytes = file.read_exact(start, size) else fail Damaged { name: file.name }
  @unseal(start, edit bytes)
  if bytes.load_le32(checked) != crc.crc32c(u32.wrap(seed), bytes[..checked]) {
    fail Damaged { name: file.name }
  }

  bytes.truncate(checked)
  bytes
}

pub fn Index.section(self, file: io.File, number: Size) -> Section {
  size = 8 * min(@section_size, @blocks - number * @section_size) + 4
  entries = @read_piece(file, @ends[number] - size, size, seed: number)
  Section { entries, start: if number == 0 { 0 } else { @ends[number - 1] } }
}

pub fn Index.node(self, file: io.File, place: Place) -> List<u8> {
  @read_piece(file, place.at, place.size, seed: place.at)
}

// Copying this many bytes that aren't needed takes about as long as starting another read.
const max_gap_bytes = 4096
const max_read_bytes = 64 * 1024

// Passes `use` each block's position in `blocks`, and the pages that include its template.
pub inline fn Index.read(self, file: io.File, blocks: [Block], use: fn(Size, [Page])) {
  var bytes = List<u8>(), pages = List<Page>(), first: Size = 0
  while first < blocks.size {
    (count, size) = one_read(blocks[first..])
    start = blocks[first].at
    bytes.grow_to(size, 0)
    if file.read_at(start, edit bytes[..size]) != size { fail Damaged { name: file.name } }
    for position in first..first + count {
      block = blocks[position]
      pages.grow_to(block.links(), 0)
      edit own = bytes[block.at - start..][..block.size()]
      @unseal(block.at, edit own)
      if not block.decode(own, edit pages[..block.links()]) { fail Damaged { name: file.name } }
      use(position, pages[..block.links()])
    }

    first += count
  }
}

// Returns how many of the blocks are near enough to be read at once, and how many bytes that takes.
fn one_read(blocks: [Block]) -> (Size, Size) {
  start = blocks[0].at
  var count: Size = 0, end = start
  for block in blocks {
    if not (end <= block.at <= end + max_gap_bytes) or end - start >= max_read_bytes { break }
    end = block.at + block.size()
    count += 1
  }

  (count, end - start)
}
