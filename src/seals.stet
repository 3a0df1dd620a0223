// Seals tie the pieces of an index to its outline, so that a piece of another index is noticed.
//
// A piece is a block, a section's entries or a node, and ends with its checksum. The file is
// divided into spans of one size. A span's seal is a hash of all the pieces that begin in it, and
// is XORed into each of their checksums. The outline has the seals:
//
//   4 bytes each   the seal of each span
//   4 bytes        their number
//   4 bytes        the power of 2 that's the size of a span
//
// So a piece takes no more room and is still checked by itself, and the writer holds back only one
// span. A single seal for the whole file wouldn't be known until it had all been written.
import xxh

pub type SpanBits = Int where 0 <= it <= 32

pub type Seals { span_bits: SpanBits, by_span: List<u32> = [] }

pub fn Seals.new(span_bits: SpanBits) -> Seals { Seals { span_bits } }

pub fn Seals.span_of(self, position: Size) -> Size { position >> @span_bits }

// Seals all the pieces that begin in the next span that has any. The first is at `start` in the
// file, and `ends` has where each ends in `pieces`.
pub fn Seals.add_span(edit self, start: Size, edit pieces: [u8], ends: [Size]) {
  // A CRC won't do, since a piece's own CRC would cancel out its bytes.
  seal = u32.wrap(xxh.xxh64(pieces, u64(start)))
  @by_span.grow_to(@span_of(start) + 1, seal)
  for end in ends { toggle(seal, edit pieces[..end]) }
}

// Takes the seal off the piece that was read at `start`. If that isn't the seal that it was given,
// its checksum is then wrong.
pub inline fn Seals.unseal(self, start: Size, edit piece: [u8]) {
  if @by_span.get(@span_of(start)) is some(seal) { toggle(seal, edit piece) }
}

inline fn toggle(seal: u32, edit bytes: [u8]) {
  bytes.store_le32(bytes.size - 4, bytes.load_le32(bytes.size - 4) ^ seal)
}

pub const footer_bytes = 8

pub fn Seals.encode(self, edit bytes: List<u8>) {
  bytes.put_le32s(@by_span, seal => seal)
  bytes.put_le32(u32(@by_span.size))
  bytes.put_le32(u32(@span_bits))
}

// The size of the encoded seals that end with this footer.
pub fn encoded_size(footer: [u8]) -> Size { 4 * Int(footer.load_le32(0)) + footer_bytes }

pub fn decode(bytes: [u8]) -> Seals? {
  span_bits = try SpanBits.of(bytes.load_le32(bytes.size - 4))
  Seals { span_bits, by_span: bytes[..bytes.size - footer_bytes].load_le32s(seal => seal) }
}
