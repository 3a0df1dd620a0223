// The formats of an index. Its last bytes name its format, and are called its magic.
//
// The last two are the ones that are written. The first two are from earlier versions, and are
// still searched. pair_index.stet describes the first, and index.stet the others.
pub table Format | magic: Str | has_seals: Bool | has_titles: Bool {
  pairs          | "ripple/1" | false           | false
  unsealed       | "ripple/2" | false           | false
  untitled       | "ripple/3" | true            | false
  titled         | "ripple/4" | true            | true
}

pub const magic_bytes = 8

// In every format, the magic ends a trailer of this size, which has some counts and a checksum.
pub const trailer_bytes = 24

// Takes the end of a file. Returns none if that isn't the end of an index.
pub fn named_by(ending: [u8]) -> Format? {
  Format.all.first_where(format => ending.ends_with(format.magic))
}

expect Format.all.all(format => format.magic.size == magic_bytes)
