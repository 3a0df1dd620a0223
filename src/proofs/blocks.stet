part of blocks

// Encodes a template's pages, stamps the blocks as if they began at `start` in a file, and decodes
// them. It's the real code, and it gives back the same pages.
pub fn round_trip(template: Page, pages: [Page], shape: Shape, start: Size) -> List<Page>? {
  claim if rises(pages) { result == pages }

  var encoded = Encoded {}
  _ = encoded.add(template, pages, false, shape)
  var found = List<Page>(), end = encoded.bytes.size
  for number, entry in reverse encoded.entries {
    invariant if rises(pages) {
      end <= encoded.bytes.size
        and found.size <= pages.size
        and found == pages[pages.size - found.size..]
        and are_blocks_of(
          encoded.entries[..number],
          encoded.bytes[..end],
          template,
          pages[..pages.size - found.size],
        )
    }

    size = Block { entry, at: 0 }.size()
    block = Block { entry, at: start + end - size }
    spec stored = if rises(pages) {
      pages[pages.size - found.size - block.links()..pages.size - found.size]
    } else {
      []
    }

    var bytes = copy encoded.bytes[end - size..end], own = List.filled(block.links(), u32(0))
    prove if rises(pages) { spells(entry, bytes, stored) and has_checksum(bytes, 0) }
    spec before = bytes
    block.stamp(edit bytes)
    proof if rises(pages) {
      gaps_kept(before, bytes, block.gap_bytes(), stored, stored.size)
    }

    if block.template() != template or not block.decode(bytes, edit own) { return none }
    found = own + found
    end -= size
  }

  found
}

proof fn gaps_kept(before: [u8], after: [u8], gap_bytes: GapBytes, pages: [Page], count: Int) {
  require has_gaps(before, gap_bytes, pages, count), after.size == before.size
  require every i in 0..min(4 + (count - 1) * gap_bytes, after.size) { after[i] == before[i] }
  claim has_gaps(after, gap_bytes, pages, count)
}

proof fn gap_is_loaded(bytes: [u8], gap_bytes: GapBytes, number: Int) {
  require 1 <= number, 8 + (number - 1) * gap_bytes <= bytes.size
  claim gap_before(bytes, gap_bytes, number)
    == bytes.load_le32(4 + (number - 1) * gap_bytes) & (u32.max_value() >> (32 - 8 * gap_bytes))
}
