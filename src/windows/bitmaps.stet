part of windows

// A bitmap has a bit for each page of a window. Narrower or wider words take more instructions.
const bitmap_words = window_pages / 32
const bitmap_bytes = 4 * bitmap_words

// A bitmap doesn't say which window it's for, so this is also true of pages in the others.
spec fn has_mark(bitmap: [u32], page: Page) -> Bool {
  bitmap.size == bitmap_words and has_bit32(bitmap[page % window_pages / 32], page % 32)
}

spec fn bytes_have_mark(bitmap: [u8], page: Page) -> Bool {
  bitmap.size == bitmap_bytes
    and has_bit32(bitmap.load_le32(4 * (page % window_pages / 32)), page % 32)
}

fn word_of(page: Page) -> Int {
  claim result == page % window_pages / 32

  Int((page >> 5) & (bitmap_words - 1))
}

fn bit_of(page: Page) -> u32 { u32(1) << (page & 31) }

inline fn mark(edit bitmap: [u32], page: Page) {
  claim if bitmap.size == bitmap_words {
    every other: Page {
      has_mark(bitmap, other)
        == (has_mark(old bitmap, other) or other % window_pages == page % window_pages)
    }
  }

  bitmap[word_of(page)] |= bit_of(page)
}

// Returns true if the page wasn't marked before.
inline fn mark_in_bytes(edit bitmap: [u8], page: Page) -> Bool {
  claim if bitmap.size == bitmap_bytes {
    result == not bytes_have_mark(old bitmap, page) and every other: Page {
      bytes_have_mark(bitmap, other)
        == (bytes_have_mark(old bitmap, other) or other % window_pages == page % window_pages)
    }
  }

  (at, bit) = (4 * word_of(page), bit_of(page))
  word = bitmap.load_le32(at)
  proof bit_of_is_one_bit(word, page)
  bitmap.store_le32(at, word | bit)
  prove bitmap.load_le32(at) == word | bit

  word & bit == 0
}

inline fn is_marked(bitmap: [u32], page: Page) -> Bool {
  claim if bitmap.size == bitmap_words { result == has_mark(bitmap, page) }

  bitmap[word_of(page)] & bit_of(page) != 0
}

fn bitmap_of(pages: [Page]) -> List<u32> {
  claim result.size == bitmap_words
  claim every page: Page {
    has_mark(result, page) == any listed in pages { listed % window_pages == page % window_pages }
  }

  var bitmap = List.filled(bitmap_words, u32(0))
  for page in pages { mark(edit bitmap, page) }

  bitmap
}

simd fn subtract_bitmap(edit reached: [u32], edit seen: [u32]) {
  require reached.size == seen.size
  claim every page: Page {
    has_mark(reached, page) == (has_mark(old reached, page) and not has_mark(old seen, page))
      and has_mark(seen, page) == (has_mark(old reached, page) or has_mark(old seen, page))
  }

  for i in 0..reached.size {
    invariant every j in 0..i {
      reached[j] == (old reached)[j] & ~(old seen)[j]
        and seen[j] == (old reached)[j] | (old seen)[j]
    }

    (reached[i], seen[i]) = (reached[i] & ~seen[i], reached[i] | seen[i])
  }
}

// The marked pages whose offsets in the window are in `from..to`, in order.
spec fn marks_in(bitmap: [u32], window: Window, from: Int, to: Int) -> [Page] {
  require 0 <= from, to <= window_pages
  decreases to - from
  claim rises(result)
  claim every page: Page {
    result.has(page)
      == (window_of(page) == window and from <= page % window_pages < to and has_mark(bitmap, page))
  }

  if to <= from { return [] }
  page = u32(window * window_pages + to - 1)
  marks_in(bitmap, window, from, to - 1) + if has_mark(bitmap, page) { [page] } else { [] }
}

simd fn count_marks(bitmap: [u32]) -> Size {
  require bitmap.size == bitmap_words
  claim result == bitmap.sum(word => word.count_ones())

  var count: Size = 0
  for word in bitmap { count += word.count_ones() }
  count
}

// Returns the marked pages whose offsets in the window are in `from..to`.
inline fn marked_pages(bitmap: [u32], window: Window, from: Size, to: Size) -> List<Page> {
  require bitmap.size == bitmap_words, from <= to <= window_pages, from % 64 == 0, to % 64 == 0
  claim result == marks_in(bitmap, window, from, to)

  var pages = List<Page>()
  pages.reserve_exact(max_few)
  for at in from / 64..to / 64 {
    invariant pages == marks_in(bitmap, window, from, 64 * at)

    var bits = u64(bitmap[2 * at]) | (u64(bitmap[2 * at + 1]) << 32)
    spec var done = 0
    while bits != 0 {
      invariant 0 <= done <= 64 and pages == marks_in(bitmap, window, from, 64 * at + done)
      invariant every k in 0..64 {
        has_bit(bits, k)
          == (k >= done and has_mark(bitmap, u32(window * window_pages + 64 * at + k)))
      }

      bit = masks.first_set_bit(bits)
      proof no_marks(bitmap, window, from, 64 * at + done, 64 * at + bit)
      pages.push(u32(window * window_pages + 64 * at + bit))
      bits = masks.clear_first_set_bit(bits)
      spec done = bit + 1
    }

    proof no_marks(bitmap, window, from, 64 * at + done, 64 * at + 64)
  }

  pages
}
