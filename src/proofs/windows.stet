part of windows

proof fn bit_of_is_one_bit(word: u32, page: Page) {
  claim (word & bit_of(page) != 0) == has_bit32(word, page % 32) by bits
  claim every k in 0..32 {
    has_bit32(word | bit_of(page), k) == (has_bit32(word, k) or k == page % 32)
  } by bits
}

proof fn marks_join(bitmap: [u32], window: Window, from: Int, middle: Int, to: Int) {
  require 0 <= from <= middle <= to <= window_pages
  decreases to - middle
  claim marks_in(bitmap, window, from, to)
    == marks_in(bitmap, window, from, middle) + marks_in(bitmap, window, middle, to)

  if middle < to { marks_join(bitmap, window, from, middle, to - 1) }
}

spec fn low_bits(word: u32, count: Int) -> u32 {
  require 0 <= count <= 32

  u32(u64(word) & ((u64(1) <<% count) -% 1))
}

proof fn one_more_bit(word: u32, count: Int) {
  require 0 <= count < 32
  claim low_bits(word, count + 1).count_ones()
    == low_bits(word, count).count_ones() + Int(has_bit32(word, count))
}

proof fn marks_of_word(bitmap: [u32], window: Window, word: Int, count: Int) {
  require bitmap.size == bitmap_words, 0 <= word < bitmap_words, 0 <= count <= 32
  decreases count
  claim marks_in(bitmap, window, 32 * word, 32 * word + count).size
    == low_bits(bitmap[word], count).count_ones()

  if count > 0 {
    marks_of_word(bitmap, window, word, count - 1)
    one_more_bit(bitmap[word], count - 1)
  }
}

proof fn marks_of_words(bitmap: [u32], window: Window, words: Int) {
  require bitmap.size == bitmap_words, 0 <= words <= bitmap_words
  decreases words
  claim marks_in(bitmap, window, 0, 32 * words).size
    == bitmap[..words].sum(word => word.count_ones())

  if words > 0 {
    marks_of_words(bitmap, window, words - 1)
    marks_of_word(bitmap, window, words - 1, 32)
    marks_join(bitmap, window, 0, 32 * words - 32, 32 * words)
  }
}

proof fn no_marks(bitmap: [u32], window: Window, from: Int, middle: Int, to: Int) {
  require 0 <= from <= middle <= to <= window_pages
  require every offset in middle..to { not has_mark(bitmap, u32(window * window_pages + offset)) }
  decreases to - middle
  claim marks_in(bitmap, window, from, to) == marks_in(bitmap, window, from, middle)

  if middle < to { no_marks(bitmap, window, from, middle, to - 1) }
}
