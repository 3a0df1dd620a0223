part of windows

proof fn bit_of_is_one_bit(word: u32, page: Page) {
  claim (word & bit_of(page) != 0) == has_bit32(word, page % 32) by bits
  claim every k in 0..32 {
    has_bit32(word | bit_of(page), k) == (has_bit32(word, k) or k == page % 32)
  } by bits
}

proof fn bits_of_both(a: u32, b: u32) {
  claim every k in 0..32 {
    has_bit32(a & ~b, k) == (has_bit32(a, k) and not has_bit32(b, k))
  } by bits

  claim every k in 0..32 { has_bit32(a | b, k) == (has_bit32(a, k) or has_bit32(b, k)) } by bits
}

proof fn bits_from(word: u32, page: Page) {
  claim every k in 0..32 {
    has_bit32(word & ~(bit_of(page) - 1), k) == (has_bit32(word, k) and k >= page % 32)
  } by bits
}

proof fn lowest_bit(word: u32) {
  require word != 0
  claim has_bit32(word, word.trailing_zeros()) by bits
  claim every k in 0..32 { k >= word.trailing_zeros() or not has_bit32(word, k) } by bits
}
