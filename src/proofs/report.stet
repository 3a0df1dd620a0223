part of report

// Digit `k` of a number that's padded to eight, counting from the first.
spec fn digit_of_eight(number: Int, k: Int) -> Int {
  match k {
    0 => number / 10_000_000 % 10
    1 => number / 1_000_000 % 10
    2 => number / 100_000 % 10
    3 => number / 10_000 % 10
    4 => number / 1000 % 10
    5 => number / 100 % 10
    6 => number / 10 % 10
    else => number % 10
  }
}

spec fn eight_characters(number: Int) -> [u8] {
  require number >= 0
  claim result.size == 8 and every k in 0..8 { result[k] == '0' + digit_of_eight(number, k) }

  range_list(0, 8).map(k => u8(48 + digit_of_eight(number, k)))
}

spec fn has_four_digits(word: u32, n: Int) -> Bool {
  word == n / 1000 + 0x100 * (n / 100 % 10) + 0x1_0000 * (n / 10 % 10) + 0x100_0000 * (n % 10)
}

proof fn table_has_digits(n: Int) {
  require 0 <= n < 10_000
  claim has_four_digits(four_digits[n], n)
}

proof fn halves_have_digits(high: u32, low: u32, number: Int) {
  require 0 <= number < 100_000_000
  require has_four_digits(high, number / 10_000), has_four_digits(low, number % 10_000)
  claim every k in 0..8 {
    byte_of(u64(high) | (u64(low) << 32), k) == digit_of_eight(number, k)
  }
}

proof fn counts_leading_zeros(digits: u64) {
  spec count = (digits | (1 << 56)).trailing_zeros() / 8
  claim count <= 7 by bits
  claim every k in 0..8 { k >= count or byte_of(digits, k) == 0 } by bits
  claim every k in 0..7 { k != count or byte_of(digits, k) != 0 } by bits
}

proof fn as_text(digits: u64, number: Int, skipped: Int) {
  require number >= 0,
    0 <= skipped < 8,
    every k in 0..8 { byte_of(digits, k) == digit_of_eight(number, k) }
  claim every k in 0..8 - skipped {
    byte_of((digits | zeros) >> (8 * skipped), k) == eight_characters(number)[skipped + k]
  } by {
    digit_as_text(digits, skipped, k)
  }
}

proof fn digit_as_text(digits: u64, skipped: Int, k: Int) {
  require 0 <= skipped < 8, 0 <= k < 8 - skipped, byte_of(digits, skipped + k) < 10
  claim byte_of((digits | zeros) >> (8 * skipped), k) == 48 + byte_of(digits, skipped + k) by bits
}

proof fn short_decimal(number: Int, skipped: Int) {
  require 0 <= number < 100_000_000, 0 <= skipped < 8
  require every k in 0..skipped { digit_of_eight(number, k) == 0 }
  require skipped == 7 or digit_of_eight(number, skipped) != 0
  decreases 8 - skipped
  claim decimal(number) == eight_characters(number)[skipped..] and (number >= 100 or skipped >= 6)

  prove every k in 1..8 {
    digit_of_eight(number / 10, k) == digit_of_eight(number, k - 1)
  }

  if skipped < 7 { short_decimal(number / 10, skipped + 1) }
}

proof fn long_decimal(number: Int) {
  require number >= 100_000_000
  claim decimal(number)
      == decimal(number / 100_000_000) + eight_characters(number % 100_000_000) by {
    unfold decimal(number) 8
  }
}
