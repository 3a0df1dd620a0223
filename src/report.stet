// The text of a search's answers. Tables have tabs between their columns.
import ./pairs { Page, Pair, key_of, value_of }

// `counts` has the number of pages at depth 1, then at depth 2, and so on.
pub fn counts_by_depth(counts: [Size]) -> Text {
  var text = "depth\tpages\n"
  for at, count in counts { text.add("{at + 1}\t{count}\n") }
  text.add("total\t{counts.sum()}\n")
  text
}

pub const list_heading = "page\tdepth\tvia\n"

// A page number has up to ten digits, and a depth is below the number of pages.
pub const max_line_bytes = 33

// Adds a line for each visit, with the page that it was reached through.
pub simd fn list_pages(visits: [Pair], depth: Size, edit lines: List<u8>) {
  tested claim same as plain_list_pages

  // Stores are of a fixed size, and run on into what follows.
  var middle = [u8(0); 24], at = lines.size
  text = "\t{depth}\t"
  middle[..text.size].copy_from(text)
  lines.grow_by(visits.size * (21 + text.size) + line_room, 0)
  edit bytes = lines[..]
  for visit in visits {
    edit line = bytes[at..at + line_room]
    page_end = store_page(edit line[..16], key_of(visit))
    line[page_end..page_end + 24].copy_from(middle)
    via_start = page_end + text.size
    end = via_start + store_page(edit line[via_start..via_start + 16], value_of(visit))
    line[end] = '\n'
    at += end + 1
  }

  lines.truncate(at)
}

const line_room = 64

fn plain_list_pages(visits: [Pair], depth: Size, edit lines: List<u8>) {
  for visit in visits {
    lines.extend("{key_of(visit)}\t{depth}\t{value_of(visit)}\n")
  }
}

// The value of each of a number's digits, with the first in the lowest byte.
const four_digits: List<u32> = List.filled_by(10_000, n => {
  u32((n / 1000) | ((n / 100 % 10) << 8) | ((n / 10 % 10) << 16) | ((n % 10) << 24))
})

const zeros: u64 = 0x3030_3030_3030_3030

inline fn eight_digits(number: u32) -> u64 {
  require number < 100_000_000

  u64(four_digits[number / 10_000]) | (u64(four_digits[number % 10_000]) << 32)
}

// Returns the number of digits.
inline fn store_page(edit bytes: [u8], page: Page) -> Size {
  require bytes.size == 16

  if page < 100_000_000 { return store_short(edit bytes, page) }
  count = store_short(edit bytes, page / 100_000_000)
  bytes.store_le64(count, eight_digits(page % 100_000_000) | zeros)
  count + 8
}

inline fn store_short(edit bytes: [u8], number: u32) -> Size {
  require bytes.size == 16, number < 100_000_000

  digits = eight_digits(number)
  leading_zeros = (digits | (1 << 56)).trailing_zeros() / 8
  bytes.store_le64(0, (digits | zeros) >> (8 * leading_zeros))
  8 - leading_zeros
}

// Takes the pages from the one that was asked about to the template, or none if there's no chain.
pub fn chain_line(page: Page, chain: List<Page>?) -> Text {
  match chain {
    none => "{page} isn't affected\n"
    some([_]) => "{page} is the template\n"
    some(pages) => {
      var line = "{page}"
      for included in pages[1..] { line.add(" -> {included}") }
      line + "\n"
    }
  }
}
