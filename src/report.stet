// The text of a search's answers. Tables have tabs between their columns.
part proofs/report

import ./names { Name }
import ./pairs { Page, Pair, key_of, value_of }
import ./records { Records }
import ./title_list { is_title }
import ./titles { Labels }

// `counts` has the number of pages at depth 1, then at depth 2, and so on.
pub fn counts_by_depth(counts: [Size]) -> Text {
  var text = "depth\tpages\n"
  for at, count in counts { text.add("{at + 1}\t{count}\n") }
  text.add("total\t{counts.sum()}\n")
  text
}

// Says which page a search was for, since a slip would otherwise look like an unused template.
pub fn unused_line(page: Page, title: [u8]?) -> List<u8> {
  which = if title is some(own) { concat(["is titled ", own]) } else { copy "has no title".bytes }
  concat(["ripple: no other page includes page {page}, which ", which, "\n"])
}

pub const list_heading = "page\tdepth\tvia\n"
pub const titled_list_heading = "page\tdepth\tvia\ttitle\tvia_title\n"

// A page number has up to ten digits, and a depth is below the number of pages.
pub const max_line_bytes = 33

pub spec fn listing(visits: [Pair], depth: Int) -> [u8] {
  visits.flat_map(visit => line_of(visit, depth))
}

spec fn line_of(visit: Pair, depth: Int) -> [u8] {
  decimal(key_of(visit))
    + ['\t']
    + signed_decimal(depth)
    + ['\t']
    + decimal(value_of(visit))
    + ['\n']
}

// Adds a line for each visit, with the page that it was reached through.
pub simd fn list_pages(visits: [Pair], depth: Size, edit lines: List<u8>) {
  claim lines == old lines + listing(visits, depth)

  // Stores are of a fixed size, and run on into what follows.
  var middle = [u8(0); 24], at = lines.size
  text = "\t{depth}\t"
  middle[..text.size].copy_from(text)
  lines.grow_by(visits.size * (21 + text.size) + line_room, 0)
  edit bytes = lines[..]
  for done, visit in visits {
    invariant at <= bytes.size and bytes[..at] == old lines + listing(visits[..done], depth)

    size = store_line(edit bytes[at..at + line_room], visit, middle, text.size)
    at += size
  }

  lines.truncate(at)
}

const line_room = 64

// Returns the line's size.
inline fn store_line(edit line: [u8], visit: Pair, middle: [u8; 24], middle_size: Size) -> Size {
  require line.size == line_room, middle_size <= 24
  claim result <= line_room
  claim line[..result]
    == decimal(key_of(visit)) + middle[..middle_size] + decimal(value_of(visit)) + ['\n']

  page_end = store_page(edit line[..16], key_of(visit))
  line[page_end..page_end + 24].copy_from(middle)
  via_start = page_end + middle_size
  end = via_start + store_page(edit line[via_start..via_start + 16], value_of(visit))
  line[end] = '\n'
  end + 1
}

// The value of each of a number's digits, with the first in the lowest byte.
const four_digits: List<u32> = List.filled_by(10_000, n => digits_of(n))

fn digits_of(n: Int) -> u32 {
  u32((n / 1000) | ((n / 100 % 10) << 8) | ((n / 10 % 10) << 16) | ((n % 10) << 24))
}

const zeros: u64 = 0x3030_3030_3030_3030

inline fn eight_digits(number: u32) -> u64 {
  require number < 100_000_000
  claim every k in 0..8 { byte_of(result, k) == digit_of_eight(number, k) }

  proof table_has_digits(number / 10_000)
  proof halves_have_digits(four_digits[number / 10_000], four_digits[number % 10_000], number)
  u64(four_digits[number / 10_000]) | (u64(four_digits[number % 10_000]) << 32)
}

// Returns the number of digits.
inline fn store_page(edit bytes: [u8], page: Page) -> Size {
  require bytes.size == 16
  claim result <= 10 and bytes[..result] == decimal(page)

  if page < 100_000_000 { return store_short(edit bytes, page) }
  count = store_short(edit bytes, page / 100_000_000)
  digits = eight_digits(page % 100_000_000)
  proof as_text(digits, page % 100_000_000, 0)
  bytes.store_le64(count, digits | zeros)
  proof long_decimal(page)
  prove bytes[count..count + 8] == eight_characters(page % 100_000_000)
  count + 8
}

inline fn store_short(edit bytes: [u8], number: u32) -> Size {
  require bytes.size == 16, number < 100_000_000
  claim result <= 8 and (number >= 100 or result <= 2) and bytes[..result] == decimal(number)

  digits = eight_digits(number)
  leading_zeros = (digits | (1 << 56)).trailing_zeros() / 8
  proof counts_leading_zeros(digits)
  proof as_text(digits, number, leading_zeros)
  proof short_decimal(number, leading_zeros)
  bytes.store_le64(0, (digits | zeros) >> (8 * leading_zeros))
  prove every k in 0..8 {
    bytes[k] == byte_of((digits | zeros) >> (8 * leading_zeros), k)
  }

  8 - leading_zeros
}

spec fn titled_line_of(visit: Pair, depth: Int, titles: Records, via_titles: Records) -> [u8] {
  decimal(key_of(visit))
    + ['\t']
    + signed_decimal(depth)
    + ['\t']
    + decimal(value_of(visit))
    + ['\t']
    + (titles.get(key_of(visit)) else [])
    + ['\t']
    + (via_titles.get(value_of(visit)) else [])
    + ['\n']
}

// Returns a line for each visit, which ends with the title of its page and that of its via.
pub fn titled_lines(visits: [Pair], depth: Size, titles: Records, via_titles: Records) -> List<u8> {
  claim result == visits.flat_map(visit => titled_line_of(visit, depth, titles, via_titles))

  var middle = [u8(0); 24], numbers = [u8(0); line_room], lines = List<u8>()
  text = "\t{depth}\t"
  middle[..text.size].copy_from(text)
  lines.reserve_exact(visits.size * max_line_bytes + 2 * titles.encoded_size())
  for visit in visits {
    size = store_line(edit numbers, visit, middle, text.size)
    lines.extend(numbers[..size - 1])
    lines.push('\t')
    lines.extend(titles.get(key_of(visit)) else [])
    lines.push('\t')
    lines.extend(via_titles.get(value_of(visit)) else [])
    lines.push('\n')
  }

  lines
}

fn name_of(page: Page, labels: Labels) -> List<u8> {
  // The name reads back as the page's own title, or else as its number.
  claim if labels.titles.get(page) is some(title) {
    not is_title(title) or (names.parse(result) is some(:title(read_back)) and read_back == title)
  } else {
    names.parse(result) == :number(page)
  }

  claim not result.starts_with("-")

  // As TEMPLATE, it's never short for a title, unless that was looked for and isn't in the index.
  claim if names.short_for(result) is not none {
    labels.titles.get(page) is some(title) and result == title and not labels.shadowed.has(page)
  }

  name: Name = if labels.titles.get(page) is some(title) { :title(title) } else { :number(page) }
  name.written(labels.shadowed.has(page))
}

// Takes the pages from the one that was asked about to the template, or none if there's no chain.
pub fn chain_line(page: Page, chain: List<Page>?, labels: Labels) -> List<u8> {
  var line = name_of(page, labels)
  match chain {
    none => line.extend(" isn't affected")
    some([_]) => line.extend(" is the template")
    some(pages) => for included in pages[1..] {
      line.extend(" -> ")
      line.extend(name_of(included, labels))
    }
  }

  line.push('\n')
  line
}
