// Parses links as text. Each line is a page's number and then the number of a page that it
// includes, with spaces or tabs between them. A # begins a comment, and blank lines are ignored.
import masks
import ./pairs { Page, Pair, pair }

pub table Problem     | message: LogLine {
  not_a_link          | "expected two page numbers: a page, and the template that it includes"
  page_too_large      | "a page number can be at most 4294967295"
  too_long            | "the line is too long to be a link"
  no_newline          | "the line doesn't end with a newline, so the list may be cut short"
  lone_cr             | "a CR has to be directly before an LF, even in a comment"

  // Only a list of titles has these.
  not_an_entry        | "expected two numbers and a title, with one tab between each"
  entry_too_long      | "the line is too long to be an entry"
  namespace_too_large | "a namespace number can be at most 65535"
  title_size          | "a title has to be 1 to 300 bytes"
  title_not_utf8      | "a title has to be UTF-8"
  title_control       | "a title can't have a control character"
  title_colon         | "a title can't begin with a colon"
}

// Parsing stops at the first problem, which is on the line after the good ones.
pub data Parsed { good_lines: Size = 0, problem: Problem? = none }

// Adds the links to `links`, each with the included page as its key. A line's size includes its
// newline, which even the last has to have.
pub fn parse(text: [u8], max_line_bytes: Size, edit links: List<Pair>) -> Parsed {
  // Text that ends within a line is never accepted.
  claim if result.problem is none { begins_line(text, text.size) }

  var good_lines: Size = 0, at: Size = 0, next_try: Size = 0
  while at < text.size {
    // Each way of reading a line stops just after its newline.
    invariant begins_line(text, at)

    if at >= next_try and max_line_bytes >= max_short_bytes {
      (count, size) = short_lines(text[at..], edit links)
      good_lines += count
      at += size

      // Where few lines are short, looking for them would only waste time.
      next_try = if count < 12 { at + 512 } else { at + 1 }
    }

    if at + window_bytes <= text.size
        and usual_line(text[at..at + window_bytes]) is some((link, size))
        and size <= max_line_bytes {
      links.push(link)
      at += size
    } else {
      end = at + text[at..].find_or_end('\n')
      if min(end + 1, text.size) - at > max_line_bytes {
        return Parsed { good_lines, problem: :too_long }
      }

      if end == text.size { return Parsed { good_lines, problem: :no_newline } }
      link = parse_line(text[at..end]) catch problem { return Parsed { good_lines, problem } }
      if link is some(found) { links.push(found) }
      at = end + 1
    }

    good_lines += 1
  }

  Parsed { good_lines }
}

spec fn begins_line(text: [u8], at: Int) -> Bool {
  at == 0 or (0 < at <= text.size and text[at - 1] == '\n')
}

// A short line is two numbers of up to eight digits, with one blank between them and then a
// newline.
const max_short_bytes = 18

// Three short lines fit in a row of 64 bytes, and their loads in a little more.
const row_bytes = 80
const rows_at_once = 100

// Adds the links of the short lines that the text begins with, three at a time, apart from those
// near its end. Returns their number and their size.
simd fn short_lines(text: [u8], edit links: List<Pair>) -> (Size, Size) {
  claim begins_line(text, result.1)

  var words = [u64(0); 6 * rows_at_once], at: Size = 0, count: Size = 0
  loop {
    var rows = 0
    while rows < rows_at_once and at + row_bytes <= text.size {
      at += three_lines(text[at..at + row_bytes], edit words[6 * rows..6 * rows + 6]) else break
      rows += 1
    }

    start = links.size
    links.grow_by(3 * rows, 0)
    join_digits(words[..6 * rows], edit links[start..])
    count += 3 * rows
    if rows < rows_at_once { return (count, at) }
  }
}

// Stores the digits of six numbers, with the last of each in the highest byte of its word, and
// returns the size of their lines.
inline fn three_lines(row: [u8], edit words: [u64]) -> Size? {
  require row.size == row_bytes, words.size == 6
  claim if result is some(size) { size > 0 and begins_line(row, size) }

  var ends = masks.bitmask_x64(at => row[at] -% '0' > 9), start: Size = 0
  for number in 0..6 {
    end = ends.trailing_zeros()
    ends = masks.clear_first_set_bit(ends)
    if not (1 <= end - start <= 8) { return none }
    if number % 2 == 0 {
      if row[end] != ' ' and row[end] != '\t' { return none }
    } else if row[end] != '\n' {
      return none
    }

    words[number] = row.load_le64(start) <<% (64 - 8 * (end - start))
    start = end + 1
  }

  start
}

// Turns each two words of digits, a page's and its template's, into a link.
inline fn join_digits(words: [u64], edit links: [Pair]) {
  require words.size == 2 * links.size

  for i in 0..links.size {
    links[i] = (value_of_digits(words[2 * i + 1]) << 32) | value_of_digits(words[2 * i])
  }
}

// This is `eight_digits` for text, with multiplications that are narrow enough for vectors.
inline fn value_of_digits(word: u64) -> u64 {
  twos = (word & 0x000f_000f_000f_000f) * 10 + ((word >> 8) & 0x000f_000f_000f_000f)
  fours = (twos & 0x0000_00ff_0000_00ff) * 100 + ((twos >> 16) & 0x0000_00ff_0000_00ff)
  (fours & 0xffff) * 10_000 + ((fours >> 32) & 0xffff)
}

// This has room for two numbers of ten digits, and for the loads that reach past them.
const window_bytes = 32

// Reads a line that's just two numbers with one blank between them, and returns its link and its
// size with the newline. Any other line is left to `parse_line`.
inline fn usual_line(window: [u8]) -> (Pair, Size)? {
  require window.size == window_bytes
  claim if result is some((_, size)) { size > 0 and begins_line(window, size) }

  (page, page_digits) = try leading_page(window[..16])
  if not blanks.has(window[page_digits]) { return none }
  start = page_digits + 1
  (template, template_digits) = try leading_page(window[start..start + 16])
  var end = start + template_digits
  if window[end] == '\r' { end += 1 }
  if window[end] != '\n' { return none }
  (pair(template, page), end + 1)
}

type DigitCount = Int where 1 <= it <= 10

// Reads up to ten digits, the first eight of them at once. Returns their value and their number.
inline fn leading_page(bytes: [u8]) -> (Page, DigitCount)? {
  require bytes.size == 16

  // Digits become 0 to 9. Adding 0x76 sets the top bit of any larger byte that lacks it, and a
  // carry can only spoil the bytes after one that isn't a digit.
  digits = bytes.load_le64(0) ^ 0x3030_3030_3030_3030
  others = ((digits +% 0x7676_7676_7676_7676) | digits) & 0x8080_8080_8080_8080
  var count = others.trailing_zeros() / 8
  if count == 0 { return none }

  // The shift drops what follows the digits, and puts zeros before them.
  var value = eight_digits(digits <<% (64 - 8 * count))
  while 8 <= count < 10 and bytes[count].to_digit(10) is some(digit) {
    value = value * 10 + u64(digit)
    count += 1
  }

  (try u32.of(value), count)
}

// Takes a digit in each byte, the most significant in the lowest, and joins neighbors three times.
fn eight_digits(digits: u64) -> u64 {
  twos = ((digits *% (10 * 0x100 + 1)) >> 8) & 0x00ff_00ff_00ff_00ff
  fours = ((twos *% (100 * 0x1_0000 + 1)) >> 16) & 0x0000_ffff_0000_ffff
  (fours *% (10_000 * 0x1_0000_0000 + 1)) >> 32
}

const blanks = ascii_set(" \t")

// Returns none if the line has only blanks or a comment.
fn parse_line(line: [u8]) -> Pair? {
  (before_comment, comment) = (line.strip_suffix("\r") else line).cut('#')
  fields = before_comment.trim_chars(blanks)
  link = if fields.is_empty() { none } else { some(parse_link(fields)) }

  // An editor may show a CR as the end of the line, and what follows it as another link.
  if comment is some(text) and text.has('\r') { fail Problem.lone_cr }
  link
}

fn parse_link(fields: [u8]) -> Pair {
  (first, some(second)) = fields.cut_in(blanks) else fail Problem.not_a_link
  page = parse_page(first)
  template = parse_page(second.trim_start_chars(blanks))
  pair(template, page)
}

fn parse_page(digits: [u8]) -> Page {
  if not digits.all(byte => byte.is_digit()) { fail Problem.not_a_link }
  u32(digits.parse_digits_max(10, u32.max_value()) else fail Problem.page_too_large)
}
