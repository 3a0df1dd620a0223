// Reads a list of links as text. Each line is a page's number and then the number of a page that it
// includes, with spaces or tabs between them. A # begins a comment, and blank lines are ignored.
import io
import parallel
import ./pairs { Page, Pair, pair }

pub table Problem | message: LogLine {
  not_a_link      | "expected two page numbers: a page, and the template that it includes"
  page_too_large  | "a page number can be at most 4294967295"
  too_long        | "the line is too long to be a link"
}

pub data BadLine { number: Size, problem: Problem }

// The input is read this much at a time, so it's also the longest that a line can be.
const chunk_bytes = 4 << 20
const pieces_per_chunk = 16

// Passes `emit` the links, a batch at a time, each with the included page as its key.
pub fn read<E>(take input: io.Reader, emit: fn([Pair]) fails E, chunk_size: Size = chunk_bytes) {
  var lines: Size = 0
  while input.fill(chunk_size + 1) > 0 {
    chunk = whole_lines(input.buffered(), chunk_size)
      else fail BadLine { number: lines + 1, problem: :too_long }

    for piece in parallel.map(divide(chunk, pieces_per_chunk), text => parse_lines(text)) {
      lines += piece.good_lines
      if piece.problem is some(problem) { fail BadLine { number: lines + 1, problem } }
      emit(piece.links)
    }

    input.skip(chunk.size)
  }
}

// Returns as many lines as fit in `limit` bytes, or none if even the first doesn't. Text that's no
// longer than the limit is the end of the input, so its last line needs no newline.
fn whole_lines(text: [u8], limit: Size) -> [u8]? {
  if text.size <= limit { return text }
  last_newline = try text[..limit].find_last('\n')
  text[..last_newline + 1]
}

// Cuts text between lines, into at most `count` pieces of about the same size.
fn divide(text: [u8], count: Size) -> List<[u8]> {
  var pieces = List<[u8]>(), rest = text
  while not rest.is_empty() {
    target = min(text.size / count, rest.size)
    size = min(target + rest[target..].find_or_end('\n') + 1, rest.size)
    pieces.push(rest[..size])
    rest = rest[size..]
  }

  pieces
}

// Parsing stops at the first problem, which is on the line after the good ones.
data Parsed { links: List<Pair> = [], good_lines: Size = 0, problem: Problem? = none }

fn parse_lines(text: [u8]) -> Parsed {
  var parsed = Parsed {}, at: Size = 0
  while at < text.size {
    end = at + text[at..].find_or_end('\n')
    link = parse_line(text[at..end]) catch problem { return Parsed { ..parsed, problem } }
    if link is some(found) { parsed.links.push(found) }
    parsed.good_lines += 1
    at = end + 1
  }

  parsed
}

const blanks = ascii_set(" \t")

// Returns none if the line has only blanks or a comment.
fn parse_line(line: [u8]) -> Pair? {
  (before_comment, _) = (line.strip_suffix("\r") else line).cut('#')
  fields = before_comment.trim_chars(blanks)
  if fields.is_empty() { return none }

  (first, some(second)) = fields.cut_in(blanks) else fail Problem.not_a_link
  page = parse_page(first)
  template = parse_page(second.trim_start_chars(blanks))
  pair(template, page)
}

fn parse_page(digits: [u8]) -> Page {
  if not digits.all(byte => byte.is_digit()) { fail Problem.not_a_link }
  u32(digits.parse_digits_max(10, u32.max_value()) else fail Problem.page_too_large)
}
