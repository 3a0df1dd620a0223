// Parses titles as text. Each line is a page's number, its namespace's number and its title, with a
// tab between each. Empty lines are ignored, and so are those that begin with a #.
import ./lines { Parsed, Problem }
import ./pairs { Page }

pub type Namespace = u16

pub data Entry { page: Page, namespace: Namespace, title: List<u8> }

pub const max_title_bytes = 300

// Adds the entries to `entries`. A line's size includes its newline, which even the last has to
// have.
pub fn parse(text: [u8], max_line_bytes: Size, edit entries: List<Entry>) -> Parsed {
  // Text that ends within a line is never accepted.
  claim if result.problem is none { text.is_empty() or text[text.size - 1] == '\n' }
  claim every entry in entries[old entries.size..] { is_title(entry.title) }

  var good_lines: Size = 0, at: Size = 0
  while at < text.size {
    end = at + text[at..].find_or_end('\n')
    if min(end + 1, text.size) - at > max_line_bytes {
      return Parsed { good_lines, problem: :entry_too_long }
    }

    if end == text.size { return Parsed { good_lines, problem: :no_newline } }
    entry = parse_line(text[at..end]) catch problem { return Parsed { good_lines, problem } }
    if take entry is some(found) { entries.push(found) }
    at = end + 1
    good_lines += 1
  }

  Parsed { good_lines }
}

// Returns none if the line is empty or a comment.
fn parse_line(with_cr: [u8]) -> Entry? {
  line = with_cr.strip_suffix("\r") else with_cr
  if line.has('\r') { fail Problem.lone_cr }
  if line.is_empty() or line[0] == '#' { return none }

  (page, some(rest)) = line.cut('\t') else fail Problem.not_an_entry
  (namespace, some(title)) = rest.cut('\t') else fail Problem.not_an_entry
  if not (is_number(page) and is_number(namespace)) { fail Problem.not_an_entry }
  Entry {
    page: u32(page.parse_digits_max(10, u32.max_value()) else fail Problem.page_too_large),
    namespace: u16(
      namespace.parse_digits_max(10, u16.max_value()) else fail Problem.namespace_too_large
    ),
    title: parse_title(title),
  }
}

// A title as it's stored.
pub spec fn is_title(title: [u8]) -> Bool {
  1 <= title.size <= 300
    and title[0] != ':'
    and every byte in title { byte >= 32 and byte != 127 and byte != '_' }
}

fn parse_title(field: [u8]) -> List<u8> {
  claim if succeeds { is_title(result) and result.size == field.size }
  claim if succeeds {
    every at, byte in field {
      result[at] == if byte == '_' { ' ' } else { byte }
    }
  }

  if not (1 <= field.size <= max_title_bytes) { fail Problem.title_size }
  if field.utf8() is none { fail Problem.title_not_utf8 }
  if field.any(byte => byte < ' ' or byte == 0x7f) { fail Problem.title_control }
  if field[0] == ':' { fail Problem.title_colon }
  with_spaces(field)
}

pub fn is_number(text: [u8]) -> Bool { not text.is_empty() and text.all(byte => byte.is_digit()) }

// An underscore is the same as a space, so titles are kept and compared without any.
pub fn with_spaces(title: [u8]) -> List<u8> {
  title.map(byte => if byte == '_' { ' ' } else { byte })
}
