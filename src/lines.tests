// `parse` without its fast path.
fn plain_parse(text: [u8], edit links: List<Pair>) -> Parsed {
  var parsed = Parsed {}
  for line in text.split_inclusive('\n') {
    content = line.strip_suffix("\n") else return Parsed { ..parsed, problem: :no_newline }
    link = parse_line(content) catch problem { return Parsed { ..parsed, problem } }
    if link is some(found) { links.push(found) }
    parsed.good_lines += 1
  }

  parsed
}

// The fast paths only take a line that has enough text after it.
fn check_fast_path(line: [u8], lines_before: Size = 0) {
  text = concat(["12345678 87654321\n".repeat(lines_before), line, "1 2\n".repeat(row_bytes / 4)])
  var fast = List<Pair>(), plain = List<Pair>()
  expect parse(text, text.size, edit fast) == plain_parse(text, edit plain)
  expect fast == plain
}

test "the fast path reads numbers of every length" {
  var numbers: List<Text> = ["4294967295", "4294967296"]
  for size in 1..=12 {
    for digits in ["123456789012", "999999999999", "000000000000", "000000000987"] {
      numbers.push(digits[..size])
    }
  }

  for page in numbers {
    for template in numbers {
      for place in 0..3 { check_fast_path("{page} {template}\n", place) }
    }
  }

  expect usual_line("4294967295\t7\r\n".pad_end(window_bytes)) == (pair(7, 4_294_967_295), 14)
}

test "the fast path agrees with the plain one, with any byte in any place" {
  place = each(0..3)
  line = each("123 45678\n", "1234567890\t123456789\r\n")
  for at in 0..line.size {
    for byte in 0..256 {
      var changed = copy line.bytes
      changed[at] = u8(byte)
      check_fast_path(changed, place)
    }
  }
}

test "the fast path carries on after a long run of short lines, and after an odd one" {
  odd = each("", "\n", "# why\n", "123456789 1\n", "x\n")
  short = List.filled_by(7 * rows_at_once, i => "{i * i * 199} {i}\n").join("")
  check_fast_path("{short}{odd}{short}")
  var links = List<Pair>()
  expect short_lines("{short}{" ".repeat(row_bytes)}", edit links).0 == 7 * rows_at_once / 3 * 3
}

// The rules for a list, a piece at a time. It shares no code with `parse`.
table Piece | text: Str {
  link      | " 1 2"
  blank     | "\t"
  hash      | "#"
  word      | "x"
  cr        | "\r"
  lf        | "\n"
}

// Returns the number of good lines, the number of links in them, and whether a bad line follows.
fn judge(pieces: [Piece]) -> (Size, Size, Bool) {
  var good_lines: Size = 0, links: Size = 0, has_link = false, is_comment = false
  for at, piece in pieces {
    is_bad = match piece {
      :cr => pieces.get(at + 1) != :lf
      :link => has_link and not is_comment
      :word => not is_comment
      :blank | :hash | :lf => false
    }

    if is_bad { return (good_lines, links, true) }
    if piece is :hash { is_comment = true }
    if piece is :link and not is_comment { has_link = true }
    if piece is :lf {
      (good_lines, links) = (good_lines + 1, links + Int(has_link))
      (has_link, is_comment) = (false, false)
    }
  }

  (good_lines, links, pieces.last() is some(last) and last is not :lf)
}

test "every text of up to six pieces is parsed as the rules say" {
  kinds = Piece.all.size
  var misread = List<Text>()
  for size in 0..=6 {
    for number in 0..kinds.pow(size) {
      pieces = List.filled_by(size, at => Piece.all[number / kinds.pow(at) % kinds])
      text = pieces.map(piece => piece.text).join("")
      var links = List<Pair>()
      parsed = parse(text, 100, edit links)
      if (parsed.good_lines, links.size, parsed.problem is not none) != judge(pieces) {
        misread.push(text)
      }
    }
  }

  expect misread.first_items(3) == []
}
