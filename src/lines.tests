// `parse` without its fast path.
fn plain_parse(text: [u8], edit links: List<Pair>) -> Parsed {
  var parsed = Parsed {}
  for line in text.split_inclusive('\n') {
    content = line.strip_suffix("\n") else return Parsed { ..parsed, problem: :no_newline }
    link = parse_line(content) catch problem { return Parsed { ..parsed, problem } }
    if link is some(found) { links.push(found) }
    parsed.good_lines += 1
  }

  parsed
}

// The fast paths only take a line that has enough text after it.
fn check_fast_path(line: [u8], lines_before: Size = 0) {
  text = concat(["12345678 87654321\n".repeat(lines_before), line, "1 2\n".repeat(row_bytes / 4)])
  var fast = List<Pair>(), plain = List<Pair>()
  expect parse(text, text.size, edit fast) == plain_parse(text, edit plain)
  expect fast == plain
}

test "the fast path reads numbers of every length" {
  var numbers: List<Text> = ["4294967295", "4294967296"]
  for size in 1..=12 {
    for digits in ["123456789012", "999999999999", "000000000000", "000000000987"] {
      numbers.push(digits[..size])
    }
  }

  for page in numbers {
    for template in numbers {
      for place in 0..3 { check_fast_path("{page} {template}\n", place) }
    }
  }

  expect usual_line("4294967295\t7\r\n".pad_end(window_bytes)) == (pair(7, 4_294_967_295), 14)
}

test "the fast path agrees with the plain one, with any byte in any place" {
  place = each(0..3)
  line = each("123 45678\n", "1234567890\t123456789\r\n")
  for at in 0..line.size {
    for byte in 0..256 {
      var changed = copy line.bytes
      changed[at] = u8(byte)
      check_fast_path(changed, place)
    }
  }
}

test "the fast path carries on after a long run of short lines, and after an odd one" {
  odd = each("", "\n", "# why\n", "123456789 1\n", "x\n")
  short = List.filled_by(7 * rows_at_once, i => "{i * i * 199} {i}\n").join("")
  check_fast_path("{short}{odd}{short}")
  var links = List<Pair>()
  expect short_lines("{short}{" ".repeat(row_bytes)}", edit links).0 == 7 * rows_at_once / 3 * 3
}
