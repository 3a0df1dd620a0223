// `parse` without its fast path.
fn plain_parse(text: [u8], edit links: List<Pair>) -> Parsed {
  var parsed = Parsed {}
  for line in text.split_inclusive('\n') {
    link = parse_line(line.strip_suffix("\n") else line) catch problem {
      return Parsed { ..parsed, problem }
    }

    if link is some(found) { links.push(found) }
    parsed.good_lines += 1
  }

  parsed
}

// The fast path only takes a line that has enough text after it.
fn check_fast_path(line: [u8]) {
  text = concat([line, "1 2\n".repeat(window_bytes / 4)])
  var fast = List<Pair>(), plain = List<Pair>()
  expect parse(text, text.size, edit fast) == plain_parse(text, edit plain)
  expect fast == plain
}

test "the fast path reads numbers of every length" {
  var numbers: List<Text> = ["4294967295", "4294967296"]
  for size in 1..=12 {
    for digits in ["123456789012", "999999999999", "000000000000", "000000000987"] {
      numbers.push(digits[..size])
    }
  }

  for page in numbers {
    for template in numbers { check_fast_path("{page} {template}\n") }
  }

  expect usual_line("4294967295\t7\r\n".pad_end(window_bytes)) == (pair(7, 4_294_967_295), 14)
}

test "the fast path agrees with the plain one, with any byte in any place" {
  line = each("123 45678\n", "1234567890\t123456789\r\n")
  for at in 0..line.size {
    for byte in 0..256 {
      var changed = copy line.bytes
      changed[at] = u8(byte)
      check_fast_path(changed)
    }
  }
}
