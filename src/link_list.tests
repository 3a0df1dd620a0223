import system { FakeDisk }

with Fs, Disk, FileInfo, FileControl = FakeDisk.new()

fn links_in(text: [u8], chunk_size: Size = chunk_bytes) -> List<Pair> {
  io.save("links", text)
  var links = List<Pair>()
  read(io.reader("links"), batch => links.extend(batch), chunk_size)
  links
}

test "blanks, comments, CR LF and a missing last newline are accepted" {
  expect links_in("") == []
  expect links_in("# page template\n\n1 2\r\n \t03\t \t4  # why\n \r\n4294967295 0")
    == [pair(2, 1), pair(4, 3), pair(0, 4_294_967_295)]
}

test "a line that isn't two numbers is refused" {
  line =
    each("1", "1 ", " 1", "1 2 3", "a 2", "1 2x", "-1 2", "1 +2", "1,2", "1 #2", "1\r2", "1 2\r3 4")
  expect links_in("5 6\n\n{line}\n7 8\nalso bad\n") fails BadLine {
    number: 3,
    problem: :not_a_link,
  }
}

test "a page number that's too large is refused" {
  line = each("4294967296 1", "1 4294967296", "1 18446744073709551617")
  expect links_in(line) fails BadLine { number: 1, problem: :page_too_large }
}

test "a line has to fit in a chunk, with its newline" {
  expect links_in("1 2\n100 200\n1000 200", 8).size == 3
  expect links_in("1 2\n1000 200\n1 2", 8) fails BadLine { number: 2, problem: :too_long }
}

test "links and line numbers don't depend on where the chunks end" (
  links: List<(Page, Page)>,
  extra_bytes: u8,
) {
  text = links.map(((page, template)) => "{page} {template}\n").join("")
  chunk_size = 22 + Int(extra_bytes)
  expect links_in(text, chunk_size) == links.map(((page, template)) => pair(template, page))
  expect links_in("{text}x\n", chunk_size) fails BadLine {
    number: links.size + 1,
    problem: :not_a_link,
  }
}

// `parse_lines` without its fast path.
fn plain_parse_lines(text: [u8]) -> Parsed {
  var parsed = Parsed {}
  for line in text.split_inclusive('\n') {
    link = parse_line(line.strip_suffix("\n") else line) catch problem {
      return Parsed { ..parsed, problem }
    }

    if link is some(found) { parsed.links.push(found) }
    parsed.good_lines += 1
  }

  parsed
}

// The fast path only takes a line that has enough text after it.
fn check_fast_path(line: [u8]) {
  text = concat([line, "1 2\n".repeat(window_bytes / 4)])
  expect parse_lines(text) == plain_parse_lines(text)
}

test "the fast path reads numbers of every length" {
  var numbers: List<Text> = ["4294967295", "4294967296"]
  for size in 1..=12 {
    for digits in ["123456789012", "999999999999", "000000000000", "000000000987"] {
      numbers.push(digits[..size])
    }
  }

  for page in numbers {
    for template in numbers { check_fast_path("{page} {template}\n") }
  }

  expect usual_line("4294967295\t7\r\n".pad_end(window_bytes)) == (pair(7, 4_294_967_295), 14)
}

test "the fast path agrees with the plain one, with any byte in any place" {
  line = each("123 45678\n", "1234567890\t123456789\r\n")
  for at in 0..line.size {
    for byte in 0..256 {
      var changed = copy line.bytes
      changed[at] = u8(byte)
      check_fast_path(changed)
    }
  }
}
