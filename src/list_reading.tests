import system { FakeDisk }
import ./pairs { Page, pair }

with Fs, Disk, FileInfo, FileControl = FakeDisk.new()

const usual = Sizes { span_bytes: 1 << 20, batch_items: 1 << 16 }

fn all_links(take source: Source, sizes: Sizes) -> List<Pair> {
  read_links(source, sizes, (_, edit batch) => copy batch).flatten()
}

// Reads the text as a file or as a stream.
fn links_in(text: [u8], sizes: Sizes = usual) -> List<Pair> {
  links_from(text, each(false, true), sizes)
}

fn links_from(text: [u8], is_stream: Bool, sizes: Sizes) -> List<Pair> {
  io.save("links", text)
  if is_stream {
    all_links(:stream(io.reader("links")), sizes)
  } else {
    all_links(:file(Input.new(io.open("links"))), sizes)
  }
}

test "blanks, comments and CR LF are accepted" {
  expect links_in("") == []
  expect links_in("# page template\n\n1 2\r\n \t03\t \t4  # why\n \r\n4294967295 0\n")
    == [pair(2, 1), pair(4, 3), pair(0, 4_294_967_295)]
}

test "a line that isn't two numbers is refused" {
  line =
    each("1", "1 ", " 1", "1 2 3", "a 2", "1 2x", "-1 2", "1 +2", "1,2", "1 #2", "1\r2", "1 2\r3 4")
  expect links_in("5 6\n\n{line}\n7 8\nalso bad\n") fails BadLine {
    number: 3,
    problem: :not_a_link,
  }
}

test "a missing newline is reported whatever its line holds, but after an earlier bad line" {
  last = each("3 4", "3 4\r", "3", "x", "3 4294967296", "3\r4", "# a\rb", " ", "\r")
  expect links_in("1 2\n{last}") fails BadLine { number: 2, problem: :no_newline }
  expect links_in("1\n{last}") fails BadLine { number: 1, problem: :not_a_link }
}

test "a page number that's too large is refused" {
  line = each("4294967296 1", "1 4294967296", "1 18446744073709551617")
  expect links_in("{line}\n") fails BadLine { number: 1, problem: :page_too_large }
}

test "a line has to fit the limit, with its newline" {
  sizes = Sizes {
    span_bytes: each(1, 7, 100),
    batch_items: 2,
    read_bytes: each(1, 100),
    max_line_bytes: 8,
  }

  match each(0..4) {
    0 => expect links_in("1 2\n100 200\n", sizes).size == 2
    1 => expect links_in("1 2\n1000 200\n1 2", sizes) fails BadLine {
      number: 2,
      problem: :too_long,
    }
    2 => expect links_in("1 2\n100 200\n1000 200", sizes) fails BadLine {
      number: 3,
      problem: :no_newline,
    }
    else => expect links_in("1 2\n{"x".repeat(50)}", sizes) fails BadLine {
      number: 2,
      problem: :too_long,
    }
  }
}

type Small = Int where 1 <= it <= 200

test "links and line numbers don't depend on where the spans and the reads end" (
  links: List<(Page, Page)>,
  span_bytes: Small,
  read_bytes: Small,
  batch_items: Small,
  is_bad: Bool,
) {
  text = links.map(((page, template)) => "{page} {template}\n").join("")
  sizes = Sizes { span_bytes, batch_items, read_bytes, max_line_bytes: 22 }
  if is_bad {
    expect links_in("{text}x\n{text}", sizes) fails BadLine {
      number: links.size + 1,
      problem: :not_a_link,
    }
  } else {
    expect links_in(text, sizes) == links.map(((page, template)) => pair(template, page))
  }
}

test "a file that shrinks while it's read is reported" {
  io.save("links", "1 2\n3 4\n")
  source = open("links")
  io.open_to_write("links").resize(4)
  expect all_links(source, usual) fails io.Error { reason: :changed, .. }
}

table Line  | text: Str {
  short     | "3 1234\n"
  widest    | "4294967295\t4294967295\r\n"
  commented | " 30 20 # a box\n"
  comment   | "# end\r\n"
  blanks    | " \t\n"
  empty     | "\n"
}

type Lines = List<Line> where it.size <= 12

test "wherever a list is cut, it gives its first whole lines or is refused" (
  chosen: Lines,
  span_bytes: Small,
  read_bytes: Small,
) {
  sizes = Sizes { span_bytes, batch_items: 3, read_bytes, max_line_bytes: 23 }
  is_stream = each(false, true)
  var whole = ""
  for number, line in chosen {
    for size in 1..line.text.size {
      expect links_from(whole + line.text[..size], is_stream, sizes) fails BadLine {
        number: number + 1,
        problem: :no_newline,
      }
    }

    whole.add(line.text)
    expect links_from(whole, is_stream, sizes).size
      == chosen[..number + 1].count(kind => kind is :short | :widest | :commented)
  }
}
