fn parsed(text: [u8], max_line_bytes: Size = 1000) -> (List<Entry>, Parsed) {
  var entries = List<Entry>()
  result = parse(text, max_line_bytes, edit entries)
  (entries, result)
}

fn entry(page: Page, namespace: Namespace, title: Str) -> Entry {
  Entry { page, namespace, title: copy title.bytes }
}

test "entries are read, with spaces for underscores, and without comments or empty lines" {
  text = "# a\tnote\n\n\r\n1\t0\tZürich\r\n4294967295\t65535\tUser:C#_notes\n007\t02\t _#: \n"
  expect parsed(text)
    == (
      [entry(1, 0, "Zürich"), entry(4_294_967_295, 65_535, "User:C# notes"), entry(7, 2, "  #: ")],
      Parsed { good_lines: 6 },
    )
}

fn problem_in(line: [u8]) -> Problem? {
  (_, result) = parsed(concat(["1\t0\tRome\n", line, "\n2\t0\tOslo\n"]))
  expect result.good_lines == if result.problem is none { 3 } else { 1 }
  result.problem
}

test problem_in {
  " "                   => :not_an_entry
  " # a note"           => :not_an_entry
  "1 0 Rome"            => :not_an_entry
  "1\tRome"             => :not_an_entry
  "\t0\tRome"           => :not_an_entry
  "1\t\t0\tRome"        => :not_an_entry
  "+1\t0\tRome"         => :not_an_entry
  "1\t-1\tRome"         => :not_an_entry
  "1 \t0\tRome"         => :not_an_entry
  "4294967296\t0\tRome" => :page_too_large
  "1\t65536\tRome"      => :namespace_too_large
  "1\t0\t"              => :title_size
  "1\t0\t\r"            => :title_size
  "1\t0\tRome\t"        => :title_control
  "1\t0\t:Rome"         => :title_colon
  "1\t0\tRome\r\r"      => :lone_cr
  "# a\r2\t0\tOslo"     => :lone_cr
}

test "a title's size is counted in bytes" {
  expect problem_in("1\t0\t{"é".repeat(150)}\r") is none
  expect problem_in("1\t0\t{"é".repeat(150)}e") == :title_size
}

test "of single bytes, a title can have just those of ASCII that aren't controls" {
  for byte in 0..256 {
    if byte == '\n' { continue }
    expect (problem_in(concat(["1\t0\ta", [u8(byte)], "z"])) is none) == (32 <= byte <= 126)
  }
}

test "a line has to end with a newline, and to fit the limit with it" {
  expect parsed("1\t0\tRome\n{each("2\t0\tOs", "2\t0\tOslo\r", "# en", "x")}").1
    == Parsed { good_lines: 1, problem: :no_newline }
  expect parsed("1\t0\tRome\n1\t0\tParis\n", 9).1
    == Parsed { good_lines: 1, problem: :entry_too_long }
}
