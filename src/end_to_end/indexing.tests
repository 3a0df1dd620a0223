// Which lists of links and titles `index` accepts, and which it refuses.
import server/scenarios { CommandResult, read_file_bytes, run_command, write_file }
import ../main { check_refused, with_tool, with_wiki }
import ./wikis { small, town, town_counts }

test "an index is the same from a file or standard input, and has each link once" with scenarios {
  with_tool(() => {
    expect run_command("index links a") == CommandResult { stdout: "indexed 7 links\n" }
    expect run_command("index - b", input: small.links)
      == CommandResult { stdout: "indexed 7 links\n" }
    expect read_file_bytes("a") == read_file_bytes("b")
  })
}

test "titles are the same from a file or standard input, and don't change a count" with scenarios {
  with_wiki(town, () => {
    expect run_command("index links piped --titles - -m 1K", input: town.titles).exit_code == 0
    expect read_file_bytes("piped") == read_file_bytes("wiki")
    expect run_command("search wiki 10").stdout == town_counts
    expect run_command("index links one --titles -", input: "7\t0\tRome\n").stdout
      == "indexed 12 links and 1 title\n"
  })
}

test "a bad line is reported, and leaves the old index" with scenarios {
  with_tool(() => {
    _ = run_command("index links wiki")
    check_refused(
      "index - wiki",
      1,
      "line 2: a page number can be at most 4294967295",
      input: "1 2\n3 4294967296\n",
    )
  })
}

// Expects the list to be refused, as a file and as standard input.
fn check_bad_links(links: Str, message: Str) {
  write_file("refused", links)
  check_refused("index refused wiki", 1, message)
  check_refused("index - wiki", 1, message, input: links)
}

const no_newline = "the line doesn't end with a newline, so the list may be cut short"

test "a list that ends within a line is refused" with scenarios {
  with_wiki(small, () => {
    check_bad_links("20 10\n3 12", "line 2: {no_newline}")
    check_bad_links("20 10\n3", "line 2: {no_newline}")
    check_bad_links("20 10\n40 20\n# en", "line 3: {no_newline}")
  })
}

const no_links = "the list has no links"

test "a list with no links is refused" with scenarios {
  with_wiki(small, () => {
    check_bad_links("", no_links)
    check_bad_links("# page template\n\n \t\n", no_links)
  })
}

table Line | text: Str        | is_link: Bool {
  link     | "20 10\n"        | true
  comment  | "# 20 10\n"      | false
  indented | " \t# a box\r\n" | false
  blanks   | " \t\r\n"        | false
  empty    | "\n"             | false
}

type Lines = List<Line> where it.size <= 4

test "an index is replaced only by a whole list that has a link" (lines: Lines, is_cut: Bool)
    with scenarios {
  with_wiki(small, () => {
    text = lines.map(line => line.text).join("")
    if is_cut {
      check_bad_links("{text}#", "line {lines.size + 1}: {no_newline}")
    } else if lines.any(line => line.is_link) {
      expect run_command("index - wiki", input: text)
        == CommandResult { stdout: "indexed 1 link\n" }
      expect run_command("search wiki 10").stdout == "depth\tpages\n1\t1\ntotal\t1\n"
    } else {
      check_bad_links(text, no_links)
    }
  })
}

test "a CR in a comment doesn't hide the links after it" with scenarios {
  with_wiki(small, () => {
    lone_cr = "a CR has to be directly before an LF, even in a comment"
    check_bad_links("20 10 # a\r30 20\n", "line 1: {lone_cr}")
    check_bad_links("50 10\n20 10 # a\r30 20\n3 12", "line 2: {lone_cr}")
  })
}

test "an index still answers after lists that were refused" with scenarios {
  with_tool(() => {
    write_file("nightly", "# nightly\r\n20 10\r\n30 20 # a box\r\n\r\n3 1234\n# end\n")
    expect run_command("index nightly wiki") == CommandResult { stdout: "indexed 3 links\n" }
    check_bad_links("20 10\n3 12", "line 2: {no_newline}")
    check_bad_links("", no_links)
    stdout = "depth\tpages\n1\t1\n2\t1\ntotal\t2\n30 -> 20 -> 10\n3 isn't affected\n"
    expect run_command("search wiki 10 --chain 30 --chain 3 --scan-all") == CommandResult { stdout }
  })
}

test "bad links are refused first, then a bad line, no titles and a conflict" with scenarios {
  with_wiki(town, () => {
    (links, titles, message) = each(
      ("20 10\n3", "x\n", "line 2: {no_newline}"),
      ("", "x\n", no_links),
      ("20 10\n", "10\t0\tRome\n10\t0\tOslo\n20\t0\tPar", "titles line 3: {no_newline}"),
      ("20 10\n", "# none", "titles line 1: {no_newline}"),
      ("20 10\n", "", "the file given to --titles has no titles"),
      ("20 10\n", "# none\n\r\n", "the file given to --titles has no titles"),
      ("20 10\n", "10\t0\tRome\n10\t0\tOslo\n", "conflict: page 10 has two different entries"),
      ("20 10\n", "10\t0\tRome\n10\t1\tRome\n", "conflict: page 10 has two different entries"),
      (
        town.links,
        "20\t10\tTemplate:Town_box\n10\t10\tTemplate:Infobox\n21\t10\tTemplate:Town box\n",
        "conflict: two pages are titled Template:Town box",
      ),
    )

    write_file("refused", titles)
    check_refused("index - wiki --titles refused", 1, message, input: links)
  })
}
