// Runs the real main on a simulated machine. This file has the helpers for that, and the tests of
// the command line itself. The others are in end_to_end/, with a file for each group of rules.
import sim
import server/scenarios {
  CommandResult, check_all_or_nothing, check_concurrent, main_host, read_file_bytes, run_command,
  start_command, write_file,
}
import ./end_to_end/wikis {
  Wiki, empty_index, slips, small, small_counts, town, town_counts, wide_wiki,
}

// Runs a test's commands on a machine that has only the small wiki's links, in the file "links".
pub fn with_tool(scene: fn()) {
  scenarios.run(main, autostart: false, files: [("links", small.links)], scene)
}

// Runs them with the wiki in the files "links" and "titles", and its index in the file "wiki".
pub fn with_wiki(wiki: Wiki, scene: fn()) {
  with_tool(() => {
    write_file("links", wiki.links)
    write_file("titles", wiki.titles)
    option = if wiki.titles.is_empty() { "" } else { "--titles titles" }
    expect run_command("index links wiki {option}")
      == CommandResult { stdout: "indexed {wiki.indexed}\n" }
    scene()
  })
}

pub fn refused(exit_code: u8, message: Str) -> CommandResult {
  CommandResult { exit_code, stderr: "ripple: {message}\n" }
}

fn all_files() -> Map<Text, List<u8>> { main_host().edit_disk(disk => copy disk.files) }

// Expects the command to be refused, and to leave every file as it was.
pub fn check_refused(arguments: Str, exit_code: u8, message: Str, input: Str = "") {
  before = all_files()
  expect run_command(arguments, input) == refused(exit_code, message)
  expect all_files() == before
}

// The bytes of an index that the test has made.
pub fn saved_index(name: Str = "wiki") -> List<u8> {
  read_file_bytes(name) else panic("the index was just saved")
}

pub fn index_of(links: Str) -> List<u8> {
  expect run_command("index - made", input: links).exit_code == 0
  saved_index("made")
}

// This begins like a list and ends like an index, so that either may replace it.
pub const old_output = "page\tdepth\tvia\nripple/3"

pub const titled_heading = "page\tdepth\tvia\ttitle\tvia_title\n"

// What a search prints if it affects no pages.
pub const no_pages = "depth\tpages\ntotal\t0\n"

// What it then says on standard error. Takes the page and what's said of its title.
pub fn unused(page: Str) -> Text { "ripple: no other page includes page {page}\n" }

test "a missing file and a bad size are refused" with scenarios {
  with_tool(() => {
    check_refused("index nothing wiki", 3, `"nothing": no such file or folder`)
    result = run_command("index links wiki --memory {each("1023", "lots")}")
    expect result.exit_code == 2 and result.stderr.contains("a size of at least 1K")
  })
}

test "whatever fails, an index is the old one or the new one" with scenarios {
  with_tool(() => {
    _ = run_command("index - wiki", input: "2 1\n")
    check_all_or_nothing("index links wiki")
  })
}

test "whatever fails, so is one that's sorted on disk" with scenarios {
  with_tool(() => {
    _ = run_command("index - wiki", input: "2 1\n")
    write_file("more-links", small.links.repeat(40))
    check_all_or_nothing("index more-links wiki --memory 1K")
  })
}

test "a damaged index gives no answer" with scenarios {
  with_tool(() => {
    check_refused("search links 1", 1, "links isn't an index, or is cut short")
    expect run_command("index - wiki", input: wide_wiki()).exit_code == 0
    var bytes = saved_index()
    bytes[100] ^= 1
    write_file("wiki", bytes)
    check_refused("search wiki 0", 1, "wiki is damaged")
    check_refused("search wiki 6 --scan-all", 1, "wiki is damaged")
  })
}

table Concurrent | arguments: Str {
  reindex        | "index other-links wiki"
  search         | "search wiki 1"
  list           | "search wiki 1 --list out"
}

test "two commands at once act as if one ran after the other" (
  first: Concurrent,
  second: Concurrent,
) with scenarios {
  with_wiki(small, () => {
    write_file("other-links", "7 1\n")
    check_concurrent(first.arguments, second.arguments)
  })
}

test "whatever fails, a list is the old one or the new one" with scenarios {
  with_tool(() => {
    // With so little memory, the search keeps what it reaches on disk.
    links = List.filled_by(2100, i => "{i + 10} 1\n").join("")
    expect run_command("index - wiki", input: links).exit_code == 0
    write_file("out", old_output)
    check_all_or_nothing("search wiki 1 --list out --memory 16K")
  })
}

test "what doesn't fit in --memory goes to the temporary folder" with scenarios {
  with_tool(() => {
    write_file("wide", wide_wiki())
    expect run_command("index wide wiki").exit_code == 0
    main_host().edit_disk(disk => disk.denied.push("/tmp"))
    command = each("index wide again", "index - again", "search wiki 3")
    expect run_command(command, input: wide_wiki()).exit_code == 0
    check_refused("{command} --memory 1K", 3, `"/tmp": access is denied`, input: wide_wiki())
  })
}

test "a reader that goes away ends the search with 141" with scenarios {
  with_wiki(small, () => {
    process = start_command("search wiki 1")
    process.close_output()
    expect process.wait_for_exit(1m) == 141
  })
}

test "the help gives the default memory" with scenarios {
  with_tool(() => {
    expect run_command("--help").stdout.contains("(256M by default)")
  })
}

// Runs the command, and rewrites the file "in" in place before each of its file operations in turn.
fn run_while_rewriting(command: Str, after: [u8], last: Int = 60) -> CommandResult {
  operation = each(1..=last)
  (result, rewrite) = sim.pause_at_file_operation(
    operation,
    1m,
    () => run_command(command),
    _ => {
      scenarios.wait(1s)
      write_file("in", after)
    },
  )

  if operation == last { expect rewrite is none }  // So no operation was left out.
  result
}

test "a search doesn't join the links of two indexes" with scenarios {
  with_tool(() => {
    write_file("in", index_of("2 1\n4 2\n"))
    result = run_while_rewriting("search in 1 -c 3", index_of("5 1\n3 2\n"))
    expect not result.stdout.contains("3 -> 2 -> 1")
  })
}

test "an index has no link that's cut from a longer list" with scenarios {
  with_tool(() => {
    write_file("in", "2 1\n")
    _ = run_while_rewriting("index in out", "3 456\n")
    expect not run_command("search out 45 -c 3").stdout.contains("3 -> 45")
  })
}

// What "2 1\n4 2\n" becomes: other links of the same size or longer, more links, fewer, or none.
const rewritten_wikis: List<Text> = ["5 1\n3 2\n", "5 1\n3 210\n", "2 1\n4 2\n6 4\n", "3 1\n", ""]

table Reading | arguments: Str                | reads_index: Bool {
  index       | "index in out"                | false
  count       | "search in 1"                 | true
  scan        | "search in 1 --scan-all -c 3" | true
  list        | "search in 1 --list out"      | true
}

fn Reading.input(self, links: Str) -> List<u8> {
  if not @reads_index { return copy links.bytes }

  // The command doesn't write an empty index, but earlier versions did.
  if links.is_empty() { empty_index } else { index_of(links) }
}

// Returns what the command printed, and what it left in "out".
fn outcome(input: [u8], command: fn() -> CommandResult) -> (CommandResult, List<u8>?) {
  write_file("in", input)
  write_file("out", old_output)
  result = command()
  (result, read_file_bytes("out"))
}

// Expects the command to answer for one of the two versions of its input, or to fail and say why.
fn check_rewriting(command: Str, versions: [List<u8>], last: Int = 60) {
  (result, out) = outcome(versions[0], () => run_while_rewriting(command, versions[1], last))
  if result.exit_code == 3 {
    expect out == old_output.bytes
    expect result == refused(3, `"in": it has changed since it was read`)
  } else {
    expect versions.map(input => outcome(input, () => run_command(command))).has((result, out))
  }
}

test "if its input is rewritten, a command answers for one version or fails" with scenarios {
  set_time_limit(120s)
  with_tool(() => {
    reading = each(Reading.all)
    versions = [reading.input("2 1\n4 2\n"), reading.input(each(rewritten_wikis))]
    check_rewriting(reading.arguments, versions)
  })
}

test "the start of one index and the rest of another are refused" with scenarios {
  with_tool(() => {
    (first, second) = (index_of("20 10\n30 20\n"), index_of("21 10\n40 20\n"))
    write_file("mixed", concat([first[..8], second[8..]]))
    check_refused(
      "search mixed 10 --chain 40 {each("--scan-all", "--stats")}",
      1,
      "mixed is damaged",
    )
  })
}

test "whatever fails, an index with titles is the old one or the new one" with scenarios {
  with_wiki(town, () => {
    _ = run_command("index - wiki", input: "2 1\n")
    check_all_or_nothing("index links wiki --titles titles --memory 1K")
  })
}

test "a scan reports damage anywhere, even for a title that's missing" with scenarios {
  set_time_limit(120s)
  with_wiki(town, () => {
    whole = saved_index()
    for at in 0..whole.size - 8 by 7 {
      var bytes = copy whole
      bytes[at] ^= 1
      write_file("wiki", bytes)
      for template in ["99", "Template:Infobx"] {
        check_refused("search wiki {template} --scan-all", 1, "wiki is damaged")
      }
    }
  })
}

test "damage to the titles stops a search that needs them, and leaves the old list" with scenarios {
  with_wiki(town, () => {
    bytes = saved_index()
    write_file("wiki", bytes.replace("Paris", "Parma"))
    write_file("out", old_output)
    expect run_command("search wiki 10") == CommandResult { stdout: town_counts }
    for arguments in ["Paris", "10 -c 1984", "10 -l out", "99 -c 20 -l out"] {
      check_refused("search wiki {arguments}", 1, "wiki is damaged")
    }
  })
}

test "if its titles are rewritten, a command answers for one version or fails" with scenarios {
  set_time_limit(120s)
  with_tool(() => {
    lists = ["1\t0\tRome\n2\t0\tOslo\n", "2\t1\tRome\n3\t0\tOslo\n"]
    command = each("index links out --titles in", "search in Rome --namespace 0 -c Oslo -l out")
    versions = lists.map(list => {
      _ = run_command("index links made --titles -", input: list)
      made = saved_index("made")
      if command.starts_with("index") { copy list.bytes } else { made }
    })

    check_rewriting(command, versions, last: 120)
  })
}

test "a damaged template isn't passed over for the page with just that title" with scenarios {
  with_tool(() => {
    // The titles between them put the two in different nodes.
    others = List.filled_by(30, i => "{i + 100}\t0\t{"{i}".pad_end(300, 'x')}\n").join("")
    titles = "1\t0\tParis\n{others}999\t10\tTemplate:Paris\n"
    _ = run_command("index links wiki --titles -", input: titles)
    bytes = saved_index()
    write_file("wiki", bytes.replace("Template:Paris", "Template:Parma"))
    expect run_command("search wiki :Paris") == CommandResult { stdout: small_counts }
    check_refused("search wiki {each("Paris", "1 -c 2")}", 1, "wiki is damaged")
  })
}

test "a search's help mentions short names" with scenarios {
  with_tool(() => {
    expect run_command("search --help").stdout.contains("a short name")
  })
}

test "a second --titles, --list or --memory is refused, in either spelling" with scenarios {
  with_wiki(slips, () => {
    write_file("more", "30\t10\tTemplate:Infobox_capital\n")
    (arguments, option) = each(
      ("index links wiki --titles more --titles titles", "--titles"),
      ("index links more --titles more --titles=titles", "--titles"),
      ("index links wiki --titles titles --titles titles", "--titles"),
      ("search wiki 10 --list x --list y", "--list"),
      ("search wiki 10 -l x --list y", "--list"),
      ("search wiki 10 -l x -ly", "--list"),
      ("search wiki 10 --memory 1M -m 2M", "--memory"),
      ("-m 1M index links wiki --memory 1M", "--memory"),
    )

    check_refused(arguments, 2, "{option} was given twice (see --help)")
  })
}

test "a flag can be repeated, since nothing is lost" with scenarios {
  with_wiki(slips, () => {
    expect run_command("search wiki 10 --stats --scan-all --stats --scan-all")
      == run_command("search wiki 10 --stats --scan-all")
  })
}

test "if the title to name is damaged, there's no answer, and the old list stays" with scenarios {
  with_wiki(slips, () => {
    bytes = saved_index()
    write_file("wiki", bytes.replace("Paris", "Parma"))
    write_file("out", old_output)
    check_refused("search wiki 101 {each("", "-l out")}", 1, "wiki is damaged")
  })
}
