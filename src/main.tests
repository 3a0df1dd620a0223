// Runs the real main on a simulated machine. This file has the helpers for that, and the tests of
// the command line itself. The others are in end_to_end/, with a file for each group of rules.
import file_details
import sim
import server/scenarios {
  CommandResult, check_all_or_nothing, check_concurrent, main_host, read_file, read_file_bytes,
  run_command, start_command, write_file,
}
import ./model
import ./end_to_end/wikis {
  Wiki, empty_index, slips, small, small_counts, town, town_counts, wide_wiki,
}

// Runs a test's commands on a machine that has only the small wiki's links, in the file "links".
pub fn with_tool(scene: fn()) {
  scenarios.run(main, autostart: false, files: [("links", small.links)], scene)
}

// Runs them with the wiki in the files "links" and "titles", and its index in the file "wiki".
pub fn with_wiki(wiki: Wiki, scene: fn()) {
  with_tool(() => {
    write_file("links", wiki.links)
    write_file("titles", wiki.titles)
    option = if wiki.titles.is_empty() { "" } else { "--titles titles" }
    expect run_command("index links wiki {option}")
      == CommandResult { stdout: "indexed {wiki.indexed}\n" }
    scene()
  })
}

pub fn refused(exit_code: u8, message: Str) -> CommandResult {
  CommandResult { exit_code, stderr: "ripple: {message}\n" }
}

fn all_files() -> Map<Text, List<u8>> { main_host().edit_disk(disk => copy disk.files) }

// Expects the command to be refused, and to leave every file as it was.
pub fn check_refused(arguments: Str, exit_code: u8, message: Str, input: Str = "") {
  before = all_files()
  expect run_command(arguments, input) == refused(exit_code, message)
  expect all_files() == before
}

// The bytes of an index that the test has made.
pub fn saved_index(name: Str = "wiki") -> List<u8> {
  read_file_bytes(name) else panic("the index was just saved")
}

pub fn index_of(links: Str) -> List<u8> {
  expect run_command("index - made", input: links).exit_code == 0
  saved_index("made")
}

// This begins like a list and ends like an index, so that either may replace it.
pub const old_output = "page\tdepth\tvia\nripple/3"

pub const titled_heading = "page\tdepth\tvia\ttitle\tvia_title\n"

// What a search prints if it affects no pages.
pub const no_pages = "depth\tpages\ntotal\t0\n"

// What it then says on standard error. Takes the page and what's said of its title.
pub fn unused(page: Str) -> Text { "ripple: no other page includes page {page}\n" }

test "an index doesn't replace its own links" with scenarios {
  with_tool(() => {
    check_refused("index links ./links", 2, "./links is both the input and the output")
  })
}

test "a missing file and a bad size are refused" with scenarios {
  with_tool(() => {
    check_refused("index nothing wiki", 3, `"nothing": no such file or folder`)
    result = run_command("index links wiki --memory {each("1023", "lots")}")
    expect result.exit_code == 2 and result.stderr.contains("a size of at least 1K")
  })
}

test "whatever fails, an index is the old one or the new one" with scenarios {
  with_tool(() => {
    _ = run_command("index - wiki", input: "2 1\n")
    check_all_or_nothing("index links wiki")
  })
}

test "whatever fails, so is one that's sorted on disk" with scenarios {
  with_tool(() => {
    _ = run_command("index - wiki", input: "2 1\n")
    write_file("more-links", small.links.repeat(40))
    check_all_or_nothing("index more-links wiki --memory 1K")
  })
}

test "a damaged index gives no answer" with scenarios {
  with_tool(() => {
    check_refused("search links 1", 1, "links isn't an index, or is cut short")
    expect run_command("index - wiki", input: wide_wiki()).exit_code == 0
    var bytes = saved_index()
    bytes[100] ^= 1
    write_file("wiki", bytes)
    check_refused("search wiki 0", 1, "wiki is damaged")
    check_refused("search wiki 6 --scan-all", 1, "wiki is damaged")
  })
}

table Concurrent | arguments: Str {
  reindex        | "index other-links wiki"
  search         | "search wiki 1"
  list           | "search wiki 1 --list out"
}

test "two commands at once act as if one ran after the other" (
  first: Concurrent,
  second: Concurrent,
) with scenarios {
  with_wiki(small, () => {
    write_file("other-links", "7 1\n")
    check_concurrent(first.arguments, second.arguments)
  })
}

test "a list doesn't replace the index" with scenarios {
  with_wiki(small, () => {
    check_refused("search wiki 1 --list wiki", 2, "wiki is both the input and the output")
    expect run_command("search wiki 1") == CommandResult { stdout: small_counts }
  })
}

test "whatever fails, a list is the old one or the new one" with scenarios {
  with_tool(() => {
    // With so little memory, the search keeps what it reaches on disk.
    links = List.filled_by(2100, i => "{i + 10} 1\n").join("")
    expect run_command("index - wiki", input: links).exit_code == 0
    write_file("out", old_output)
    check_all_or_nothing("search wiki 1 --list out --memory 16K")
  })
}

test "what doesn't fit in --memory goes to the temporary folder" with scenarios {
  with_tool(() => {
    write_file("wide", wide_wiki())
    expect run_command("index wide wiki").exit_code == 0
    main_host().edit_disk(disk => disk.denied.push("/tmp"))
    command = each("index wide again", "index - again", "search wiki 3")
    expect run_command(command, input: wide_wiki()).exit_code == 0
    check_refused("{command} --memory 1K", 3, `"/tmp": access is denied`, input: wide_wiki())
  })
}

test "a reader that goes away ends the search with 141" with scenarios {
  with_wiki(small, () => {
    process = start_command("search wiki 1")
    process.close_output()
    expect process.wait_for_exit(1m) == 141
  })
}

test "the help gives the default memory" with scenarios {
  with_tool(() => {
    expect run_command("--help").stdout.contains("(256M by default)")
  })
}

// Runs the command, and rewrites the file "in" in place before each of its file operations in turn.
fn run_while_rewriting(command: Str, after: [u8], last: Int = 60) -> CommandResult {
  operation = each(1..=last)
  (result, rewrite) = sim.pause_at_file_operation(
    operation,
    1m,
    () => run_command(command),
    _ => {
      scenarios.wait(1s)
      write_file("in", after)
    },
  )

  if operation == last { expect rewrite is none }  // So no operation was left out.
  result
}

test "a search doesn't join the links of two indexes" with scenarios {
  with_tool(() => {
    write_file("in", index_of("2 1\n4 2\n"))
    result = run_while_rewriting("search in 1 -c 3", index_of("5 1\n3 2\n"))
    expect not result.stdout.contains("3 -> 2 -> 1")
  })
}

test "an index has no link that's cut from a longer list" with scenarios {
  with_tool(() => {
    write_file("in", "2 1\n")
    _ = run_while_rewriting("index in out", "3 456\n")
    expect not run_command("search out 45 -c 3").stdout.contains("3 -> 45")
  })
}

// What "2 1\n4 2\n" becomes: other links of the same size or longer, more links, fewer, or none.
const rewritten_wikis: List<Text> = ["5 1\n3 2\n", "5 1\n3 210\n", "2 1\n4 2\n6 4\n", "3 1\n", ""]

table Reading | arguments: Str                | reads_index: Bool {
  index       | "index in out"                | false
  count       | "search in 1"                 | true
  scan        | "search in 1 --scan-all -c 3" | true
  list        | "search in 1 --list out"      | true
}

fn Reading.input(self, links: Str) -> List<u8> {
  if not @reads_index { return copy links.bytes }

  // The command doesn't write an empty index, but earlier versions did.
  if links.is_empty() { empty_index } else { index_of(links) }
}

// Returns what the command printed, and what it left in "out".
fn outcome(input: [u8], command: fn() -> CommandResult) -> (CommandResult, List<u8>?) {
  write_file("in", input)
  write_file("out", old_output)
  result = command()
  (result, read_file_bytes("out"))
}

// Expects the command to answer for one of the two versions of its input, or to fail and say why.
fn check_rewriting(command: Str, versions: [List<u8>], last: Int = 60) {
  (result, out) = outcome(versions[0], () => run_while_rewriting(command, versions[1], last))
  if result.exit_code == 3 {
    expect out == old_output.bytes
    expect result == refused(3, `"in": it has changed since it was read`)
  } else {
    expect versions.map(input => outcome(input, () => run_command(command))).has((result, out))
  }
}

test "if its input is rewritten, a command answers for one version or fails" with scenarios {
  set_time_limit(120s)
  with_tool(() => {
    reading = each(Reading.all)
    versions = [reading.input("2 1\n4 2\n"), reading.input(each(rewritten_wikis))]
    check_rewriting(reading.arguments, versions)
  })
}

test "the start of one index and the rest of another are refused" with scenarios {
  with_tool(() => {
    (first, second) = (index_of("20 10\n30 20\n"), index_of("21 10\n40 20\n"))
    write_file("mixed", concat([first[..8], second[8..]]))
    check_refused(
      "search mixed 10 --chain 40 {each("--scan-all", "--stats")}",
      1,
      "mixed is damaged",
    )
  })
}

test "an index doesn't replace its titles, which have to be an input of their own" with scenarios {
  with_wiki(town, () => {
    check_refused(
      "index links ./titles --titles titles",
      2,
      "./titles is both the input and the output",
    )
    check_refused(
      "index - wiki --titles -",
      2,
      "LINKS and --titles can't both be standard input",
      input: town.links,
    )
    check_refused("index links wiki --titles nothing", 3, `"nothing": no such file or folder`)
  })
}

test "whatever fails, an index with titles is the old one or the new one" with scenarios {
  with_wiki(town, () => {
    _ = run_command("index - wiki", input: "2 1\n")
    check_all_or_nothing("index links wiki --titles titles --memory 1K")
  })
}

test "a scan reports damage anywhere, even for a title that's missing" with scenarios {
  set_time_limit(120s)
  with_wiki(town, () => {
    whole = saved_index()
    for at in 0..whole.size - 8 by 7 {
      var bytes = copy whole
      bytes[at] ^= 1
      write_file("wiki", bytes)
      for template in ["99", "Template:Infobx"] {
        check_refused("search wiki {template} --scan-all", 1, "wiki is damaged")
      }
    }
  })
}

test "damage to the titles stops a search that needs them, and leaves the old list" with scenarios {
  with_wiki(town, () => {
    bytes = saved_index()
    write_file("wiki", bytes.replace("Paris", "Parma"))
    write_file("out", old_output)
    expect run_command("search wiki 10") == CommandResult { stdout: town_counts }
    for arguments in ["Paris", "10 -c 1984", "10 -l out", "99 -c 20 -l out"] {
      check_refused("search wiki {arguments}", 1, "wiki is damaged")
    }
  })
}

test "if its titles are rewritten, a command answers for one version or fails" with scenarios {
  set_time_limit(120s)
  with_tool(() => {
    lists = ["1\t0\tRome\n2\t0\tOslo\n", "2\t1\tRome\n3\t0\tOslo\n"]
    command = each("index links out --titles in", "search in Rome --namespace 0 -c Oslo -l out")
    versions = lists.map(list => {
      _ = run_command("index links made --titles -", input: list)
      made = saved_index("made")
      if command.starts_with("index") { copy list.bytes } else { made }
    })

    check_rewriting(command, versions, last: 120)
  })
}

test "a damaged template isn't passed over for the page with just that title" with scenarios {
  with_tool(() => {
    // The titles between them put the two in different nodes.
    others = List.filled_by(30, i => "{i + 100}\t0\t{"{i}".pad_end(300, 'x')}\n").join("")
    titles = "1\t0\tParis\n{others}999\t10\tTemplate:Paris\n"
    _ = run_command("index links wiki --titles -", input: titles)
    bytes = saved_index()
    write_file("wiki", bytes.replace("Template:Paris", "Template:Parma"))
    expect run_command("search wiki :Paris") == CommandResult { stdout: small_counts }
    check_refused("search wiki {each("Paris", "1 -c 2")}", 1, "wiki is damaged")
  })
}

test "a search's help mentions short names" with scenarios {
  with_tool(() => {
    expect run_command("search --help").stdout.contains("a short name")
  })
}

const not_an_index = "which is neither empty nor an index"
const not_a_list = "which is neither empty nor a list"

test "a slip doesn't replace the links or the titles" with scenarios {
  with_wiki(slips, () => {
    check_refused("index links titles", 2, "won't replace titles, {not_an_index}")
    check_refused("index - links", 2, "won't replace links, {not_an_index}", input: slips.links)
    check_refused(
      "index - links",
      2,
      "won't replace links, {not_an_index}",
      input: "20 10\nnot a link\n",
    )
    check_refused("search wiki Flag --list links", 2, "won't replace links, {not_a_list}")
    expect run_command("index links wiki --titles titles")
      == CommandResult { stdout: "indexed 8 links and 6 titles\n" }
  })
}

// Each command that writes the file "out".
table Writing | arguments: Str                    | is_list: Bool {
  index       | "index links out"                 | false
  piped       | "index - out"                     | false
  titled      | "index links out --titles titles" | false
  list        | "search wiki 10 --list out"       | true
}

fn Writing.may_replace(self, contents: Str) -> Bool {
  if @is_list { model.list_may_replace(contents) } else { model.index_may_replace(contents) }
}

fn Writing.refusal(self) -> Text {
  "won't replace out, {if @is_list { not_a_list } else { not_an_index }}"
}

type Reach = by_name | by_symlink | by_hard_link

// Saves the file, and lets the name "out" reach it. Returns the name that a command would replace.
fn Reach.prepare(self, contents: Str) -> Text {
  write_file(if self is :by_name { "out" } else { "other" }, contents)
  main_host().run_function(() => match self {
    :by_name => {}
    :by_symlink => file_details.make_symlink("other", "out")
    :by_hard_link => file_details.make_hard_link("other", "out")
  })

  if self is :by_symlink { "other" } else { "out" }
}

// A few of these make a list, an index, or something that's nearly one.
table Piece      | text: Str {
  heading        | "page\tdepth\tvia\n"
  titled_heading | "page\tdepth\tvia\ttitle\tvia_title\n"
  three_columns  | "page\tdepth\tvia"
  fourth_column  | "\ttitle"
  newline        | "\n"
  cr_lf          | "\r\n"
  link           | "20 10\n"
  format_1       | "ripple/1"
  format_2       | "ripple/2"
  format_3       | "ripple/3"
  format_4       | "ripple/4"
  format_5       | "ripple/5"
  cut_format     | "ipple/3"
}

fn check_replacing(writing: Writing, reach: Reach, contents: Str) {
  expect run_command(writing.arguments.replace("out", "fresh"), input: slips.links).exit_code == 0
  replaced = reach.prepare(contents)
  if writing.may_replace(contents) {
    expect run_command(writing.arguments, input: slips.links).exit_code == 0
    expect read_file_bytes(replaced) == read_file_bytes("fresh")
  } else {
    check_refused(writing.arguments, 2, writing.refusal(), input: slips.links)
  }
}

test "an output replaces an empty file or its own kind, and leaves any other" with scenarios {
  with_wiki(slips, () => {
    check_replacing(each(Writing.all), :by_name, each(Piece.all.map(piece => piece.text) + [""]))
  })
}

type Pieces = List<Piece> where it.size <= 3

test "so it does whatever the file holds, and however it's reached" (
  writing: Writing,
  reach: Reach,
  pieces: Pieces,
) with scenarios {
  with_wiki(slips, () => check_replacing(writing, reach, pieces.map(piece => piece.text).join("")))
}

// As in `export | tee out | ripple index - out`.
test "a file that's written while the links are being read isn't replaced" with scenarios {
  with_wiki(slips, () => {
    reach = each(Reach.all)
    written = reach.prepare("")
    process = start_command("index - out")
    process.type_text(slips.links)
    scenarios.wait(1s)
    write_file(written, slips.links)
    process.close_input()
    expect process.wait_for_exit(1m) == 2
    expect process.stdout() == "" and process.stderr() == "ripple: {Writing.piped.refusal()}\n"
    expect read_file(written) == slips.links
  })
}

test "a file is refused before any link is read, but after being found to be an input"
    with scenarios {
  with_wiki(slips, () => {
    check_refused("index nothing titles", 2, "won't replace titles, {not_an_index}")
    check_refused(
      "index links titles --titles titles",
      2,
      "titles is both the input and the output",
    )

    var bytes = saved_index()
    bytes[0] ^= 1
    write_file("wiki", bytes)
    arguments = "search wiki {each("10", "10 --scan-all", "Flga --scan-all")}"
    check_refused(arguments, 1, "wiki is damaged")
    check_refused("{arguments} --list links", 2, "won't replace links, {not_a_list}")
  })
}

test "a file that can't be read isn't replaced" with scenarios {
  with_wiki(slips, () => {
    write_file("out", slips.links)
    main_host().run_function(() => file_details.chmod("out", 0o200))
    check_refused(each(Writing.all).arguments, 3, `"out": access is denied`, input: slips.links)
  })
}

test "a second --titles, --list or --memory is refused, in either spelling" with scenarios {
  with_wiki(slips, () => {
    write_file("more", "30\t10\tTemplate:Infobox_capital\n")
    (arguments, option) = each(
      ("index links wiki --titles more --titles titles", "--titles"),
      ("index links more --titles more --titles=titles", "--titles"),
      ("index links wiki --titles titles --titles titles", "--titles"),
      ("search wiki 10 --list x --list y", "--list"),
      ("search wiki 10 -l x --list y", "--list"),
      ("search wiki 10 -l x -ly", "--list"),
      ("search wiki 10 --memory 1M -m 2M", "--memory"),
      ("-m 1M index links wiki --memory 1M", "--memory"),
    )

    check_refused(arguments, 2, "{option} was given twice (see --help)")
  })
}

test "a flag can be repeated, since nothing is lost" with scenarios {
  with_wiki(slips, () => {
    expect run_command("search wiki 10 --stats --scan-all --stats --scan-all")
      == run_command("search wiki 10 --stats --scan-all")
  })
}

test "if the title to name is damaged, there's no answer, and the old list stays" with scenarios {
  with_wiki(slips, () => {
    bytes = saved_index()
    write_file("wiki", bytes.replace("Paris", "Parma"))
    write_file("out", old_output)
    check_refused("search wiki 101 {each("", "-l out")}", 1, "wiki is damaged")
  })
}
