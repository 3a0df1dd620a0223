// Runs the real main on a simulated machine. This file has the helpers for that, and the tests of
// the command line itself. The others are in end_to_end/, with a file for each group of rules.
import server/scenarios {
  CommandResult, main_host, read_file_bytes, run_command, start_command, write_file,
}
import ./end_to_end/wikis { Wiki, slips, small, wide_wiki }

// Runs a test's commands on a machine that has only the small wiki's links, in the file "links".
pub fn with_tool(scene: fn()) {
  scenarios.run(main, autostart: false, files: [("links", small.links)], scene)
}

// Runs them with the wiki in the files "links" and "titles", and its index in the file "wiki".
pub fn with_wiki(wiki: Wiki, scene: fn()) {
  with_tool(() => {
    write_file("links", wiki.links)
    write_file("titles", wiki.titles)
    option = if wiki.titles.is_empty() { "" } else { "--titles titles" }
    expect run_command("index links wiki {option}")
      == CommandResult { stdout: "indexed {wiki.indexed}\n" }
    scene()
  })
}

pub fn refused(exit_code: u8, message: Str) -> CommandResult {
  CommandResult { exit_code, stderr: "ripple: {message}\n" }
}

fn all_files() -> Map<Text, List<u8>> { main_host().edit_disk(disk => copy disk.files) }

// Expects the command to be refused, and to leave every file as it was.
pub fn check_refused(arguments: Str, exit_code: u8, message: Str, input: Str = "") {
  before = all_files()
  expect run_command(arguments, input) == refused(exit_code, message)
  expect all_files() == before
}

// The bytes of an index that the test has made.
pub fn saved_index(name: Str = "wiki") -> List<u8> {
  read_file_bytes(name) else panic("the index was just saved")
}

pub fn index_of(links: Str) -> List<u8> {
  expect run_command("index - made", input: links).exit_code == 0
  saved_index("made")
}

// This begins like a list and ends like an index, so that either may replace it.
pub const old_output = "page\tdepth\tvia\nripple/3"

pub const titled_heading = "page\tdepth\tvia\ttitle\tvia_title\n"

// What a search prints if it affects no pages.
pub const no_pages = "depth\tpages\ntotal\t0\n"

// What it then says on standard error. Takes the page and what's said of its title.
pub fn unused(page: Str) -> Text { "ripple: no other page includes page {page}\n" }

test "the help gives the default memory" with scenarios {
  with_tool(() => {
    expect run_command("--help").stdout.contains("(256M by default)")
  })
}

test "a search's help mentions short names" with scenarios {
  with_tool(() => {
    expect run_command("search --help").stdout.contains("a short name")
  })
}

test "a missing file and a bad size are refused" with scenarios {
  with_tool(() => {
    check_refused("index nothing wiki", 3, `"nothing": no such file or folder`)
    result = run_command("index links wiki --memory {each("1023", "lots")}")
    expect result.exit_code == 2 and result.stderr.contains("a size of at least 1K")
  })
}

test "a second --titles, --list or --memory is refused, in either spelling" with scenarios {
  with_wiki(slips, () => {
    write_file("more", "30\t10\tTemplate:Infobox_capital\n")
    (arguments, option) = each(
      ("index links wiki --titles more --titles titles", "--titles"),
      ("index links more --titles more --titles=titles", "--titles"),
      ("index links wiki --titles titles --titles titles", "--titles"),
      ("search wiki 10 --list x --list y", "--list"),
      ("search wiki 10 -l x --list y", "--list"),
      ("search wiki 10 -l x -ly", "--list"),
      ("search wiki 10 --memory 1M -m 2M", "--memory"),
      ("-m 1M index links wiki --memory 1M", "--memory"),
    )

    check_refused(arguments, 2, "{option} was given twice (see --help)")
  })
}

test "a flag can be repeated, since nothing is lost" with scenarios {
  with_wiki(slips, () => {
    expect run_command("search wiki 10 --stats --scan-all --stats --scan-all")
      == run_command("search wiki 10 --stats --scan-all")
  })
}

test "what doesn't fit in --memory goes to the temporary folder" with scenarios {
  with_tool(() => {
    write_file("wide", wide_wiki())
    expect run_command("index wide wiki").exit_code == 0
    main_host().edit_disk(disk => disk.denied.push("/tmp"))
    command = each("index wide again", "index - again", "search wiki 3")
    expect run_command(command, input: wide_wiki()).exit_code == 0
    check_refused("{command} --memory 1K", 3, `"/tmp": access is denied`, input: wide_wiki())
  })
}

test "a reader that goes away ends the search with 141" with scenarios {
  with_wiki(small, () => {
    process = start_command("search wiki 1")
    process.close_output()
    expect process.wait_for_exit(1m) == 141
  })
}
