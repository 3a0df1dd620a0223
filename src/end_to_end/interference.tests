// A command is killed, its disk fails, or something else writes its files while it runs.
import sim
import server/scenarios {
  CommandResult, check_all_or_nothing, check_concurrent, read_file_bytes, run_command, write_file,
}
import ../main { index_of, old_output, refused, saved_index, with_tool, with_wiki }
import ./wikis { empty_index, small, town }

test "whatever fails, an index is the old one or the new one" with scenarios {
  with_tool(() => {
    _ = run_command("index - wiki", input: "2 1\n")
    check_all_or_nothing("index links wiki")
  })
}

test "whatever fails, so is one that's sorted on disk" with scenarios {
  with_tool(() => {
    _ = run_command("index - wiki", input: "2 1\n")
    write_file("more-links", small.links.repeat(40))
    check_all_or_nothing("index more-links wiki --memory 1K")
  })
}

test "whatever fails, an index with titles is the old one or the new one" with scenarios {
  with_wiki(town, () => {
    _ = run_command("index - wiki", input: "2 1\n")
    check_all_or_nothing("index links wiki --titles titles --memory 1K")
  })
}

test "whatever fails, a list is the old one or the new one" with scenarios {
  with_tool(() => {
    // With so little memory, the search keeps what it reaches on disk.
    links = List.filled_by(2100, i => "{i + 10} 1\n").join("")
    expect run_command("index - wiki", input: links).exit_code == 0
    write_file("out", old_output)
    check_all_or_nothing("search wiki 1 --list out --memory 16K")
  })
}

table Concurrent | arguments: Str {
  reindex        | "index other-links wiki"
  search         | "search wiki 1"
  list           | "search wiki 1 --list out"
}

test "two commands at once act as if one ran after the other" (
  first: Concurrent,
  second: Concurrent,
) with scenarios {
  with_wiki(small, () => {
    write_file("other-links", "7 1\n")
    check_concurrent(first.arguments, second.arguments)
  })
}

// Runs the command, and rewrites the file "in" in place before each of its file operations in turn.
fn run_while_rewriting(command: Str, after: [u8], last: Int = 60) -> CommandResult {
  operation = each(1..=last)
  (result, rewrite) = sim.pause_at_file_operation(
    operation,
    1m,
    () => run_command(command),
    _ => {
      scenarios.wait(1s)
      write_file("in", after)
    },
  )

  if operation == last { expect rewrite is none }  // So no operation was left out.
  result
}

test "a search doesn't join the links of two indexes" with scenarios {
  with_tool(() => {
    write_file("in", index_of("2 1\n4 2\n"))
    result = run_while_rewriting("search in 1 -c 3", index_of("5 1\n3 2\n"))
    expect not result.stdout.contains("3 -> 2 -> 1")
  })
}

test "an index has no link that's cut from a longer list" with scenarios {
  with_tool(() => {
    write_file("in", "2 1\n")
    _ = run_while_rewriting("index in out", "3 456\n")
    expect not run_command("search out 45 -c 3").stdout.contains("3 -> 45")
  })
}

// What "2 1\n4 2\n" becomes: other links of the same size or longer, more links, fewer, or none.
const rewritten_wikis: List<Text> = ["5 1\n3 2\n", "5 1\n3 210\n", "2 1\n4 2\n6 4\n", "3 1\n", ""]

table Reading | arguments: Str                | reads_index: Bool {
  index       | "index in out"                | false
  count       | "search in 1"                 | true
  scan        | "search in 1 --scan-all -c 3" | true
  list        | "search in 1 --list out"      | true
}

fn Reading.input(self, links: Str) -> List<u8> {
  if not @reads_index { return copy links.bytes }

  // The command doesn't write an empty index, but earlier versions did.
  if links.is_empty() { empty_index } else { index_of(links) }
}

// Returns what the command printed, and what it left in "out".
fn outcome(input: [u8], command: fn() -> CommandResult) -> (CommandResult, List<u8>?) {
  write_file("in", input)
  write_file("out", old_output)
  result = command()
  (result, read_file_bytes("out"))
}

// Expects the command to answer for one of the two versions of its input, or to fail and say why.
fn check_rewriting(command: Str, versions: [List<u8>], last: Int = 60) {
  (result, out) = outcome(versions[0], () => run_while_rewriting(command, versions[1], last))
  if result.exit_code == 3 {
    expect out == old_output.bytes
    expect result == refused(3, `"in": it has changed since it was read`)
  } else {
    expect versions.map(input => outcome(input, () => run_command(command))).has((result, out))
  }
}

test "if its input is rewritten, a command answers for one version or fails" with scenarios {
  set_time_limit(120s)
  with_tool(() => {
    reading = each(Reading.all)
    versions = [reading.input("2 1\n4 2\n"), reading.input(each(rewritten_wikis))]
    check_rewriting(reading.arguments, versions)
  })
}

test "if its titles are rewritten, a command answers for one version or fails" with scenarios {
  set_time_limit(120s)
  with_tool(() => {
    lists = ["1\t0\tRome\n2\t0\tOslo\n", "2\t1\tRome\n3\t0\tOslo\n"]
    command = each("index links out --titles in", "search in Rome --namespace 0 -c Oslo -l out")
    versions = lists.map(list => {
      _ = run_command("index links made --titles -", input: list)
      made = saved_index("made")
      if command.starts_with("index") { copy list.bytes } else { made }
    })

    check_rewriting(command, versions, last: 120)
  })
}
