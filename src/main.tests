// These tests run the real main on a simulated machine.
import server/scenarios {
  CommandResult, check_all_or_nothing, read_file, read_file_bytes, run_command,
}

// Pages 2 and 3 include template 1, and 4 includes them both. 1 includes 4 in turn.
const small_wiki = "4 3\n2 1\n3 1\n4 2\n1 4\n5 4\n2 1\n9 8\n"

fn with_tool(scene: fn()) {
  scenarios.run(main, autostart: false, files: [("links", small_wiki)], scene)
}

fn refused(exit_code: u8, message: Str) -> CommandResult {
  CommandResult { exit_code, stderr: "ripple: {message}\n" }
}

test "an index is the same from a file or standard input, and has each link once" with scenarios {
  with_tool(() => {
    expect run_command("index links a") == CommandResult { stdout: "indexed 7 links\n" }
    expect run_command("index - b", input: small_wiki)
      == CommandResult { stdout: "indexed 7 links\n" }
    expect read_file_bytes("a") == read_file_bytes("b")
  })
}

test "a bad line is reported, and leaves the old index" with scenarios {
  with_tool(() => {
    _ = run_command("index links wiki")
    before = read_file_bytes("wiki")
    expect run_command("index - wiki", input: "1 2\n3 4294967296\n")
      == refused(1, "line 2: a page number can be at most 4294967295")
    expect read_file_bytes("wiki") == before
  })
}

test "an index doesn't replace its own links" with scenarios {
  with_tool(() => {
    expect run_command("index links ./links")
      == refused(2, "./links is both the input and the output")
    expect read_file("links") == small_wiki
  })
}

test "a missing file and a bad size are refused" with scenarios {
  with_tool(() => {
    expect run_command("index nothing wiki") == refused(3, `"nothing": no such file or folder`)
    result = run_command("index links wiki --memory {each("1023", "lots")}")
    expect result.exit_code == 2 and result.stderr.contains("a size of at least 1K")
  })
}

test "whatever fails, an index is the old one or the new one" with scenarios {
  with_tool(() => {
    _ = run_command("index - wiki", input: "2 1\n")
    check_all_or_nothing("index links wiki")
  })
}
