// A damaged index is refused, and gives no wrong answer.
import server/scenarios { CommandResult, run_command, write_file }
import ../main { check_refused, index_of, old_output, saved_index, with_tool, with_wiki }
import ./wikis { slips, small_counts, town, town_counts, wide_wiki }

test "a damaged index gives no answer" with scenarios {
  with_tool(() => {
    check_refused("search links 1", 1, "links isn't an index, or is cut short")
    expect run_command("index - wiki", input: wide_wiki()).exit_code == 0
    var bytes = saved_index()
    bytes[100] ^= 1
    write_file("wiki", bytes)
    check_refused("search wiki 0", 1, "wiki is damaged")
    check_refused("search wiki 6 --scan-all", 1, "wiki is damaged")
  })
}

test "the start of one index and the rest of another are refused" with scenarios {
  with_tool(() => {
    (first, second) = (index_of("20 10\n30 20\n"), index_of("21 10\n40 20\n"))
    write_file("mixed", concat([first[..8], second[8..]]))
    check_refused(
      "search mixed 10 --chain 40 {each("--scan-all", "--stats")}",
      1,
      "mixed is damaged",
    )
  })
}

test "a scan reports damage anywhere, even for a title that's missing" with scenarios {
  set_time_limit(120s)
  with_wiki(town, () => {
    whole = saved_index()
    for at in 0..whole.size - 8 by 7 {
      var bytes = copy whole
      bytes[at] ^= 1
      write_file("wiki", bytes)
      for template in ["99", "Template:Infobx"] {
        check_refused("search wiki {template} --scan-all", 1, "wiki is damaged")
      }
    }
  })
}

test "damage to the titles stops a search that needs them, and leaves the old list" with scenarios {
  with_wiki(town, () => {
    bytes = saved_index()
    write_file("wiki", bytes.replace("Paris", "Parma"))
    write_file("out", old_output)
    expect run_command("search wiki 10") == CommandResult { stdout: town_counts }
    for arguments in ["Paris", "10 -c 1984", "10 -l out", "99 -c 20 -l out"] {
      check_refused("search wiki {arguments}", 1, "wiki is damaged")
    }
  })
}

test "a damaged template isn't passed over for the page with just that title" with scenarios {
  with_tool(() => {
    // The titles between them put the two in different nodes.
    others = List.filled_by(30, i => "{i + 100}\t0\t{"{i}".pad_end(300, 'x')}\n").join("")
    titles = "1\t0\tParis\n{others}999\t10\tTemplate:Paris\n"
    _ = run_command("index links wiki --titles -", input: titles)
    bytes = saved_index()
    write_file("wiki", bytes.replace("Template:Paris", "Template:Parma"))
    expect run_command("search wiki :Paris") == CommandResult { stdout: small_counts }
    check_refused("search wiki {each("Paris", "1 -c 2")}", 1, "wiki is damaged")
  })
}

test "if the title to name is damaged, there's no answer, and the old list stays" with scenarios {
  with_wiki(slips, () => {
    bytes = saved_index()
    write_file("wiki", bytes.replace("Paris", "Parma"))
    write_file("out", old_output)
    check_refused("search wiki 101 {each("", "-l out")}", 1, "wiki is damaged")
  })
}
