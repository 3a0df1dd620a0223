// A search's counts, lists and chains, and what it says if it affects no pages.
import server/scenarios { CommandResult, read_file, run_command, write_file }
import ../blocks { Shape }
import ../main { check_refused, no_pages, titled_heading, unused, with_tool, with_wiki }
import ../model { Titled }
import ../pairs { pair }
import ../samples
import ./wikis { empty_index, slips, small, small_counts, tangle, town, town_counts, wide_wiki }

test "a search counts pages by depth" with scenarios {
  with_wiki(small, () => {
    expect run_command("search wiki 1") == CommandResult { stdout: small_counts }
    expect run_command("search wiki 1 --scan-all") == CommandResult { stdout: small_counts }
    expect run_command("search wiki 77")
      == CommandResult { stdout: no_pages, stderr: unused("77, which has no title") }
    expect run_command("search wiki {each("-1", "4294967296", "Infobox")}").exit_code == 2
  })
}

test "--stats shows that blocks are skipped" with scenarios {
  with_tool(() => {
    expect run_command("index - wiki", input: wide_wiki()).exit_code == 0
    stdout = "depth\tpages\n1\t1000\ntotal\t1000\n"
    expect run_command("search wiki 3 --stats")
      == CommandResult { stdout, stderr: "link blocks read: 1 of 14\n" }
    expect run_command("search wiki 3 --stats --scan-all")
      == CommandResult { stdout, stderr: "link blocks read: 14 of 14\n" }
  })
}

test "--chain shows how a page includes the template" with scenarios {
  with_wiki(small, () => {
    chains = "5 -> 4 -> 2 -> 1\n3 -> 1\n9 isn't affected\n1 is the template\n"
    expect run_command("search wiki 1 --chain 5 --chain 3 -c 9 -c 1")
      == CommandResult { stdout: small_counts + chains }
  })
}

test "--list has each page once, by depth and then by number" with scenarios {
  with_wiki(small, () => {
    expect run_command("search wiki 1 --list out") == CommandResult { stdout: small_counts }
    expect read_file("out") == "page\tdepth\tvia\n2\t1\t1\n3\t1\t1\n4\t2\t2\n5\t3\t4\n"
  })
}

test "a list has the title of each page and of its via, where there is one" with scenarios {
  with_wiki(town, () => {
    lines = """
      20\t1\t10\tTemplate:Town box\tTemplate:Infobox
      21\t1\t10\tTemplate:City box\tTemplate:Infobox
      40\t1\t10\t\tTemplate:Infobox
      30\t2\t20\tTemplate:Capital\tTemplate:Town box
      100\t2\t20\tZürich\tTemplate:Town box
      102\t2\t40\tUser:Sandbox/C# notes\t
      104\t2\t20\t\tTemplate:Town box
      101\t3\t30\t1984\tTemplate:Capital
      1984\t3\t30\tParis\tTemplate:Capital

      """
    expect run_command("search wiki 10 --list out") == CommandResult { stdout: town_counts }
    expect read_file("out") == "{titled_heading}{lines}"
  })
}

test "--namespace keeps every depth's row, and answers for any page's chain" with scenarios {
  with_wiki(town, () => {
    expect run_command("search wiki :Template:Infobox --namespace 0 -l out -c Template:City_box")
      == CommandResult {
        stdout: "depth\tpages\n1\t0\n2\t1\n3\t2\ntotal\t3\nTemplate:City box -> Template:Infobox\n",
      }

    expect read_file("out")
      == titled_heading
        + "100\t2\t20\tZürich\tTemplate:Town box\n"
        + "101\t3\t30\t1984\tTemplate:Capital\n"
        + "1984\t3\t30\tParis\tTemplate:Capital\n"

    expect run_command("search wiki 10 --namespace 65535 -l out")
      == CommandResult { stdout: "depth\tpages\n1\t0\n2\t0\n3\t0\ntotal\t0\n" }
    expect read_file("out") == titled_heading
  })
}

test "--namespace can be repeated" with scenarios {
  with_wiki(town, () => {
    options = "--namespace 10 --namespace 2 --namespace 10 --scan-all --memory 1K"
    counts = "depth\tpages\n1\t1\n2\t1\n3\t1\n4\t1\ntotal\t4\n"
    chain = "Template:City box -> Template:Infobox -> Template:Capital -> Template:Town box\n"
    expect run_command("search wiki Template:Town_box {options} --chain 'Template:City box'")
      == CommandResult { stdout: "{counts}{chain}" }
  })
}

test "--namespace needs a number that fits, and an index with titles" with scenarios {
  with_wiki(town, () => {
    expect run_command("search wiki 10 --namespace {each("65536", "-1", "Talk")}").exit_code == 2
    _ = run_command("index links wiki")
    check_refused(
      "search wiki {each("10", "Paris")} --namespace 0 --list out",
      2,
      "wiki has no titles, and so no namespaces",
    )
  })
}

test "an index that an earlier version wrote is still searched" with scenarios {
  with_tool(() => {
    // It has three full sections and a tail, and the same links as `wide_wiki`.
    sorted = List.filled_by(7000, i => pair(u32(i / 1000), u32(i + 10)))
    write_file("wiki", samples.pair_index_bytes(sorted, 2048))
    stdout = "depth\tpages\n1\t1000\ntotal\t1000\n3010 -> 3\n"
    expect run_command("search wiki 3 -c 3010 --stats")
      == CommandResult { stdout, stderr: "link blocks read: 1 of 8\n" }
    expect run_command("search wiki 3 -c 3010 --stats --scan-all")
      == CommandResult { stdout, stderr: "link blocks read: 8 of 8\n" }

    write_file("wiki", samples.unsealed_index_bytes(sorted, Shape {}, 512))
    expect run_command("search wiki 3 -c 3010 --stats")
      == CommandResult { stdout, stderr: "link blocks read: 1 of 14\n" }
    expect run_command("search wiki 3 -c 3010 --stats --scan-all")
      == CommandResult { stdout, stderr: "link blocks read: 14 of 14\n" }
  })
}

test "an empty index from an earlier version opens, but an empty file isn't an index"
    with scenarios {
  with_tool(() => {
    write_file("empty", "")
    check_refused("search empty 1", 1, "empty isn't an index, or is cut short")
    write_file("wiki", empty_index)
    expect run_command("search wiki 1")
      == CommandResult { stdout: no_pages, stderr: unused("1, which has no title") }
  })
}

test "a search for the wrong page says which page it searched" with scenarios {
  with_wiki(slips, () => {
    (arguments, page) = each(
      ("11", "11, which has no title"),
      ("404", "404, which has no title"),
      ("Paris", "101, which is titled Paris"),
      ("60 --namespace 0 --scan-all", "60, which has no title"),
    )

    expect run_command("search wiki {arguments}")
      == CommandResult { stdout: no_pages, stderr: unused(page) }

    write_file("old", "page\tdepth\tvia\n20\t1\t10\n")
    expect run_command("search wiki Paris --chain France --list old") == CommandResult {
      stdout: "{no_pages}France isn't affected\n",
      stderr: unused("101, which is titled Paris"),
    }

    expect read_file("old") == titled_heading
  })
}

test "a page that's searched in vain has a colon in its chain, but not on standard error"
    with scenarios {
  with_wiki(tangle, () => {
    expect run_command("search wiki :Oak --chain Oak --chain Template:Oak") == CommandResult {
      stdout: "{no_pages}:Oak is the template\nTemplate:Oak isn't affected\n",
      stderr: unused("102, which is titled Oak"),
    }
  })
}

// By page. A chain would put a colon before the first three, and a log would quote or escape
// others.
const awkward_titles: List<Text> = [
  "Oak",
  "1984",
  "-ism",
  "Template:Oak",
  "\"A_b\" \\",
  "é\u{200f}\u{85}\u{10fe80}",
]

type SomeLinks = List<(samples.Few, samples.Few)> where 1 <= it.size <= 12

test "a search names its page just when it affects no others, whatever its options" (
  drawn: SomeLinks,
  has_titles: Bool,
) with scenarios {
  with_tool(() => {
    wiki = drawn.map(((a, b)) => model.Link { page: samples.page(a), template: samples.page(b) })
    entries = List.filled_by(if has_titles { awkward_titles.size } else { 0 }, page => Titled {
      page: u32(page),
      namespace: u16(page % 2),
      title: awkward_titles[page],
    })

    write_file("links", wiki.map(link => "{link.page} {link.template}\n").join(""))
    input = model.titles_text(entries)
    expect run_command(
      "index links wiki {if has_titles { "--titles -" } else { "" }}",
      input,
    ).exit_code == 0

    var options: List<Text> = ["", "--scan-all -c 1 -l out"]
    if has_titles { options.push("--namespace 7") }
    for number in 0..12 {
      page = samples.page(number)
      for option in options {
        result = run_command("search wiki {page} {option}")
        expect result.exit_code == 0 and result.stderr == model.warning(wiki, entries, page)
      }
    }
  })
}
