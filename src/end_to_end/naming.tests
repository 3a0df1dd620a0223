// Which page a name finds, and which name a chain gives a page.
import random
import shlex
import system
import server/scenarios { CommandResult, read_file, run_command, write_file }
import ../main { check_refused, old_output, refused, titled_heading, with_tool, with_wiki }
import ../model { Titled }
import ../titles { hash_of }
import ./wikis { flags, namesakes, small_counts, town, town_counts }

test "a page is asked for by number or title, and shown by its title if it has one" with scenarios {
  with_wiki(town, () => {
    asked = "-c 1984 -c :1984 -c 'User:Sandbox/C# notes' -c :-ism -c +44 -c 10 -c 104 -c 99"
    chains = """
      Paris -> Template:Capital -> Template:Town box -> Template:Infobox
      :1984 -> Template:Capital -> Template:Town box -> Template:Infobox
      User:Sandbox/C# notes -> 40 -> Template:Infobox
      :-ism isn't affected
      +44 isn't affected
      Template:Infobox is the template
      104 -> Template:Town box -> Template:Infobox
      99 isn't affected

      """
    expect run_command("search wiki {each("Template:Infobox", ":Template:Infobox", "10")} {asked}")
      == CommandResult { stdout: town_counts + chains }
  })
}

test "a title that the index lacks is refused, with no answer or list" with scenarios {
  with_wiki(town, () => {
    (argument, title) = each(
      ("Template:Infobx", "Template:Infobx"),
      ("template:Infobox", "template:Infobox"),
      ("Paris_", "Paris "),
      (":10", "10"),
      ("+10", "+10"),
      ("::1984", ":1984"),
      ("''", ""),
    )

    write_file("out", old_output)
    if each(false, true) { _ = run_command("index links wiki") }
    for command in ["{argument} -l out", "10 -c 20 -c {argument} -l out"] {
      check_refused("search wiki {command}", 2, "no page is titled {title}")
    }
  })
}

test "titles that share a hash find their own pages" with scenarios {
  with_wiki(town, () => {
    _ = run_command("index links wiki --titles -", input: "20\t0\tPage 4240\n21\t0\tPage 57425\n")
    expect run_command("search wiki 10 -c Page_57425 -c Page_4240").stdout
      == "{town_counts}Page 57425 -> 10\nPage 4240 -> 10\n"

    _ = run_command("index links wiki --titles -", input: "20\t0\tPage 4240\n")
    check_refused("search wiki Page_57425", 2, "no page is titled Page 57425")
  })
}

test "a template is found by its short name, and shown with its prefix" with scenarios {
  with_wiki(flags, () => {
    stdout = """
      depth\tpages\n1\t2\n2\t3\n3\t1\ntotal\t6
      Paris -> Template:Infobox capital -> Template:Infobox city -> Template:Flag
      Template:Flag is the template
      Oak isn't affected

      """
    expect run_command("search wiki Flag --chain Paris --chain Template:Flag --chain Oak")
      == CommandResult { stdout }
    expect run_command("search wiki Infobox_city --chain Singapore --namespace 0 --scan-all")
      == CommandResult {
        stdout: "depth\tpages\n1\t1\n2\t1\ntotal\t2\nSingapore -> Template:Infobox city\n",
      }
  })
}

test "a full title still finds its page, and digits are still a number" with scenarios {
  with_wiki(flags, () => {
    chain = "France -> Template:Infobox country -> Template:Flag -> Module:Flags\n"
    expect run_command("search wiki Module:Flags --chain France")
      == CommandResult { stdout: "depth\tpages\n1\t1\n2\t2\n3\t3\n4\t1\ntotal\t7\n{chain}" }
    expect run_command("search wiki 404 --chain France --chain Oak") == CommandResult {
      stdout: "depth\tpages\n1\t1\ntotal\t1\nFrance -> 404\nOak isn't affected\n",
    }

    expect run_command("search wiki Template:404 --chain Oak")
      == CommandResult { stdout: "depth\tpages\n1\t2\ntotal\t2\nOak -> Template:404\n" }
  })
}

test "a name that finds no page either way is refused, without the prefix" with scenarios {
  with_wiki(flags, () => {
    (arguments, title) = each(
      (":Flag", "Flag"),
      ("flag", "flag"),
      ("Infobox_town", "Infobox town"),
      ("\{\{Flag}}", "\{\{Flag}}"),
      ("Flag --chain 'Infobox city'", "Infobox city"),
    )

    check_refused("search wiki {arguments} -l out", 2, "no page is titled {title}")
  })
}

test "a template comes before a page with just that title, unless there's a colon" with scenarios {
  with_wiki(namesakes, () => {
    (name, number) = each(("Paris", 20), (":Paris", 100), ("Oak", 30), (":Oak", 102))
    by_name = run_command("search wiki {name} -c Paris -c Oak -l named")
    expect by_name.exit_code == 0
    expect by_name == run_command("search wiki {number} -c 100 -c 102 -l numbered")
    expect read_file("named") == read_file("numbered")
  })
}

// Many of these are short for others, or would be but for one of the rules.
fn similar_names() -> List<Text> {
  ["", "template:", "Template:", "Template::", "Template:Template:"].flat_map(
    prefix => ["A_b", "1", "-1", ""].map(rest => "{prefix}{rest}")
  )
}

// Indexes a line of pages from 0 to 20, each including the last. About half have one of those
// names as a title.
fn index_similar_titles(seed: u8) -> List<Titled> {
  var rng = random.new(seed), titles = similar_names().filter(name => not name.is_empty())
  rng.shuffle(edit titles)
  entries = List.filled_by(10, i => Titled {
    page: u32(2 * i),
    namespace: u16(i % 2 * 10),
    title: titles[i],
  })

  write_file("links", List.filled_by(20, i => "{i + 1} {i}\n").join(""))
  input = model.titles_text(entries)
  expect run_command("index links wiki --titles -", input).exit_code == 0
  entries
}

test "TEMPLATE gives the counts, list and chains of the model's page, or is refused" (seed: u8)
    with scenarios {
  with_tool(() => {
    entries = index_similar_titles(seed)
    for name in similar_names().flat_map(plain => [plain, ":{plain}"]) {
      by_name = run_command("search wiki '{name}' -c 20 -l named")
      if model.template_named(name, entries) is some(page) {
        expect by_name.exit_code == 0
        expect by_name == run_command("search wiki {page} -c 20 -l numbered")
        expect read_file("named") == read_file("numbered")
      } else {
        expect by_name == refused(2, "no page is titled {name.trim_prefix(":").replace("_", " ")}")
      }
    }
  })
}

test "a title that's another page's short name has a colon in a chain, but not in a list"
    with scenarios {
  with_wiki(namesakes, () => {
    chains = "France -> :Paris\n:Paris is the template\n:Oak isn't affected\n"
    expect run_command("search wiki 100 -c France -c Paris -c Oak -l out")
      == CommandResult { stdout: "depth\tpages\n1\t1\ntotal\t1\n{chains}" }
    expect read_file("out") == "{titled_heading}101\t1\t100\tFrance\tParis\n"
  })
}

test "a template that only shares a hash shadows nothing" with scenarios {
  with_wiki(town, () => {
    expect hash_of("Template:Box 26759") == hash_of("Template:Box 103908")
    titles = "20\t0\tBox 26759\n21\t10\tTemplate:Box 103908\n"
    _ = run_command("index links wiki --titles -", input: titles)
    expect run_command("search wiki 10 -c 20").stdout == "{town_counts}Box 26759 -> 10\n"
  })
}

// Gives page 1 the title, and expects its name in a chain to find it again.
fn check_name(title: Str) {
  _ = run_command("index links wiki --titles -", input: "1\t0\t{title}\n")
  by_number = run_command("search wiki 1 -c 1").stdout
  name = by_number.strip_prefix(small_counts)?.strip_suffix(" is the template\n")
    else panic("the chain wasn't printed")
  expect name.trim_prefix(":") == title.replace("_", " ")

  // A simulated machine takes arguments that are escaped already, as a real one's runtime gives
  // them.
  argument = system.decode_file_name(name)
  expect run_command(shlex.join(["search", "wiki", argument, "--chain", argument]))
    == CommandResult { stdout: by_number }
}

test "an odd name in a chain, given back to a search, finds the same page" with scenarios {
  with_tool(() => {
    check_name("é".repeat(150))
    check_name("\u{10fe80}")  // In an argument, this also stands for a byte that isn't UTF-8.
    for title in ["2", "02", "99999999999", "٢", "_", " 2", "2 ", "#", "a -> b"] {
      check_name(title)
    }

    for title in ["-", "--", "-1", "--help", "-c", "help", "+h", "=", "@links"] {
      check_name(title)
    }
  })
}

test "so does any other" (drawn: Text) with scenarios {
  with_tool(() => {
    var title = ""
    for character in drawn.first_bytes(300).chars {
      if character >= ' ' and character != '\u{7f}' { title.push_char(character) }
    }

    if not title.is_empty() and not title.starts_with(":") { check_name(title) }
  })
}

test "every name in a chain finds its own page again, whatever the other titles are" (seed: u8)
    with scenarios {
  with_tool(() => {
    entries = index_similar_titles(seed)
    chain = run_command("search wiki 0 -c 20").stdout.lines().last() else panic("no chain")
    shown = chain.split_text(" -> ").list().reversed()
    expect shown.size == 21
    for page, name in shown {
      expect run_command("search wiki '{name}' -c '{name}'")
        == run_command("search wiki {page} -c {page}")

      // A colon is there only if it's needed.
      if name.strip_prefix(":") is some(title) and title != "1" and title != "-1" {
        expect model.template_named(title, entries) != u32(page)
      }
    }
  })
}
