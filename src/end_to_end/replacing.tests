// Which files an index or a list may replace.
import file_details
import server/scenarios {
  CommandResult, main_host, read_file, read_file_bytes, run_command, start_command, write_file,
}
import ../main { check_refused, saved_index, titled_heading, with_tool, with_wiki }
import ../model
import ./wikis { slips, small, small_counts, town }

test "an index doesn't replace its own links" with scenarios {
  with_tool(() => {
    check_refused("index links ./links", 2, "./links is both the input and the output")
  })
}

test "an index doesn't replace its titles, which have to be an input of their own" with scenarios {
  with_wiki(town, () => {
    check_refused(
      "index links ./titles --titles titles",
      2,
      "./titles is both the input and the output",
    )
    check_refused(
      "index - wiki --titles -",
      2,
      "LINKS and --titles can't both be standard input",
      input: town.links,
    )
    check_refused("index links wiki --titles nothing", 3, `"nothing": no such file or folder`)
  })
}

test "a list doesn't replace the index" with scenarios {
  with_wiki(small, () => {
    check_refused("search wiki 1 --list wiki", 2, "wiki is both the input and the output")
    expect run_command("search wiki 1") == CommandResult { stdout: small_counts }
  })
}

const not_an_index = "which is neither empty nor an index"
const not_a_list = "which is neither empty nor a list"

test "a slip doesn't replace the links or the titles" with scenarios {
  with_wiki(slips, () => {
    check_refused("index links titles", 2, "won't replace titles, {not_an_index}")
    check_refused("index - links", 2, "won't replace links, {not_an_index}", input: slips.links)
    check_refused(
      "index - links",
      2,
      "won't replace links, {not_an_index}",
      input: "20 10\nnot a link\n",
    )
    check_refused("search wiki Flag --list links", 2, "won't replace links, {not_a_list}")
    expect run_command("index links wiki --titles titles")
      == CommandResult { stdout: "indexed 8 links and 6 titles\n" }
  })
}

// Each command that writes the file "out".
table Writing | arguments: Str                    | is_list: Bool {
  index       | "index links out"                 | false
  piped       | "index - out"                     | false
  titled      | "index links out --titles titles" | false
  list        | "search wiki 10 --list out"       | true
}

fn Writing.may_replace(self, contents: Str) -> Bool {
  if @is_list { model.list_may_replace(contents) } else { model.index_may_replace(contents) }
}

fn Writing.refusal(self) -> Text {
  "won't replace out, {if @is_list { not_a_list } else { not_an_index }}"
}

type Reach = by_name | by_symlink | by_hard_link

// Saves the file, and lets the name "out" reach it. Returns the name that a command would replace.
fn Reach.prepare(self, contents: Str) -> Text {
  write_file(if self is :by_name { "out" } else { "other" }, contents)
  main_host().run_function(() => match self {
    :by_name => {}
    :by_symlink => file_details.make_symlink("other", "out")
    :by_hard_link => file_details.make_hard_link("other", "out")
  })

  if self is :by_symlink { "other" } else { "out" }
}

// A few of these make a list, an index, or something that's nearly one.
table Piece      | text: Str {
  heading        | "page\tdepth\tvia\n"
  titled_heading | "page\tdepth\tvia\ttitle\tvia_title\n"
  three_columns  | "page\tdepth\tvia"
  fourth_column  | "\ttitle"
  newline        | "\n"
  cr_lf          | "\r\n"
  link           | "20 10\n"
  format_1       | "ripple/1"
  format_2       | "ripple/2"
  format_3       | "ripple/3"
  format_4       | "ripple/4"
  format_5       | "ripple/5"
  cut_format     | "ipple/3"
}

fn check_replacing(writing: Writing, reach: Reach, contents: Str) {
  expect run_command(writing.arguments.replace("out", "fresh"), input: slips.links).exit_code == 0
  replaced = reach.prepare(contents)
  if writing.may_replace(contents) {
    expect run_command(writing.arguments, input: slips.links).exit_code == 0
    expect read_file_bytes(replaced) == read_file_bytes("fresh")
  } else {
    check_refused(writing.arguments, 2, writing.refusal(), input: slips.links)
  }
}

test "an output replaces an empty file or its own kind, and leaves any other" with scenarios {
  with_wiki(slips, () => {
    check_replacing(each(Writing.all), :by_name, each(Piece.all.map(piece => piece.text) + [""]))
  })
}

type Pieces = List<Piece> where it.size <= 3

test "so it does whatever the file holds, and however it's reached" (
  writing: Writing,
  reach: Reach,
  pieces: Pieces,
) with scenarios {
  with_wiki(slips, () => check_replacing(writing, reach, pieces.map(piece => piece.text).join("")))
}

// As in `export | tee out | ripple index - out`.
test "a file that's written while the links are being read isn't replaced" with scenarios {
  with_wiki(slips, () => {
    reach = each(Reach.all)
    written = reach.prepare("")
    process = start_command("index - out")
    process.type_text(slips.links)
    scenarios.wait(1s)
    write_file(written, slips.links)
    process.close_input()
    expect process.wait_for_exit(1m) == 2
    expect process.stdout() == "" and process.stderr() == "ripple: {Writing.piped.refusal()}\n"
    expect read_file(written) == slips.links
  })
}

test "a file is refused before any link is read, but after being found to be an input"
    with scenarios {
  with_wiki(slips, () => {
    check_refused("index nothing titles", 2, "won't replace titles, {not_an_index}")
    check_refused(
      "index links titles --titles titles",
      2,
      "titles is both the input and the output",
    )

    var bytes = saved_index()
    bytes[0] ^= 1
    write_file("wiki", bytes)
    arguments = "search wiki {each("10", "10 --scan-all", "Flga --scan-all")}"
    check_refused(arguments, 1, "wiki is damaged")
    check_refused("{arguments} --list links", 2, "won't replace links, {not_a_list}")
  })
}

test "a file that can't be read isn't replaced" with scenarios {
  with_wiki(slips, () => {
    write_file("out", slips.links)
    main_host().run_function(() => file_details.chmod("out", 0o200))
    check_refused(each(Writing.all).arguments, 3, `"out": access is denied`, input: slips.links)
  })
}
