// Which reason a command gives, when it has several to refuse.
import server/scenarios { write_file }
import ../main { check_refused, saved_index, with_wiki }
import ./wikis { tangle }

const keeps_links = "won't replace links, which is neither empty nor a list"
const keeps_index = "wiki is both the input and the output"

test "a search refuses a name before its list's file, unless it's a scan" with scenarios {
  with_wiki(tangle, () => {
    for file in ["links", "wiki"] {
      check_refused("search wiki Flga --list {file}", 2, "no page is titled Flga")
    }

    check_refused("search wiki Flga --scan-all --list links", 2, keeps_links)
    check_refused("search wiki Flga --scan-all --list wiki", 2, keeps_index)
    check_refused("search wiki Flga --scan-all --list out", 2, "no page is titled Flga")
  })
}

test "a damaged title comes before the list's file too, unless it's a scan" with scenarios {
  with_wiki(tangle, () => {
    write_file("wiki", saved_index().replace("Flag", "Flog"))
    check_refused("search wiki Flag --list links", 1, "wiki is damaged")
    check_refused("search wiki Flag --scan-all --list links", 2, keeps_links)
  })
}

test "an index that won't open is reported first" with scenarios {
  with_wiki(tangle, () => {
    arguments = "search links Flga --list links {each("", "--scan-all")}"
    check_refused(arguments, 1, "links isn't an index, or is cut short")
  })
}

test "two inputs on standard input are refused before an unrelated file" with scenarios {
  with_wiki(tangle, () => {
    check_refused("index - links --titles -", 2, "LINKS and --titles can't both be standard input")
  })
}
