// The text of a search's answers. Tables have tabs between their columns.
import ./pairs { Page, Pair, key_of, value_of }

// `counts` has the number of pages at depth 1, then at depth 2, and so on.
pub fn counts_by_depth(counts: [Size]) -> Text {
  var text = "depth\tpages\n"
  for at, count in counts { text.add("{at + 1}\t{count}\n") }
  text.add("total\t{counts.sum()}\n")
  text
}

pub const list_heading = "page\tdepth\tvia\n"

// Adds a line for each visit, with the page that it was reached through.
pub fn list_pages(visits: [Pair], depth: Size, edit lines: List<u8>) {
  middle = "\t{depth}\t"
  for visit in visits {
    lines.extend_number(key_of(visit), 10)
    lines.extend(middle)
    lines.extend_number(value_of(visit), 10)
    lines.push('\n')
  }
}

// Takes the pages from the one that was asked about to the template, or none if there's no chain.
pub fn chain_line(page: Page, chain: List<Page>?) -> Text {
  match chain {
    none => "{page} isn't affected\n"
    some([_]) => "{page} is the template\n"
    some(pages) => {
      var line = "{page}"
      for included in pages[1..] { line.add(" -> {included}") }
      line + "\n"
    }
  }
}
