// The text of a search's answers. Tables have tabs between their columns.

// `counts` has the number of pages at depth 1, then at depth 2, and so on.
pub fn counts_by_depth(counts: [Size]) -> Text {
  var text = "depth\tpages\n"
  for at, count in counts { text.add("{at + 1}\t{count}\n") }
  text.add("total\t{counts.sum()}\n")
  text
}
