// What a search is asked.
import ./pairs { Page }
import ./sections { Scan }
import ./segments { Layout }
import ./title_list { Namespace }

pub data Query {
  template: Page,
  chains: List<Page> = [],
  sends_list: Bool = false,  // To the output, a line for each affected page.
  scan: Scan = :skip_blocks,
  namespaces: Set<Namespace>? = none,  // Count and list only their pages. The index needs titles.
}

// Counts don't depend on which page each was reached through.
pub fn Query.layout(self) -> Layout {
  if @sends_list or not @chains.is_empty() { :pairs } else { :keys }
}
