// Counts and lists the pages that a search finds, or just those in some namespaces.
//
// All that a tally gives back to the search is its counts. So titles and namespaces can't change
// whether a page is affected, its depth or its chain.
import ./frontier { Frontier }
import ./index_file { IndexFile }
import ./output
import ./pairs { Page }
import ./queries { Query }
import ./search_sizes { SearchSizes }
import ./titled_listing { Lister, Unlisted }
import ./titles { Titles }

// What's to be shown of each frontier. All the jobs share this.
pub type View { query: read Query, titles: Titles?, titled_lines: Size }

pub fn View.new(index: IndexFile, query: Query, sizes: SearchSizes) -> View {
  View { query, titles: index.titles(), titled_lines: sizes.titled_lines }
}

// What one job adds to the tally.
pub type Portion { count: Size, lines: Lines = :ready([]) }
type Lines = ready(List<u8>) | unlisted(Unlisted)

// A list with titles looks up those of a level's vias just once, so it has to be told them.
pub fn View.needs_vias(self) -> Bool { @lists_titles() }

fn View.lists_titles(self) -> Bool { @query.sends_list and @titles is not none }

// `vias` has those of the frontier's pages that others include, if it needs them.
pub fn View.portion(
  self,
  job: Size,
  depth: Size,
  frontier: Frontier,
  take vias: List<Page>,
) -> Portion {
  // Depth 0 has only the template, which isn't counted or listed. It's still the next level's via.
  if @lists_titles() {
    pages = if depth == 0 { List<Page>() } else { @pages_of(frontier) }
    visits = pages.map(page => frontier.visit_to(page))
    Portion { count: pages.size, lines: :unlisted(Unlisted.new(job, visits, vias, @titled_lines)) }
  } else if depth == 0 {
    Portion { count: 0 }
  } else if @query.namespaces is not none {
    Portion { count: @pages_of(frontier).size }
  } else if @query.sends_list {
    Portion { count: frontier.size(), lines: :ready(frontier.lines(depth)) }
  } else {
    Portion { count: frontier.size() }
  }
}

fn View.pages_of(self, frontier: Frontier) -> List<Page> {
  wanted = @query.namespaces else return frontier.page_list()
  titles = @titles else panic("namespaces are refused if there are no titles")
  titles.in_namespaces(frontier.page_list(), wanted)
}

pub type Tally {
  pub readonly counts: List<Size> = [],  // At depth 1, then at depth 2, and so on.
  level_count: Size = 0,
  lister: Lister,
}

pub fn Tally.new(sizes: SearchSizes) -> Tally { Tally { lister: Lister.new(sizes.known_vias) } }

// A level's jobs have to be added in order.
pub fn Tally.add(edit self, take portion: Portion) {
  @level_count += portion.count
  match take portion.lines {
    :ready(lines) => output.send(lines)
    :unlisted(unlisted) => @lister.add(unlisted)
  }
}

pub fn Tally.end_level(edit self, depth: Size, view: View) {
  if view.query.sends_list {
    if view.titles is some(titles) { @lister.send_level(depth, titles) }
    output.pause()
  }

  if depth > 0 { @counts.push(@level_count) }
  @level_count = 0
}
