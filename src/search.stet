// A breadth-first search whose links, frontier and earlier visits are all sorted runs on disk.
import ./joins
import ./merging { Pile }
import ./pairs { Page, Pair, key_of, pair }
import ./runs { Cursor, Run }
import ./sorting { Sorter, Space }

// Each level is subtracted from every run of earlier visits, so those are merged sooner than a
// sort's runs are. Merging them at every level would make a deep search take quadratic time.
const max_visits_fan_in = 8

// Skipping needs no threshold. As the frontier grows it leaves out fewer blocks, and it reads the
// others in the same order that a scan does.
pub type Scan = skip_blocks | everything

// Moves a cursor toward the pairs of `page`. Returns false at the end of its run.
fn Scan.approach(self, edit cursor: Cursor, page: Page) -> Bool {
  match self {
    :skip_blocks => cursor.seek(page)
    :everything => cursor.has_more()
  }
}

pub type Search {
  links: read Run,
  template: Page,
  space: Space,
  scan: Scan,
  pub readonly link_blocks_read: Size = 0,
  pub readonly depth: Size = 0,
  // A visit for each page at this depth, with the lowest page of the level before that it includes.
  frontier: Run,
  earlier: Pile,    // The visits of all the levels before the frontier.
  reached: Sorter,  // This is empty between levels, and is kept for its buffer.
}

// Starts at depth 0, where the only page is the template.
pub fn Search.new(links: read Run, template: Page, space: Space, scan: Scan) -> Search {
  Search {
    links,
    template,
    space,
    scan,
    frontier: space.scratch.write_run(add => add([pair(template, template)])),
    earlier: Pile.new(space.scratch, min(space.fan_in, max_visits_fan_in), :same_key),
    reached: Sorter.new(space, :same_key),
  }
}

// Passes `visit` each level after the template's, with its depth, and returns the levels' sizes.
pub fn Search.finish<E>(edit self, visit: fn(Run, Size) fails E) -> List<Size> {
  var counts = List<Size>()
  while @advance() {
    visit(@frontier, @depth)
    counts.push(@frontier.size())
  }

  counts
}

// Moves to the next level. Returns false if it's empty, which ends the search.
fn Search.advance(edit self) -> Bool {
  var links = @links.cursor()
  follow_links(@frontier, edit links, @scan, edit @reached)
  if @scan is :everything { links.read_to_end() }
  @link_blocks_read += links.blocks_read

  @earlier.add(replace(edit @frontier, Run.empty(@space.scratch.block_size)))
  @frontier = first_visits(edit @reached, @earlier.runs, @scan, @space)
  @depth += 1
  @frontier.size() > 0
}

// Returns a shortest chain from the page to the template, in which each page includes the next, or
// none if there isn't one. The search has to have finished.
pub fn Search.chain(self, page: Page) -> List<Page>? {
  require @frontier.size() == 0

  // Later runs hold deeper levels, so a chain never goes back to a run that it has left.
  var pages: List<Page> = [page], current = page
  for run in reverse @earlier.runs {
    while run.find(current) is some(via) {
      if current == @template { return pages }
      pages.push(via)
      current = via
    }
  }

  if current != page { panic("a page was reached through one that wasn't visited") }
  none
}

// Gives `reached` a visit for each link to a page of the frontier.
fn follow_links(frontier: Run, edit links: Cursor, scan: Scan, edit reached: Sorter) {
  var found = List<Pair>()
  frontier.each_block(block => {
    var pages = block
    while not pages.is_empty() and scan.approach(edit links, key_of(pages[0])) {
      (pages_used, links_used) = joins.follow(pages, links.rest(), edit found)
      pages = pages[pages_used..]
      links.advance(links_used)
      reached.add(found)
      found.clear()
    }
  })
}

// Makes a run of the visits in `reached` whose pages aren't in any earlier run. The sort keeps only
// a page's lowest visit, which is what gives a tie to the lowest page number.
fn first_visits(edit reached: Sorter, earlier: [Run], scan: Scan, space: Space) -> Run {
  var cursors = earlier.map(run => run.cursor()), visits = List<Pair>(), fresh = List<Pair>()
  space.scratch.write_run(add => reached.drain(batch => {
    visits.extend(batch)
    for edit seen in cursors {
      subtract_seen(visits, edit seen, scan, edit fresh)
      swap(edit visits, edit fresh)
      fresh.clear()
    }

    add(visits)
    visits.clear()
  }))
}

// Adds to `fresh` the visits whose pages aren't in the cursor's run.
fn subtract_seen(visits: [Pair], edit seen: Cursor, scan: Scan, edit fresh: List<Pair>) {
  var rest = visits
  while not rest.is_empty() and scan.approach(edit seen, key_of(rest[0])) {
    (visits_used, seen_used) = joins.subtract(rest, seen.rest(), edit fresh)
    rest = rest[visits_used..]
    seen.advance(seen_used)
  }

  fresh.extend(rest)
}
