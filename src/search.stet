// A breadth-first search whose links, frontier and earlier visits are all sorted, and can all be on
// disk.
//
// Each level takes three steps:
//
//   1. Merge the frontier with the links. `Level.choose_blocks` finds the frontier's blocks, and
//      following.stet reads them.
//   2. Sort the pages that those links come from. following.stet sorts them as far as their
//      windows, and `Level.sort_in_table` or `Level.sort_by_comparing` finishes that.
//   3. Subtract the earlier visits, in `Level.next_frontier`. What's left is the next frontier.
//
// A frontier may not fit in memory. So a job takes a range of windows, makes their part of it,
// and goes straight on to choose the next level's blocks for that part.
part proofs/search

import sorted/numbers
import ./following { Batch, Plan, Reached }
import ./frontier { Frontier }
import ./index_file { IndexFile }
import ./jobs
import ./pairs { Page, Pair, has_key, keep_lowest, key_of, keys_rise, pair, value_of }
import ./queries { Query }
import ./scratch { Kept }
import ./search_sizes { SearchSizes }
import ./sections { Range }
import ./tallies { Portion, Tally, View }
import ./trail { Trail }
import ./windows { Seen, Table, Window, are_in_window, first_page_of, last_page_of, window_of }

pub data Answer {
  counts: List<Size> = [],  // At depth 1, then at depth 2, and so on.
  chains: List<List<Page>?> = [],
  link_blocks_read: Size = 0,
}

// A depth has a count even if the query's namespaces leave out all its pages.
pub fn Answer.affects_no_pages(self) -> Bool { @counts.is_empty() }

pub fn search(index: IndexFile, query: Query, sizes: SearchSizes) -> Answer {
  var progress = Progress { trail: Trail.new(sizes.least_job), tally: Tally.new(sizes) }
  var reached = following.start(query.template, query.layout())
  var depth: Size = 0, link_blocks_read: Size = 0
  asked = query.chains.sorted()
  view = View.new(index, query, sizes)
  largest_job = if query.sends_list {
    min(sizes.largest_listing, sizes.largest_job)
  } else {
    sizes.largest_job
  }

  loop {
    level = Level { index, query, asked, view, reached, depth }
    work = divide(reached, edit progress.seen, SearchSizes { ..sizes, largest_job })
    progress = jobs.fold(
      work,
      if query.sends_list { 2 } else { 4 },  // A job's lines can take megabytes.
      progress,
      (number, take job) => level.sift(number, job, sizes),
      Progress.add,
    )
    for segment in take reached.segments { segment.discard() }
    next = replace(edit progress.next, Next {})
    if next.frontier_size == 0 { break }

    progress.tally.end_level(depth, view)
    link_blocks_read += next.blocks
    reached = following.follow(index, take next.batches, query.layout(), sizes)
    depth += 1
  }

  chains = progress.trail.chains(query.chains, query.template)
  Answer { counts: progress.tally.counts, chains, link_blocks_read }
}

// What the next level needs of a frontier, or of a job's part of one: the blocks to read.
data Next { frontier_size: Size = 0, blocks: Size = 0, batches: List<Batch> = [] }

fn Next.add(edit self, take more: Next) {
  @frontier_size += more.frontier_size
  @blocks += more.blocks
  @batches.append(take more.batches)
}

// What a job has found.
data Sifted { seen: List<(Window, Kept)>, next: Next, trail: List<Pair>, portion: Portion }

// What the search keeps from one job to the next.
type Progress { seen: Map<Window, Kept> = Map(), next: Next = Next {}, trail: Trail, tally: Tally }

fn Progress.add(edit self, take sifted: Sifted) {
  for (window, kept) in take sifted.seen { @seen[window] = kept }
  @next.add(take sifted.next)
  @trail.add(sifted.trail)
  @tally.add(take sifted.portion)
}

// What a level's jobs share.
type Level {
  index: read IndexFile,
  query: read Query,
  asked: [Page],  // The pages whose chains are wanted, in order.
  view: read View,
  reached: read Reached,
  depth: Size,
}

// Does one job.
fn Level.sift(self, number: Size, take job: Job, sizes: SearchSizes) -> Sifted {
  range = job.range
  var seen = List<(Window, Kept)>(), plan = Plan.new(number, sizes)
  frontier = @next_frontier(job, edit seen)
  (blocks, vias) = @choose_blocks(range, frontier, edit plan)
  trail = @trail_through(range, frontier, vias)
  portion = @view.portion(number, @depth, frontier, vias)
  next = Next { frontier_size: frontier.size(), blocks, batches: plan.finish() }
  Sifted { seen, next, trail, portion }
}

// Sorts the job's visits and subtracts the earlier ones. Adds to `seen` all the pages that each of
// its windows has now had.
fn Level.next_frontier(self, take job: Job, edit seen: List<(Window, Kept)>) -> Frontier {
  if job.uses_table {
    (window, earlier) = job.seen.pop() else panic("a job has a window")
    var table = @sort_in_table(window)
    seen.push((window, scratch.keep(window, table.subtract(load_seen(earlier)).into_bytes())))
    return :table(table)
  }

  visits = @sort_by_comparing(job)
  var fresh = List<Pair>(), rest = visits[..]
  for (window, earlier) in take job.seen {
    own = rest.partition_point(visit => window_of(key_of(visit)) == window)
    var pages = load_seen(earlier)
    pages.merge(rest[..own], edit fresh)
    seen.push((window, scratch.keep(window, pages.into_bytes())))
    rest = rest[own..]
  }

  :sorted(fresh)
}

// Merges the frontier with the index, and adds the blocks to the plan. Returns their number, and
// the frontier's pages that others include, which are the next level's vias. Those are left out
// unless the trail or the view needs them.
fn Level.choose_blocks(
  self,
  range: Range,
  frontier: Frontier,
  edit plan: Plan,
) -> (Size, List<Page>) {
  needs_vias = not @asked.is_empty() or @view.needs_vias()
  var vias = List<Page>()
  blocks = @index.select(range, @query.scan, frontier, step => {
    plan.add(step)
    template = step.block.template()
    if needs_vias and step.is_wanted and vias.last() != template { vias.push(template) }
  })

  (blocks, vias)
}

// Returns the frontier's visits that a chain could go through or begin with.
fn Level.trail_through(self, range: Range, frontier: Frontier, vias: [Page]) -> List<Pair> {
  if @asked.is_empty() { return [] }
  var trail = vias.map(via => frontier.visit_to(via))
  for page in @asked[@asked.partition_point(page => page < range.first)..] {
    if page > range.last { break }
    if frontier.first_from(page) == page { trail.push(frontier.visit_to(page)) }
  }

  trail
}

fn load_seen(take earlier: Kept?) -> Seen {
  match take earlier {
    some(kept) => Seen.from_bytes(kept.into_bytes())
    none => :few([])
  }
}

inline fn Level.each_piece(self, first: Page, last: Page, use: fn([u8])) {
  for segment in @reached.segments {
    segment.read(pair(first, 0), pair(last, u32.max_value()), use)
  }
}

// Both sorts keep only a page's lowest visit, which is what gives a tie to the lowest page number.
fn Level.sort_in_table(self, window: Window) -> Table {
  layout = @query.layout()
  var table = Table.new(window, layout is :pairs)
  @each_piece(first_page_of(window), last_page_of(window), entries => match layout {
    :keys => table.add(entries.size / 4, i => (entries.load_le32(4 * i), 0))
    :pairs => table.add(entries.size / 8, i => {
      visit = entries.load_le64(8 * i)
      (key_of(visit), value_of(visit))
    })
  })

  blocks = @reached.share_of(window).blocks
  @index.read(blocks, (position, pages) => {
    via = blocks[position].template()
    table.add(pages.size, i => (pages[i], via))
  })

  table
}

fn Level.sort_by_comparing(self, job: Job) -> List<Pair> {
  layout = @query.layout()
  var visits = List<Pair>()
  visits.reserve_exact(job.visits)
  @each_piece(job.range.first, job.range.last, entries => {
    for number in 0..entries.size / layout.bytes { visits.push(layout.load(entries, number)) }
  })

  for (window, _) in job.seen {
    blocks = @reached.share_of(window).blocks
    @index.read(blocks, (position, pages) => {
      for page in pages { visits.push(pair(page, blocks[position].template())) }
    })
  }

  lowest_visits(visits)
}

fn lowest_visits(take visits: List<Pair>) -> List<Pair> {
  claim keys_rise(result) and every kept in result { (old visits).has(kept) }
  claim every visit in old visits {
    any kept in result { key_of(kept) == key_of(visit) and kept <= visit }
  }

  numbers.sort_u64s(edit visits)
  kept = keep_lowest(edit visits, :same_key)
  visits.truncate(kept)
  visits
}

// A job either has one window, which it sorts in a table, or some that have few visits.
type Job { range: Range, uses_table: Bool, seen: List<(Window, Kept?)> = [], visits: Size = 0 }

// The ranges follow each other, from the first page to the last.
spec fn cover_all_pages(work: [Job]) -> Bool {
  work.size > 0
    and work[0].range.first == 0
    and work[work.size - 1].range.last == u32.max_value()
    and (every job in work { job.range.first <= job.range.last })
    and every at in 1..work.size { work[at].range.first == work[at - 1].range.last + 1 }
}

// Its windows rise and are in its range, and a table has just one.
spec fn Job.is_valid(self) -> Bool {
  (@seen.size == 1 or (@seen.size > 1 and not @uses_table))
    and (every j in 0..@seen.size {
      every i in 0..j { @seen[i].0 < @seen[j].0 }
    })
    and every own in @seen {
      @range.first <= first_page_of(own.0) and last_page_of(own.0) <= @range.last
    }
}

spec fn Job.has(self, window: Window) -> Bool {
  any own in @seen { own.0 == window }
}

// Gives each window that was reached to a job, along with its earlier visits. The jobs' ranges
// cover every page between them, so that a scan leaves out no block.
fn divide(reached: Reached, edit seen: Map<Window, Kept>, sizes: SearchSizes) -> List<Job> {
  claim reached.windows.is_empty() or cover_all_pages(result)
  claim every job in result { job.is_valid() }

  // No page is in two jobs' ranges, or in none.
  claim every j in 0..result.size {
    every i in 0..j { result[i].range.last < result[j].range.first }
  }

  claim reached.windows.is_empty() or every page: Page {
    any job in result { job.range.first <= page <= job.range.last }
  }

  // No window is left out, and no earlier visits are lost or given to another window.
  claim every window, _ in reached.windows {
    any job in result { job.has(window) }
  }

  claim every job in result {
    every own in job.seen {
      reached.windows.has(own.0) and identical(own.1, (old seen).get(own.0))
    }
  }

  claim every window: Window {
    reached.windows.has(window) or identical(seen.get(window), (old seen).get(window))
  }

  // Each job reads a piece of every segment, which shouldn't be too small.
  table_visits = min(sizes.few_visits * max(reached.segments.size / 16, 1), sizes.largest_job)
  total = reached.windows.map((_, share) => share.visits).sum()
  job_visits = min(max(total / 16, 64), min(4 * table_visits, sizes.largest_job))
  var work = List<Job>()
  in_order = reached.windows.keys().sorted()
  prove every j in 0..in_order.size {
    every i in 0..j { in_order[i] < in_order[j] }
  }

  prove every window in in_order { reached.windows.has(window) }
  prove every window, _ in reached.windows { in_order.has(window) }
  for at, window in in_order {
    invariant (at == 0) == work.is_empty()
    invariant at == 0 or cover_all_pages(work)
    invariant every job in work { job.is_valid() }
    invariant every j in 0..work.size {
      every i in 0..j { work[i].range.last < work[j].range.first }
    }

    invariant at == 0 or every page: Page {
      any job in work { job.range.first <= page <= job.range.last }
    }

    invariant every i in 0..at {
      any job in work { job.has(in_order[i]) }
    }

    invariant every job in work {
      every own in job.seen {
        at > 0
          and own.0 <= in_order[at - 1]
          and reached.windows.has(own.0)
          and identical(own.1, (old seen).get(own.0))
      }
    }

    invariant every other: Window {
      in_order[..at].has(other) or identical(seen.get(other), (old seen).get(other))
    }

    visits = reached.share_of(window).visits
    uses_table = visits >= table_visits
    if uses_table
        or not (work.last() is some(last) and not last.uses_table and last.visits < job_visits) {
      first = if work.is_empty() { 0 } else { first_page_of(window) }
      if edit work.last() is some(previous) { previous.range.last = first - 1 }
      work.push(Job { range: Range { first, last: u32.max_value() }, uses_table })
    }

    edit job = work[work.size - 1]
    job.seen.push((window, seen.swap_remove(window)))
    job.visits += visits
  }

  work
}
