// The first half of a level: reads the links to the frontier, and sorts the pages that they come
// from as far as their windows.
import sorted/numbers
import ./blocks { Block }
import ./jobs
import ./links { Links }
import ./pairs { Page, Pair, key_of, pair }
import ./scratch { Kept }
import ./segments { Layout, Segment }
import ./windows { Window, window_count, window_of }

// How the work is divided. The defaults suit real indexes, and tests make them tiny.
pub data Sizes {
  least_job: Size where it >= 1 = 1 << 13,  // In links, as all of these are.
  usual_job: Size where it >= 1 = 1 << 17,
  largest_job: Size where it >= 1,
  few_visits: Size where it >= 1 = 1 << 11,  // Fewer than this are sorted by comparing them.
}

// Reading a block takes about as long as sorting this many links.
const block_cost = 128

data Step { block: Block, is_wanted: Bool }

const step_bytes = 16

fn Step.encode(self, edit bytes: List<u8>) {
  bytes.put_le64(@block.entry)
  bytes.put_le64(u64(2 * @block.at + Int(@is_wanted)))
}

fn Step.decode(bytes: [u8]) -> Step {
  rest = bytes.load_le64(8)
  Step { block: Block { entry: bytes.load_le64(0), at: Int(rest / 2) }, is_wanted: rest % 2 == 1 }
}

// Some blocks that are to be read. Its cost is in links.
pub type Batch { steps: Kept, links: Size, cost: Size }

fn Batch.into_steps(take self) -> List<Step> {
  (take @steps).into_bytes().chunks(step_bytes).map(bytes => Step.decode(bytes))
}

// Collects the blocks that a job has selected.
pub type Plan {
  job: Int,
  batch_cost: Size,
  batches: List<Batch> = [],
  steps: List<u8> = [],
  links: Size = 0,
}

pub fn Plan.new(job: Int, sizes: Sizes) -> Plan { Plan { job, batch_cost: sizes.usual_job / 4 } }

pub fn Plan.add(edit self, block: Block, is_wanted: Bool) {
  Step { block, is_wanted }.encode(edit @steps)
  if is_wanted { @links += block.links() }
  if @cost() >= @batch_cost { @close_batch() }
}

fn Plan.cost(self) -> Size { @links + block_cost * @steps.size / step_bytes }

fn Plan.close_batch(edit self) {
  steps = scratch.keep(@job, copy @steps)
  @batches.push(Batch { steps, links: @links, cost: @cost() })
  @steps.clear()
  @links = 0
}

pub fn Plan.finish(take self) -> List<Batch> {
  if not @steps.is_empty() { @close_batch() }
  take @batches
}

// A visit for each link that was followed. Each segment is in order of its windows.
pub data Reached { segments: List<Segment> = [], visits_by_window: Map<Window, Size> = Map() }

data Followed { segment: Segment, visits_by_window: List<(Window, Size)> }

fn Reached.add(edit self, take followed: Followed) {
  for (window, visits) in followed.visits_by_window {
    @visits_by_window.get_or_insert(window, 0) += visits
  }

  @segments.push(take followed.segment)
}

// What depth 0 has reached, which is the template alone.
pub fn start(template: Page, layout: Layout) -> Reached {
  var reached = Reached {}
  reached.add(sort_few(0, [pair(template, template)], layout))
  reached
}

pub fn follow(links: Links, take batches: List<Batch>, layout: Layout, sizes: Sizes) -> Reached {
  jobs.fold(
    group(batches, sizes),
    Reached {},
    (job, take own) => follow_batches(job, links, own, layout, sizes),
    Reached.add,
  )
}

// A small level is still shared among the cores. A huge one has larger jobs, since each window has
// to read a piece of every job's segment.
fn group(take batches: List<Batch>, sizes: Sizes) -> List<List<Batch>> {
  total = batches.sum(batch => batch.cost)
  shared = min(max(total / 16, sizes.least_job), sizes.usual_job)
  target = min(max(shared, total / 256), sizes.largest_job)
  var groups = List<List<Batch>>(), room = 0
  for batch in take batches {
    if room <= 0 {
      groups.push([])
      room = target
    }

    room -= batch.cost
    groups[groups.size - 1].push(batch)
  }

  groups
}

fn follow_batches(
  job: Int,
  links: Links,
  take batches: List<Batch>,
  layout: Layout,
  sizes: Sizes,
) -> Followed {
  var steps = List<Step>(), pages = List<Page>()
  pages.reserve_exact(batches.sum(batch => batch.links))
  for batch in take batches { steps.append(batch.into_steps()) }
  links.read(steps.map(step => step.block), (position, found) => {
    if steps[position].is_wanted { pages.extend(found) }
  })

  wanted = steps.filter_map(step => if step.is_wanted { step.block } else { none })
  if pages.size >= sizes.few_visits { return distribute(job, wanted, pages, layout) }
  var visits = List<Pair>()
  for block in wanted {
    for page in pages[visits.size..][..block.links()] { visits.push(pair(page, block.template())) }
  }

  sort_few(job, visits, layout)
}

fn sort_few(job: Int, take visits: List<Pair>, layout: Layout) -> Followed {
  numbers.sort_u64s(edit visits)
  var entries = List<u8>()
  match layout {
    :keys => entries.put_le32s(visits, visit => key_of(visit))
    :pairs => entries.put_le64s(visits, visit => visit)
  }

  visits_by_window: List<(Window, Size)> = visits
    .chunks_by(visit => window_of(key_of(visit)))
    .map(own => (window_of(key_of(own[0])), own.size))
  Followed { segment: Segment.new(job, layout, entries), visits_by_window }
}

// A counting sort by window. `pages` has those of each block in turn.
fn distribute(job: Int, blocks: [Block], pages: [Page], layout: Layout) -> Followed {
  var counters = List.filled(window_count, 0), visits_by_window = List<(Window, Size)>(), end = 0
  edit places = counters[..window_count]
  for page in pages { places[window_of(page)] += 1 }
  for window, edit place in places {
    if place > 0 { visits_by_window.push((window, place)) }
    (place, end) = (end, end + place * layout.bytes)
  }

  var entries = List.filled(end, u8(0)), rest = pages
  match layout {
    :keys => for page in pages {
      edit place = places[window_of(page)]
      entries.store_le32(place, page)
      place += 4
    }
    :pairs => for block in blocks {
      for page in rest[..block.links()] {
        edit place = places[window_of(page)]
        entries.store_le64(place, pair(page, block.template()))
        place += 8
      }

      rest = rest[block.links()..]
    }
  }

  Followed { segment: Segment.new(job, layout, entries), visits_by_window }
}
