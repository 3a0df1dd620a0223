// The first half of a level: reads the links to the frontier, and sorts the pages that they come
// from as far as their windows.
part proofs/following

import sorted/numbers
import ./blocks { Block }
import ./index_file { IndexFile }
import ./jobs
import ./pairs { Page, Pair, key_of, pair }
import ./proofs/counting_sort { item_at, place_of, start_of }
import ./scratch { Kept }
import ./search_sizes { SearchSizes }
import ./sections { Step }
import ./segments { Fence, Layout, Segment }
import ./windows { Window, first_page_of, window_count, window_of }

// Reading a block takes about as long as sorting this many links.
const block_cost = 128

// Fences stay in memory, so small windows share them.
const least_fenced_bytes = 2048

const step_bytes = 16

fn encode_step(step: Step, edit bytes: List<u8>) {
  claim bytes.size == old bytes.size + step_bytes and (old bytes).is_prefix_of(bytes)
  claim decode_step(bytes[old bytes.size..]) == step

  bytes.put_le64(step.block.entry)
  bytes.put_le64(u64(2 * step.block.at + Int(step.is_wanted)))
}

fn decode_step(bytes: [u8]) -> Step {
  rest = bytes.load_le64(8)
  Step { block: Block { entry: bytes.load_le64(0), at: Int(rest / 2) }, is_wanted: rest % 2 == 1 }
}

// Some blocks that are to be read. In a dense batch, each of them is wanted and has a window.
pub type Batch { steps: Kept, links: Size, is_dense: Bool }

fn cost(links: Size, step_list_bytes: Size) -> Size {
  links + block_cost * step_list_bytes / step_bytes
}

fn Batch.cost(self) -> Size { cost(@links, @steps.size) }

fn Batch.into_steps(take self) -> List<Step> {
  (take @steps).into_bytes().chunks(step_bytes).map(bytes => decode_step(bytes))
}

// Collects the blocks that a job has selected.
pub type Plan {
  job: Int,
  batch_cost: Size,
  batches: List<Batch> = [],
  dense: OpenBatch = OpenBatch { is_dense: true },
  others: OpenBatch = OpenBatch { is_dense: false },
}

type OpenBatch { is_dense: Bool, steps: List<u8> = [], links: Size = 0 }

pub fn Plan.new(job: Int, sizes: SearchSizes) -> Plan {
  Plan { job, batch_cost: sizes.usual_job / 4 }
}

pub fn Plan.add(edit self, step: Step) {
  edit open = if step.is_wanted and step.block.window() is not none { @dense } else { @others }
  encode_step(step, edit open.steps)
  if step.is_wanted { open.links += step.block.links() }
  if cost(open.links, open.steps.size) >= @batch_cost { open.close(@job, edit @batches) }
}

pub fn Plan.finish(take self) -> List<Batch> {
  @dense.close(@job, edit @batches)
  @others.close(@job, edit @batches)
  take @batches
}

fn OpenBatch.close(edit self, job: Int, edit batches: List<Batch>) {
  if @steps.is_empty() { return }
  batches.push(Batch { steps: scratch.keep(job, copy @steps), links: @links, is_dense: @is_dense })
  @steps.clear()
  @links = 0
}

// A visit for each link to the frontier. Each segment is in order of its windows.
pub data Reached { segments: List<Segment> = [], windows: Map<Window, Share> = Map() }

// A window's visits are in the segments, or in blocks that have been left for its own job to read.
pub data Share { visits: Size = 0, blocks: List<Block> = [] }

pub fn Reached.share_of(self, window: Window) -> read Share {
  @windows.get(window) else panic("only a window that was reached has a job")
}

data Followed { segment: Segment, visits_by_window: List<(Window, Size)> }

// Visits in order of their windows, and how many each window has.
data ByWindow { entries: List<u8>, counts: List<(Window, Size)> }

fn Followed.new(job: Int, layout: Layout, take sorted: ByWindow) -> Followed {
  fences = fences_of(sorted, layout)
  ByWindow { entries, counts } = take sorted
  Followed { segment: Segment.new(job, layout, entries, fences), visits_by_window: counts }
}

fn fences_of(sorted: ByWindow, layout: Layout) -> List<Fence> {
  spec visits = layout.loaded(sorted.entries)
  claim if are_counts_of(sorted.counts, visits) { layout.are_fences_of(result, visits) }

  var fences = List<Fence>(), passed: Size = 0
  for number, (window, count) in sorted.counts {
    invariant passed == total_of(sorted.counts[..number])

    proof if are_counts_of(sorted.counts, visits) { window_begins(sorted.counts, visits, number) }
    start = passed * layout.bytes
    if start - (fences.last()?.start else 0) >= least_fenced_bytes {
      fences.push(Fence { lowest: pair(first_page_of(window), 0), start })
    }

    passed += count
  }

  fences
}

fn Reached.add(edit self, take followed: Followed) {
  for (window, visits) in followed.visits_by_window {
    @windows.get_or_insert(window, Share {}).visits += visits
  }

  @segments.push(take followed.segment)
}

fn Reached.leave(edit self, block: Block) {
  edit share = @windows.get_or_insert(block.window() else panic("its batch is dense"), Share {})
  share.visits += block.links()
  share.blocks.push(block)
}

// What depth 0 has reached, which is the template alone.
pub fn start(template: Page, layout: Layout) -> Reached {
  var reached = Reached {}
  reached.add(Followed.new(0, layout, sort_few([pair(template, template)], layout)))
  reached
}

pub fn follow(
  index: IndexFile,
  take batches: List<Batch>,
  layout: Layout,
  sizes: SearchSizes,
) -> Reached {
  // The blocks that are left for later are listed in memory, so there's a limit to their number.
  var reached = Reached {}, to_read = List<Batch>(), room: Int = sizes.largest_job
  for batch in take batches {
    if batch.is_dense and room > 0 {
      for step in batch.into_steps() {
        reached.leave(step.block)
        room -= 1
      }
    } else {
      to_read.push(batch)
    }
  }

  jobs.fold(
    group(to_read, sizes),
    4,
    reached,
    (job, take own) => follow_batches(job, index, own, layout, sizes),
    Reached.add,
  )
}

// A small level is still shared among the cores. A huge one has larger jobs, since each window has
// to read a piece of every job's segment.
fn group(take batches: List<Batch>, sizes: SearchSizes) -> List<List<Batch>> {
  // Each batch is in exactly one job.
  claim identical(result.flat_map(own => own), old batches)

  total = batches.sum(batch => batch.cost())
  shared = min(max(total / 16, sizes.least_job), sizes.usual_job)
  target = min(max(shared, total / 256), sizes.largest_job)
  var groups = List<List<Batch>>(), room = 0
  for at, batch in take batches {
    invariant identical(groups.flat_map(own => own), (old batches)[..at])

    if room <= 0 {
      groups.push([])
      room = target
    }

    room -= batch.cost()
    groups[groups.size - 1].push(batch)
  }

  groups
}

fn follow_batches(
  job: Int,
  index: IndexFile,
  take batches: List<Batch>,
  layout: Layout,
  sizes: SearchSizes,
) -> Followed {
  var steps = List<Step>(), pages = List<Page>(), vias = List<Page>()
  count = batches.sum(batch => batch.links)
  is_few = count < sizes.few_visits
  keeps_vias = is_few or layout is :pairs
  pages.reserve_exact(count)
  if keeps_vias { vias.reserve_exact(count) }
  for batch in take batches { steps.append(batch.into_steps()) }
  index.read(steps.map(step => step.block), (position, found) => {
    step = steps[position]
    if step.is_wanted {
      pages.extend(found)
      if keeps_vias { vias.grow_by(found.size, step.block.template()) }
    }
  })

  sorted = if is_few {
    sort_few(List.filled_by(count, i => pair(pages[i], vias[i])), layout)
  } else {
    distribute(pages, vias, layout)
  }

  Followed.new(job, layout, sorted)
}

fn sort_few(take visits: List<Pair>, layout: Layout) -> ByWindow {
  spec loaded = layout.loaded(result.entries)
  claim result.entries.size == (old visits).size * layout.bytes
  claim every visit in old visits { loaded.has(layout.kept_of(visit)) }
  claim every kept in loaded {
    any visit in old visits { kept == layout.kept_of(visit) }
  }

  claim are_counts_of(result.counts, loaded)

  numbers.sort_u64s(edit visits)
  var entries = List<u8>()
  match layout {
    :keys => entries.put_le32s(visits, visit => key_of(visit))
    :pairs => entries.put_le64s(visits, visit => visit)
  }

  spec stored = layout.loaded(entries)
  prove stored.size == visits.size
    and every at in 0..visits.size { stored[at] == layout.kept_of(visits[at]) }

  var counts = List<(Window, Size)>(), start: Size = 0
  while start < visits.size {
    invariant start <= visits.size and are_counts_of(counts, stored[..start])
    invariant start == 0
      or start == visits.size
      or window_of(key_of(visits[start - 1])) < window_of(key_of(visits[start]))

    window = window_of(key_of(visits[start]))
    var end = start + 1
    while end < visits.size and window_of(key_of(visits[end])) == window {
      invariant start < end <= visits.size
        and every at in start..end { window_of(key_of(visits[at])) == window }

      end += 1
    }

    counts.push((window, end - start))
    start = end
  }

  ByWindow { entries, counts }
}

// Each page has a visit with its own via, and there are no others.
spec fn are_visits_of(visits: [Pair], pages: [Page], vias: [Page], layout: Layout) -> Bool {
  visits.size == pages.size
    and (every at in 0..pages.size { visits.has(visit_of(pages, vias, layout, at)) })
    and every visit in visits {
      any at in 0..pages.size { visit == visit_of(pages, vias, layout, at) }
    }
}

spec fn visit_of(pages: [Page], vias: [Page], layout: Layout, at: Int) -> Pair {
  require 0 <= at < pages.size

  pair(pages[at], if layout is :pairs and at < vias.size { vias[at] } else { 0 })
}

// The visits are in the windows that are counted, in that order, and no count is 0.
spec fn are_counts_of(counts: [(Window, Size)], visits: [Pair]) -> Bool {
  decreases counts.size

  if counts.size == 0 { return visits.size == 0 }
  (window, count) = counts[counts.size - 1]
  start = visits.size - count
  0 <= start < visits.size
    and (every at in 0..start { window_of(key_of(visits[at])) < window })
    and (every at in start..visits.size { window_of(key_of(visits[at])) == window })
    and are_counts_of(counts[..counts.size - 1], visits[..start])
}

// Neighbors are often in the same window, and each would wait for the last to update its counter.
// So a window has this many counters, which are used in turn.
const lanes = 4

// Passes `use` each page's position and its counter's.
inline fn each_counter(pages: [Page], use: fn(Int, Int)) {
  whole = pages.size / lanes
  for row in 0..whole {
    for lane in 0..lanes {
      use(lanes * row + lane, lanes * window_of(pages[lanes * row + lane]) + lane)
    }
  }

  for at in lanes * whole..pages.size { use(at, lanes * window_of(pages[at])) }
}

// A counting sort by window.
simd fn distribute(pages: [Page], vias: [Page], layout: Layout) -> ByWindow {
  claim result.entries.size == pages.size * layout.bytes
  claim are_visits_of(layout.loaded(result.entries), pages, vias, layout)
  claim are_counts_of(result.counts, layout.loaded(result.entries))

  spec keys = counters_of(pages)
  spec sorted = distributed(pages, vias, layout)
  var counters = List.filled(lanes * window_count, u32(0)), last_page: Page = 0
  edit places = counters[..lanes * window_count]
  each_counter(pages, (at, counter) => {
    invariant 0 <= at <= pages.size
      and every key in 0..places.size { places[key] == keys[..at].count_of(key) }

    places[counter] += 1
  })

  for page in pages { last_page = max(last_page, page) }

  proof counting_sort.starts_span_all(keys, lanes * (window_of(last_page) + 1))
  var counts = List<(Window, Size)>(), end: u32 = 0
  for window in 0..window_of(last_page) + 1 {
    invariant end == start_of(keys, lanes * window) and are_counts_of(counts, sorted[..end])

    start = end
    for key in lanes * window..lanes * (window + 1) {
      invariant end == start_of(keys, key) and are_starts_below(places, keys, key)

      proof counting_sort.next_start(keys, key)
      (places[key], end) = (end, end + places[key])
    }

    proof counts_window(pages, vias, layout, counts, window)
    if end > start { counts.push((window, end - start)) }
  }

  var entries = List.filled(pages.size * layout.bytes, u8(0))
  match layout {
    :keys => scatter_keys(pages, edit places, edit entries)
    :pairs => scatter_pairs(pages, vias, edit places, edit entries)
  }

  proof is_distributed(pages, vias, layout, layout.loaded(entries))
  ByWindow { entries, counts }
}

simd fn scatter_keys(pages: [Page], edit places: [u32], edit entries: [u8]) {
  require places.size == lanes * window_count, entries.size < 1 << 32
  spec keys = counters_of(pages)
  proved require entries.size == 4 * pages.size and are_placed(places, keys, 0)
  claim every at in 0..pages.size { entries.le32(4 * place_of(keys, at)) == pages[at] }

  each_counter(pages, (at, counter) => {
    invariant are_placed(places, keys, at)
    invariant every i in 0..at { entries.le32(4 * place_of(keys, i)) == pages[i] }

    proof counting_sort.place_is_free(keys, at)
    prove keys[..at + 1] == keys[..at] + [counter]
    place = places[counter]
    entries.store_le32(4 * Int(place), pages[at])
    places[counter] = place + 1
  })
}

simd fn scatter_pairs(pages: [Page], vias: [Page], edit places: [u32], edit entries: [u8]) {
  require vias.size == pages.size, places.size == lanes * window_count, entries.size < 1 << 32
  spec keys = counters_of(pages)
  proved require entries.size == 8 * pages.size and are_placed(places, keys, 0)
  claim every at in 0..pages.size {
    entries.le64(8 * place_of(keys, at)) == pair(pages[at], vias[at])
  }

  each_counter(pages, (at, counter) => {
    invariant are_placed(places, keys, at)
    invariant every i in 0..at {
      entries.le64(8 * place_of(keys, i)) == pair(pages[i], vias[i])
    }

    proof counting_sort.place_is_free(keys, at)
    prove keys[..at + 1] == keys[..at] + [counter]
    place = places[counter]
    entries.store_le64(8 * Int(place), pair(pages[at], vias[at]))
    places[counter] = place + 1
  })
}
