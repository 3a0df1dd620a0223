// The links, the titles, the frontier and the earlier visits never have to fit in memory.
//
// Each command's work runs under a cap on its heap, which doesn't count the fake disk. The jobs are
// small, so that keeping any one of those in memory would exceed it.
// Under a cap the jobs run one at a time, so the number of cores makes no difference.
import io
import sim
import system { FakeDisk }
import tasks
import ./blocks { Shape }
import ./external_link_sort
import ./external_record_sort
import ./index { Writer }
import ./index_file
import ./indexing
import ./list_reading { Source }
import ./output { Outbox }
import ./pairs { Page }
import ./queries { Query }
import ./replies { reply_to }
import ./scratch { Scratch }
import ./search { Answer }
import ./search_sizes { SearchSizes }
import ./sections { Scan }
import ./title_indexing

with Fs, Disk, FileInfo, FileControl = FakeDisk.new()

const little = 64 << 10
const plenty = 1 << 30

// Returns none if the work needs more than the cap. What it sends to the output is thrown away.
inline fn capped<R: Copy + Owned, E: Copy>(cap: Size, work: concurrent fn() -> R fails E) -> R? {
  limits = tasks.Limits { memory: cap }
  result = tasks.isolated(limits: limits, work) catch tasks.StopReport { reason: :memory, .. } {
    return none
  }

  result
}

const hubs = 100
const users_per_hub = 2000
const users = hubs * users_per_hub

fn user(number: Int) -> Page { u32(1000 + 100 * number) }
fn leaf(number: Int) -> Page { user(number) + 1 }

// The hubs include template 0, each user includes a hub, and each leaf includes a user. So the
// second frontier has 200,000 pages, each with a block to read and a place in the trail.
fn save_index() {
  var writer = Writer.new()
  writer.add_pages(0, List.filled_by(hubs, hub => u32(hub + 1)))
  for hub in 0..hubs {
    writer.add_pages(
      u32(hub + 1),
      List.filled_by(users_per_hub, i => user(hub * users_per_hub + i)),
    )
  }

  for number in 0..users { writer.add_pages(user(number), [leaf(number)]) }
  writer.finish()
  io.save("index", writer.take_bytes())
}

// A table that keeps vias takes a megabyte by itself.
table Way            | few_visits: Size | sends_list: Bool | scan: Scan   | cap: Size {
  count_by_comparing | 1 << 16          | false            | :everything  | 1024 << 10
  list_by_comparing  | 1 << 16          | true             | :skip_blocks | 1792 << 10
  count_in_tables    | 256              | false            | :skip_blocks | 1024 << 10
  list_in_tables     | 256              | true             | :everything  | 3072 << 10
}

fn capped_search(way: Way, scratch_bytes: Size) -> Answer? {
  save_index()
  sizes = SearchSizes {
    least_job: 1000,
    usual_job: 1 << 16,
    largest_job: 1 << 16,
    few_visits: way.few_visits,
  }

  chains: List<Page> = if way.sends_list { [leaf(0)] } else { [] }
  query = Query { template: 0, chains, sends_list: way.sends_list, scan: way.scan }
  capped(way.cap, () => {
    with Scratch = scratch.shelves("/tmp", scratch_bytes), Outbox = output.outbox() {
      output.connect(
        () => reply_to(index_file.open("index"), query, sizes).answer,
        () => output.receive(_ => {}),
      )
    }
  })
}

test "a search needs far less memory than what it reaches" {
  set_time_limit(120s)
  way = each(Way.all)
  answer = capped_search(way, little) else panic("it needed too much memory")
  expect answer.counts == [hubs, users, users]
  expect not way.sends_list or answer.chains == [[leaf(0), user(0), 1, 0]]
}

fn open_links(is_stream: Bool) -> Source {
  if is_stream { :stream(io.reader("links")) } else { list_reading.open("links") }
}

// The links are in page order, and half of them are to one template.
fn capped_indexing(is_stream: Bool, scratch_bytes: Size) -> Size? {
  io.save(
    "links",
    List.filled_by(users, i => "{user(i)} 0\n{user(i)} {i * 7919 % users + 1}\n").join(""),
  )
  capped(640 << 10, () => {
    sizes = indexing.Sizes {
      reading: list_reading.Sizes { span_bytes: 32 << 10, batch_items: 2000, read_bytes: 4096 },
      sorting: external_link_sort.Sizes { job_links: 2000, fan_in: 16 },
    }

    writer = Writer.new(Shape { max_links: 1024 }, span_bits: 12)
    with Scratch = scratch.shelves("/tmp", scratch_bytes), Outbox = output.outbox() {
      output.connect(
        () => indexing.finish(indexing.add_links(open_links(is_stream), sizes, writer)),
        () => output.receive(_ => {}),
      )
    }
  })
}

test "indexing needs far less memory than the links" {
  set_time_limit(120s)
  expect capped_indexing(each(false, true), little) == 2 * users
}

test "the caps notice when scratch data stays in memory" {
  set_time_limit(120s)
  sim.allow_panics(1)
  if each(false, true) {
    expect capped_indexing(false, plenty) is none
  } else {
    expect capped_search(each(Way.all), plenty) is none
  }
}

const titled_pages = 20_000

// The titles take 4 MB. Each page includes template 0, and is included by one that has no title.
fn send_titled_index() -> Size {
  var writer = Writer.new(span_bits: 12)
  writer.add_pages(0, List.filled_by(titled_pages, user))
  for number in 0..titled_pages {
    writer.add_pages(user(number), [leaf(number)])
    output.send(writer.take_bytes())
  }

  sizes = title_indexing.Sizes {
    reading: list_reading.Sizes { span_bytes: 64 << 10, batch_items: 2000, read_bytes: 4096 },
    sorting: external_record_sort.Sizes { fan_in: 8, part_bytes: 16 << 10 },
  }

  indexed = title_indexing.add(list_reading.open("titles"), sizes, edit writer)
  _ = indexing.finish(writer, indexed.roots)
  indexed.count
}

fn save_titles() {
  io.save("titles", List.filled_by(titled_pages, i => "{user(i)}\t0\t{i.zero_pad(200)}\n").join(""))
}

test "indexing needs far less memory than the titles, unless scratch data stays there" {
  set_time_limit(120s)
  sim.allow_panics(1)
  save_titles()
  scratch_bytes = each(little, plenty)
  count = capped(1024 << 10, () => {
    with Scratch = scratch.shelves("/tmp", scratch_bytes), Outbox = output.outbox() {
      output.connect(send_titled_index, () => output.receive(_ => {}))
    }
  })

  expect count == if scratch_bytes == little { some(titled_pages) } else { none }
}

test "a list needs far less memory than its titles, or than those of its vias" {
  set_time_limit(120s)
  save_titles()
  with Scratch = scratch.shelves("/tmp", little), Outbox = output.outbox() {
    _ = output.connect(send_titled_index, () => output.save("index"))
  }

  sizes = SearchSizes {
    largest_job: 1 << 16,
    few_visits: 1 << 16,
    titled_lines: 100,
    known_vias: 500,
  }

  query = Query { template: 0, sends_list: true, scan: :everything }
  answer = capped(1792 << 10, () => {
    with Scratch = scratch.shelves("/tmp", little), Outbox = output.outbox() {
      output.connect(
        () => reply_to(index_file.open("index"), query, sizes).answer,
        () => output.receive(_ => {}),
      )
    }
  })

  expect answer?.counts == [titled_pages, titled_pages]
}
