import random
import system { FakeDisk }
import ./index_file { NotAnIndex }
import ./model { Affected, Link, Titled }
import ./output { Outbox }
import ./replies { Reply, reply_to }
import ./report
import ./samples { Few, SmallBlock, SmallFormat, SmallSizes, page }
import ./scratch { Damaged, Scratch }
import ./sections { Scan }

with Fs, Disk, FileInfo, FileControl = FakeDisk.new()

const tiny = SmallSizes { format: :blocks(2, 2, 2), job: 3, few_visits: 3, memory: 100 }

fn in_order(wiki: [Link]) -> List<Pair> {
  Set.of(wiki.map(link => pair(link.template, link.page))).keys().sorted()
}

fn index_of(wiki: [Link], small: SmallSizes) -> IndexFile { small.format.index_of(in_order(wiki)) }

// Takes each link as a page, and then the template that it includes.
fn as_links(numbers: [(Few, Few)]) -> List<Link> {
  numbers.map(((from, to)) => Link { page: page(from), template: page(to) })
}

fn number_in(field: Str) -> u32 { u32(field.to_int() else panic("{field} isn't a number")) }

// Returns the reply, and the list that was sent.
fn run_for_text(opened: IndexFile, query: Query, small: SmallSizes) -> (Reply, Text) {
  with Scratch = scratch.shelves("/tmp", small.memory), Outbox = output.outbox() {
    (reply, text) = output.collect(() => reply_to(opened, query, small.sizes()))
    (reply, text.utf8_lossy())
  }
}

fn run(opened: IndexFile, query: Query, small: SmallSizes) -> (Answer, List<Affected>) {
  (reply, text) = run_for_text(opened, query, small)
  listed = text.lines().map(line => {
    [first, second, third] = line.split('\t').list() else panic("{line} isn't three fields")
    Affected { page: number_in(first), depth: number_in(second), via: number_in(third) }
  })

  (reply.answer, listed)
}

// Searches with both scans, and with and without a list, which all have to agree.
fn affected(wiki: [Link], template: Page, small: SmallSizes = tiny) -> List<Affected> {
  opened = index_of(wiki, small)
  named = Set.of([template] + wiki.flat_map(link => [link.page, link.template])).keys()
  query = Query { template, chains: named, sends_list: true }
  (answer, pages) = run(opened, query, small)
  expect answer.counts == pages.chunks_by(listed => listed.depth).map(level => level.size)
  for at, number in named {
    check_chain(answer.chains[at], number, wiki, template, pages)
  }

  (scanned, scanned_pages) = run(opened, Query { ..query, scan: :everything }, small)
  expect scanned_pages == pages
  expect scanned.counts == answer.counts and scanned.chains == answer.chains
  expect scanned.link_blocks_read == (answer.counts.size + 1) * opened.block_count()
  for scan in Scan.all {
    expect run(opened, Query { template, scan }, small).0.counts == answer.counts
  }

  // A chain doesn't depend on which others were asked for.
  if pages.last() is some(deepest) {
    (alone, no_pages) = run(opened, Query { template, chains: [deepest.page] }, small)
    check_chain(alone.chains[0], deepest.page, wiki, template, pages)
    expect no_pages == []
  }

  pages
}

// A chain has to be real, and to match the list.
fn check_chain(found: List<Page>?, number: Page, wiki: [Link], template: Page, pages: [Affected]) {
  if number == template {
    expect found == [template]
    return
  }

  listed = pages.first_where(each_page => each_page.page == number) else {
    expect found is none
    return
  }

  chain = found else panic("{number} is affected, but has no chain")
  expect chain.size == listed.depth + 1
  expect chain[0] == number and chain.last() == template
  for at in 1..chain.size {
    expect wiki.has(Link { page: chain[at - 1], template: chain[at] })
    expect pages.has(Affected { page: chain[at - 1], depth: chain.size - at, via: chain[at] })
  }
}

test "a template that nothing includes affects no page" {
  expect affected([], 1) == []
  expect affected(as_links([(1, 2), (1, 1)]), 1) == []
}

test "templates that include each other are listed once, and the changed one isn't" {
  expect affected(as_links([(2, 1), (1, 2), (3, 2), (2, 3), (3, 3)]), 1)
    == [Affected { page: 2, depth: 1, via: 1 }, Affected { page: 3, depth: 2, via: 2 }]
}

test "a shorter way beats a lower page number" {
  expect affected(as_links([(1, 5), (0, 1), (0, 5)]), 5)
    == [Affected { page: 0, depth: 1, via: 5 }, Affected { page: 1, depth: 1, via: 5 }]
}

test "a tie goes to the lowest page that's included directly" {
  // 5 reaches 0 through 4 and 1, or through 3 and 2.
  pages = affected(as_links([(1, 0), (2, 0), (4, 1), (3, 2), (5, 4), (5, 3)]), 0)
  expect pages.last() == Affected { page: 5, depth: 3, via: 3 }
}

test "the search agrees with the model" (numbers: List<(Few, Few)>, start: Few, small: SmallSizes) {
  wiki = as_links(numbers)
  expect affected(wiki, page(start), small) == model.affected(wiki, page(start))
}

// Generated lists seldom make a search that's wide or deep. Here each page includes some that are
// near it in a shuffled order, so a small `reach` makes it deep and a large one makes it wide.
fn tangled_links(seed: u8, reach: Int) -> List<Link> {
  var rng = random.new(seed), order = List.filled_by(60, i => u32(i)), wiki = List<Link>()
  rng.shuffle(edit order)
  for at, number in order {
    for _ in 0..3 {
      near = (at - reach + rng.below(reach + 3)).floor_mod(order.size)
      wiki.push(Link { page: number, template: order[near] })
    }
  }

  wiki
}

test "wide and deep searches agree with the model" (seed: u8, is_deep: Bool, small: SmallSizes) {
  wiki = tangled_links(seed, if is_deep { 3 } else { 50 })
  expect affected(wiki, 0, small) == model.affected(wiki, 0)
}

// Numbers the pages so that each is at an end of its window, and so of some job's range.
fn at_window_edges(wiki: [Link]) -> List<Link> {
  wiki.map(link => Link { page: edge_page(link.page), template: edge_page(link.template) })
}

fn edge_page(number: u32) -> Page {
  window = Int(number / 4)
  (first, last) = (first_page_of(window), last_page_of(window))
  [first, first + 1, last - 1, last][number % 4]
}

test "so do searches across the edges of neighboring windows" (
  seed: u8,
  is_deep: Bool,
  small: SmallSizes,
) {
  wiki = at_window_edges(tangled_links(seed, if is_deep { 3 } else { 50 }))
  expect affected(wiki, 0, small) == model.affected(wiki, 0)
}

test "so does each way that a window's visits can arrive and be sorted" {
  // Every block is dense, or none is, or the index has an earlier format.
  format = each(SmallFormat.blocks(2, 1, 3), :blocks(2, 5, 3), :unsealed(2, 2, 3), :pairs(3))
  (job, few_visits) = each((1, 1), (2, 8), (1000, 1), (1000, 8))
  wiki = at_window_edges(tangled_links(1, 50))
  expect affected(wiki, 0, SmallSizes { format, job, few_visits, memory: 100 })
    == model.affected(wiki, 0)
}

test "a later level leaves out the pages of a window that's kept as a bitmap" {
  // 5,000 pages include the template. Some or all of those, and one more, include page 10 as well.
  again = each(3, 5000)
  wiki = List.filled_by(5000, i => Link { page: u32(10 + i), template: 1 })
    + List.filled_by(again, i => Link { page: u32(10 + i), template: 10 })
    + [Link { page: 9000, template: 10 }, Link { page: 1, template: 9000 }]
  small = SmallSizes { format: :blocks(5, 5, 5), job: 1000, few_visits: 8, memory: 100 }
  (answer, pages) = run(index_of(wiki, small), Query { template: 1, sends_list: true }, small)
  expect answer.counts == [5000, 1]
  expect pages
    == List.filled_by(5000, i => Affected { page: u32(10 + i), depth: 1, via: 1 })
      + [Affected { page: 9000, depth: 2, via: 10 }]
}

test "every wiki of three pages agrees with the model" {
  for chosen in 0..1 << 9 {
    bits = List.filled_by(9, i => i).filter(i => (chosen >> i) & 1 == 1)
    wiki = bits.map(i => Link { page: u32(i / 3), template: u32(i % 3) })
    expect affected(wiki, 1) == model.affected(wiki, 1)
  }
}

test "a small frontier reads only its own blocks, and a scan reads them all" {
  // Each of 100 templates has two blocks of links, from pages that nothing includes.
  wiki = List.filled_by(400, i => Link { page: u32(1000 + i), template: u32(i / 4) })
  (format, blocks_read) = each((tiny.format, 2), (SmallFormat.pairs(2), 3))
  opened = index_of(wiki, SmallSizes { ..tiny, format })
  (skipping, _) = run(opened, Query { template: 50 }, tiny)
  (scanning, _) = run(opened, Query { template: 50, scan: :everything }, tiny)
  expect skipping.counts == [4] and scanning.counts == [4]

  // An index of pairs can't say that the section after the template's has no more of its links.
  expect skipping.link_blocks_read == blocks_read
  expect scanning.link_blocks_read == 2 * 200
}

// Returns none if the file is refused.
fn search_file(bytes: [u8], query: Query) -> (Answer, List<Affected>)? {
  Fs.files["index"] = copy bytes
  opened = index_file.open("index") catch NotAnIndex(_) | Damaged(_) { return none }
  run(opened, query, tiny) catch Damaged(_) { return none }
}

// The file goes from `first` to `second` at the cut: for good, for `size` bytes, for every other
// `size` bytes, or out of step.
fn mixtures(first: [u8], second: [u8], cut: Size, size: Size) -> List<List<u8>> {
  end = min(cut + size, min(first.size, second.size))
  [
    concat([first[..cut], second[cut..]]),
    concat([first[..cut], second[cut..end], first[end..]]),
    List.filled_by(first.size, at => {
      is_second = cut <= at < second.size and (at - cut) / size % 2 == 0
      if is_second { second[at] } else { first[at] }
    }),
    concat([first[..cut], second.last_items(first.size - cut + size % 3 - 1)]),
  ]
}

// Most changes to a page's number leave the two indexes with blocks of the same sizes.
data Changing { page: Int where 0 <= it <= 4, template: Int where 0 <= it <= 4, is_changed: Bool }

fn Changing.in_version(self, version: Int) -> Link {
  Link { page: u32(@page + if @is_changed { version } else { 0 }), template: u32(@template) }
}

type Changes = List<Changing> where it.size <= 6
type PartSize = Int where 1 <= it <= 40

test "parts of two indexes are refused, unless skipping gives the answer of one" (
  changes: Changes,
  shape: (SmallBlock, SmallBlock, SmallBlock),
  size: PartSize,
) {
  set_time_limit(120s)
  format = SmallFormat.blocks(shape.0, shape.1, shape.2)
  wiki = [Changing { page: 1, template: 0, is_changed: true }] + changes
  indexes =
    [0, 1].map(version => format.bytes(in_order(wiki.map(link => link.in_version(version)))))
  query = Query { template: 0, chains: [1, 2, 3, 4, 5], sends_list: true }
  answers = indexes.map(bytes => search_file(bytes, query))
  for cut in 0..min(indexes[0].size, indexes[1].size) {
    for mixed in mixtures(indexes[0], indexes[1], cut, size) {
      if indexes.has(mixed) { continue }
      expect search_file(mixed, Query { ..query, scan: :everything }) is none
      skipping = search_file(mixed, query)
      expect skipping is none or answers.has(skipping)
    }
  }
}

// About two thirds of the pages of `at_window_edges` get a title, and so do some with no links.
fn drawn_titles(seed: u8) -> List<Titled> {
  var rng = random.new(seed), entries = List<Titled>()
  for number in 0..70 {
    if number > 0 and rng.below(3) == 0 { continue }
    entries.push(Titled {
      page: edge_page(u32(number)),
      namespace: [u16(0), 10, 65_535][rng.below(3)],
      title: "{"é".repeat(rng.below(20))}{70 - number}",
    })
  }

  rng.shuffle(edit entries)
  entries
}

fn titled_index_of(wiki: [Link], entries: [Titled], size: SmallBlock) -> IndexFile {
  Fs.files["titled"] = samples.titled_bytes(in_order(wiki), entries, size)
  index_file.open("titled")
}

// What a reply should print, with the model's name for each page.
fn text_for(counts: [Size], asked: [Page], chains: [List<Page>?], entries: [Titled]) -> Text {
  var text = report.counts_by_depth(counts)
  for at, number in asked { text.add(model.chain_line(number, chains[at], entries)) }
  text
}

test "titles change no depth or chain, and each page is shown under its own" (
  seed: u8,
  is_deep: Bool,
  scan: Scan,
  size: SmallBlock,
  small: SmallSizes,
) {
  wiki = at_window_edges(tangled_links(seed, if is_deep { 3 } else { 50 }))
  entries = drawn_titles(seed)
  opened = titled_index_of(wiki, entries, size)
  asked = List.filled_by(10, i => edge_page(u32(7 * i)))
  query = Query { template: 0, chains: asked, sends_list: true, scan }
  (reply, text) = run_for_text(opened, query, small)
  (plain, _) = run(index_of(wiki, small), query, small)
  expect reply.answer.counts == plain.counts and reply.answer.chains == plain.chains
  expect text == model.titled_list(model.affected(wiki, 0), entries)
  expect reply.text == text_for(plain.counts, asked, plain.chains, entries).bytes
  for entry in entries {
    expect opened.page_named(:title(entry.title.bytes)) == entry.page
  }
}

test "a namespace's counts and list are exactly its pages among the full list" (
  seed: u8,
  is_deep: Bool,
  size: SmallBlock,
  small: SmallSizes,
) {
  wiki = at_window_edges(tangled_links(seed, if is_deep { 3 } else { 50 }))
  entries = drawn_titles(seed)
  opened = titled_index_of(wiki, entries, size)
  all = model.affected(wiki, 0)
  whole = Query { template: 0, chains: List.filled_by(10, i => edge_page(u32(7 * i))) }
  (unfiltered, _) = run_for_text(opened, whole, small)
  choices: List<List<u16>> = [[0], [65_535, 10], [1]]
  for namespaces in choices {
    expected = model.in_namespaces(all, entries, namespaces)
    depths = all.last()?.depth else 0
    counts: List<Size> =
      List.filled_by(depths, at => expected.count(listed => listed.depth == at + 1))
    query = Query { ..whole, sends_list: true, namespaces: Set.of(namespaces) }
    (reply, text) = run_for_text(opened, query, small)
    expect text == model.titled_list(expected, entries)
    expect reply.answer == Answer { ..unfiltered.answer, counts }
    expect reply.text == text_for(counts, whole.chains, unfiltered.answer.chains, entries).bytes
    expect reply.warning == unfiltered.warning

    counting = Query { template: 0, scan: :everything, namespaces: Set.of(namespaces) }
    expect run_for_text(opened, counting, small).0.answer.counts == counts
  }
}

test "parts of two indexes are refused whether they differ in links, titles or namespaces" {
  set_time_limit(120s)
  wiki = [Link { page: 1, template: 0 }, Link { page: 2, template: 1 }]
  entries = List.filled_by(3, i => Titled { page: u32(i), namespace: 0, title: "Page {i}" })
  first = samples.titled_bytes(in_order(wiki), entries, 1)
  (other_wiki, other_entries) = each(
    (wiki.map(link => Link { ..link, page: link.page + 1 }), entries),
    (wiki.list(), entries.map(own => Titled { ..own, title: "Page {2 - own.page}" })),
    (wiki.list(), entries.map(own => Titled { ..own, namespace: u16(own.page % 2) })),
    (wiki.list(), List<Titled>()),
  )

  second = if other_entries.is_empty() {
    SmallFormat.blocks(1, 2, 1).bytes(in_order(other_wiki))
  } else {
    samples.titled_bytes(in_order(other_wiki), other_entries, 1)
  }

  indexes = each([first, second], [second, first])
  answers = indexes.map(bytes => ask_by_title(bytes, :skip_blocks))
  expect answers[0] != answers[1] and answers.all(answer => answer is not none)
  for cut in 0..min(first.size, second.size) {
    for mixed in mixtures(indexes[0], indexes[1], cut, 1 + cut % 40) {
      if indexes.has(mixed) { continue }
      expect ask_by_title(mixed, :everything) is none
      skipping = ask_by_title(mixed, :skip_blocks)
      expect skipping is none or answers.has(skipping)
    }
  }
}

// Uses each of the trees, if there are any. Returns none if the file is refused.
fn ask_by_title(bytes: [u8], scan: Scan) -> (Reply, Text)? {
  Fs.files["index"] = copy bytes
  opened = index_file.open("index") catch NotAnIndex(_) | Damaged(_) { return none }
  var query = Query { template: 0, sends_list: true, scan }
  if opened.titles() is not none {
    query.chains = [opened.page_named(:title("Page 2".bytes)) catch Damaged(_) { return none }]
    query.namespaces = Set.of([u16(0)])
  }

  run_for_text(opened, query, tiny) catch Damaged(_) { return none }
}
