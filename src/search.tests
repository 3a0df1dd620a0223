import random
import system { FakeDisk }
import ./model { Affected, Link }
import ./pairs { key_of, value_of }
import ./samples { Few, SmallSpace, page, read_all, run_of }

with Fs, Disk, FileInfo, FileControl = FakeDisk.new()

const tiny = SmallSpace { block_size: 2, pairs_in_memory: 3, fan_in: 2 }

fn index_of(links: [Link], small: SmallSpace) -> Run {
  run_of(
    Set.of(links.map(link => pair(link.template, link.page))).keys().sorted(),
    small.block_size,
  )
}

// Takes each link as a page, and then the template that it includes.
fn as_links(numbers: [(Few, Few)]) -> List<Link> {
  numbers.map(((from, to)) => Link { page: page(from), template: page(to) })
}

fn Search.listed(edit self) -> List<Affected> {
  var pages = List<Affected>()
  counts = @finish((level, depth) => {
    for visit in read_all(level) {
      pages.push(Affected { page: key_of(visit), depth, via: value_of(visit) })
    }
  })

  expect counts == pages.chunks_by(listed => listed.depth).map(level => level.size)
  pages
}

// Searches with both scans, which have to agree.
fn affected(links: [Link], template: Page, small: SmallSpace = tiny) -> List<Affected> {
  index = index_of(links, small)
  var skipping = Search.new(index, template, small.space(), :skip_blocks)
  var scanning = Search.new(index, template, small.space(), :everything)
  pages = skipping.listed()
  expect scanning.listed() == pages
  check_chains(skipping, links, template, pages)
  check_chains(scanning, links, template, pages)
  pages
}

// Checks the chain of every page that a link names. They have to be real, and to match the list.
fn check_chains(search: Search, links: [Link], template: Page, pages: [Affected]) {
  expect search.chain(template) == [template]
  for number in Set.of(links.flat_map(link => [link.page, link.template])) {
    if number == template { continue }
    listed = pages.first_where(each_page => each_page.page == number) else {
      expect search.chain(number) is none
      continue
    }

    chain = search.chain(number) else panic("{number} is affected, but has no chain")
    expect chain.size == listed.depth + 1
    expect chain[0] == number and chain.last() == template
    for at in 1..chain.size {
      expect links.has(Link { page: chain[at - 1], template: chain[at] })
      expect pages.has(Affected { page: chain[at - 1], depth: chain.size - at, via: chain[at] })
    }
  }
}

test "a template that nothing includes affects no page" {
  expect affected([], 1) == []
  expect affected(as_links([(1, 2), (1, 1)]), 1) == []
}

test "templates that include each other are listed once, and the changed one isn't" {
  expect affected(as_links([(2, 1), (1, 2), (3, 2), (2, 3), (3, 3)]), 1)
    == [Affected { page: 2, depth: 1, via: 1 }, Affected { page: 3, depth: 2, via: 2 }]
}

test "a shorter way beats a lower page number" {
  expect affected(as_links([(1, 5), (0, 1), (0, 5)]), 5)
    == [Affected { page: 0, depth: 1, via: 5 }, Affected { page: 1, depth: 1, via: 5 }]
}

test "a tie goes to the lowest page that's included directly" {
  // 5 reaches 0 through 4 and 1, or through 3 and 2.
  pages = affected(as_links([(1, 0), (2, 0), (4, 1), (3, 2), (5, 4), (5, 3)]), 0)
  expect pages.last() == Affected { page: 5, depth: 3, via: 3 }
}

test "the search agrees with the model" (numbers: List<(Few, Few)>, start: Few, small: SmallSpace) {
  links = as_links(numbers)
  expect affected(links, page(start), small) == model.affected(links, page(start))
}

// Generated lists seldom make a search that's wide or deep. Here each page includes some that are
// near it in a shuffled order, so a small `reach` makes it deep and a large one makes it wide.
fn tangled_links(seed: u8, reach: Int) -> List<Link> {
  var rng = random.new(seed), order = List.filled_by(60, i => u32(i)), links = List<Link>()
  rng.shuffle(edit order)
  for at, number in order {
    for _ in 0..3 {
      near = (at - reach + rng.below(reach + 3)).floor_mod(order.size)
      links.push(Link { page: number, template: order[near] })
    }
  }

  links
}

test "wide and deep searches agree with the model" (seed: u8, is_deep: Bool, small: SmallSpace) {
  links = tangled_links(seed, if is_deep { 3 } else { 50 })
  expect affected(links, 0, small) == model.affected(links, 0)
}

test "every wiki of three pages agrees with the model" {
  for chosen in 0..1 << 9 {
    bits = List.filled_by(9, i => i).filter(i => (chosen >> i) & 1 == 1)
    links = bits.map(i => Link { page: u32(i / 3), template: u32(i % 3) })
    expect affected(links, 1) == model.affected(links, 1)
  }
}

test "a small frontier reads only its own blocks, and a scan reads them all" {
  // Each of 100 templates has two blocks of links, from pages that nothing includes.
  links = List.filled_by(400, i => Link { page: u32(1000 + i), template: u32(i / 4) })
  index = index_of(links, tiny)
  var skipping = Search.new(index, 50, tiny.space(), :skip_blocks)
  var scanning = Search.new(index, 50, tiny.space(), :everything)
  expect skipping.listed().size == 4 and scanning.listed().size == 4

  // The outline can't say that the block after the template's has no more of its links.
  expect skipping.link_blocks_read == 3
  expect scanning.link_blocks_read == 2 * 200
}
