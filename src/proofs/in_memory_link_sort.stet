part of in_memory_link_sort

// How `sort` splits a link into its bucket and the rest.
spec data Split {
  lowest: Pair,
  low_bits: Int where 0 <= it <= 32,
  page_bits: Int where 0 <= it <= 32,
}

spec fn Split.fits(self, link: Pair) -> Bool {
  link >= @lowest
    and @low_bits + @page_bits <= 32
    and u64(value_of(link -% @lowest)) >> @page_bits == 0
    and key_of(link -% @lowest) == key_of(link) - key_of(@lowest)
}

spec fn Split.bucket_of(self, link: Pair) -> Int { Int(((link -% @lowest) >> 32) >> @low_bits) }

spec fn Split.rest_of(self, link: Pair) -> u32 { rest(link -% @lowest, @low_bits, @page_bits) }

spec fn rest(offset: u64, low_bits: Int, page_bits: Int) -> u32 {
  require 0 <= low_bits <= 32, 0 <= page_bits <= 32

  u32.wrap(((offset >> 32) & ((u64(1) <<% low_bits) -% 1)) <<% page_bits) | u32.wrap(offset)
}

spec fn spread(rest: u32, page_bits: Int) -> u64 {
  require 0 <= page_bits <= 32

  ((u64(rest) >> page_bits) <<% 32) | (u64(rest) & ((u64(1) <<% page_bits) -% 1))
}

spec fn Split.link_of(self, bucket: Int, rest: u32) -> Int {
  @lowest + ((bucket << @low_bits) << 32) + spread(rest, @page_bits)
}

// These are the rests of the links in that bucket, in any order.
spec fn Split.is_bucket(self, links: [Pair], bucket: Int, rests: [u32]) -> Bool {
  (every link in links { @bucket_of(link) != bucket or rests.has(@rest_of(link)) })
    and every rest in rests {
      any link in links { @bucket_of(link) == bucket and @rest_of(link) == rest }
    }
}

// `sorted` is the sort of the links in the buckets before that one.
spec fn Split.is_sorted_below(self, links: [Pair], bucket: Int, sorted: [Pair]) -> Bool {
  (every j in 0..sorted.size {
    every i in 0..j { sorted[i] < sorted[j] }
  })
    and (every link in sorted { links.has(link) and @bucket_of(link) < bucket })
    and every link in links { @bucket_of(link) >= bucket or sorted.has(link) }
}

proof fn halves_read_back(high: u64, low: u32, page_bits: Int) {
  require 0 <= page_bits <= 32, high >> (32 - page_bits) == 0, u64(low) >> page_bits == 0
  claim spread(u32.wrap(high <<% page_bits) | low, page_bits) == (high << 32) + low
}

proof fn key_reads_back(key: u64, low_bits: Int, page_bits: Int) {
  require 0 <= low_bits <= 32, 0 <= page_bits <= 32 - low_bits
  claim key == ((key >> low_bits) << low_bits) + (key & ((u64(1) <<% low_bits) -% 1))

  claim (key & ((u64(1) <<% low_bits) -% 1)) >> (32 - page_bits) == 0 by bits
}

proof fn spread_keeps_order(a: u32, b: u32, page_bits: Int) {
  require 0 <= page_bits <= 32, a < b
  claim spread(a, page_bits) < spread(b, page_bits)
}

proof fn Split.same_rests(self, links: [Pair], bucket: Int, rests: [u32], others: [u32]) {
  require @is_bucket(links, bucket, rests)
  require every rest in rests { others.has(rest) }
  require every rest in others { rests.has(rest) }
  claim @is_bucket(links, bucket, others)
}

proof fn Split.reads_back(self, link: Pair) {
  require @fits(link)
  claim @link_of(@bucket_of(link), @rest_of(link)) == link

  offset = link -% @lowest
  key_reads_back(offset >> 32, @low_bits, @page_bits)
  halves_read_back((offset >> 32) & ((u64(1) <<% @low_bits) -% 1), u32.wrap(offset), @page_bits)
}

proof fn Split.keeps_order(self, a: Pair, b: Pair) {
  require @fits(a), @fits(b)
  claim if @bucket_of(a) < @bucket_of(b)
      or (@bucket_of(a) == @bucket_of(b) and @rest_of(a) < @rest_of(b)) {
    a < b
  }

  @reads_back(a)
  if @rest_of(a) < @rest_of(b) { spread_keeps_order(@rest_of(a), @rest_of(b), @page_bits) }
}

proof fn Split.adds_bucket(
  self,
  links: [Pair],
  bucket: Int,
  done: [Pair],
  rests: [u32],
  more: [Pair],
) {
  require every link in links { @fits(link) }
  require @is_sorted_below(links, bucket, done), @is_bucket(links, bucket, rests), rises(rests)
  require more.size == rests.size, every i in 0..more.size { more[i] == @link_of(bucket, rests[i]) }
  claim @is_sorted_below(links, bucket + 1, done + more)

  prove every link in links { @link_of(@bucket_of(link), @rest_of(link)) == link } by {
    @reads_back(link)
  }

  prove every j in 0..more.size {
    every i in 0..j { more[i] < more[j] }
  } by {
    @keeps_order(more[i], more[j])
  }

  prove every link in links { @bucket_of(link) != bucket or more.has(link) }
}

proof fn same_users(pages: [Page], others: [Page], template: Page, links: [Pair]) {
  require are_users_of(pages, template, links), is_set_of(others, pages)
  claim are_users_of(others, template, links)
}

proof fn adds_group(
  groups: [Group],
  before: [Page],
  pages: [Page],
  links: [Pair],
  limit: Int,
  own: Group,
) {
  require are_groups_of(groups, before, links, limit),
    own.template == limit,
    own.is_group_of(pages, links)
  require pages.size == before.size, every at in 0..own.start { pages[at] == before[at] }
  require every earlier in groups { earlier.end <= own.start }
  claim are_groups_of(groups + [own], pages, links, limit + 1)
}

proof fn run_is_group(sorted: [Pair], pages: [Page], links: [Pair], own: Group) {
  require is_sort_of(sorted, links),
    pages == sorted.map(link => value_of(link)),
    own.start < own.end <= sorted.size
  require every at in 0..sorted.size {
    (key_of(sorted[at]) == own.template) == (own.start <= at < own.end)
  }

  claim own.is_group_of(pages, links)
}
