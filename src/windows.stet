// Sorts the pages that a level has reached and subtracts earlier visits, a window at a time.
//
// A window is a range of page numbers that's small enough for the processor's cache. Few visits in
// one are sorted by comparing them, and many by giving each page its own place in a table.
import ./pairs { Page, Pair, has_key, key_of, keys_rise, pair, rises, value_of }

const window_bits = 18
pub const window_pages = 1 << window_bits
pub const window_count = 1 << (32 - window_bits)
pub type Window = Int where 0 <= it < window_count

pub fn window_of(page: Page) -> Window {
  claim first_page_of(result) <= page <= last_page_of(result)

  Int(page >> window_bits)
}

pub fn first_page_of(window: Window) -> Page { u32(window * window_pages) }
pub fn last_page_of(window: Window) -> Page { u32(window * window_pages + window_pages - 1) }

pub spec fn are_in_window(visits: [Pair], window: Window) -> Bool {
  every visit in visits { window_of(key_of(visit)) == window }
}

fn offset_of(page: Page) -> Int {
  claim result == page % window_pages

  Int(page & (window_pages - 1))
}

// A bitmap has a bit for each page of a window. Narrower or wider words take more instructions.
const bitmap_words = window_pages / 32

// A bitmap doesn't say which window it's for, so this is also true of pages in the others.
spec fn has_mark(bitmap: [u32], page: Page) -> Bool {
  bitmap.size == bitmap_words and has_bit32(bitmap[page % window_pages / 32], page % 32)
}

spec fn bytes_have_mark(bitmap: [u8], page: Page) -> Bool {
  bitmap.size == bitmap_bytes
    and has_bit32(bitmap.load_le32(4 * (page % window_pages / 32)), page % 32)
}

fn word_of(page: Page) -> Int {
  claim result == page % window_pages / 32

  Int((page >> 5) & (bitmap_words - 1))
}

fn bit_of(page: Page) -> u32 { u32(1) << (page & 31) }

proof fn bit_of_is_one_bit(word: u32, page: Page) {
  claim (word & bit_of(page) != 0) == has_bit32(word, page % 32) by bits
  claim every k in 0..32 {
    has_bit32(word | bit_of(page), k) == (has_bit32(word, k) or k == page % 32)
  } by bits
}

inline fn mark(edit bitmap: [u32], page: Page) {
  claim if bitmap.size == bitmap_words {
    every other: Page {
      has_mark(bitmap, other)
        == (has_mark(old bitmap, other) or other % window_pages == page % window_pages)
    }
  }

  proof if bitmap.size == bitmap_words { bit_of_is_one_bit(bitmap[word_of(page)], page) }
  bitmap[word_of(page)] |= bit_of(page)
}

inline fn is_marked(bitmap: [u32], page: Page) -> Bool {
  claim if bitmap.size == bitmap_words { result == has_mark(bitmap, page) }

  proof if bitmap.size == bitmap_words { bit_of_is_one_bit(bitmap[word_of(page)], page) }
  bitmap[word_of(page)] & bit_of(page) != 0
}

simd fn count_marks(bitmap: [u32]) -> Size {
  require bitmap.size == bitmap_words

  var count: Size = 0
  for word in bitmap { count += word.count_ones() }
  count
}

inline fn each_mark(bitmap: [u32], window: Window, use: fn(Page)) {
  require bitmap.size == bitmap_words

  for at in 0..bitmap_words by 2 {
    var bits = u64(bitmap[at]) | (u64(bitmap[at + 1]) << 32)
    while bits != 0 {
      use(u32(window * window_pages + 32 * at + bits.trailing_zeros()))
      bits &= bits - 1
    }
  }
}

// The pages of a window that earlier levels visited, in order. A bitmap stays as the bytes that
// it's kept in, so that a level with only a few visits doesn't copy it.
pub type Seen = few(List<Page>) | many(bitmap: List<u8>)

pub spec fn Seen.is_valid(self, window: Window) -> Bool {
  match self {
    :few(pages) => rises(pages) and every page in pages { window_of(page) == window }
    :many(bitmap) => bitmap.size == bitmap_bytes
  }
}

// Takes a page of its window.
pub spec fn Seen.has(self, page: Page) -> Bool {
  match self {
    :few(pages) => pages.has(page)
    :many(bitmap) => bytes_have_mark(bitmap, page)
  }
}

const bitmap_bytes = 4 * bitmap_words

// A list is always shorter than a bitmap, which is how their bytes are told apart.
const max_few = bitmap_words / 2

pub fn Seen.from_bytes(take bytes: List<u8>) -> Seen {
  if bytes.size == bitmap_bytes { :many(bytes) } else { :few(bytes.load_le32s(page => page)) }
}

pub fn Seen.into_bytes(take self) -> List<u8> {
  match take self {
    :many(bitmap) => bitmap
    :few(pages) if pages.size <= max_few => bytes_of(pages)
    :few(pages) => bytes_of(bitmap_of(pages))
  }
}

// Putting earlier visits away for a later level neither loses nor adds one.
pub proof fn seen_reads_back(seen: Seen, window: Window) {
  require seen.is_valid(window)
  claim if Seen.from_bytes(seen.into_bytes()) returns again {
    again.is_valid(window) and every page: Page {
      if window_of(page) == window { again.has(page) == seen.has(page) }
    }
  }
}

fn bytes_of(words: [u32]) -> List<u8> {
  claim result.size == 4 * words.size
  claim every i in 0..words.size { result.load_le32(4 * i) == words[i] }

  var bytes = List<u8>()
  bytes.put_le32s(words, word => word)
  bytes
}

fn bitmap_of(pages: [Page]) -> List<u32> {
  claim result.size == bitmap_words
  claim every page: Page {
    has_mark(result, page) == any listed in pages { listed % window_pages == page % window_pages }
  }

  var bitmap = List.filled(bitmap_words, u32(0))
  proof zero_has_no_bits()
  for at, page in pages {
    invariant bitmap.size == bitmap_words
    invariant every other: Page {
      has_mark(bitmap, other) == any i in 0..at { pages[i] % window_pages == other % window_pages }
    }

    mark(edit bitmap, page)
  }

  bitmap
}

// Takes sorted visits to different pages of its window. Those that it hasn't seen are added to
// `fresh`, and it has seen them from then on.
pub fn Seen.merge(edit self, visits: [Pair], edit fresh: List<Pair>) {
  claim every window: Window {
    if (old self).is_valid(window) and keys_rise(visits) and are_in_window(visits, window) {
      fresh == old fresh + visits.filter(visit => not (old self).has(key_of(visit)))
        and @is_valid(window)
        and every page: Page {
          if window_of(page) == window {
            @has(page) == ((old self).has(page) or has_key(visits, page))
          }
        }
    }
  }

  match edit self {
    :few(pages) => { pages = merge_sorted(visits, pages, edit fresh) }
    :many(bitmap) => merge_marked(visits, edit bitmap, edit fresh)
  }
}

// Adds to `fresh` each of the visits whose page isn't marked, and marks it.
inline fn merge_marked(visits: [Pair], edit bitmap: [u8], edit fresh: List<Pair>) {
  spec are_distinct = every j in 0..visits.size {
    every i in 0..j {
      key_of(visits[i]) % window_pages != key_of(visits[j]) % window_pages
    }
  }

  claim if bitmap.size == bitmap_bytes and are_distinct {
    fresh == old fresh + visits.filter(visit => not bytes_have_mark(old bitmap, key_of(visit)))
  }

  claim if bitmap.size == bitmap_bytes {
    every page: Page {
      bytes_have_mark(bitmap, page)
        == (bytes_have_mark(old bitmap, page)
          or any visit in visits { key_of(visit) % window_pages == page % window_pages })
    }
  }

  for done, visit in visits {
    invariant if bitmap.size == bitmap_bytes and are_distinct {
      fresh
        == old fresh
          + visits[..done].filter(other => not bytes_have_mark(old bitmap, key_of(other)))
    }

    invariant if bitmap.size == bitmap_bytes {
      every page: Page {
        bytes_have_mark(bitmap, page)
          == (bytes_have_mark(old bitmap, page)
            or any i in 0..done { key_of(visits[i]) % window_pages == page % window_pages })
      }
    }

    if mark_in_bytes(edit bitmap, key_of(visit)) { fresh.push(visit) }
  }
}

// Returns true if the page wasn't marked before.
inline fn mark_in_bytes(edit bitmap: [u8], page: Page) -> Bool {
  claim if bitmap.size == bitmap_bytes {
    result == not bytes_have_mark(old bitmap, page) and every other: Page {
      bytes_have_mark(bitmap, other)
        == (bytes_have_mark(old bitmap, other) or other % window_pages == page % window_pages)
    }
  }

  (at, bit) = (4 * word_of(page), bit_of(page))
  word = bitmap.load_le32(at)
  proof bit_of_is_one_bit(word, page)
  bitmap.store_le32(at, word | bit)
  prove bitmap.load_le32(at) == word | bit
  prove every i in 0..bitmap.size / 4 {
    4 * i == at or bitmap.load_le32(4 * i) == (old bitmap).load_le32(4 * i)
  }

  word & bit == 0
}

// Adds to `fresh` each of the visits whose page hasn't been seen, and returns the pages of both.
fn merge_sorted(visits: [Pair], seen: [Page], edit fresh: List<Pair>) -> List<Page> {
  claim if keys_rise(visits) and seen.is_sorted() {
    fresh == old fresh + visits.filter(visit => not seen.has(key_of(visit)))
  }

  // The next level can subtract what's returned.
  claim if keys_rise(visits) and rises(seen) { rises(result) }
  claim every page: Page {
    result.has(page) == (seen.has(page) or has_key(visits, page))
  }

  var both = List<Page>(), passed: Size = 0
  both.reserve_exact(seen.size + visits.size)
  for at, visit in visits {
    invariant is_merged(visits, at, seen, passed, both)

    page = key_of(visit)
    while passed < seen.size and seen[passed] < page {
      invariant is_merged(visits, at, seen, passed, both)

      both.push(seen[passed])
      passed += 1
    }

    if passed == seen.size or seen[passed] != page {
      both.push(page)
      fresh.push(visit)
    }
  }

  both.extend(seen[passed..])
  both
}

// `both` has the pages of the visits before `at`, and those of `seen` before `passed`. A page
// that's in both lists waits for its turn in `seen`.
spec fn is_merged(visits: [Pair], at: Int, seen: [Page], passed: Int, both: [Page]) -> Bool {
  0 <= at <= visits.size
    and 0 <= passed <= seen.size
    and (every page in both { seen.has(page) or has_key(visits, page) })
    and (every j in 0..passed { both.has(seen[j]) })
    and (every i in 0..at { both.has(key_of(visits[i])) or seen.has(key_of(visits[i])) })
    and (if keys_rise(visits) and at < visits.size {
      (every j in 0..passed { seen[j] < key_of(visits[at]) })
        and (every page in both { page < key_of(visits[at]) })
    })
    and (if keys_rise(visits) and rises(seen) {
      rises(both) and (passed == seen.size or every page in both { page < seen[passed] })
    })
}

// Visits to the pages of one window, which are in order as soon as they've been added.
pub type Table {
  pub readonly window: Window,
  reached: List<u32>,  // A bitmap.
  vias: List<Page>,  // The lowest page that each was reached through, or empty if that's not kept.
  pub readonly added: ProofOnly<List<Pair>> = proof_only([]),
}
  claim @reached.size == bitmap_words and (@vias.size == 0 or @vias.size == window_pages)
  claim if are_in_window(@added, @window) { is_table_of(@added, @window, @reached, @vias) }

// Only the visits' pages are marked, and a page's via is the lowest of its visits'.
spec fn is_table_of(visits: [Pair], window: Window, reached: [u32], vias: [Page]) -> Bool {
  (every page: Page {
    if window_of(page) == window and has_mark(reached, page) { has_key(visits, page) }
  })
    and if vias.size == window_pages {
      (every visit in visits { vias[key_of(visit) % window_pages] <= value_of(visit) })
        and every page: Page {
          if window_of(page) == window and vias[page % window_pages] != u32.max_value() {
            visits.has(pair(page, vias[page % window_pages]))
          }
        }
    }
}

pub spec fn Table.holds(self, page: Page) -> Bool {
  window_of(page) == @window and has_mark(@reached, page)
}

pub spec fn Table.keeps_vias(self) -> Bool { @vias.size == window_pages }

pub fn Table.new(window: Window, keeps_vias: Bool) -> Table {
  claim result.window == window and result.keeps_vias() == keeps_vias and result.added == []
  claim every page: Page { not result.holds(page) }

  proof zero_has_no_bits()
  Table {
    window,
    reached: List.filled(bitmap_words, 0),
    vias: List.filled(if keeps_vias { window_pages } else { 0 }, u32.max_value()),
  }
}

// Adds `visit(0)` to `visit(count - 1)`, whose pages have to be in its window.
pub inline fn Table.add(edit self, count: Size, visit: fn(Size) -> (Page, Page)) {
  spec before = old @added.size
  claim @window == old @window and @keeps_vias() == (old self).keeps_vias()
  claim @added.size == before + count and @added[..before] == old @added
  claim every i in 0..count { @added[before + i] == pair(visit(i).0, visit(i).1) }
  claim if are_in_window(@added, @window) {
    every page: Page {
      @holds(page) == ((old self).holds(page) or has_key(@added[before..], page))
    }
  }

  edit reached = @reached[..bitmap_words]
  if @vias.is_empty() {
    for i in 0..count {
      invariant @added.size == before + i and @added[..before] == old @added
      invariant every j in 0..i { @added[before + j] == pair(visit(j).0, visit(j).1) }
      invariant if are_in_window(@added, @window) {
        every page: Page {
          if window_of(page) == @window {
            has_mark(reached, page)
              == (has_mark(old @reached, page) or has_key(@added[before..], page))
          }
        }
      }

      (page, via) = visit(i)
      mark(edit reached, page)
      @added = proof_only(@added + [pair(page, via)])
    }

    return
  }

  edit vias = @vias[..window_pages]
  for i in 0..count {
    invariant @added.size == before + i and @added[..before] == old @added
    invariant every j in 0..i { @added[before + j] == pair(visit(j).0, visit(j).1) }
    invariant if are_in_window(@added, @window) {
      every page: Page {
        if window_of(page) == @window {
          has_mark(reached, page)
            == (has_mark(old @reached, page) or has_key(@added[before..], page))
        }
      }
    }

    invariant if are_in_window(@added, @window) { is_table_of(@added, @window, reached, vias) }

    (page, via) = visit(i)
    mark(edit reached, page)
    vias[offset_of(page)] = min(vias[offset_of(page)], via)
    @added = proof_only(@added + [pair(page, via)])
  }
}

// Drops the pages that have been seen, and returns those and its own together.
pub fn Table.subtract(edit self, seen: Seen) -> Seen {
  claim @window == old @window and @added == old @added and @keeps_vias() == (old self).keeps_vias()
  claim if seen.is_valid(@window) {
    every page: Page {
      @holds(page) == ((old self).holds(page) and not seen.has(page))
    }
  }

  var bitmap = match seen {
    :few(pages) => bitmap_of(pages)
    :many(bytes) => bytes.load_le32s(word => word)
  }

  subtract_bitmap(edit @reached, edit bitmap)
  if count_marks(bitmap) > max_few { return :many(bytes_of(bitmap)) }

  var pages = List<Page>()
  each_mark(bitmap, @window, page => pages.push(page))
  :few(pages)
}

simd fn subtract_bitmap(edit reached: [u32], edit seen: [u32]) {
  require reached.size == seen.size
  claim every page: Page {
    has_mark(reached, page) == (has_mark(old reached, page) and not has_mark(old seen, page))
      and has_mark(seen, page) == (has_mark(old reached, page) or has_mark(old seen, page))
  }

  for i in 0..reached.size {
    invariant every j in 0..i {
      reached[j] == (old reached)[j] & ~(old seen)[j]
        and seen[j] == (old reached)[j] | (old seen)[j]
    }

    invariant every j in i..reached.size {
      reached[j] == (old reached)[j] and seen[j] == (old seen)[j]
    }

    (reached[i], seen[i]) = (reached[i] & ~seen[i], reached[i] | seen[i])
  }

  prove every i in 0..reached.size {
    every k in 0..32 {
      has_bit32(reached[i], k)
          == (has_bit32((old reached)[i], k) and not has_bit32((old seen)[i], k))
        and has_bit32(seen[i], k) == (has_bit32((old reached)[i], k) or has_bit32((old seen)[i], k))
    }
  } by {
    bits_of_both((old reached)[i], (old seen)[i])
  }
}

proof fn bits_of_both(a: u32, b: u32) {
  claim every k in 0..32 {
    has_bit32(a & ~b, k) == (has_bit32(a, k) and not has_bit32(b, k))
  } by bits

  claim every k in 0..32 { has_bit32(a | b, k) == (has_bit32(a, k) or has_bit32(b, k)) } by bits
}

pub fn Table.size(self) -> Size { count_marks(@reached) }

pub inline fn Table.has(self, page: Page) -> Bool {
  claim result == @holds(page)

  window_of(page) == @window and is_marked(@reached, page)
}

// Returns its lowest page that isn't below `page`.
pub fn Table.first_from(self, page: Page) -> Page? {
  claim if result is some(first) { first >= page and @holds(first) }
  claim every other: Page {
    if other >= page and @holds(other) { result is some(first) and first <= other }
  }

  if window_of(page) > @window { return none }
  from = max(page, first_page_of(@window))
  var word = word_of(from), bits = @reached[word] & ~(bit_of(from) - 1)
  proof bits_from(@reached[word], from)
  while bits == 0 {
    invariant word_of(from) <= word < bitmap_words
    invariant every k in 0..32 {
      has_bit32(bits, k) == (has_bit32(@reached[word], k) and 32 * word + k >= from % window_pages)
    }

    invariant every other: Page {
      if other >= from and @holds(other) { other % window_pages / 32 >= word }
    }

    proof zero_has_no_bits()
    word += 1
    bits = try @reached.get(word)
  }

  proof lowest_bit(bits)
  u32(@window * window_pages + 32 * word + bits.trailing_zeros())
}

proof fn bits_from(word: u32, page: Page) {
  claim every k in 0..32 {
    has_bit32(word & ~(bit_of(page) - 1), k) == (has_bit32(word, k) and k >= page % 32)
  } by bits
}

proof fn lowest_bit(word: u32) {
  require word != 0
  claim has_bit32(word, word.trailing_zeros()) by bits
  claim every k in 0..32 { k >= word.trailing_zeros() or not has_bit32(word, k) } by bits
}

// Returns the visit to one of its pages. It has to keep vias.
pub fn Table.visit_to(self, page: Page) -> Pair {
  claim key_of(result) == page

  // It's a real visit, and a tie goes to the lowest page.
  claim if @holds(page) and are_in_window(@added, @window) {
    @added.has(result) and every visit in @added { key_of(visit) != page or result <= visit }
  }

  pair(page, @vias[offset_of(page)])
}

// Passes `use` all its visits in order, a few thousand at a time. It has to keep vias.
pub inline fn Table.each_batch(self, use: fn([Pair])) {
  var visits = List<Pair>()
  each_mark(@reached, @window, page => {
    visits.push(@visit_to(page))
    if visits.size == 2048 {
      use(visits)
      visits.clear()
    }
  })

  use(visits)
}
