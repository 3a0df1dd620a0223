part of windows

// Visits to the pages of one window, which are in order as soon as they've been added.
pub type Table {
  pub readonly window: Window,
  reached: List<u32>,  // A bitmap.
  vias: List<Page>,  // The lowest page that each was reached through, or empty if that's not kept.
  pub readonly added: ProofOnly<List<Pair>> = proof_only([]),
}
  claim @reached.size == bitmap_words and (@vias.size == 0 or @vias.size == window_pages)
  claim if are_in_window(@added, @window) { is_table_of(@added, @window, @reached, @vias) }

// Only the visits' pages are marked, and a page's via is the lowest of its visits'.
spec fn is_table_of(visits: [Pair], window: Window, reached: [u32], vias: [Page]) -> Bool {
  (every page: Page {
    if window_of(page) == window and has_mark(reached, page) { has_key(visits, page) }
  })
    and if vias.size == window_pages {
      (every visit in visits { vias[key_of(visit) % window_pages] <= value_of(visit) })
        and every page: Page {
          if window_of(page) == window and vias[page % window_pages] != u32.max_value() {
            visits.has(pair(page, vias[page % window_pages]))
          }
        }
    }
}

pub spec fn Table.holds(self, page: Page) -> Bool {
  window_of(page) == @window and has_mark(@reached, page)
}

pub spec fn Table.keeps_vias(self) -> Bool { @vias.size == window_pages }

pub fn Table.new(window: Window, keeps_vias: Bool) -> Table {
  claim result.window == window and result.keeps_vias() == keeps_vias and result.added == []
  claim every page: Page { not result.holds(page) }

  Table {
    window,
    reached: List.filled(bitmap_words, 0),
    vias: List.filled(if keeps_vias { window_pages } else { 0 }, u32.max_value()),
  }
}

// Adds `visit(0)` to `visit(count - 1)`, whose pages have to be in its window.
pub inline fn Table.add(edit self, count: Size, visit: fn(Size) -> (Page, Page)) {
  spec before = old @added.size
  claim @window == old @window and @keeps_vias() == (old self).keeps_vias()
  claim @added.size == before + count and @added[..before] == old @added
  claim every i in 0..count { @added[before + i] == pair(visit(i).0, visit(i).1) }
  claim if are_in_window(@added, @window) {
    every page: Page {
      @holds(page) == ((old self).holds(page) or has_key(@added[before..], page))
    }
  }

  edit reached = @reached[..bitmap_words]
  if @vias.is_empty() {
    for i in 0..count {
      invariant every j in 0..i { @added[before + j] == pair(visit(j).0, visit(j).1) }
      invariant if are_in_window(@added, @window) {
        every page: Page {
          if window_of(page) == @window {
            has_mark(reached, page)
              == (has_mark(old @reached, page) or has_key(@added[before..], page))
          }
        }
      }

      (page, via) = visit(i)
      mark(edit reached, page)
      @added = proof_only(@added + [pair(page, via)])
    }

    return
  }

  edit vias = @vias[..window_pages]
  for i in 0..count {
    invariant @added.size == before + i and @added[..before] == old @added
    invariant every j in 0..i { @added[before + j] == pair(visit(j).0, visit(j).1) }
    invariant if are_in_window(@added, @window) {
      every page: Page {
        if window_of(page) == @window {
          has_mark(reached, page)
            == (has_mark(old @reached, page) or has_key(@added[before..], page))
        }
      }
    }

    (page, via) = visit(i)
    mark(edit reached, page)
    vias[offset_of(page)] = min(vias[offset_of(page)], via)
    @added = proof_only(@added + [pair(page, via)])
  }
}

// Drops the pages that have been seen, and returns those and its own together.
pub fn Table.subtract(edit self, seen: Seen) -> Seen {
  claim @window == old @window and @added == old @added and @keeps_vias() == (old self).keeps_vias()
  claim if seen.is_valid(@window) {
    every page: Page {
      @holds(page) == ((old self).holds(page) and not seen.has(page))
    }
  }

  claim if seen.is_valid(@window) {
    result.is_valid(@window) and every page: Page {
      if window_of(page) == @window {
        result.has(page) == (seen.has(page) or (old self).holds(page))
      }
    }
  }

  var bitmap = match seen {
    :few(pages) => bitmap_of(pages)
    :many(bytes) => bytes.load_le32s(word => word)
  }

  subtract_bitmap(edit @reached, edit bitmap)
  if count_marks(bitmap) > max_few { return :many(bytes_of(bitmap)) }
  :few(marked_pages(bitmap, @window, 0, window_pages))
}

pub spec fn Table.pages(self) -> [Page] {
  claim rises(result)
  claim every page: Page { result.has(page) == @holds(page) }

  marks_in(@reached, @window, 0, window_pages)
}

pub fn Table.page_list(self) -> List<Page> {
  claim result == @pages()

  marked_pages(@reached, @window, 0, window_pages)
}

pub fn Table.size(self) -> Size {
  claim result == @pages().size

  proof marks_of_words(@reached, @window, bitmap_words)
  count_marks(@reached)
}

pub inline fn Table.has(self, page: Page) -> Bool {
  claim result == @holds(page)

  window_of(page) == @window and is_marked(@reached, page)
}

// Returns its lowest page that isn't below `page`.
pub fn Table.first_from(self, page: Page) -> Page? {
  claim if result is some(first) { first >= page and @holds(first) }
  claim every other: Page {
    if other >= page and @holds(other) { result is some(first) and first <= other }
  }

  if window_of(page) > @window { return none }
  from = max(page, first_page_of(@window))
  var word = word_of(from), bits = @reached[word] & ~(bit_of(from) - 1)
  while bits == 0 {
    invariant word_of(from) <= word < bitmap_words
    invariant every k in 0..32 {
      has_bit32(bits, k) == (has_bit32(@reached[word], k) and 32 * word + k >= from % window_pages)
    }

    invariant every other: Page {
      if other >= from and @holds(other) { other % window_pages / 32 >= word }
    }

    word += 1
    bits = try @reached.get(word)
  }

  u32(@window * window_pages + 32 * word + bits.trailing_zeros())
}

// Returns the visit to one of its pages. It has to keep vias.
pub fn Table.visit_to(self, page: Page) -> Pair {
  claim result == @kept_visit(page)

  // It's a real visit, and a tie goes to the lowest page.
  claim if @holds(page) and are_in_window(@added, @window) {
    @added.has(result) and every visit in @added { key_of(visit) != page or result <= visit }
  }

  pair(page, @vias[offset_of(page)])
}

// Its visits are listed a few thousand at a time, so that they stay in the processor's cache.
const batch_pages = 4096
pub const batch_count = window_pages / batch_pages

// The visit to each of its pages, in order. It has to keep vias.
pub spec fn Table.visits(self) -> [Pair] {
  claim result.size == @pages().size
  claim every at in 0..result.size { result[at] == @kept_visit(@pages()[at]) }

  @visits_before(batch_count)
}

pub spec fn Table.kept_visit(self, page: Page) -> Pair {
  claim key_of(result) == page

  pair(page, @vias.get(page % window_pages) else 0)
}

// The visits of the batches before this one.
pub spec fn Table.visits_before(self, number: Int) -> [Pair] {
  require 0 <= number <= batch_count

  marks_in(@reached, @window, 0, number * batch_pages).map(page => @kept_visit(page))
}

// Returns some of its visits. It has to keep vias.
pub fn Table.batch(self, number: Size) -> List<Pair> {
  require number < batch_count
  claim @visits_before(number + 1) == @visits_before(number) + result

  from = number * batch_pages
  proof marks_join(@reached, @window, 0, from, from + batch_pages)
  marked_pages(@reached, @window, from, from + batch_pages).map(page => @visit_to(page))
}
