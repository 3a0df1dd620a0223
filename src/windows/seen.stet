part of windows

// The pages of a window that earlier levels visited, in order. A bitmap stays as the bytes that
// it's kept in, so that a level with only a few visits doesn't copy it.
pub type Seen = few(List<Page>) | many(bitmap: List<u8>)

pub spec fn Seen.is_valid(self, window: Window) -> Bool {
  match self {
    :few(pages) => rises(pages) and every page in pages { window_of(page) == window }
    :many(bitmap) => bitmap.size == bitmap_bytes
  }
}

// Takes a page of its window.
pub spec fn Seen.has(self, page: Page) -> Bool {
  match self {
    :few(pages) => pages.has(page)
    :many(bitmap) => bytes_have_mark(bitmap, page)
  }
}

// A list is always shorter than a bitmap, which is how their bytes are told apart.
const max_few = bitmap_words / 2

pub fn Seen.from_bytes(take bytes: List<u8>) -> Seen {
  if bytes.size == bitmap_bytes { :many(bytes) } else { :few(bytes.load_le32s(page => page)) }
}

pub fn Seen.into_bytes(take self) -> List<u8> {
  match take self {
    :many(bitmap) => bitmap
    :few(pages) if pages.size <= max_few => bytes_of(pages)
    :few(pages) => bytes_of(bitmap_of(pages))
  }
}

// Putting earlier visits away for a later level neither loses nor adds one.
pub proof fn seen_reads_back(seen: Seen, window: Window) {
  require seen.is_valid(window)
  claim if Seen.from_bytes(seen.into_bytes()) returns again {
    again.is_valid(window) and every page: Page {
      if window_of(page) == window { again.has(page) == seen.has(page) }
    }
  }
}

fn bytes_of(words: [u32]) -> List<u8> {
  claim result.size == 4 * words.size
  claim every i in 0..words.size { result.load_le32(4 * i) == words[i] }

  var bytes = List<u8>()
  bytes.put_le32s(words, word => word)
  bytes
}

// Takes sorted visits to different pages of its window. Those that it hasn't seen are added to
// `fresh`, and it has seen them from then on.
pub fn Seen.merge(edit self, visits: [Pair], edit fresh: List<Pair>) {
  claim every window: Window {
    if (old self).is_valid(window) and keys_rise(visits) and are_in_window(visits, window) {
      fresh == old fresh + visits.filter(visit => not (old self).has(key_of(visit)))
        and @is_valid(window)
        and every page: Page {
          if window_of(page) == window {
            @has(page) == ((old self).has(page) or has_key(visits, page))
          }
        }
    }
  }

  match edit self {
    :few(pages) => { pages = merge_sorted(visits, pages, edit fresh) }
    :many(bitmap) => merge_marked(visits, edit bitmap, edit fresh)
  }
}

// Adds to `fresh` each of the visits whose page isn't marked, and marks it.
inline fn merge_marked(visits: [Pair], edit bitmap: [u8], edit fresh: List<Pair>) {
  spec are_distinct = every j in 0..visits.size {
    every i in 0..j {
      key_of(visits[i]) % window_pages != key_of(visits[j]) % window_pages
    }
  }

  claim if bitmap.size == bitmap_bytes and are_distinct {
    fresh == old fresh + visits.filter(visit => not bytes_have_mark(old bitmap, key_of(visit)))
  }

  claim if bitmap.size == bitmap_bytes {
    every page: Page {
      bytes_have_mark(bitmap, page)
        == (bytes_have_mark(old bitmap, page)
          or any visit in visits { key_of(visit) % window_pages == page % window_pages })
    }
  }

  for done, visit in visits {
    invariant if bitmap.size == bitmap_bytes {
      every page: Page {
        bytes_have_mark(bitmap, page)
          == (bytes_have_mark(old bitmap, page)
            or any i in 0..done { key_of(visits[i]) % window_pages == page % window_pages })
      }
    }

    if mark_in_bytes(edit bitmap, key_of(visit)) { fresh.push(visit) }
  }
}

// Adds to `fresh` each of the visits whose page hasn't been seen, and returns the pages of both.
fn merge_sorted(visits: [Pair], seen: [Page], edit fresh: List<Pair>) -> List<Page> {
  claim if keys_rise(visits) and seen.is_sorted() {
    fresh == old fresh + visits.filter(visit => not seen.has(key_of(visit)))
  }

  // The next level can subtract what's returned.
  claim if keys_rise(visits) and rises(seen) { rises(result) }
  claim every page: Page {
    result.has(page) == (seen.has(page) or has_key(visits, page))
  }

  var both = List<Page>(), passed: Size = 0
  both.reserve_exact(seen.size + visits.size)
  for at, visit in visits {
    invariant is_merged(visits, at, seen, passed, both)

    page = key_of(visit)
    while passed < seen.size and seen[passed] < page {
      both.push(seen[passed])
      passed += 1
    }

    if passed == seen.size or seen[passed] != page {
      both.push(page)
      fresh.push(visit)
    }
  }

  both.extend(seen[passed..])
  both
}

// `both` has the pages of the visits before `at`, and those of `seen` before `passed`. A page
// that's in both lists waits for its turn in `seen`.
spec fn is_merged(visits: [Pair], at: Int, seen: [Page], passed: Int, both: [Page]) -> Bool {
  0 <= at <= visits.size
    and 0 <= passed <= seen.size
    and (every page in both { seen.has(page) or has_key(visits, page) })
    and (every j in 0..passed { both.has(seen[j]) })
    and (every i in 0..at { both.has(key_of(visits[i])) or seen.has(key_of(visits[i])) })
    and (if keys_rise(visits) and at < visits.size {
      (every j in 0..passed { seen[j] < key_of(visits[at]) })
        and (every page in both { page < key_of(visits[at]) })
    })
    and (if keys_rise(visits) and rises(seen) {
      rises(both) and (passed == seen.size or every page in both { page < seen[passed] })
    })
}
