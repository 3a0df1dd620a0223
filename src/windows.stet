// Sorts the pages that a level has reached and subtracts earlier visits, a window at a time.
//
// A window is a range of page numbers that's small enough for the processor's cache. Few visits in
// one are sorted by comparing them, and many by giving each page its own place in a table.
part windows/bitmaps, windows/seen, windows/tables, proofs/windows

import masks
import ./pairs { Page, Pair, has_key, key_of, keys_rise, pair, rises, value_of }

const window_bits = 18
pub const window_pages = 1 << window_bits
pub const window_count = 1 << (32 - window_bits)
pub type Window = Int where 0 <= it < window_count

pub fn window_of(page: Page) -> Window {
  claim first_page_of(result) <= page <= last_page_of(result)

  Int(page >> window_bits)
}

pub fn first_page_of(window: Window) -> Page { u32(window * window_pages) }
pub fn last_page_of(window: Window) -> Page { u32(window * window_pages + window_pages - 1) }

pub spec fn are_in_window(visits: [Pair], window: Window) -> Bool {
  every visit in visits { window_of(key_of(visit)) == window }
}

fn offset_of(page: Page) -> Int {
  claim result == page % window_pages

  Int(page & (window_pages - 1))
}
