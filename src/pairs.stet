// Two page numbers in one word, and the loops over sorted slices of them.
//
// Links and visits are both sorted as pairs, whose high half is the key:
//
//   a link    the included page, and then the page that includes it
//   a visit   the page that was reached, and then the page that it was reached through
//
// So sorting plain numbers groups the pairs by key, and puts the lowest value first in each group.
// Titles don't fit in a word, so they're sorted as records (records.stet).

pub type Page = u32
pub type Pair = u64

pub fn pair(key: Page, value: Page) -> Pair {
  claim key_of(result) == key and value_of(result) == value by bits

  (u64(key) << 32) | u64(value)
}

pub fn key_of(item: Pair) -> Page { u32(item >> 32) }
pub fn value_of(item: Pair) -> Page { u32.wrap(item) }

pub proof fn halves_make_a_pair(item: Pair) {
  claim pair(key_of(item), value_of(item)) == item by bits
}

pub proof fn pairs_sort_by_key_and_then_value(a: Pair, b: Pair) {
  claim (a < b)
    == (key_of(a) < key_of(b) or (key_of(a) == key_of(b) and value_of(a) < value_of(b))) by bits
}

// They're in order, and none is repeated.
pub spec fn rises(pages: [Page]) -> Bool {
  every j in 0..pages.size {
    every i in 0..j { pages[i] < pages[j] }
  }
}

pub spec fn keys_rise(items: [Pair]) -> Bool {
  every j in 0..items.size {
    every i in 0..j { key_of(items[i]) < key_of(items[j]) }
  }
}

pub spec fn has_key(items: [Pair], key: Page) -> Bool {
  any item in items { key_of(item) == key }
}

// What two pairs have to share to count as duplicates.
pub type Duplicates = same_pair | same_key

// Returns the part of a pair that its duplicates share.
pub fn Duplicates.identity(self, item: Pair) -> u64 {
  claim result == if self is :same_key { u64(key_of(item)) } else { item }

  match self {
    :same_pair => item
    :same_key => item >> 32
  }
}

// Moves the lowest of each group of duplicates to the front of a sorted slice, and returns how many
// there are.
pub fn keep_lowest(edit items: [Pair], duplicates: Duplicates) -> Size {
  claim result <= items.size
  claim every item in items[..result] { (old items).has(item) }

  // No duplicate is left, and each pair that's dropped has one that's kept and no higher.
  claim if (old items).is_sorted() {
    every i in 1..result {
      duplicates.identity(items[i - 1]) < duplicates.identity(items[i])
    }
  }

  claim if (old items).is_sorted() {
    every item in old items {
      any lowest in items[..result] {
        duplicates.identity(lowest) == duplicates.identity(item) and lowest <= item
      }
    }
  }

  var previous = duplicates.identity(items.first() else return 0), kept: Size = 1
  for at in 1..items.size {
    invariant 1 <= kept <= at and previous == duplicates.identity(items[kept - 1])
    invariant previous == duplicates.identity((old items)[at - 1])

    // Every pair is stored, and a duplicate is then overwritten, so there's no branch to
    // mispredict.
    item = items[at]
    items[kept] = item
    identity = duplicates.identity(item)
    kept += Int(identity != previous)
    previous = identity
  }

  kept
}
