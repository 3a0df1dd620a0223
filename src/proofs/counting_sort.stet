// What a counting sort does, for the proofs of the two that this program has. `keys` has each
// item's key, in the order that the items came.

// Where the items with this key begin.
pub spec fn start_of(keys: [Int], key: Int) -> Int {
  claim 0 <= result <= keys.size

  keys.count(other => other < key)
}

// Where an item goes.
pub spec fn place_of(keys: [Int], item: Int) -> Int {
  require 0 <= item < keys.size

  start_of(keys, keys[item]) + keys[..item].count_of(keys[item])
}

pub spec fn are_below(keys: [Int], limit: Int) -> Bool {
  every key in keys { 0 <= key < limit }
}

// Each counter says where the next item with its key goes, once `done` items have been placed.
pub spec fn are_next_places(counters: [u32], keys: [Int], done: Int) -> Bool {
  0 <= done <= keys.size and every key in 0..counters.size {
    counters[key] == start_of(keys, key) + keys[..done].count_of(key)
  }
}

pub proof fn next_start(keys: [Int], key: Int) {
  decreases keys.size
  claim start_of(keys, key + 1) == start_of(keys, key) + keys.count_of(key)

  if keys.size > 0 { next_start(keys[..keys.size - 1], key) }
}

pub proof fn starts_rise(keys: [Int], low: Int, high: Int) {
  require low <= high
  decreases high - low
  claim start_of(keys, low) <= start_of(keys, high)

  if low < high { starts_rise(keys, low, high - 1) }
}

pub proof fn starts_span_all(keys: [Int], limit: Int) {
  require are_below(keys, limit)
  claim start_of(keys, 0) == 0 and start_of(keys, limit) == keys.size
}

pub proof fn place_is_with_its_key(keys: [Int], item: Int) {
  require 0 <= item < keys.size
  claim start_of(keys, keys[item]) <= place_of(keys, item) < start_of(keys, keys[item] + 1)
}

// Items are in order of their keys, and no item takes another's place.
pub proof fn places_are_in_order(keys: [Int], a: Int, b: Int) {
  require 0 <= a < keys.size, 0 <= b < keys.size
  claim if keys[a] < keys[b] or (keys[a] == keys[b] and a < b) {
    place_of(keys, a) < place_of(keys, b)
  }

  place_is_with_its_key(keys, a)
  if a < b { prove keys[..b] == keys[..a] + [keys[a]] + keys[a + 1..b] }
}

pub proof fn place_is_free(keys: [Int], item: Int) {
  require 0 <= item < keys.size
  claim every earlier in 0..item { place_of(keys, earlier) != place_of(keys, item) } by {
    places_are_in_order(keys, earlier, item)
  }
}

// The item that goes in a place.
pub spec fn item_at(keys: [Int], place: Int) -> Int {
  opaque

  require 0 <= place < keys.size
  claim 0 <= result < keys.size and place_of(keys, result) == place by {
    every_place_is_taken(keys)
  }

  range_list(0, keys.size)
      .find_where(item => 0 <= item < keys.size and place_of(keys, item) == place)
    else 0
}

proof fn every_place_is_taken(keys: [Int]) {
  claim every place in 0..keys.size {
    any item in 0..keys.size { place_of(keys, item) == place }
  }

  places = range_list(0, keys.size)
    .map(item => if 0 <= item < keys.size { place_of(keys, item) } else { 0 })

  prove every item in 0..keys.size {
    every earlier in 0..item { places[earlier] != places[item] }
  } by {
    place_is_free(keys, item)
  }

  pigeonhole_in_range(places, place => place, 0, keys.size)
}

// A place among one key's has an item with that key.
pub proof fn key_at(keys: [Int], place: Int, key: Int) {
  require start_of(keys, key) <= place < start_of(keys, key + 1)
  claim keys[item_at(keys, place)] == key

  item = item_at(keys, place)
  place_is_with_its_key(keys, item)
}
