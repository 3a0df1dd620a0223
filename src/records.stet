// A record is a key of 32 bits and a value of a few bytes. Titles are sorted and stored as records,
// some thousands of bytes at a time:
//
//   4 bytes        the number of records
//   4 bytes each   their keys
//   2 bytes each   the sizes of their values
//   the values
pub type Records { pub readonly keys: List<u32> = [], ends: List<Size> = [], values: List<u8> = [] }
  claim @ends.size == @keys.size
    and @ends.is_sorted()
    and every end in @ends { end <= @values.size }
  claim @values.size == (@ends.last() else 0)

pub spec fn Records.has(self, key: u32, value: [u8]) -> Bool {
  any at in 0..@keys.size { @keys[at] == key and @value(at) == value }
}

pub fn Records.new() -> Records { Records {} }

pub inline fn Records.size(self) -> Size { @keys.size }

inline fn Records.start(self, at: Size) -> Size {
  if at == 0 { 0 } else { @ends[at - 1] }
}

pub inline fn Records.value(self, at: Size) -> [u8] { @values[@start(at)..@ends[at]] }

pub inline fn Records.add(edit self, key: u32, value: [u8]) {
  claim @keys == old @keys + [key] and @value(old @keys.size) == value
  claim every at in 0..old @keys.size { @value(at) == (old self).value(at) }

  @keys.push(key)
  @values.extend(value)
  @ends.push(@values.size)
}

// The records have to be in order.
pub inline fn Records.get(self, key: u32) -> [u8]? {
  // It never gives another key's value, even if they aren't.
  claim if result is some(value) { @has(key, value) }
  claim if @keys.is_sorted() and result is none { not @keys.has(key) }

  at = @keys.partition_point(other => other < key)
  if @keys.get(at) == key { @value(at) } else { none }
}

// Adds those of the other records that have one of the keys. Both have to be in order.
pub fn Records.add_matching(edit self, other: Records, keys: [u32]) {
  spec before = old @keys.size
  spec is_in_order = other.keys.is_sorted() and keys.is_sorted()
  claim (old @keys).is_prefix_of(@keys)
  claim every at in 0..before { @value(at) == (old self).value(at) }
  claim every at in before..@keys.size { keys.has(@keys[at]) and other.has(@keys[at], @value(at)) }
  claim if is_in_order { @keys[before..] == other.keys.filter(key => keys.has(key)) }

  var passed: Size = 0
  for at, key in other.keys {
    // The matches so far have been added, and no key that's been passed can match a later record.
    invariant if is_in_order {
      @keys[before..] == other.keys[..at].filter(own => keys.has(own))
        and (at == other.keys.size or every i in 0..passed { keys[i] < other.keys[at] })
    }

    while passed < keys.size and keys[passed] < key { passed += 1 }
    if passed < keys.size and keys[passed] == key { @add(key, other.value(at)) }
  }
}

pub fn Records.encoded_size(self) -> Size { 4 + 6 * @size() + @values.size }

pub fn Records.encode(self) -> List<u8> {
  var bytes = List<u8>()
  bytes.reserve_exact(@encoded_size())
  bytes.put_le32(u32(@size()))
  bytes.put_le32s(@keys, key => key)
  for at in 0..@size() { bytes.put_le16(u16(@value(at).size)) }
  bytes.extend(@values)
  bytes
}

// Returns none if the sizes don't add up.
pub fn decode(bytes: [u8]) -> Records? {
  count = Int(try bytes.le32(0))
  sizes = try bytes.slice(4 + 4 * count, 4 + 6 * count)
  var ends = List.filled(count, Size(0)), end: Size = 0
  for at in 0..count {
    invariant ends.size == count and end == if at == 0 { 0 } else { ends[at - 1] }

    end += sizes.load_le16(2 * at)
    ends[at] = end
  }

  values = bytes[4 + 6 * count..]
  if values.size != end { return none }
  Records { keys: bytes[4..4 + 4 * count].load_le32s(key => key), ends, values }
}
