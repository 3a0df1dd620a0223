// An external sort of records, by key and then by value. Each core sorts batches into runs, and one
// then merges them.
import io
import sorted/numbers
import ./jobs { Canceled }
import ./pairs { Pair, key_of, pair, value_of }
import ./records { Records }
import ./scratch { Damaged, Kept }

// The default suits real disks, and tests make these tiny.
pub data Sizes {
  fan_in: Size where it >= 2,   // How many runs are merged at a time.
  part_bytes: Size = 31 << 10,  // With the record that fills it, a part fits a slot of 32 KB.
}

// Some records, in order. None of its parts is empty.
pub type Run { parts: List<Kept> = [] }

type RunWriter { job: Size, part_bytes: Size, run: Run = Run {}, part: Records = Records.new() }

inline fn RunWriter.add(edit self, key: u32, value: [u8]) {
  @part.add(key, value)
  if @part.encoded_size() >= @part_bytes { @close_part() }
}

fn RunWriter.close_part(edit self) {
  if @part.size() > 0 { @run.parts.push(scratch.keep(@job, @part.encode())) }
  @part = Records.new()
}

fn RunWriter.finish(take self) -> Run {
  @close_part()
  take @run
}

pub fn sort_batch(job: Size, batch: Records, sizes: Sizes) -> Run {
  // Each pair has a record's key and its position. Few records share a key.
  var order = List.filled_by(batch.size(), at => pair(batch.keys[at], u32(at))), start: Size = 0
  numbers.sort_u64s(edit order)
  for end in 1..=order.size {
    if end < order.size and key_of(order[end]) == key_of(order[start]) { continue }
    if end - start > 1 {
      order[start..end].sort_with((a, b) => batch.value(value_of(a)) < batch.value(value_of(b)))
    }

    start = end
  }

  var writer = RunWriter { job, part_bytes: sizes.part_bytes }
  for item in order { writer.add(key_of(item), batch.value(value_of(item))) }
  writer.finish()
}

// Passes `use` each record in order, including those that are repeated.
pub inline fn merge<E>(
  take runs: List<Run>,
  sizes: Sizes,
  use: fn(u32, [u8]) fails E | io.Error | Damaged | Canceled,
) {
  merge_at_once(reduce(runs, sizes), use)
}

// Merges runs until there are few enough for a part of each to be in memory.
fn reduce(take runs: List<Run>, sizes: Sizes) -> List<Run> {
  while runs.size > sizes.fan_in {
    later = runs.split_off(min(sizes.fan_in, runs.size - sizes.fan_in + 1))
    var writer = RunWriter { job: runs.size, part_bytes: sizes.part_bytes }
    merge_at_once(replace(edit runs, later), (key, value) => writer.add(key, value))
    runs.push(writer.finish())
  }

  runs
}

// A run that's being read, and the position of its next record.
type Cursor { reversed_parts: List<Kept>, part: Records = Records.new(), at: Size = 0 }

// Moves to the next record and returns its key, or none at the end of the run.
inline fn Cursor.advance(edit self) -> u32? {
  @at += 1
  if @at >= @part.size() {
    jobs.check_canceled()
    bytes = (try @reversed_parts.pop()).into_bytes()
    @part = records.decode(bytes) else panic("a part reads back as it was kept")
    @at = 0
  }

  @part.keys[@at]
}

inline fn Cursor.value(self) -> [u8] { @part.value(@at) }

// Each pair has a cursor's key and its number.
inline fn is_before(cursors: [Cursor], a: Pair, b: Pair) -> Bool {
  if key_of(a) != key_of(b) { return a < b }
  cursors[value_of(a)].value() < cursors[value_of(b)].value()
}

inline fn merge_at_once<E>(
  take runs: List<Run>,
  use: fn(u32, [u8]) fails E | io.Error | Damaged | Canceled,
) {
  var cursors = List<Cursor>(), heap = Heap<Pair>()
  for number, run in take runs {
    var cursor = Cursor { reversed_parts: take run.parts }
    cursor.reversed_parts.reverse()
    first = cursor.advance()
    cursors.push(cursor)
    if first is some(key) {
      heap.push(pair(key, u32(number)), (a, b) => is_before(cursors, a, b))
    }
  }

  while heap.peek() is some(lowest) {
    number = value_of(lowest)
    use(key_of(lowest), cursors[number].value())
    if cursors[number].advance() is some(key) {
      heap.replace_first(pair(key, number), (a, b) => is_before(cursors, a, b))
    } else {
      heap.pop((a, b) => is_before(cursors, a, b))
    }
  }
}
