// A run is a sorted list of pairs that may be larger than memory.
//
// Its full blocks are in a file, one after another:
//
//   8 bytes each   the block's pairs, little-endian
//   4 bytes        their CRC-32C, seeded with the block's number so that a misplaced block is noticed
//
// Memory holds the last key of each block, and the tail, which is the pairs that don't fill one. So
// a short run needs no file, and a reader can find a key's block without reading any other.
import crc
import file_changes
import io
import ./pairs { Page, Pair, key_of, value_of }
import ./scratch { Damaged }

// The number of pairs in a full block.
pub type BlockSize = Int where 1 <= it <= 1 << 16

// Blocks are read one at a time, but writing many at once is more than twice as fast.
const write_bytes = 256 * 1024

// The part of a run that stays in memory.
pub data Outline { block_size: BlockSize, last_keys: List<Page> = [], tail: List<Pair> = [] }

pub fn Outline.size(self) -> Size { @last_keys.size * @block_size + @tail.size }

// Counts the tail as a block, unless it's empty.
pub fn Outline.block_count(self) -> Size { @size().ceil_div(@block_size) }

spec fn Outline.is_in_order(self) -> Bool {
  @last_keys.is_sorted() and @tail.is_sorted() and every last_key in @last_keys {
    every item in @tail { last_key <= key_of(item) }
  }
}

// Returns how many blocks end before `key`, and so can be skipped.
fn Outline.blocks_before(self, key: Page) -> Size {
  // It never skips a block that could hold the key, and it skips every full block that couldn't.
  claim if @is_in_order() {
    every block in 0..@last_keys.size { (block < result) == (@last_keys[block] < key) }
  }

  claim if @is_in_order() and result > @last_keys.size {
    every item in @tail { key_of(item) < key }
  }

  if @tail.last() is some(last) and key_of(last) < key { return @block_count() }
  @last_keys.partition_point(last_key => last_key < key)
}

pub fn block_bytes(block_size: BlockSize) -> Size { block_size * 8 + 4 }

// The file is none only if there are no full blocks.
pub data Run { outline: Outline, file: io.File? }

pub fn Run.empty(block_size: BlockSize) -> Run {
  Run { outline: Outline { block_size }, file: none }
}

pub fn Run.size(self) -> Size { @outline.size() }

// Passes the full blocks of the pairs that `fill` adds to `write`, and returns their outline.
pub fn encode<E>(
  block_size: BlockSize,
  write: fn([u8]) fails io.Error,
  fill: fn(fn([Pair]) fails io.Error) fails E | io.Error,
) -> Outline {
  var outline = Outline { block_size }, unwritten = List<u8>()
  fill(batch => {
    var rest = batch
    while not rest.is_empty() {
      fitting = rest.first_items(block_size - outline.tail.size)
      outline.tail.extend(fitting)
      rest = rest[fitting.size..]
      if outline.tail.size == block_size { outline.close_block(edit unwritten) }
      if unwritten.size >= write_bytes {
        write(unwritten)
        unwritten.clear()
      }
    }
  })

  if not unwritten.is_empty() { write(unwritten) }
  outline
}

// Turns a full tail into the next block.
fn Outline.close_block(edit self, edit bytes: List<u8>) {
  start = bytes.size
  bytes.put_le64s(@tail, item => item)
  bytes.put_le32(checksum(@last_keys.size, bytes[start..]))
  @last_keys.push(key_of(@tail[@block_size - 1]))
  @tail.clear()
}

fn checksum(block: Size, bytes: [u8]) -> u32 { crc.crc32c(u32.wrap(block), bytes) }

// Makes a run of the sorted pairs that `fill` adds. Its file has no name, so the space is freed
// when the run is dropped, however the program ends.
pub fn temporary<E>(
  folder: Path,
  block_size: BlockSize,
  fill: fn(fn([Pair]) fails io.Error) fails E | io.Error,
) -> Run {
  var file: io.File? = none
  outline = encode(block_size, bytes => {
    if file is none { file = file_changes.create_unnamed(folder) }
    if file is some(open) { open.add(bytes) }
  }, fill)

  Run { outline, file }
}

// A position in a run, which only moves forward.
pub type Cursor {
  run: read Run,
  next_block: Size = 0,  // The tail counts as the last block.
  loaded: List<Pair> = [],
  at: Size = 0,
  bytes: List<u8> = [],
  pub readonly blocks_read: Size = 0,
}

pub fn Run.cursor(self) -> Cursor { Cursor { run: self } }

// Returns the pairs that are left in the current block.
pub fn Cursor.rest(self) -> [Pair] { @loaded[@at..] }

pub fn Cursor.advance(edit self, count: Size) {
  require count <= @rest().size

  @at += count
}

// Moves to the next block if this one is used up. Returns false at the end of the run.
pub fn Cursor.has_more(edit self) -> Bool {
  if @at < @loaded.size { return true }
  if @next_block >= @run.outline.block_count() { return false }
  @load_next_block()
  true
}

// Moves past all the pairs whose keys are below `key`, without reading the blocks that have only
// those. Returns false at the end of the run.
pub fn Cursor.seek(edit self, key: Page) -> Bool {
  if not (@rest().last() is some(last) and key_of(last) >= key) {
    @at = @loaded.size
    @next_block = max(@next_block, @run.outline.blocks_before(key))
    if not @has_more() { return false }
  }

  @at += @rest().partition_point(item => key_of(item) < key)
  @has_more()
}

// Reads and checks the rest of the run.
pub fn Cursor.read_to_end(edit self) {
  while @has_more() { @at = @loaded.size }
}

fn Cursor.load_next_block(edit self) {
  outline = @run.outline
  @loaded.clear()
  @at = 0
  if @next_block == outline.last_keys.size {
    @loaded.extend(outline.tail)
  } else {
    file = @run.file else panic("a run with a full block has a file")
    size = block_bytes(outline.block_size)
    @bytes.grow_to(size, 0)
    is_whole = file.read_at(@next_block * size, edit @bytes) == size
    body = @bytes[..size - 4]
    if not is_whole or @bytes.load_le32(size - 4) != checksum(@next_block, body) {
      fail Damaged { name: file.name }
    }

    @loaded = body.load_le64s(item => item)
  }

  @next_block += 1
  @blocks_read += 1
}

// Passes the whole run to `visit`, a block at a time.
pub fn Run.each_block<E>(self, visit: fn([Pair]) fails E) {
  var cursor = @cursor()
  while cursor.has_more() {
    visit(cursor.rest())
    cursor.advance(cursor.rest().size)
  }
}

// Returns the lowest value that the key has. It reads one block at most.
pub fn Run.find(self, key: Page) -> Page? {
  var cursor = @cursor()
  if not cursor.seek(key) { return none }
  first = cursor.rest()[0]
  if key_of(first) == key { value_of(first) } else { none }
}
