// The merge of a sorted frontier with the sorted links, which chooses the blocks that a level
// reads.
//
// An index is divided into sections, each of which lists some blocks. Memory holds only the last
// template of each section, so finding a template's blocks reads no other section.
import ./blocks { Block }
import ./frontier { Frontier }
import ./pairs { Page }

// Skipping needs no threshold. As the frontier grows it leaves out fewer blocks, and it reads the
// others in the same order that a scan does.
pub type Scan = skip_blocks | everything

pub data Range { first: Page, last: Page }

// A block to read, and whether the frontier has its template.
pub data Step { block: Block, is_wanted: Bool }

// The entries of some blocks that follow each other in a file, 8 bytes each.
pub data Section {
  entries: List<u8>,
  start: Size,                // Where the first block is.
  holds_pairs: Bool = false,  // The blocks are in the first format.
}

// Passes `use` the blocks to be read among those whose templates are in the range, in order. The
// frontier has to be in the range. Returns the numbers of the sections that it read.
pub inline fn merge<E>(
  last_keys: [Page],
  range: Range,
  scan: Scan,
  frontier: Frontier,
  read: fn(Size) -> Section fails E,
  use: fn([Step]) fails E,
) -> List<Size> {
  numbers = sections_to_read(last_keys, range, scan, frontier)
  for number in numbers { use(read(number).select(range, scan, frontier)) }
  numbers
}

fn sections_to_read(last_keys: [Page], range: Range, scan: Scan, frontier: Frontier) -> List<Size> {
  var numbers = List<Size>(), section: Size = 0, lowest = range.first
  while lowest <= range.last {
    if scan is :skip_blocks { lowest = frontier.first_from(lowest) else break }
    section += sections_before(last_keys[section..], lowest)
    if section == last_keys.size { break }
    numbers.push(section)

    // The next section may have more links to this one's last template.
    lowest = last_keys[section]
    section += 1
  }

  numbers
}

// Returns how many sections end before `template`, and so can be skipped.
fn sections_before(last_keys: [Page], template: Page) -> Size {
  // It never skips a section that could hold the template, and it skips every one that couldn't.
  claim result <= last_keys.size
  claim if last_keys.is_sorted() {
    every section in 0..last_keys.size { (section < result) == (last_keys[section] < template) }
  }

  last_keys.partition_point(last_key => last_key < template)
}

fn Section.select(self, range: Range, scan: Scan, frontier: Frontier) -> List<Step> {
  var steps = List<Step>()
  if @size() == 0 { return steps }
  var passed = frontier.passed_before(@template(0))

  // Most blocks are passed over, so their sizes are only added up when one isn't.
  var number: Size = 0, at = @start, sized: Size = 0
  loop {
    match scan {
      :skip_blocks => { number = @find_wanted(number, frontier, edit passed) }
      :everything => { number = @find_in_range(number, range) }
    }

    if number == @size() { return steps }
    at += @total_size(sized, number)
    is_wanted = frontier.has(@template(number), edit passed)
    steps.push(Step { block: Block { entry: @entry(number), at }, is_wanted })
    (sized, number) = (number, number + 1)
  }
}

inline fn Section.find_wanted(self, from: Size, frontier: Frontier, edit passed: Size) -> Size {
  for number in from..@size() {
    if frontier.has(@template(number), edit passed) { return number }
  }

  @size()
}

inline fn Section.find_in_range(self, from: Size, range: Range) -> Size {
  for number in from..@size() {
    if range.first <= @template(number) <= range.last { return number }
  }

  @size()
}

inline fn Section.size(self) -> Size { @entries.size / 8 }
inline fn Section.entry(self, number: Size) -> u64 { @entries.load_le64(8 * number) }

inline fn Section.template(self, number: Size) -> Page {
  Block { entry: @entry(number), at: 0 }.template()
}

// The bytes that the blocks in `from..to` take.
simd fn Section.total_size(self, from: Size, to: Size) -> Size {
  require from <= to <= @size(), to <= 1 << 16

  var total: Size = 0
  for number in from..to {
    block = Block { entry: @entry(number), at: 0 }
    total += if @holds_pairs { 8 * block.links() } else { block.size() }
  }

  total
}
