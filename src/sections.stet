// The merge of a sorted frontier with the sorted links, which chooses the blocks that a level
// reads.
//
// An index is divided into sections, each of which lists some blocks. Memory holds only the last
// template of each section, so finding a template's blocks reads no other section.
part proofs/sections

import ./blocks { Block }
import ./frontier { Frontier }
import ./pairs { Page }

// Skipping needs no threshold. As the frontier grows it leaves out fewer blocks, and it reads the
// others in the same order that a scan does.
pub type Scan = skip_blocks | everything

pub data Range { first: Page, last: Page }

// A block to read, and whether the frontier has its template.
pub data Step { block: Block, is_wanted: Bool }

// The entries of some blocks that follow each other in a file, 8 bytes each.
pub data Section {
  entries: List<u8>,
  start: Size,                // Where the first block is.
  holds_pairs: Bool = false,  // The blocks are in the first format.
}

// Passes `use` the blocks to be read among those whose templates are in the range, in order. The
// frontier has to be in the range. Returns the numbers of the sections that it read.
pub inline fn merge<E>(
  last_keys: [Page],
  range: Range,
  scan: Scan,
  frontier: Frontier,
  read: fn(Size) -> Section fails E,
  use: fn([Step]) fails E,
) -> List<Size> {
  numbers = sections_to_read(last_keys, range, scan, frontier)
  for number in numbers { use(read(number).select(range, scan, frontier)) }
  numbers
}

fn sections_to_read(last_keys: [Page], range: Range, scan: Scan, frontier: Frontier) -> List<Size> {
  spec is_in_order = last_keys.is_sorted() and frontier.is_valid() and is_within(frontier, range)
  claim every number in result { number < last_keys.size }
  claim every j in 0..result.size {
    every i in 0..j { result[i] < result[j] }
  }

  claim if is_in_order {
    every section in 0..last_keys.size {
      every template: Page {
        if may_hold(last_keys, section, template) and is_read(template, range, scan, frontier) {
          result.has(section)
        }
      }
    }
  }

  // Skipping reads no section that it could have left out.
  claim if is_in_order and scan is :skip_blocks {
    every section in result {
      any template: Page {
        may_hold(last_keys, section, template) and frontier.holds(template)
      }
    }
  }

  var numbers = List<Size>(), section: Size = 0, lowest = range.first
  while lowest <= range.last {
    invariant section <= last_keys.size and every number in numbers { number < section }
    invariant every j in 0..numbers.size {
      every i in 0..j { numbers[i] < numbers[j] }
    }

    invariant lowest == if section == 0 { range.first } else { last_keys[section - 1] }
    invariant if is_in_order {
      every passed in 0..section {
        every template: Page {
          if may_hold(last_keys, passed, template) and is_read(template, range, scan, frontier) {
            numbers.has(passed)
          }
        }
      }
    }

    if scan is :skip_blocks { lowest = frontier.first_from(lowest) else break }
    section += sections_before(last_keys[section..], lowest)
    if section == last_keys.size { break }
    numbers.push(section)

    // The next section may have more links to this one's last template.
    lowest = last_keys[section]
    section += 1
  }

  numbers
}

// Returns how many sections end before `template`, and so can be skipped.
fn sections_before(last_keys: [Page], template: Page) -> Size {
  // It never skips a section that could hold the template, and it skips every one that couldn't.
  claim result <= last_keys.size
  claim if last_keys.is_sorted() {
    every section in 0..last_keys.size { (section < result) == (last_keys[section] < template) }
  }

  last_keys.partition_point(last_key => last_key < template)
}

fn Section.select(self, range: Range, scan: Scan, frontier: Frontier) -> List<Step> {
  spec is_in_order = @is_sorted() and frontier.is_valid()
  claim if is_in_order {
    as_choices(result) == @choices(@entries.size / 8, range, scan, frontier)
  }

  var steps = List<Step>()
  if @size() == 0 { return steps }
  var passed = frontier.passed_before(@template(0))

  // Most blocks are passed over, so their sizes are only added up when one isn't.
  var number: Size = 0, at = @start, sized: Size = 0
  loop {
    invariant sized <= number <= @size() and at == @start + @bytes_before(sized)
    invariant if is_in_order { as_choices(steps) == @choices(number, range, scan, frontier) }
    invariant if is_in_order and number < @size() { frontier.can_ask(passed, @template_at(number)) }

    spec from = number
    match scan {
      :skip_blocks => { number = @find_wanted(number, frontier, edit passed) }
      :everything => { number = @find_in_range(number, range) }
    }

    proof if is_in_order { nothing_chosen(self, from, number, range, scan, frontier) }
    if number == @size() { return steps }
    at += @total_size(sized, number)
    is_wanted = frontier.has(@template(number), edit passed)
    steps.push(Step { block: Block { entry: @entry(number), at }, is_wanted })
    (sized, number) = (number, number + 1)
  }
}

inline fn Section.find_wanted(self, from: Size, frontier: Frontier, edit passed: Size) -> Size {
  spec is_in_order = @is_sorted()
    and frontier.is_valid()
    and (from >= @size() or frontier.can_ask(old passed, @template_at(from)))
  claim min(from, @size()) <= result <= @size()
  claim if is_in_order {
    every number in from..result { not frontier.holds(@template_at(number)) }
  }

  claim if is_in_order and result < @size() {
    frontier.holds(@template_at(result)) and frontier.can_ask(passed, @template_at(result))
  }

  for number in from..@size() {
    invariant if is_in_order and number < @size() { frontier.can_ask(passed, @template_at(number)) }

    if frontier.has(@template(number), edit passed) { return number }
  }

  @size()
}

inline fn Section.find_in_range(self, from: Size, range: Range) -> Size {
  for number in from..@size() {
    if range.first <= @template(number) <= range.last { return number }
  }

  @size()
}

inline fn Section.size(self) -> Size { @entries.size / 8 }
inline fn Section.entry(self, number: Size) -> u64 { @entries.load_le64(8 * number) }

inline fn Section.template(self, number: Size) -> Page {
  Block { entry: @entry(number), at: 0 }.template()
}

// The bytes that the blocks in `from..to` take.
simd fn Section.total_size(self, from: Size, to: Size) -> Size {
  require from <= to <= @size(), to <= 1 << 16
  claim result == @bytes_before(to) - @bytes_before(from)

  var total: Size = 0
  for number in from..to {
    block = Block { entry: @entry(number), at: 0 }
    total += if @holds_pairs { 8 * block.links() } else { block.size() }
  }

  total
}

// The rest says what the merge should choose, by looking at every block. proofs/sections.stet has
// the claims about the whole of it.

pub spec data Choice { entry: u64, at: Int, is_wanted: Bool }

spec fn Section.template_at(self, number: Int) -> Page {
  require 0 <= number < @entries.size / 8

  u32(@entries.load_le64(8 * number) >> 32)
}

// The bytes that its first `count` blocks take.
spec fn Section.bytes_before(self, count: Int) -> Int {
  require count <= @entries.size / 8
  decreases count

  if count <= 0 { return 0 }
  block = Block { entry: @entries.load_le64(8 * (count - 1)), at: 0 }
  @bytes_before(count - 1) + if @holds_pairs { 8 * block.links() } else { block.size() }
}

spec fn is_read(template: Page, range: Range, scan: Scan, frontier: Frontier) -> Bool {
  match scan {
    :skip_blocks => frontier.holds(template)
    :everything => range.first <= template <= range.last
  }
}

// The choices among its first `count` blocks.
spec fn Section.choices(
  self,
  count: Int,
  range: Range,
  scan: Scan,
  frontier: Frontier,
) -> [Choice] {
  require count <= @entries.size / 8
  decreases count

  if count <= 0 { return [] }
  number = count - 1
  choice = Choice {
    entry: @entries.load_le64(8 * number),
    at: @start + @bytes_before(number),
    is_wanted: frontier.holds(@template_at(number)),
  }

  @choices(number, range, scan, frontier)
    + if is_read(@template_at(number), range, scan, frontier) { [choice] } else { [] }
}

spec fn as_choices(steps: [Step]) -> [Choice] {
  steps.map(step => Choice {
    entry: step.block.entry,
    at: step.block.at,
    is_wanted: step.is_wanted,
  })
}

spec fn Section.is_sorted(self) -> Bool {
  every j in 0..@entries.size / 8 {
    every i in 0..j { @template_at(i) <= @template_at(j) }
  }
}

// Going by the last templates, this section may have links to the template.
spec fn may_hold(last_keys: [Page], section: Int, template: Page) -> Bool {
  0 <= section < last_keys.size
    and (section == 0 or last_keys[section - 1] <= template)
    and template <= last_keys[section]
}

spec fn is_within(frontier: Frontier, range: Range) -> Bool {
  every page: Page {
    if frontier.holds(page) { range.first <= page <= range.last }
  }
}
