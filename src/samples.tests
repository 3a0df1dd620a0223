// Inputs and plain versions that several modules' tests share.
import ./pairs { Duplicates, Page, Pair, key_of, pair }
import ./runs { BlockSize, Run }
import ./following { Sizes }
import ./merging { Scratch }
import ./sorting { Space }

// With so few page numbers, generated pairs often share one.
pub type Few = Int where 0 <= it < 12

// Spreads the numbers over the whole range of pages, from 0 to the largest, in the same order.
pub fn page(number: Few) -> Page {
  if number < 6 { u32(number) } else { u32((1 << 32) - 12 + number) }
}

pub fn as_pairs(numbers: [(Few, Few)]) -> List<Pair> {
  numbers.map(((key, value)) => pair(page(key), page(value)))
}

pub fn sorted_pairs(numbers: [(Few, Few)]) -> List<Pair> { as_pairs(numbers).sorted() }

pub fn lowest_of_each(items: [Pair], duplicates: Duplicates) -> List<Pair> {
  distinct = Set.of(items).keys().sorted()
  if duplicates is :same_pair { return distinct }
  distinct.filter(item => not items.any(other => key_of(other) == key_of(item) and other < item))
}

// With blocks this small, a short list is on disk and a key's pairs span several blocks.
pub type SmallBlock = Int where 1 <= it <= 5
pub type SmallFanIn = Int where 2 <= it <= 4

pub fn run_of(items: [Pair], block_size: BlockSize) -> Run {
  runs.temporary("/tmp", block_size, add => add(items))
}

pub fn read_all(run: Run) -> List<Pair> {
  var items = List<Pair>()
  run.each_block(block => items.extend(block))
  items
}

// Makes a sort of a few dozen pairs spill, and merge in several passes.
pub data SmallSpace {
  block_size: SmallBlock,
  pairs_in_memory: Int where 1 <= it <= 12,
  fan_in: SmallFanIn,
}

pub fn SmallSpace.space(self) -> Space {
  scratch = Scratch { folder: "/tmp", block_size: @block_size }
  Space { scratch, pairs_in_memory: @pairs_in_memory, fan_in: @fan_in }
}

// Makes a search of a few dozen links take several jobs, tables and files.
pub data SmallSizes {
  block_size: SmallBlock,
  job: Int where 1 <= it <= 1000,
  few_visits: Int where 1 <= it <= 8,
  memory: Int where 0 <= it <= 500,
}

pub fn SmallSizes.sizes(self) -> Sizes {
  Sizes { least_job: 1, usual_job: @job, largest_job: @job, few_visits: @few_visits }
}
