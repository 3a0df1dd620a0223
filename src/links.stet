// An open index, and the merge of a sorted frontier with its sorted links.
//
// An index is divided into sections, each of which lists some blocks. Memory holds only the last
// template of each section, so finding a template's blocks reads no other section.
import io
import ./blocks { Block }
import ./index { Index, trailer_bytes }
import ./pair_index { PairIndex }
import ./pairs { Page }
import ./scratch { Damaged }

pub type Links { file: io.File, format: Format }
type Format = blocks(Index) | pairs(PairIndex)

pub data NotAnIndex { name: Text }

pub fn open(path: Path) -> Links {
  file = io.open(path)
  size = file.size()
  if size < trailer_bytes { fail NotAnIndex { name: file.name } }
  trailer = file.read_exact(size - trailer_bytes, trailer_bytes)
    else fail Damaged { name: file.name }
  format: Format = if trailer.ends_with(index.magic) {
    :blocks(index.open(file, size, trailer))
  } else if trailer.ends_with(pair_index.magic) {
    :pairs(pair_index.open(file, size, trailer))
  } else {
    fail NotAnIndex { name: file.name }
  }

  Links { file, format }
}

fn Links.last_keys(self) -> [Page] {
  match @format {
    :blocks(opened) => opened.last_keys
    :pairs(opened) => opened.last_keys
  }
}

// The number of blocks that a scan reads. An index of pairs is read and counted by whole sections.
pub fn Links.block_count(self) -> Size {
  match @format {
    :blocks(opened) => opened.blocks
    :pairs(opened) => opened.last_keys.size
  }
}

inline fn Links.each_block<E>(self, section: Size, test: fn(Page) -> Bool, use: fn(Block) fails E) {
  match @format {
    :blocks(opened) => opened.each_block(@file, section, test, use)
    :pairs(opened) => opened.each_block(@file, section, test, use)
  }
}

// Skipping needs no threshold. As the frontier grows it leaves out fewer blocks, and it reads the
// others in the same order that a scan does.
pub type Scan = skip_blocks | everything

pub data Range { first: Page, last: Page }

// Passes `use` the blocks to be read among those whose templates are in the range, in order, and
// says whether the frontier has each one's template. Returns how many, as `block_count` counts
// them.
//
// `first_from` gives the frontier's lowest page that isn't below its argument, and `has` tests for
// a page. The pages that `has` is asked about never fall. The frontier has to be in the range.
pub inline fn Links.select<E>(
  self,
  range: Range,
  scan: Scan,
  first_from: fn(Page) -> Page?,
  has: fn(Page) -> Bool,
  use: fn(Block, Bool) fails E,
) -> Size {
  last_keys = @last_keys()
  var section: Size = 0, lowest = range.first, blocks: Size = 0, sections: Size = 0
  while lowest <= range.last {
    if scan is :skip_blocks { lowest = first_from(lowest) else break }
    section += sections_before(last_keys[section..], lowest)
    if section == last_keys.size { break }
    match scan {
      :skip_blocks => @each_block(section, has, block => {
        use(block, true)
        blocks += 1
      })
      :everything => @each_block(
        section,
        template => range.first <= template <= range.last,
        block => {
          use(block, has(block.template()))
          blocks += 1
        },
      )
    }

    // A scan leaves a section that goes on past the range to be counted with the next range.
    sections += Int(scan is :skip_blocks or last_keys[section] <= range.last)

    // The next section may have more links to this one's last template.
    lowest = last_keys[section]
    section += 1
  }

  if @format is :pairs(_) { sections } else { blocks }
}

// Returns how many sections end before `template`, and so can be skipped.
fn sections_before(last_keys: [Page], template: Page) -> Size {
  // It never skips a section that could hold the template, and it skips every one that couldn't.
  claim result <= last_keys.size
  claim if last_keys.is_sorted() {
    every section in 0..last_keys.size { (section < result) == (last_keys[section] < template) }
  }

  last_keys.partition_point(last_key => last_key < template)
}

// Reads and checks the blocks, and passes `use` each one's position in `blocks` and
// the pages that include its template.
pub inline fn Links.read(self, blocks: [Block], use: fn(Size, [Page])) {
  match @format {
    :blocks(_) => index.read(@file, blocks, use)
    :pairs(opened) => opened.read(@file, blocks, use)
  }
}
