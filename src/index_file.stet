// An open index in any format, with its links and any titles.
import io
import ./blocks { Block }
import ./formats { trailer_bytes }
import ./frontier { Frontier }
import ./index { Index }
import ./input { Input }
import ./jobs
import ./names { Name, TemplateName }
import ./pair_index { PairIndex }
import ./pairs { Page }
import ./scratch { Damaged }
import ./sections { Range, Scan, Section, Step }
import ./titles { Titles }

pub type IndexFile { pub readonly input: Input, reader: Reader }

// The first format has the links as pairs, and all the others have them in blocks.
type Reader = blocks(Index) | pairs(PairIndex)

pub data NotAnIndex { name: Text }
pub data UnknownTitle { title: List<u8> }

pub fn open(path: Path) -> IndexFile {
  opened = Input.new(io.open(path))
  reader = opened.if_unchanged(() => read_outline(opened.file, opened.size))
  IndexFile { input: opened, reader }
}

fn read_outline(file: io.File, size: Size) -> Reader {
  if size < trailer_bytes { fail NotAnIndex { name: file.name } }
  trailer = file.read_exact(size - trailer_bytes, trailer_bytes)
    else fail Damaged { name: file.name }
  format = formats.named_by(trailer) else fail NotAnIndex { name: file.name }
  if format is :pairs {
    :pairs(pair_index.open(file, size, trailer))
  } else {
    :blocks(index.open(file, size, trailer, format))
  }
}

pub fn IndexFile.titles(self) -> Titles? {
  :blocks(opened) = @reader else return none
  Titles.new(opened, @input.file, try opened.roots)
}

pub fn IndexFile.page_named(self, name: Name) -> Page {
  match name {
    :number(page) => page
    :title(title) => @titles()?.page_titled(title) else fail UnknownTitle { title }
  }
}

pub fn IndexFile.template_named(self, template: TemplateName) -> Page {
  title = template.short_for else return @page_named(template.name)
  @titles()?.page_titled(title) else @page_named(template.name)
}

fn IndexFile.last_keys(self) -> [Page] {
  match @reader {
    :blocks(opened) => opened.last_keys
    :pairs(opened) => opened.last_keys
  }
}

// The number of blocks that a scan reads. An index of pairs is read and counted by whole sections.
pub fn IndexFile.block_count(self) -> Size {
  match @reader {
    :blocks(opened) => opened.blocks
    :pairs(opened) => opened.last_keys.size
  }
}

fn IndexFile.section(self, number: Size) -> Section {
  match @reader {
    :blocks(opened) => opened.section(@input.file, number)
    :pairs(opened) => opened.section(@input.file, number)
  }
}

// Merges the frontier with the links, and passes `use` each block to be read. Returns how many, as
// `block_count` counts them.
pub inline fn IndexFile.select<E>(
  self,
  range: Range,
  scan: Scan,
  frontier: Frontier,
  use: fn(Step) fails E,
) -> Size {
  last_keys = @last_keys()
  var blocks: Size = 0
  numbers = sections.merge(
    last_keys,
    range,
    scan,
    frontier,
    number => @section(number),
    steps => {
      for step in steps { use(step) }
      blocks += steps.size
    },
  )

  if @reader is :blocks(_) { return blocks }

  // A scan leaves a section that goes on past the range to be counted with the next range.
  numbers.count(number => scan is :skip_blocks or last_keys[number] <= range.last)
}

// Reads and checks the blocks, and passes `use` each one's position in `blocks` and
// the pages that include its template.
pub inline fn IndexFile.read(self, blocks: [Block], use: fn(Size, [Page])) {
  match @reader {
    :blocks(opened) => opened.read(@input.file, blocks, use)
    :pairs(opened) => opened.read(@input.file, blocks, use)
  }
}

// Reads and checks every block and every title.
pub fn IndexFile.check(self) {
  everywhere = Range { first: 0, last: u32.max_value() }
  _ = @select(everywhere, :everything, :sorted([]), step => {
    jobs.check_canceled()
    @read([step.block], (_, _) => {})
  })

  if @titles() is some(titles) { titles.check() }
}
