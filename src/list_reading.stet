// Reads a list of links or of titles on all cores, each of which takes a span of its lines. An item
// is what a parser makes of one line: a link, or a title's entry.
import cores
import io
import ./input { Input }
import ./jobs { Canceled }
import ./lines { Parsed, Problem }
import ./pairs { Pair }

pub data BadLine { number: Size, problem: Problem }

pub data Sizes {
  span_bytes: Size where it >= 1,
  batch_items: Size where it >= 1,  // A batch may have a read's worth more.
  read_bytes: Size where it >= 1 = 128 << 10,
  max_line_bytes: Size = 4 << 20,
}

// Each core reads its own spans of a file. A stream has to be read for them, in order.
pub type Source = file(Input) | stream(io.Reader)

// Opens a file, or standard input if there's no path.
pub fn open(path: Path?) -> Source {
  name = path else {
    return if io.open_stdin() is some(file) { of_file(file) } else { :stream(io.stdin()) }
  }

  reader = io.reader(name)
  if reader.size() is some(size) and size > 0 { of_file(io.open(name)) } else { :stream(reader) }
}

fn of_file(take file: io.File) -> Source {
  if file.size() > 0 { :file(Input.new(file)) } else { :stream(file.into_reader()) }
}

// Passes `finish` the links a batch at a time, with the number of their span, and returns its
// results in the order of the lines.
pub inline fn read_links<R: Copy + Owned, E: Copy>(
  take source: Source,
  sizes: Sizes,
  finish: concurrent fn(Size, edit List<Pair>) -> R fails E | io.Error | BadLine | Canceled,
) -> List<R> {
  read_items(
    source,
    sizes,
    (text, edit links) => lines.parse(text, sizes.max_line_bytes, edit links),
    finish,
  )
}

// The same, for whatever `parse` finds in some whole lines.
pub inline fn read_items<T: Owned, R: Copy + Owned, E: Copy>(
  take source: Source,
  sizes: Sizes,
  parse: concurrent fn([u8], edit List<T>) -> Parsed,
  finish: concurrent fn(Size, edit List<T>) -> R fails E | io.Error | BadLine | Canceled,
) -> List<R> {
  whole = match take source {
    :file(list) => list.if_unchanged(
      () => jobs.fold(
        List.filled_by(list.size.ceil_div(sizes.span_bytes), span => span * sizes.span_bytes),
        4,
        Read<R> {},
        (span, take start) => {
          var batcher = Batcher<T, R>.new(sizes, list.size - start)
          each_piece(list, start, sizes, text => batcher.add(text, span, sizes, parse, finish))
          batcher.end(span, finish)
        },
        (edit total, take part) => total.add(part),
      )
    )
    :stream(reader) => cores.fold_stream(
      Stream { reader },
      (edit stream) => stream.next_span(sizes),
      :in_order,
      Read<R> {},
      (take span) => {
        var batcher = Batcher<T, R>.new(sizes, span.text.size), rest = span.text[..]
        while not rest.is_empty() {
          piece = through_line_at(rest, min(sizes.read_bytes, rest.size) - 1)
          if not batcher.add(piece, span.number, sizes, parse, finish) { break }
          rest = rest[piece.size..]
        }

        batcher.end(span.number, finish)
      },
      (edit total, take part) => total.add(part),
    ).0
  }

  whole.results
}

// Returns the text as far as the end of the line that has this byte.
fn through_line_at(text: [u8], at: Size) -> [u8] {
  text.first_items(at + text[at..].find_or_end('\n') + 1)
}

// What has come of some lines.
type Read<R> { parsed: Parsed = Parsed {}, results: List<R> = [] }

fn Read.add<R: Owned>(edit self, take later: Read<R>) {
  @parsed.good_lines += later.parsed.good_lines
  if later.parsed.problem is some(problem) {
    fail BadLine { number: @parsed.good_lines + 1, problem }
  }

  @results.append(take later.results)
}

type Batcher<T, R> { read: Read<R> = Read<R> {}, items: List<T> }

// No item has a shorter line than this, which is a link's.
const least_item_bytes = 4

fn Batcher.new<T: Owned, R: Owned>(sizes: Sizes, bytes_left: Size) -> Batcher<T, R> {
  var items = List<T>()
  items.reserve_exact(
    min(sizes.batch_items + sizes.read_bytes / least_item_bytes, bytes_left / least_item_bytes) + 1
  )
  Batcher { items }
}

// Takes whole lines. Returns false if one is bad.
inline fn Batcher.add<T: Owned, R: Owned, E>(
  edit self,
  text: [u8],
  span: Size,
  sizes: Sizes,
  parse: fn([u8], edit List<T>) -> Parsed,
  finish: fn(Size, edit List<T>) -> R fails E,
) -> Bool {
  if @items.size >= sizes.batch_items {
    @read.results.push(finish(span, edit @items))
    @items.clear()
  }

  parsed = parse(text, edit @items)
  @read.parsed = Parsed { ..parsed, good_lines: @read.parsed.good_lines + parsed.good_lines }
  parsed.problem is none
}

inline fn Batcher.end<T: Owned, R: Owned, E>(
  take self,
  span: Size,
  finish: fn(Size, edit List<T>) -> R fails E,
) -> Read<R> {
  if not @items.is_empty() { @read.results.push(finish(span, edit @items)) }
  take @read
}

// Passes `use` the lines that begin in the span at `start`, until it returns false. A line that's
// too long is cut off, but is still too long.
inline fn each_piece<E>(list: Input, start: Size, sizes: Sizes, use: fn([u8]) -> Bool fails E) {
  // The line that has the byte before the span belongs to an earlier one.
  end = min(start + sizes.span_bytes, list.size)
  var at = max(start - 1, 0), is_earlier = start > 0
  var buffer = List.filled(min(sizes.read_bytes, list.size - at), u8(0))
  while at < end {
    edit text = buffer.first_items(list.size - at)
    if list.file.read_at(at, edit text) < text.size { fail list.file.error(:changed) }
    if is_earlier {
      line = through_line_at(text, 0)
      is_earlier = not line.ends_with("\n")
      at += line.size
      continue
    }

    whole = if at + text.size == list.size { text.size } else { (text.find_last('\n') else -1) + 1 }
    if whole > 0 {
      piece = through_line_at(text[..whole], min(whole, end - at) - 1)
      if not use(piece) { return }
      at += piece.size
    } else if text.size > sizes.max_line_bytes {
      _ = use(text)
      return
    } else {
      buffer.grow_by(min(buffer.size, sizes.max_line_bytes + 1 - buffer.size), 0)
    }
  }
}

type Stream { reader: io.Reader, unfinished_line: List<u8> = [], spans: Size = 0 }
type Span { number: Size, text: List<u8> }

// Returns whole lines, unless the last is too long.
fn Stream.next_span(edit self, sizes: Sizes) -> Span? {
  jobs.check_canceled()
  var text = @unfinished_line.take(), whole: Size = 0
  while @reader.fill(1) > 0 {
    more = @reader.buffered().first_items(sizes.read_bytes)
    if more.find_last('\n') is some(newline) { whole = text.size + newline + 1 }
    if text.size < sizes.read_bytes <= text.size + more.size {
      text.reserve_exact(sizes.span_bytes + sizes.read_bytes)
    }

    text.extend(more)
    @reader.skip(more.size)
    if text.size - whole > sizes.max_line_bytes { break }
    if whole >= sizes.span_bytes {
      @unfinished_line = text.split_off(whole)
      break
    }
  }

  if text.is_empty() { return none }
  @spans += 1
  Span { number: @spans - 1, text }
}
