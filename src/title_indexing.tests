import io
import system { FakeDisk }
import ./blocks { Shape }
import ./output { Outbox }
import ./samples { SmallFanIn, small_writer }
import ./scratch { Scratch }

with Fs, Disk, FileInfo, FileControl = FakeDisk.new()

data Small {
  span_bytes: Int where 1 <= it <= 100,
  batch: Int where 1 <= it <= 5,
  fan_in: SmallFanIn,
  part_bytes: Int where 0 <= it <= 50,
  memory: u8,
  is_stream: Bool,
}

const roomy = Small {
  span_bytes: 100,
  batch: 5,
  fan_in: 4,
  part_bytes: 50,
  memory: 255,
  is_stream: false,
}

fn open_titles(is_stream: Bool) -> Source {
  if is_stream { :stream(io.reader("titles")) } else { list_reading.open("titles") }
}

// Returns the number of titles, and the bytes of an index that has them and one link.
fn index_of(text: Str, small: Small) -> (Size, List<u8>) {
  io.save("titles", text)
  sizes = Sizes {
    reading: list_reading.Sizes {
      span_bytes: small.span_bytes,
      batch_items: small.batch,
      read_bytes: 20,
    },
    sorting: external_record_sort.Sizes { fan_in: small.fan_in, part_bytes: small.part_bytes },
    node_bytes: 30,
  }

  with Scratch = scratch.shelves("/tmp", small.memory), Outbox = output.outbox() {
    output.collect(() => {
      var writer = small_writer(Shape {}, 3)
      writer.add_pages(1, [2])
      indexed = add(open_titles(small.is_stream), sizes, edit writer)
      _ = indexing.finish(writer, indexed.roots)
      indexed.count
    })
  }
}

// The last two share a hash.
table Title   | written: Str | meant: Str {
  short       | "A"          | "A"
  lower       | "a"          | "a"
  spaced      | "A b"        | "A b"
  underscored | "A_b"        | "A b"
  twin        | "Page 4240"  | "Page 4240"
  other_twin  | "Page 57425" | "Page 57425"
}

expect titles.hash_of(Title.twin.meant) == titles.hash_of(Title.other_twin.meant)

data Line { page: Int where 0 <= it <= 5, is_talk: Bool, title: Title }

fn Line.meant(self) -> Text { "{@page}\t{Int(@is_talk)}\t{@title.meant}\n" }
fn Line.written(self) -> Text { "{@page}\t{Int(@is_talk)}\t{@title.written}\r\n" }

fn clash(a: Line, b: Line) -> Bool {
  a.meant() != b.meant() and (a.page == b.page or a.title.meant == b.title.meant)
}

// Leaves out each line that clashes with one that's been kept.
fn without_clashes(lines: [Line]) -> List<Line> {
  var kept = List<Line>()
  for line in lines {
    if not kept.any(other => clash(line, other)) { kept.push(line) }
  }

  kept
}

fn text_of(lines: [Line]) -> Text { lines.map(line => line.written()).join("") }

test "the same entries give the same bytes, however they're written and the work is divided" (
  drawn: List<Line>,
  small: Small,
) {
  lines = without_clashes(drawn)
  if lines.is_empty() {
    expect index_of("# page\n\n", small) fails NoEntries {}
    return
  }

  distinct = Set.of(lines.map(line => line.meant())).keys().sorted()
  (count, bytes) = index_of(text_of(lines + lines.reversed()), small)
  expect count == distinct.size
  expect bytes == index_of(distinct.join(""), roomy).1
}

fn conflict_in(lines: [Line], small: Small) -> Conflict? {
  _ = index_of(text_of(lines), small) catch Conflict(conflict) { return conflict }
  none
}

test "a conflict is found if there is one, and names a page or a title that's in it" (
  drawn: List<Line>,
  extra: Line,
  small: Small,
) {
  lines = [extra] + without_clashes(drawn)
  in_conflict = lines.filter(line => lines.any(other => clash(line, other)))
  found = conflict_in(lines, small)
  expect found == conflict_in(lines.reversed(), roomy)
  match found {
    none => expect in_conflict.is_empty()
    some(:page(page)) =>
      expect Set.of(lines.filter(line => line.page == page).map(line => line.meant())).size > 1
    some(:title(title)) =>
      expect Set.of(lines.filter(line => line.title.meant == title).map(line => line.page)).size > 1
  }
}

test "titles that share a hash aren't in conflict, and don't hide one" {
  lines = [
    Line { page: 1, is_talk: false, title: :twin },
    Line { page: 2, is_talk: false, title: :other_twin },
    Line { page: 3, is_talk: false, title: :twin },
  ]

  expect conflict_in(lines[..2], roomy) is none
  expect conflict_in(lines, roomy) == :title(Title.twin.meant)
}

test "the first bad line is reported, and not an earlier conflict" (
  lines: List<Line>,
  small: Small,
) {
  expect index_of("{text_of(lines)}\nx\n{text_of(lines)}y", small) fails BadTitles {
    line: BadLine { number: lines.size + 2, problem: :not_an_entry },
  }
}
