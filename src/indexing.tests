import io
import system { FakeDisk }
import ./output { Outbox }
import ./pairs { key_of, pair, value_of }
import ./samples { Few, SmallBlock, SmallFanIn, SmallFormat, as_pairs, small_writer }
import ./scratch { Scratch }

with Fs, Disk, FileInfo, FileControl = FakeDisk.new()

data Small {
  span_bytes: Int where 1 <= it <= 200,
  job_links: Int where 1 <= it <= 40,
  fan_in: SmallFanIn,
  block: SmallBlock,
  memory: u8,
}

fn check_index(links: [Pair], small: Small) {
  text = links.map(link => "{value_of(link)} {key_of(link)}\n").join("")
  io.save("links", text)
  distinct = Set.of(links).keys().sorted()
  sizes = Sizes {
    reading: list_reading.Sizes {
      span_bytes: small.span_bytes,
      batch_items: small.job_links,
      read_bytes: 50,
    },
    sorting: external_link_sort.Sizes {
      job_links: small.job_links,
      fan_in: small.fan_in,
      part_links: 7,
      fence_links: 2,
    },
  }

  writer = small_writer(Shape { max_links: small.block, dense_links: 2 }, small.block)
  with Scratch = scratch.shelves("/tmp", small.memory), Outbox = output.outbox() {
    (count, bytes) = output.collect(
      () => finish(add_links(list_reading.open("links"), sizes, writer))
    ) catch NoLinks(_) {
      expect links.is_empty()
      return
    }

    expect count == distinct.size and count > 0
    expect bytes == SmallFormat.blocks(small.block, 2, small.block).bytes(distinct)
  }
}

test "an index is what a plain sort gives, however the work is divided" (
  numbers: List<(Few, Few)>,
  small: Small,
) {
  check_index(as_pairs(numbers), small)
}

test "so is an index of nearby numbers, in page order or not" (
  numbers: List<(Few, Few)>,
  is_ordered: Bool,
  small: Small,
) {
  ordered = if is_ordered { numbers.sorted_by(link => link.1) } else { numbers }
  check_index(ordered.map(((template, page)) => pair(u32(template), u32(page))), small)
}
