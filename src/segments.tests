import system { FakeDisk }
import ./pairs { key_of }
import ./samples { Few, page, sorted_pairs }
import ./scratch { Scratch }

with Fs, Disk, FileInfo, FileControl = FakeDisk.new()

// Repeating each pair puts it in several sectors.
type Repeats = Int where 0 <= it <= 2

test "a range reads back" (
  numbers: [(Few, Few); 6],
  repeats: Repeats,
  keys: (Few, Few),
  layout: Layout,
  is_on_disk: Bool,
  fenced: List<Few>,
) {
  items = sorted_pairs(numbers).flat_map(item => [item].repeat([1, 256, 700][repeats]))
  first = pair(page(min(keys.0, keys.1)), 0)
  last = pair(page(max(keys.0, keys.1)), u32.max_value())
  fences = Set.of(fenced).keys().sorted().map(key => {
    lowest = pair(page(key), 0)
    Fence { lowest, start: layout.bytes * items.count(item => item < lowest) }
  })

  with Scratch = scratch.shelves("/tmp", if is_on_disk { 0 } else { 1 << 20 }) {
    var found = List<u8>()
    Segment.new(0, layout, encode(items, layout), fences)
      .read(first, last, part => found.extend(part))
    expect found == encode(items.filter(item => first <= item <= last), layout)
  }
}

fn encode(items: [Pair], layout: Layout) -> List<u8> {
  var bytes = List<u8>()
  match layout {
    :keys => bytes.put_le32s(items, item => key_of(item))
    :pairs => bytes.put_le64s(items, item => item)
  }

  bytes
}
