import ./pairs { value_of }
import ./samples { Few, lowest_of_each }

// Puts pages at both ends of the last window, and on both sides of a byte's and a word's edge.
const offsets = [
  0,
  1,
  7,
  8,
  63,
  64,
  65,
  200,
  70_000,
  window_pages - 65,
  window_pages - 2,
  window_pages - 1,
]

const last_window = window_count - 1

fn page(number: Few) -> Page { u32(last_window * window_pages + offsets[number]) }

fn as_visits(numbers: [(Few, Few)]) -> List<Pair> {
  numbers.map(((reached, via)) => pair(page(reached), page(via)))
}

fn Table.all_batches(self) -> List<Pair> {
  List.filled_by(batch_count, number => @batch(number)).flatten()
}

fn table_of(visits: [Pair], keeps_vias: Bool) -> Table {
  var table = Table.new(last_window, keeps_vias)
  table.add(visits.size, i => (key_of(visits[i]), value_of(visits[i])))
  table
}

test "each level keeps the lowest visit to each new page, however it's sorted" (
  levels: [(List<(Few, Few)>, Bool); 4],
) {
  var bytes = List<u8>(), earlier = Set<Page>()
  for (numbers, uses_table) in levels {
    distinct = lowest_of_each(as_visits(numbers), :same_key)
    var seen = Seen.from_bytes(bytes), fresh = List<Pair>()
    if uses_table {
      var table = table_of(as_visits(numbers), true)
      seen = table.subtract(seen)
      fresh = table.all_batches()
    } else {
      seen.merge(distinct, edit fresh)
    }

    expect fresh == distinct.filter(visit => not earlier.has(key_of(visit)))
    earlier.extend(distinct.map(visit => key_of(visit)))
    bytes = seen.into_bytes()
  }
}

test "a table counts and finds its pages" (numbers: List<(Few, Few)>, keeps_vias: Bool) {
  pages = Set.of(numbers.map(((reached, _)) => page(reached))).keys()
  table = table_of(as_visits(numbers), keeps_vias)
  expect table.size() == pages.size
  for wanted in List.filled_by(12, number => page(number)) + [0, page(0) - 1, page(1) + 31] {
    expect table.has(wanted) == pages.has(wanted)
    expect table.first_from(wanted) == pages.filter(other => other >= wanted).min()
  }
}

test "a list of pages becomes a bitmap before it's as long as one" {
  count = each(max_few, max_few + 1, bitmap_words)
  visits = List.filled_by(count, i => pair(page(0) + u32(3 * i), 5))
  var seen = Seen.few([]), fresh = List<Pair>()
  if each(false, true) {
    seen.merge(visits, edit fresh)
  } else {
    var table = table_of(visits, true)
    seen = table.subtract(seen)
    fresh = table.all_batches()
  }

  var again = Seen.from_bytes(seen.into_bytes())
  expect (again is :many(_)) == (count > max_few)
  again.merge(visits + [pair(page(11), 6)], edit fresh)
  expect fresh == visits + [pair(page(11), 6)]
}
