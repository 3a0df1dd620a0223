import system { FakeDisk }
import ./blocks { Shape }
import ./formats { magic_bytes, trailer_bytes }
import ./index { Roots }
import ./index_file { NotAnIndex }
import ./samples { Few, as_list, page, small_writer }

with Fs, Disk, FileInfo, FileControl = FakeDisk.new()

// An index of one link, whose three trees are all this one.
fn index_with(sorted: [(u32, List<u8>)], node_bytes: NodeBytes) -> List<u8> {
  var file = small_writer(Shape {}, 3), tree = TreeWriter.new(node_bytes)
  file.add_pages(1, [2])
  for (key, value) in sorted { tree.add(key, value, edit file) }
  root = tree.finish(edit file)
  file.finish(Roots { titles: root, namespaces: root, hashes: root })
  file.take_bytes()
}

fn with_tree<E>(bytes: [u8], use: fn(Tree) fails E | io.Error | Damaged) {
  Fs.files["index"] = copy bytes
  file = io.open("index")
  opened = index.open(file, bytes.size, bytes.last_items(trailer_bytes), :titled)
  roots = opened.roots else panic("the index has trees")
  use(Tree.new(opened, file, roots.titles))
}

type SmallNode = Int where 1 <= it <= 80

test "a tree gives just the records of the keys that are asked for" (
  list: List<(Few, List<u8>)>,
  asked: List<Few>,
  node_bytes: SmallNode,
) {
  sorted = list.map(((key, value)) => (page(key), value)).sorted()
  keys = asked.map(page).sorted()
  with_tree(index_with(sorted, node_bytes), tree => {
    expect as_list(tree.select(keys)) == sorted.filter(((key, _)) => keys.has(key))
    tree.check()
  })
}

fn numbered(count: Size) -> List<(u32, List<u8>)> {
  List.filled_by(count, i => (u32(2 * i), copy "{i}".bytes))
}

test "a tree of any size has each of its keys, and none between them" {
  for count in 0..40 {
    sorted = numbered(count)
    with_tree(
      index_with(sorted, 1),
      tree => for record in sorted {
        expect as_list(tree.select([record.0, record.0 + 1])) == [record]
      },
    )
  }
}

test "a check notices damage to any byte of a tree" {
  bytes = index_with(numbered(9), 1)
  link_bytes = 20
  for at in link_bytes..bytes.size {
    var damaged = copy bytes
    damaged[at] ^= 1
    if at < bytes.size - magic_bytes {
      expect with_tree(damaged, tree => tree.check()) fails Damaged { .. }
    } else {
      io.save("index", damaged)
      expect index_file.open("index") fails NotAnIndex { .. }
    }
  }
}

test "damage to a node doesn't stop a search for keys that it can't have" {
  var bytes = index_with(numbered(9), 1)
  bytes[25] ^= 1  // In the first node, whose keys are 0 and 2.
  with_tree(bytes, tree => {
    expect tree.select([3, 4, 16]).keys == [4, 16]
    expect tree.select([2]) fails Damaged { .. }
  })
}
