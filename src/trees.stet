// A tree has records in order of their keys, in nodes that are small enough to read for just one.
//
// A node is a byte for its height, and then some records (records.stet). Those at height 0 are the
// tree's own. Each of the others stands for a node that's one lower: its key is the last that's
// under that node, and its value has the first and then the node's place.
//
// A node is written after those below it, so writing a tree or reading it takes memory for only one
// node of each height.
import io
import ./index { Index, Place, Writer }
import ./jobs
import ./records { Records }
import ./scratch { Damaged }

// A node is closed once it has this many bytes.
pub type NodeBytes = Int where 1 <= it <= 1 << 15

pub type TreeWriter { node_bytes: NodeBytes, by_height: List<Records> }

pub fn TreeWriter.new(node_bytes: NodeBytes) -> TreeWriter {
  TreeWriter { node_bytes, by_height: [Records.new()] }
}

// The keys mustn't fall.
pub fn TreeWriter.add(edit self, key: u32, value: [u8], edit file: Writer) {
  @add_at(0, key, value, edit file)
}

fn TreeWriter.add_at(edit self, height: Size, key: u32, value: [u8], edit file: Writer) {
  if height == @by_height.size { @by_height.push(Records.new()) }
  if @by_height[height].encoded_size() >= @node_bytes and @by_height[height].size() >= 2 {
    @close_node(height, edit file)
  }

  @by_height[height].add(key, value)
}

fn TreeWriter.close_node(edit self, height: Size, edit file: Writer) {
  node = replace(edit @by_height[height], Records.new())
  var value = List<u8>()
  value.put_le32(if height == 0 { node.keys[0] } else { node.value(0).load_le32(0) })
  write_node(height, node, edit file).encode(edit value)
  @add_at(height + 1, node.keys[node.size() - 1], value, edit file)
}

fn write_node(height: Size, node: Records, edit file: Writer) -> Place {
  file.add_node(concat([[u8(height)], node.encode()]))
}

// Returns the place of the root, which is the last node to be written.
pub fn TreeWriter.finish(take self, edit file: Writer) -> Place {
  var height: Size = 0
  while height < @by_height.size - 1 {
    @close_node(height, edit file)
    height += 1
  }

  write_node(height, @by_height[height], edit file)
}

pub type Tree { index: read Index, file: read io.File, root: Place }

pub fn Tree.new(index: Index, file: io.File, root: Place) -> Tree { Tree { index, file, root } }

data Node { height: u8, records: Records }
data Child { first_key: u32, last_key: u32, height: u8, place: Place }

fn Tree.node(self, place: Place) -> Node {
  bytes = @index.node(@file, place)
  height = bytes.first() else fail Damaged { name: @file.name }
  Node { height, records: records.decode(bytes[1..]) else fail Damaged { name: @file.name } }
}

fn Tree.child(self, parent: Node, at: Size) -> Child {
  value = parent.records.value(at)
  Child {
    first_key: value.le32(0) else fail Damaged { name: @file.name },
    last_key: parent.records.keys[at],
    height: parent.height - 1,
    place: index.decode_place(value[4..]) else fail Damaged { name: @file.name },
  }
}

fn Tree.open(self, child: Child) -> Node {
  node = @node(child.place)
  if node.height != child.height { fail Damaged { name: @file.name } }
  node
}

// Returns the records that have one of these keys, which have to be in order. It reads only the
// nodes that could have one.
pub fn Tree.select(self, keys: [u32]) -> Records {
  var found = Records.new()
  if not keys.is_empty() { @select_below(@node(@root), keys, edit found) }
  found
}

fn Tree.select_below(self, node: Node, keys: [u32], edit found: Records) {
  if node.height == 0 { return found.add_matching(node.records, keys) }
  var rest = keys
  for at in node.records.keys.partition_point(key => key < keys[0])..node.records.size() {
    child = @child(node, at)
    rest = rest[rest.partition_point(key => key < child.first_key)..]
    if rest.is_empty() { return }
    own = rest[..rest.partition_point(key => key <= child.last_key)]
    if not own.is_empty() { @select_below(@open(child), own, edit found) }
  }
}

// Reads and checks every node.
pub fn Tree.check(self) { @check_below(@node(@root)) }

fn Tree.check_below(self, node: Node) {
  if node.height == 0 { return }
  jobs.check_canceled()
  for at in 0..node.records.size() { @check_below(@open(@child(node, at))) }
}
