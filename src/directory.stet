// Which node each key occupies, and which key occupies each node. A key is only stored once.
import ./forest { Node }
import ./key_map { Label }

// For each occupied node, `positions` says where its key is in `nodes`.
pub type Directory<K: Key + Copy + Owned> { pub readonly nodes: Map<K, Node>, positions: List<u32> }
  claim every position in 0..@nodes.size { @positions.get(@nodes.value_at(position)) == position }

pub spec fn Directory.is_occupied(self, node: Node) -> Bool {
  @positions.get(node) is some(position)
    and position < @nodes.size
    and @nodes.value_at(position) == node
}

// How many nodes it has an entry for, including those that no key occupies.
pub spec fn Directory.capacity(self) -> Int { @positions.size }

pub fn Directory.new() -> Directory<K> { Directory { nodes: Map(), positions: [] } }

// Gives each of a Map's keys the node whose number is its position there. The Map is reused, so its
// labels are overwritten.
pub fn Directory.of(take keys: Map<K, Label>) -> Directory<K> {
  claim result.nodes.size == (old keys).size and result.capacity() == result.nodes.size
  claim every key: K { result.nodes.get(key) == (old keys).position(key) }
  claim every node: Node { result.is_occupied(node) == (node < result.nodes.size) }

  var nodes = take keys
  positions = number_by_position(edit nodes)
  Directory { nodes, positions }
}

pub fn Directory.key(self, node: Node) -> read K {
  claim if @is_occupied(node) { @nodes.get(result) == node }

  @nodes.key_at(@positions[node])
}

// Gives a key a node that no other key has, in place of any that it had.
pub fn Directory.put(edit self, key: K, node: Node) {
  proved require not @is_occupied(node) or @nodes.get(key) == node
  claim @nodes.get(key) == node and @nodes.size == old @nodes.size + Int(not (old @nodes).has(key))
  claim @capacity() == max((old self).capacity(), node + 1)
  claim every other: K { other == key or @nodes.get(other) == (old @nodes).get(other) }
  claim every other: Node {
    @is_occupied(other)
      == (other == node or ((old self).is_occupied(other) and (old @nodes).get(key) != other))
  }

  position = @nodes.position_or_insert(key, node)
  @nodes.value_at(position) = node
  if node >= @positions.size { @positions.grow_to(Int(node) + 1, 0) }
  @positions[node] = u32(position)
}

pub fn Directory.remove(edit self, key: K) {
  claim not @nodes.has(key) and @nodes.size == old @nodes.size - Int((old @nodes).has(key))
  claim @capacity() == (old self).capacity()
  claim every other: K { other == key or @nodes.get(other) == (old @nodes).get(other) }
  claim every node: Node {
    @is_occupied(node) == ((old self).is_occupied(node) and (old @nodes).get(key) != node)
  }

  node = @nodes.swap_remove(key) else return

  // The Map has moved its last key into the gap.
  gap = @positions[node]
  if gap < @nodes.size { @positions[@nodes.value_at(gap)] = gap }
}

// Gives each key the node whose number is its position in `nodes`, and frees the spare room.
pub fn Directory.renumber(edit self) {
  claim @nodes.size == old @nodes.size and @capacity() == @nodes.size
  claim every key: K { @nodes.get(key) == (old @nodes).position(key) }
  claim every node: Node { @is_occupied(node) == (node < @nodes.size) }

  @positions = number_by_position(edit @nodes)
}

// Returns the positions that go with the new nodes.
fn number_by_position<K: Key + Copy + Owned>(edit nodes: Map<K, Node>) -> List<u32> {
  for position in 0..nodes.size { nodes.value_at(position) = u32(position) }

  nodes.shrink_to_fit()
  List.filled_by(nodes.size, position => u32(position))
}
