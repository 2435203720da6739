// Which node each key occupies, and which key occupies each node. A key is only stored once.
import ./forest { Node }

// For each occupied node, `positions` says where its key is in `nodes`.
pub type Directory<K: Key + Copy + Owned> { pub readonly nodes: Map<K, Node>, positions: List<u32> }

pub fn Directory.new() -> Directory<K> { Directory { nodes: Map(), positions: [] } }

pub fn Directory.key(self, node: Node) -> read K { @nodes.key_at(@positions[node]) }

// Gives a key a node that no other key has, in place of any that it had.
pub fn Directory.put(edit self, key: K, node: Node) {
  position = @nodes.position_or_insert(key, node)
  @nodes.value_at(position) = node
  if node >= @positions.size { @positions.grow_to(Int(node) + 1, 0) }
  @positions[node] = u32(position)
}

pub fn Directory.remove(edit self, key: K) {
  node = @nodes.swap_remove(key) else return

  // The Map has moved its last key into the gap.
  gap = @positions[node]
  if gap < @nodes.size { @positions[@nodes.value_at(gap)] = gap }
}

// Gives each key the node whose number is its position in `nodes`, and frees the spare room.
pub fn Directory.renumber(edit self) {
  @positions = List.filled_by(@nodes.size, position => u32(position))
  for position in 0..@nodes.size { @nodes.value_at(position) = u32(position) }
  @nodes.shrink_to_fit()
}
