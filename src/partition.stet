// Groups of nodes. The forest says which group a member is in, and the rosters say which members a
// group has. This module keeps the two in step, and decides when to rebuild.
import ./forest { Forest, Node }
import ./rosters { Birth, Rosters }

pub type Partition { pub readonly forest: Forest, pub readonly rosters: Rosters }

pub fn Partition.new() -> Partition { Partition { forest: Forest.new(), rosters: Rosters.new() } }

pub fn Partition.find_and_tidy(edit self, member: Node) -> Node { @forest.find_and_tidy(member) }

// Adds a member in a group of its own.
pub fn Partition.add(edit self, birth: Birth) -> Node {
  member = @forest.add()
  @rosters.add(member, birth)
  member
}

// Joins the groups that have these two roots, and returns the root of the result.
pub fn Partition.merge(edit self, a: Node, b: Node) -> Node {
  root = @forest.merge(a, b)
  @rosters.merge(root, if root == a { b } else { a })
  root
}

// A rebuild visits fewer members than there are vacant nodes, so the removals that left those pay
// for it.
pub fn Partition.remove(edit self, member: Node, root: Node) {
  @forest.vacate(member, root)
  @rosters.remove(member, root)
  if @forest.needs_rebuild(root) { @forest.rebuild(root, @rosters.members(root)) }
}

// Given all the members, returns the same groups with no vacant or free nodes. A member's new node
// is its position in `members`. The list has each group's new root at its old one.
pub fn Partition.compacted(self, members: [Node]) -> (Partition, List<Node?>) {
  var compact = Partition.new(), new_roots = List<Node?>.filled(@forest.capacity(), none)
  for member in members {
    root = @forest.find(member)
    node = compact.add(@rosters.birth(member))
    new_roots[root] = if new_roots[root] is some(group) { compact.merge(group, node) } else { node }
  }

  (compact, new_roots)
}
