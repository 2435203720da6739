// Groups of nodes. The forest says which group a member is in, and the rosters say which members a
// group has. This module keeps the two in step, and decides when to rebuild.
import ./forest { Forest, Node, merged }
import ./key_map { Label }
import ./rosters { Birth, Rosters }

pub type Partition { pub readonly forest: Forest, pub readonly rosters: Rosters }
  claim @forest.is_valid() and @rosters.is_valid()
  claim every node: Node { @rosters.home(node) == @forest.home(node) }
  claim every node: Node {
    if @home(node) is some(root) { @has_group(root) }
  }
  // No group has more vacant nodes than members.
  claim @forest.is_lean()
  // So a limit on the forest's storage is one on the rosters' too.
  claim @rosters.capacity() == @forest.capacity()

// The root of a member's group, or none if the node isn't a member.
pub spec fn Partition.home(self, node: Int) -> Node? { @forest.home(node) }

pub spec fn Partition.born(self, node: Int) -> Int { @rosters.born(node) }

pub spec fn Partition.has_group(self, root: Node) -> Bool { @forest.members_in(root) > 0 }

pub spec fn Partition.population(self) -> Int { @forest.population() }

pub fn Partition.new() -> Partition {
  claim result.population() == 0 and every node: Node { result.home(node) is none }
  claim result.forest.capacity() == 0 and not result.forest.has_free_nodes()

  Partition { forest: Forest.new(), rosters: Rosters.new() }
}

// Given a label for each member, oldest first, returns the groups of those that share one. A
// member's node and its birth are its position in `labels`. The Map has each label's root.
pub fn Partition.of(labels: [Label]) -> (Partition, Map<Label, Node>) {
  claim result.0.is_grouping_of(labels, result.1) and not result.0.forest.has_free_nodes()

  var partition = Partition.new(), roots = Map<Label, Node>()
  for at, label in labels {
    invariant partition.is_grouping_of(labels[..at], roots)
      and not partition.forest.has_free_nodes()

    node = partition.add(at)
    roots[label] = if roots.get(label) is some(group) { partition.merge(group, node) } else { node }
  }

  (partition, roots)
}

// Returns each group's root, in the order of their oldest members.
pub fn Partition.roots_by_age(self) -> List<Node> {
  claim every root: Node { result.has(root) == @has_group(root) }
  claim result.all_distinct(root => root) and result.size == @forest.tree_count
  claim every i in 1..result.size {
    @rosters.first_birth(result[i - 1]) <= @rosters.first_birth(result[i])
  }

  roots = @forest.roots()
  var dated = roots.map(root => (@rosters.birth(@rosters.oldest(root)), root))
  spec unsorted = dated
  prove every root in roots { unsorted.has((@rosters.first_birth(root), root)) }
  dated.sort_by_int(pair => pair.0)
  prove every pair in dated {
    pair.0 == @rosters.first_birth(pair.1) and @has_group(pair.1)
  }

  dated.map(pair => pair.1)
}

pub fn Partition.find_and_tidy(edit self, member: Node) -> Node {
  proved require @home(member) is not none
  claim @home(member) == result
  claim @forest.is_tidied_from(old @forest) and identical(@rosters, old @rosters)
  claim @forest.hangs_from(member, result) and @forest.keeps_shortcuts_of(old @forest)

  @forest.find_and_tidy(member)
}

// Adds a member in a group of its own.
pub fn Partition.add(edit self, birth: Birth) -> Node {
  claim (old self).home(result) is none and every node: Node { (old self).home(node) != result }
  claim @home(result) == result and @born(result) == birth
  claim @forest.keeps_shortcuts_of(old @forest)
  claim every node: Node { node == result or @home(node) == (old self).home(node) }
  claim every node: Node { node == result or @born(node) == (old self).born(node) }
  claim every root: Node {
    if (old self).has_group(root) { root != result and @has_group(root) }
  }

  claim @population() == (old self).population() + 1
  claim @forest.capacity() <= max((old @forest).capacity(), 2 * @population())
  claim if not (old @forest).has_free_nodes() {
    result == (old @forest).capacity()
      and @forest.capacity() == result + 1
      and not @forest.has_free_nodes()
  }

  proof forest.full_forest_is_half_members(@forest)

  member = @forest.add()
  @rosters.add(member, birth)
  member
}

// Joins the groups that have these two roots, and returns the root of the result.
pub fn Partition.merge(edit self, a: Node, b: Node) -> Node {
  proved require a != b and @has_group(a) and @has_group(b)
  claim (result == a or result == b) and @has_group(result)
  claim @forest.keeps_shortcuts_of(old @forest)
  claim every node: Node { @home(node) == merged((old self).home(node), a, b, result) }
  claim every node: Node { @born(node) == (old self).born(node) }
  claim every other: Node {
    other == a or other == b or @has_group(other) == (old self).has_group(other)
  }

  claim @population() == (old self).population()
  claim @forest.capacity() == (old @forest).capacity()
  claim @forest.has_free_nodes() == (old @forest).has_free_nodes()

  root = @forest.merge(a, b)
  @rosters.merge(root, if root == a { b } else { a })
  root
}

// A rebuild visits fewer members than there are vacant nodes, so the removals that left those pay
// for it.
pub fn Partition.remove(edit self, member: Node, root: Node) {
  proved require @home(member) == root
  claim @is_without(old self, member) and @forest.keeps_shortcuts_of(old @forest)
  claim every other: Node {
    other == root or @has_group(other) == (old self).has_group(other)
  }

  @forest.vacate(member, root)
  @rosters.remove(member, root)
  proof forest.empty_tree_has_no_vacancy(@forest, root)
  if @forest.needs_rebuild(root) { @forest.rebuild(root, @rosters.members(root)) }
}

// Given all the members, returns the same groups with no vacant or free nodes. A member's new node
// is its position in `members`. The list has each group's new root at its old one.
pub fn Partition.compacted(self, members: [Node]) -> (Partition, List<Node?>) {
  proved require members.all_distinct(node => node)
    and every node in members { @home(node) is not none }
  claim result.0.is_renumbering_of(self, members, result.1)

  var compact = Partition.new(), new_roots = List<Node?>.filled(@forest.capacity(), none)
  for at, member in members {
    invariant compact.is_renumbering_of(self, members[..at], new_roots)
    invariant not compact.forest.has_free_nodes()

    root = @forest.find(member)
    node = compact.add(@rosters.birth(member))
    new_roots[root] = if new_roots[root] is some(group) { compact.merge(group, node) } else { node }
  }

  (compact, new_roots)
}

// One member has left, and the rest are as they were.
pub spec fn Partition.is_without(self, before: Partition, member: Node) -> Bool {
  @home(member) is none
    and (every node: Node { node == member or @home(node) == before.home(node) })
    and (every node: Node { @born(node) == before.born(node) })
    and @population() == before.population() - 1
    and @forest.capacity() == before.forest.capacity()
}

// These members of the source have the same ages and company here, and there are no others.
pub spec fn Partition.is_renumbering_of(
  self,
  source: Partition,
  members: [Node],
  new_roots: [Node?],
) -> Bool {
  @population() == members.size
    and @forest.capacity() == members.size
    and (every node, member in members { @born(node) == source.born(member) })
    and (every node, member in members {
      source.home(member) is some(root)
        and root < new_roots.size
        and new_roots[root] is not none
        and @home(node) == new_roots[root]
    })
    and (every root in new_roots {
      if root is some(group) { group < members.size and @has_group(group) }
    })
    and forest.is_one_to_one(new_roots)
}

// Each label's members are one group, which has its root in `roots`, and there are no other nodes.
pub spec fn Partition.is_grouping_of(self, labels: [Label], roots: Map<Label, Node>) -> Bool {
  @population() == labels.size
    and @forest.capacity() == labels.size
    and (every node in 0..labels.size { @born(node) == node })
    and (every node, label in labels { roots.has(label) and @home(node) == roots.get(label) })
    and (every label: Label {
      if roots.get(label) is some(root) {
        root < labels.size and @has_group(root) and labels[root] == label
      }
    })
}
