// A union-find forest whose members can leave. Each tree is a group, and is named by its root.
//
// A member that leaves can't take its node along while other nodes reach the root through it. That
// node stays as a vacant one, and is freed as soon as its last child has gone.
import ./limits { new_node, next_rank }

part proofs/forest

// A node's position in the forest.
pub type Node = u32

type Slot {
  parent: Node? = none,
  children: u32 = 0,
  // An upper bound on the node's height. Merging by size wouldn't do, since removals can make a
  // tall tree small.
  rank: u8 = 0,
  is_occupied: Bool = false,
  // These count the whole tree, and are 0 except at a root.
  members: u32 = 0,
  vacant: u32 = 0,
}

// What a node is used for, with the root of its tree.
type Role = free | member(Node) | vacant(Node)

pub type Forest {
  slots: List<Slot>,
  free: List<Node>,
  // How many trees have members.
  pub readonly tree_count: Size,
  roles: ProofOnly<List<Role>>,
}

// The root of a member's tree, or none if the node isn't a member.
pub spec fn Forest.home(self, node: Int) -> Node? {
  if 0 <= node < @roles.size and @roles[node] is :member(root) { root } else { none }
}

pub spec fn Forest.members_in(self, root: Node) -> Int { @roles.count_of(:member(root)) }

pub spec fn Forest.vacant_in(self, root: Node) -> Int { @roles.count_of(:vacant(root)) }

pub spec fn Forest.population(self) -> Int { @roles.count(role => role is :member(_)) }

pub spec fn Forest.has_free_nodes(self) -> Bool { @free.size > 0 }

// No tree has more vacant nodes than members.
pub spec fn Forest.is_lean(self) -> Bool {
  every root: Node { @vacant_in(root) <= @members_in(root) }
}

// What becomes of a root when the trees at `a` and `b` are merged into the one at `root`.
pub spec fn merged(home: Node?, a: Node, b: Node, root: Node) -> Node? {
  if home == a or home == b { root } else { home }
}

// Given each tree's new root at its old one, no two trees get the same.
pub spec fn is_one_to_one(new_roots: [Node?]) -> Bool {
  every a in 0..new_roots.size {
    every b in 0..a { new_roots[a] is none or new_roots[a] != new_roots[b] }
  }
}

// The way from a node to this root is at most one link.
pub spec fn Forest.hangs_from(self, node: Node, root: Node) -> Bool {
  node < @slots.size and (node == root or @slots[node].parent == root)
}

// Each member that hung from its root still hangs from that node, unless it has left.
pub spec fn Forest.keeps_shortcuts_of(self, before: Forest) -> Bool {
  every node: Node {
    if before.home(node) is some(root) and before.hangs_from(node, root) {
      @home(node) is none or @hangs_from(node, root)
    }
  }
}

// The trees have the same members as before, and no more vacant nodes.
pub spec fn Forest.is_tidied_from(self, before: Forest) -> Bool {
  @slots.size == before.slots.size
    and @population() == before.population()
    and (every node: Node { @home(node) == before.home(node) })
    and (every root: Node { @members_in(root) == before.members_in(root) })
    and every root: Node { @vacant_in(root) <= before.vacant_in(root) }
}

pub fn Forest.new() -> Forest {
  claim result.is_valid() and result.capacity() == 0 and not result.has_free_nodes()
  claim every node: Node { result.home(node) is none and result.vacant_in(node) == 0 }

  Forest { slots: [], free: [], tree_count: 0, roles: proof_only([]) }
}

// How many nodes there's storage for, including the free ones.
pub fn Forest.capacity(self) -> Size { @slots.size }

pub fn Forest.member_count(self, root: Node) -> Size { @slots[root].members }

pub fn Forest.vacant_count(self, root: Node) -> Size { @slots[root].vacant }

pub fn Forest.needs_rebuild(self, root: Node) -> Bool { @vacant_count(root) > @member_count(root) }

// Returns the root of each tree that has members.
pub fn Forest.roots(self) -> List<Node> {
  proved require @is_sound()
  claim every root: Node { result.has(root) == (@members_in(root) > 0) }
  claim result.all_distinct(root => root) and result.size == @tree_count

  var roots = List<Node>()
  for node, slot in @slots {
    invariant every root: Node {
      roots.has(root) == (root < node and @slots[root].members > 0)
    }

    invariant roots.all_distinct(root => root)
      and roots.size == @slots[..node].count(each => each.members > 0)

    if slot.members > 0 { roots.push(u32(node)) }
  }

  roots
}

// Returns the root of a node's tree.
pub fn Forest.find(self, node: Node) -> Node {
  proved require @is_sound() and @home(node) is not none
  claim @home(node) == result

  var at = node
  while @slots[at].parent is some(parent) {
    invariant at < @slots.size and tree_of(@roles[at]) == @home(node)
    decreases u8.max_value() - @slots[at].rank

    at = parent
  }

  at
}

// Returns the root of a member's tree, and shortens the way there for next time.
pub fn Forest.find_and_tidy(edit self, member: Node) -> Node {
  proved require @is_valid() and @home(member) is not none
  claim @is_valid() and @is_tidied_from(old self) and @home(member) == result
  claim @hangs_from(member, result) and @keeps_shortcuts_of(old self)

  root = @find(member)
  @tidy_path(member, root)
  root
}

// Adds a member in a tree of its own.
pub fn Forest.add(edit self) -> Node {
  proved require @is_valid()
  claim @is_valid() and @keeps_shortcuts_of(old self)
  claim (old self).home(result) is none and @home(result) == result
  claim every node: Node { (old self).home(node) != result }
  claim every node: Node { node == result or @home(node) == (old self).home(node) }
  claim every root: Node {
    @members_in(root) == (old self).members_in(root) + Int(root == result)
  }

  claim every root: Node { @vacant_in(root) == (old self).vacant_in(root) }
  claim result <= (old self).capacity() and @capacity() == max((old self).capacity(), result + 1)
  claim @population() == (old self).population() + 1
  claim if (old self).has_free_nodes() {
    result < (old self).capacity()
  } else {
    result == (old self).capacity() and not @has_free_nodes()
  }

  @tree_count += 1
  slot = Slot { is_occupied: true, members: 1 }
  if @free.pop() is some(node) {
    @slots[node] = slot
    @roles = proof_only(@roles.with_item_at(node, :member(node)))
    return node
  }

  node = new_node(@slots.size)
  @slots.push(slot)
  @roles = proof_only(@roles + [Role.member(node)])
  node
}

// Joins two trees, and returns whichever of their roots is still one.
pub fn Forest.merge(edit self, a: Node, b: Node) -> Node {
  proved require @is_valid() and a != b and @members_in(a) > 0 and @members_in(b) > 0
  claim @is_valid() and @capacity() == (old self).capacity()
  claim (result == a or result == b) and @keeps_shortcuts_of(old self)
  claim every node: Node { @home(node) == merged((old self).home(node), a, b, result) }
  claim if (old self).is_lean() { @is_lean() }
  claim @population() == (old self).population()
    and @has_free_nodes() == (old self).has_free_nodes()
  claim @members_in(result) == (old self).members_in(a) + (old self).members_in(b)
  claim every root: Node {
    root == a or root == b or @members_in(root) == (old self).members_in(root)
  }

  (root, child) = if @slots[a].rank >= @slots[b].rank { (a, b) } else { (b, a) }
  if @slots[root].rank == @slots[child].rank { @slots[root].rank = next_rank(@slots[root].rank) }
  @slots[child].parent = root
  @slots[root].children += 1
  proof rerooting_adds_counts(@roles, child, root)
  @slots[root].members += replace(edit @slots[child].members, 0)
  @slots[root].vacant += replace(edit @slots[child].vacant, 0)
  @tree_count -= 1
  @roles = proof_only(rerooted(@roles, child, root))
  root
}

// Takes a member out of its tree. The tree keeps its root for as long as it has any members.
pub fn Forest.vacate(edit self, member: Node, root: Node) {
  proved require @is_valid() and @home(member) == root
  claim @is_valid() and @capacity() == (old self).capacity()
  claim @home(member) is none and @population() == (old self).population() - 1
  claim @keeps_shortcuts_of(old self)
  claim every node: Node { node == member or @home(node) == (old self).home(node) }
  claim every other: Node {
    other == root or @members_in(other) == (old self).members_in(other)
  }

  claim every other: Node {
    other == root or @vacant_in(other) <= (old self).vacant_in(other)
  }

  @roles = proof_only(@roles.with_item_at(member, :vacant(root)))
  prove @vacant_in(root) == @slots[root].vacant + 1
  @slots[member].is_occupied = false
  @slots[root].members -= 1
  @slots[root].vacant += 1
  if @slots[root].members == 0 { @tree_count -= 1 }
  @tidy_path(member, root)
}

// Hangs all of a tree's members from its root, which frees every vacant node below the root.
pub fn Forest.rebuild(edit self, root: Node, members: [Node]) {
  proved require @is_valid() and every node: Node { members.has(node) == (@home(node) == root) }
  claim @is_valid() and @is_tidied_from(old self)
  claim @vacant_in(root) <= 1 and @keeps_shortcuts_of(old self)

  for at, member in members {
    invariant @is_valid() and @is_tidied_from(old self) and @keeps_shortcuts_of(old self)
    invariant every i in 0..at { @is_near_root(members[i], root) }

    @tidy_path(member, root)
  }

  proof flat_tree_has_one_vacancy(self, root)
}

// Walks up to the root. It frees each node that's no longer needed, and hangs the rest from the
// root.
fn Forest.tidy_path(edit self, start: Node, root: Node) {
  proved require @is_sound() and @is_tidy_except(start, root)
  proved require start < @slots.size and tree_of(@roles[start]) == root
  claim @is_valid() and @is_tidied_from(old self)
  claim @is_near_root(start, root) and @keeps_shortcuts_of(old self)
  claim every node: Node {
    if (old self).is_near_root(node, root) { @is_near_root(node, root) }
  }

  var at = start
  while @slots[at].parent is some(parent) {
    invariant @is_sound() and @is_tidy_except(at, root) and @is_tidied_from(old self)
    invariant at < @slots.size and tree_of(@roles[at]) == root
    invariant at == start or @is_near_root(start, root)
    decreases u8.max_value() - @slots[at].rank

    if @is_vacant_leaf(at) { @release(at, root) } else if parent != root { @lift(at, parent, root) }

    at = parent
  }

  if @is_vacant_leaf(root) { @release(root, root) }
}

fn Forest.is_vacant_leaf(self, node: Node) -> Bool {
  not @slots[node].is_occupied and @slots[node].children == 0
}

fn Forest.lift(edit self, node: Node, parent: Node, root: Node) {
  proved require @is_sound() and @is_tidy_except(node, root) and node < @slots.size
  proved require @slots[node].parent == parent
    and tree_of(@roles[node]) == root
    and not @is_vacant_leaf(node)
  claim @is_sound() and @is_tidy_except(parent, root) and @is_tidied_from(old self)
  claim @roles == old @roles
  claim @is_near_root(node, root) and @keeps_shortcuts_of(old self)
  claim every other: Node {
    if (old self).is_near_root(other, root) { @is_near_root(other, root) }
  }

  proof root_is_above(self, root, node)
  @slots[node].parent = root
  @slots[parent].children -= 1
  @slots[root].children += 1
}

fn Forest.release(edit self, leaf: Node, root: Node) {
  proved require @is_sound() and @is_tidy_except(leaf, root) and leaf < @slots.size
  proved require tree_of(@roles[leaf]) == root and @is_vacant_leaf(leaf)
  claim @is_sound()
    and @is_tidy_except((old @slots)[leaf].parent else root, root)
    and @is_tidied_from(old self)
  claim @roles == (old @roles).with_item_at(leaf, :free)
  claim @is_near_root(leaf, root) and @keeps_shortcuts_of(old self)
  claim every other: Node {
    if (old self).is_near_root(other, root) { @is_near_root(other, root) }
  }

  prove every node, role in @roles { node == leaf or tree_of(role) != leaf } by {
    root_is_above(self, leaf, u32(node))
  }

  if @slots[leaf].parent is some(parent) { @slots[parent].children -= 1 }
  @slots[root].vacant -= 1
  @slots[leaf] = Slot {}
  @free.push(leaf)
  @roles = proof_only(@roles.with_item_at(leaf, :free))
}
