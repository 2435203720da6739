// What's true of a forest between calls, and the lemmas that its proofs use.
part of forest

pub spec fn Forest.is_valid(self) -> Bool {
  @is_sound() and every node in 0..@slots.size { @is_needed(node) }
}

// This much also holds while a path is being tidied.
pub spec fn Forest.is_sound(self) -> Bool {
  @roles.size == @slots.size
    and @slots.size <= 1 << 32
    and (every node in 0..@slots.size { @slots[node].is_occupied == (@roles[node] is :member(_)) })
    and (every node in 0..@slots.size { @has_sound_parent(node) })
    and (every node in 0..@slots.size { @has_sound_root(node) })
    and (every node in 0..@slots.size { @slots[node].children == children_of(@slots, u32(node)) })
    and (every node in 0..@slots.size { @slots[node].members == @members_in(u32(node)) })
    and (every node in 0..@slots.size { @slots[node].vacant == @vacant_in(u32(node)) })
    and (every node in @free { node < @slots.size and @roles[node] is :free })
    and @free.all_distinct(node => node)
}

spec fn Forest.has_sound_parent(self, node: Int) -> Bool {
  require 0 <= node < @slots.size, @roles.size == @slots.size

  tree = tree_of(@roles[node]) else return @slots[node].parent is none
  parent = @slots[node].parent else return tree == node
  parent < @slots.size
    and tree != node
    and tree_of(@roles[parent]) == tree
    and @slots[parent].rank > @slots[node].rank
}

spec fn Forest.has_sound_root(self, node: Int) -> Bool {
  require 0 <= node < @roles.size

  root = tree_of(@roles[node]) else return true
  root < @roles.size and tree_of(@roles[root]) == root
}

// A vacant node is only kept while it has a child.
spec fn Forest.is_needed(self, node: Int) -> Bool {
  require 0 <= node < @slots.size, @roles.size == @slots.size

  @roles[node] is not :vacant(_) or @slots[node].children > 0
}

spec fn Forest.is_tidy_except(self, a: Node, b: Node) -> Bool {
  @roles.size == @slots.size
    and every node in 0..@slots.size { node == a or node == b or @is_needed(node) }
}

spec fn Forest.is_near_root(self, node: Node, root: Node) -> Bool {
  node < @slots.size and (@slots[node].parent is none or @slots[node].parent == root)
}

spec fn children_of(slots: [Slot], parent: Node) -> Int {
  slots.count(slot => slot.parent == parent)
}

spec fn tree_of(role: Role) -> Node? {
  match role {
    :free => none
    :member(root) | :vacant(root) => root
  }
}

spec fn rerooted(roles: [Role], child: Node, root: Node) -> [Role] {
  roles.map(role => if role == :member(child) {
    Role.member(root)
  } else if role == :vacant(child) {
    Role.vacant(root)
  } else {
    role
  })
}

proof fn rerooting_adds_counts(roles: [Role], child: Node, root: Node) {
  require child != root

  spec after = rerooted(roles, child, root)
  claim after.count_of(:member(child)) == 0 and after.count_of(:vacant(child)) == 0
  claim after.count_of(:member(root))
    == roles.count_of(:member(root)) + roles.count_of(:member(child))
  claim after.count_of(:vacant(root))
    == roles.count_of(:vacant(root)) + roles.count_of(:vacant(child))
  claim every role: Role {
    tree_of(role) == child or tree_of(role) == root or after.count_of(role) == roles.count_of(role)
  }
}

// If no member of a tree hangs from a node below its root, only the root can be vacant.
proof fn flat_tree_has_one_vacancy(forest: Forest, root: Node) {
  require forest.is_valid()
  require every node: Node {
    if forest.home(node) == root { forest.is_near_root(node, root) }
  }

  claim forest.vacant_in(root) <= 1
  claim every node, role in forest.roles { node == root or role != :vacant(root) }

  prove every node, role in forest.roles { node == root or role != :vacant(root) } by {
    inner_node_is_not_vacant(forest, root, u32(node))
  }

  counted_at_most_once(forest.roles, :vacant(root), root)
}

// A vacant node has a child of lower rank, which would have to be vacant too.
proof fn inner_node_is_not_vacant(forest: Forest, root: Node, node: Node) {
  require forest.is_valid(), node < forest.slots.size
  require every member: Node {
    if forest.home(member) == root { forest.is_near_root(member, root) }
  }

  decreases forest.slots[node].rank

  claim node == root or forest.roles[node] != :vacant(root)

  if forest.slots.find_where(slot => slot.parent == node) is some(child) {
    inner_node_is_not_vacant(forest, root, u32(child))
  }
}

proof fn counted_at_most_once(roles: [Role], role: Role, at: Int) {
  require every node in 0..roles.size { node == at or roles[node] != role }

  claim roles.count_of(role) <= 1
}

pub proof fn empty_tree_has_no_vacancy(forest: Forest, root: Node) {
  require forest.is_valid()

  claim if forest.members_in(root) == 0 { forest.vacant_in(root) == 0 }

  if forest.members_in(root) == 0 { flat_tree_has_one_vacancy(forest, root) }
}

proof fn root_is_above(forest: Forest, root: Node, node: Node) {
  require forest.is_sound(), node < forest.slots.size
  decreases u8.max_value() - forest.slots[node].rank

  claim if tree_of(forest.roles[node]) == root and node != root {
    forest.slots[root].rank > forest.slots[node].rank and forest.slots[root].children > 0
  }

  if forest.slots[node].parent is some(parent) { root_is_above(forest, root, parent) }
}
