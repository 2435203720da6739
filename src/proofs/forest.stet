// What's true of a forest between calls, and the lemmas that its proofs use.
part of forest

pub spec fn Forest.is_valid(self) -> Bool {
  @is_sound() and every node in 0..@slots.size { @is_needed(node) }
}

// This much also holds while a path is being tidied.
pub spec fn Forest.is_sound(self) -> Bool {
  @roles.size == @slots.size
    and @slots.size < 1 << 32
    and (every node in 0..@slots.size { @slots[node].is_occupied == (@roles[node] is :member(_)) })
    and (every node in 0..@slots.size { @has_sound_parent(node) })
    and (every node in 0..@slots.size { @has_sound_root(node) })
    and (every node in 0..@slots.size { @slots[node].children == children_of(@slots, u32(node)) })
    and (every node in 0..@slots.size { @slots[node].members == @members_in(u32(node)) })
    and (every node in 0..@slots.size { @slots[node].vacant == @vacant_in(u32(node)) })
    and (every node in @free { node < @slots.size and @roles[node] is :free })
    and @free.all_distinct(node => node)
    and @free.size == @roles.count_of(:free)
    and @tree_count == @slots.count(slot => slot.members > 0)
}

spec fn Forest.has_sound_parent(self, node: Int) -> Bool {
  require 0 <= node < @slots.size, @roles.size == @slots.size

  tree = tree_of(@roles[node]) else return @slots[node].parent is none
  parent = @slots[node].parent else return tree == node
  parent < @slots.size
    and tree != node
    and tree_of(@roles[parent]) == tree
    and @slots[parent].rank > @slots[node].rank
}

spec fn Forest.has_sound_root(self, node: Int) -> Bool {
  require 0 <= node < @roles.size

  root = tree_of(@roles[node]) else return true
  root < @roles.size and tree_of(@roles[root]) == root
}

// A vacant node is only kept while it has a child.
spec fn Forest.is_needed(self, node: Int) -> Bool {
  require 0 <= node < @slots.size, @roles.size == @slots.size

  @roles[node] is not :vacant(_) or @slots[node].children > 0
}

spec fn Forest.is_tidy_except(self, a: Node, b: Node) -> Bool {
  @roles.size == @slots.size
    and every node in 0..@slots.size { node == a or node == b or @is_needed(node) }
}

spec fn Forest.is_near_root(self, node: Node, root: Node) -> Bool {
  node < @slots.size and (@slots[node].parent is none or @slots[node].parent == root)
}

spec fn children_of(slots: [Slot], parent: Node) -> Int {
  slots.count(slot => slot.parent == parent)
}

spec fn tree_of(role: Role) -> Node? {
  match role {
    :free => none
    :member(root) | :vacant(root) => root
  }
}

spec fn rerooted(roles: [Role], child: Node, root: Node) -> [Role] {
  roles.map(role => if role == :member(child) {
    Role.member(root)
  } else if role == :vacant(child) {
    Role.vacant(root)
  } else {
    role
  })
}

proof fn rerooting_adds_counts(roles: [Role], child: Node, root: Node) {
  require child != root

  spec after = rerooted(roles, child, root)
  claim after.count(role => role is :member(_)) == roles.count(role => role is :member(_))
  claim after.count_of(:member(child)) == 0 and after.count_of(:vacant(child)) == 0
  claim after.count_of(:member(root))
    == roles.count_of(:member(root)) + roles.count_of(:member(child))
  claim after.count_of(:vacant(root))
    == roles.count_of(:vacant(root)) + roles.count_of(:vacant(child))
  claim every role: Role {
    tree_of(role) == child or tree_of(role) == root or after.count_of(role) == roles.count_of(role)
  }
}

// If no member of a tree hangs from a node below its root, only the root can be vacant.
proof fn flat_tree_has_one_vacancy(forest: Forest, root: Node) {
  require forest.is_valid()
  require every node: Node {
    if forest.home(node) == root { forest.is_near_root(node, root) }
  }

  claim forest.vacant_in(root) <= 1
  claim every node, role in forest.roles { node == root or role != :vacant(root) }

  prove every node, role in forest.roles { node == root or role != :vacant(root) } by {
    inner_node_is_not_vacant(forest, root, u32(node))
  }
}

// A vacant node has a child of lower rank, which would have to be vacant too.
proof fn inner_node_is_not_vacant(forest: Forest, root: Node, node: Node) {
  require forest.is_valid(), node < forest.slots.size
  require every member: Node {
    if forest.home(member) == root { forest.is_near_root(member, root) }
  }

  decreases forest.slots[node].rank

  claim node == root or forest.roles[node] != :vacant(root)

  if forest.slots.find_where(slot => slot.parent == node) is some(child) {
    inner_node_is_not_vacant(forest, root, u32(child))
  }
}

pub proof fn empty_tree_has_no_vacancy(forest: Forest, root: Node) {
  require forest.is_valid()

  claim if forest.members_in(root) == 0 { forest.vacant_in(root) == 0 }

  if forest.members_in(root) == 0 {
    flat_tree_has_one_vacancy(forest, root)
    prove every node, slot in forest.slots {
      slot.parent != root or forest.roles[root] != :vacant(root)
    }
  }
}

proof fn root_is_above(forest: Forest, root: Node, node: Node) {
  require forest.is_sound(), node < forest.slots.size
  decreases u8.max_value() - forest.slots[node].rank

  claim if tree_of(forest.roles[node]) == root and node != root {
    forest.slots[root].rank > forest.slots[node].rank and forest.slots[root].children > 0
  }

  if forest.slots[node].parent is some(parent) { root_is_above(forest, root, parent) }
}

// A forest only grows when it has no free nodes, so this limits how large it gets.
pub proof fn full_forest_is_half_members(forest: Forest) {
  require forest.is_valid(), forest.is_lean()

  claim forest.has_free_nodes() or forest.capacity() <= 2 * forest.population()

  lean_below(forest.roles, 1 << 32)
  roles_add_up(forest.roles)
}

proof fn lean_below(roles: [Role], limit: Int) {
  require 0 <= limit <= 1 << 32
  require every root: Node {
    roles.count_of(:vacant(root)) <= roles.count_of(:member(root))
  }

  decreases limit

  claim vacant_below(roles, limit) <= members_below(roles, limit)

  if limit > 0 {
    lean_below(roles, limit - 1)
    one_more_tree(roles, u32(limit - 1))
  }
}

proof fn one_more_tree(roles: [Role], root: Node) {
  claim vacant_below(roles, root + 1) == vacant_below(roles, root) + roles.count_of(:vacant(root))
  claim members_below(roles, root + 1) == members_below(roles, root) + roles.count_of(:member(root))
}

proof fn roles_add_up(roles: [Role]) {
  claim roles.size
    == roles.count_of(:free) + vacant_below(roles, 1 << 32) + members_below(roles, 1 << 32)
}

spec fn vacant_below(roles: [Role], limit: Int) -> Int {
  roles.count(role => role is :vacant(root) and root < limit)
}

spec fn members_below(roles: [Role], limit: Int) -> Int {
  roles.count(role => role is :member(root) and root < limit)
}

pub proof fn member_count_is_list_size(forest: Forest, root: Node, members: [Node]) {
  require forest.is_valid(), members.all_distinct(node => node)
  require every node: Node { members.has(node) == (forest.home(node) == root) }

  claim forest.members_in(root) == members.size

  count_is_list_size(forest.roles, root, members)
}

proof fn count_is_list_size(roles: [Role], root: Node, members: [Node]) {
  require roles.size <= 1 << 32, members.all_distinct(node => node)
  require every node in members { node < roles.size and roles[node] == :member(root) }
  require every node, role in roles { role != :member(root) or members.has(u32(node)) }
  decreases members.size

  claim roles.count_of(:member(root)) == members.size

  if members.last() is some(last) {
    count_is_list_size(roles.with_item_at(last, :free), root, members[..members.size - 1])
  }
}

// A member of the same tree as this one, if there's any other.
pub spec fn Forest.companion(self, member: Node, root: Node) -> Node? {
  require @is_valid(), @home(member) == root
  claim if result is some(other) {
    other != member and @home(other) == root and @members_in(root) > 1
  } else {
    @members_in(root) == 1 and every node: Node { node == member or @home(node) != root }
  }

  others = @roles.with_item_at(member, :free)
  u32(try others.find_where(role => role == :member(root)))
}
