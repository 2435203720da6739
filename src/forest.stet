// A union-find forest whose members can leave. Each tree is a group, and is named by its root.
//
// A member that leaves can't take its node along while other nodes reach the root through it. That
// node stays as a vacant one, and is freed as soon as its last child has gone.

// A node's position in the forest.
pub type Node = u32

type Slot {
  parent: Node? = none,
  children: u32 = 0,
  // An upper bound on the node's height. Merging by size wouldn't do, since removals can make a
  // tall tree small.
  rank: u8 = 0,
  is_occupied: Bool = false,
  // These count the whole tree, and are only kept up at a root.
  members: u32 = 0,
  vacant: u32 = 0,
}

pub type Forest { slots: List<Slot>, free: List<Node> }

pub fn Forest.new() -> Forest { Forest { slots: [], free: [] } }

// How many nodes there's storage for, including the free ones.
pub fn Forest.capacity(self) -> Size { @slots.size }

pub fn Forest.member_count(self, root: Node) -> Size { @slots[root].members }

pub fn Forest.vacant_count(self, root: Node) -> Size { @slots[root].vacant }

pub fn Forest.needs_rebuild(self, root: Node) -> Bool { @vacant_count(root) > @member_count(root) }

// Returns the root of a node's tree.
pub fn Forest.find(self, node: Node) -> Node {
  var at = node
  while @slots[at].parent is some(parent) { at = parent }
  at
}

// Returns the root of a member's tree, and shortens the way there for next time.
pub fn Forest.find_and_tidy(edit self, member: Node) -> Node {
  root = @find(member)
  @tidy_path(member, root)
  root
}

// Adds a member in a tree of its own.
pub fn Forest.add(edit self) -> Node {
  slot = Slot { is_occupied: true, members: 1 }
  if @free.pop() is some(node) {
    @slots[node] = slot
    return node
  }

  node = u32.of(@slots.size) else panic("a forest has at most 2^32 nodes")
  @slots.push(slot)
  node
}

// Joins two trees, and returns whichever of their roots is still one.
pub fn Forest.merge(edit self, a: Node, b: Node) -> Node {
  (root, child) = if @slots[a].rank >= @slots[b].rank { (a, b) } else { (b, a) }
  if @slots[root].rank == @slots[child].rank { @slots[root].rank += 1 }
  @slots[child].parent = root
  @slots[root].children += 1
  @slots[root].members += @slots[child].members
  @slots[root].vacant += @slots[child].vacant
  root
}

// Takes a member out of its tree. The tree keeps its root for as long as it has any members.
pub fn Forest.vacate(edit self, member: Node, root: Node) {
  @slots[member].is_occupied = false
  @slots[root].members -= 1
  @slots[root].vacant += 1
  @tidy_path(member, root)
}

// Hangs all of a tree's members from its root, which frees every vacant node below the root.
pub fn Forest.rebuild(edit self, root: Node, members: [Node]) {
  for member in members { @tidy_path(member, root) }
}

// Walks up to the root. It frees each node that's no longer needed, and hangs the rest from the
// root.
fn Forest.tidy_path(edit self, start: Node, root: Node) {
  var at = start
  while @slots[at].parent is some(parent) {
    if @is_vacant_leaf(at) { @release(at, root) } else if parent != root { @lift(at, parent, root) }

    at = parent
  }

  if @is_vacant_leaf(root) { @release(root, root) }
}

fn Forest.is_vacant_leaf(self, node: Node) -> Bool {
  not @slots[node].is_occupied and @slots[node].children == 0
}

fn Forest.lift(edit self, node: Node, parent: Node, root: Node) {
  @slots[node].parent = root
  @slots[parent].children -= 1
  @slots[root].children += 1
}

fn Forest.release(edit self, leaf: Node, root: Node) {
  if @slots[leaf].parent is some(parent) { @slots[parent].children -= 1 }
  @slots[leaf].parent = none
  @slots[root].vacant -= 1
  @free.push(leaf)
}
