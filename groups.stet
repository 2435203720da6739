// Disjoint sets whose members can be removed, moved or split off after they've been merged.

pub module

import ./src/directory { Directory }
import ./src/forest { Node }
import ./src/handles { Handles }
import ./src/partition { Partition }
import ./src/rosters { Birth }

// Storage is compacted when it has room for more nodes than this for each key. At most two for each
// key are in use, so a compaction frees at least half, and the removals before it pay for it.
const max_nodes_per_key = 4

// Extra room, so that a tiny collection isn't compacted again and again.
const spare_nodes = 8

// A collection of keys, each of which is in exactly one group.
pub type Groups<K: Key + Copy + Owned> {
  directory: Directory<K>,
  partition: Partition,
  handles: Handles,
  next_birth: Birth,
}

// A look at one group. It borrows the collection, so it's for reading now and not for keeping.
pub type Group<K: Key + Copy + Owned> { groups: read Groups<K>, root: Node }

// A lasting name for a group, which can be copied, compared and used as a Map's key. Nothing ties
// it to one collection, so use it only with the one that it came from.
pub type Handle = handles.Handle

// A call named a key that was never added, or has been removed.
pub data UnknownKey {}

UnknownKey is Shown {
  fn text(self) -> Text { "the key isn't in any group" }
}

pub fn Groups.new() -> Groups<K> {
  Groups {
    directory: Directory.new(),
    partition: Partition.new(),
    handles: Handles.new(),
    next_birth: 0,
  }
}

pub fn Groups.key_count(self) -> Size { @directory.nodes.size }

// How many nodes the collection stores, whether they're occupied, vacant or free. It's for
// monitoring.
pub fn Groups.stored_nodes(self) -> Size { @partition.forest.capacity() }

pub fn Groups.has(self, key: K) -> Bool { @directory.nodes.has(key) }

// Whether both keys are in one group. An unknown key is together with nothing, not even itself.
pub fn Groups.are_together(self, a: K, b: K) -> Bool { @find(a) is some(root) and @find(b) == root }

pub fn Groups.group_of(self, key: K) -> Group<K>? {
  from self

  Group { groups: self, root: try @find(key) }
}

// Adds a key in a group of its own. Returns false, and changes nothing, if it's already there.
pub fn Groups.add(edit self, key: K) -> ignorable Bool {
  if @has(key) { return false }
  @directory.put(key, @partition.add(@next_birth))
  @next_birth += 1
  true
}

// Has the first key's group absorb the second's. Returns false if they were already together.
pub fn Groups.merge(edit self, a: K, b: K) -> ignorable Bool fails UnknownKey {
  (node_a, node_b) = (@node(a), @node(b))
  keeper = @partition.find_and_tidy(node_a)
  absorbed = @partition.find_and_tidy(node_b)
  if keeper == absorbed { return false }
  @join(keeper, absorbed)
  true
}

// Deletes a key, and leaves the rest of its group together. Returns false if it wasn't there.
pub fn Groups.remove(edit self, key: K) -> ignorable Bool {
  member = @directory.nodes.get(key) else return false
  @leave(member, @partition.forest.find(member))
  @directory.remove(key)
  @compact_if_sparse()
  true
}

// Puts a key in a group of its own. Returns false if it was already alone.
pub fn Groups.split_off(edit self, key: K) -> ignorable Bool fails UnknownKey {
  member = @node(key)
  root = @partition.forest.find(member)
  if @partition.forest.member_count(root) == 1 { return false }
  _ = @isolate(key, member, root)
  true
}

// Moves one key into the group of another. Returns false if they were already together.
pub fn Groups.move(edit self, key: K, to: K) -> ignorable Bool fails UnknownKey {
  (member, host) = (@node(key), @node(to))
  source = @partition.find_and_tidy(member)
  target = @partition.find_and_tidy(host)
  if source == target { return false }
  alone = @isolate(key, member, source)
  @join(target, alone)
  true
}

// Returns the current handle of a key's group. It stays the same until that group is absorbed or
// loses its last member. A group only gets a handle when it's first asked for one.
pub fn Groups.handle_of(edit self, key: K) -> Handle fails UnknownKey {
  root = @partition.find_and_tidy(@node(key))
  @handles.current_or_issue(root)
}

// Returns a handle's group, or the one that absorbed it. It's none once that group has ended.
pub fn Groups.group(self, handle: Handle) -> Group<K>? {
  Group { groups: self, root: try @handles.root(handle) }
}

// Returns the current handle of the group that a handle leads to. Two handles lead to the same
// group exactly when they have the same current one.
pub fn Groups.current_handle(self, handle: Handle) -> Handle? {
  @handles.current(try @handles.root(handle))
}

// Frees the record of an old handle, which then leads nowhere. Returns false, and changes nothing,
// if the handle is current or already leads nowhere.
pub fn Groups.forget_handle(edit self, handle: Handle) -> ignorable Bool { @handles.forget(handle) }

// Forgets all the old handles, and keeps the current ones.
pub fn Groups.forget_old_handles(edit self) { @handles.forget_old() }

pub fn Group.size(self) -> Size { @groups.partition.forest.member_count(@root) }

// Returns the member that was added to the collection first.
pub fn Group.oldest(self) -> K {
  @groups.directory.key(@groups.partition.rosters.oldest(@root))
}

// Returns the members, oldest first.
pub fn Group.members(self) -> List<K> {
  rosters = @groups.partition.rosters
  var members = rosters.members(@root)
  members.sort_by_int(member => rosters.birth(member))
  members.map(member => copy @groups.directory.key(member))
}

// How many vacant nodes the group holds, which is never more than its size. It's for monitoring,
// and is the one answer that tidying and rebuilding change.
pub fn Group.vacant_nodes(self) -> Size { @groups.partition.forest.vacant_count(@root) }

fn Groups.node(self, key: K) -> Node fails UnknownKey {
  @directory.nodes.get(key) else fail UnknownKey {}
}

fn Groups.find(self, key: K) -> Node? { @partition.forest.find(try @directory.nodes.get(key)) }

fn Groups.join(edit self, keeper: Node, absorbed: Node) {
  root = @partition.merge(keeper, absorbed)
  @handles.merge(keeper, absorbed, root)
}

fn Groups.leave(edit self, member: Node, root: Node) {
  @partition.remove(member, root)
  if @partition.forest.member_count(root) == 0 { @handles.end_group(root) }
}

// Takes a key out of its group, and returns the new node where it's alone. It keeps its age.
fn Groups.isolate(edit self, key: K, member: Node, root: Node) -> Node {
  birth = @partition.rosters.birth(member)
  @leave(member, root)
  alone = @partition.add(birth)
  @directory.put(key, alone)
  alone
}

fn Groups.compact_if_sparse(edit self) {
  if @stored_nodes() <= max_nodes_per_key * @key_count() + spare_nodes { return }
  (compact, new_roots) = @partition.compacted(@directory.nodes.values())
  @partition = compact
  @directory.renumber()
  @handles.renumber(new_roots)
}
