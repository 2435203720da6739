// Disjoint sets whose members can be removed, moved or split off after they've been merged.

pub module

import bytes { Anywhere, Bytes }
import ./src/directory { Directory }
import ./src/envelope
import ./src/forest { Node, merged }
import ./src/handles { Handles }
import ./src/key_map { LabeledKey, Label }
import ./src/limits { new_node, next_rank, next_serial }
import ./src/partition { Partition }
import ./src/rosters { Birth }
import ./src/savable
import ./src/snapshot { Contents }

part src/proofs/groups, src/proofs/saving, src/saving, src/terms

// Storage is compacted when it has room for more nodes than this for each key. At most two for each
// key are in use, so a compaction frees at least half, and the removals before it pay for it.
const max_nodes_per_key = 4

// Extra room, so that a tiny collection isn't compacted again and again.
const spare_nodes = 8

// A collection of keys, each of which is in exactly one group.
pub type Groups<K: Key + Copy + Owned> {
  directory: Directory<K>,
  partition: Partition,
  handles: Handles,
  next_birth: Birth,
}
  // Every live key is in exactly one group, and a group has nothing but live keys.
  claim every node: Node {
    @directory.is_occupied(node) == (@partition.home(node) is not none)
  }
  claim @partition.population() == @directory.nodes.size
  // A handle never leads to a group that has ended.
  claim every handle: Handle {
    if @handles.root(handle) is some(root) { @partition.has_group(root) }
  }
  claim @handles.is_valid()
  claim every node: Node {
    @partition.home(node) is none or @partition.born(node) < @next_birth
  }
  // Storage follows the live population.
  claim every pub method {
    if (old self).is_compact() { @is_compact() }
  }
  claim @directory.capacity() <= @stored_nodes()
  // No handle is ever issued again.
  claim every pub method {
    @handles.serials_used >= old @handles.serials_used and @run() == (old self).run()
  }
  // A handle whose group has ended, that was forgotten or that another run gave out, never comes to
  // lead to another group.
  claim every pub method { @revives_no_handle_of(old self) }

// A look at one group. It borrows the collection, so it's for reading now and not for keeping.
pub type Group<K: Key + Copy + Owned> { groups: read Groups<K>, root: Node }
  claim @groups.partition.has_group(@root)

// A lasting name for a group, which can be copied, compared and used as a Map's key. Only its run
// number ties it to the collection that it came from. In another with that number, such as an
// earlier copy, it may lead to an unrelated group.
//
// `"{handle}"` is its text, of at most 40 ASCII characters, and `Handle.read(text)` reads that
// back.
pub type Handle = handles.Handle

// Text and whole numbers can be saved as they are. A key of your own needs two lines:
//
//     Account is Bytes { is_saved = true }
//     Account is KeyKind { kind = "shop account" }
//
// The name goes in each snapshot, and has to match when it's loaded. Without `is_saved`, the key's
// version doesn't, so its upgrades may be skipped or repeated. README.md says when it can be added.
pub trait KeyKind = savable.KeyKind

// Why a collection can't be saved: `:largest_run` or `:lossy_key`.
pub type SaveError = snapshot.SaveError

// Why a snapshot was refused: `:stale_run(saved_run)`, `:unknown_version(version)` or
// `:unreadable`.
pub type LoadError = snapshot.LoadError

// A call named a key that was never added, or has been removed.
pub data UnknownKey {}

UnknownKey is Shown {
  fn text(self) -> Text { "the key isn't in any group" }
}

// Collections with different run numbers never give out the same new handle.
pub fn Groups.new(run: Int = 0) -> Groups<K> {
  claim terminates
  claim never panics
  claim result.holds_nothing() and result.is_compact() and result.run() == run

  Groups {
    directory: Directory.new(),
    partition: Partition.new(),
    handles: Handles.new(run),
    next_birth: 0,
  }
}

// Returns the collection that a snapshot holds. The run number has to be greater than the saved
// collection's, and one that you've never used, or a lost handle may lead to an unrelated group.
pub fn Groups.load<K: Key + Copy + Owned + KeyKind + Bytes<Anywhere>>(
  saved: [u8],
  run: Int,
) -> Groups<K> fails LoadError {
  claim terminates
  claim never panics except [new_node, next_rank, next_serial]
  claim if succeeds { result.is_freshly_loaded(run) }
  claim envelope.is_intact(saved) or fails :unreadable
  claim every source: Groups<K> {
    if source.is_saved_in(saved) {
      if run <= source.run() {
        fails :stale_run(_)
      } else {
        succeeds and result.is_reload_of(source)
      }
    }
  }

  Groups<K>.from_contents(Contents.decode<K>(saved), run)
}

// Returns a snapshot of the keys, their ages, their groups and the handles that work. With text or
// whole-number keys, it needs memory for about twice the snapshot.
pub fn Groups.save<K: Key + Copy + Owned + KeyKind + Bytes<Anywhere>>(self) -> List<u8>
    fails SaveError {
  claim terminates
  claim never panics
  claim (fails :largest_run) == (@run() == Int.max_value())
  claim if fails :lossy_key { not bytes.is_lossless<K>() }
  claim if succeeds { @is_saved_in(result) and envelope.is_intact(result) }

  if @handles.run == Int.max_value() { fail :largest_run }
  if not @directory.nodes.all((key, _) => savable.reads_back(key)) { fail :lossy_key }
  @to_contents().encode()
}

pub fn Groups.key_count(self) -> Size {
  claim terminates
  claim never panics

  @directory.nodes.size
}

pub fn Groups.group_count(self) -> Size {
  claim terminates
  claim never panics

  @partition.forest.tree_count
}

// How many old handles still work. Each has a record until its group ends or it's forgotten.
pub fn Groups.old_handle_count(self) -> Size {
  claim terminates
  claim never panics
  claim @handles.counts_old(result)

  @handles.old_count()
}

// How many nodes the collection stores, whether they're occupied, vacant or free. It's for
// monitoring.
pub fn Groups.stored_nodes(self) -> Size {
  claim terminates
  claim never panics

  @partition.forest.capacity()
}

pub fn Groups.has(self, key: K) -> Bool {
  claim terminates
  claim never panics

  @directory.nodes.has(key)
}

// Whether both keys are in one group. An unknown key is together with nothing, not even itself.
pub fn Groups.are_together(self, a: K, b: K) -> Bool {
  claim terminates
  claim never panics
  claim result == @together(a, b)

  @find(a) is some(root) and @find(b) == root
}

pub fn Groups.group_of(self, key: K) -> Group<K>? {
  from self
  claim terminates
  claim never panics
  claim (result is not none) == @has(key)
  claim if result is some(group) {
    identical(group.groups, self)
      and every other: K { group.includes(other) == @together(key, other) }
  }

  Group { groups: self, root: try @find(key) }
}

// Returns every group, in the order of their oldest members, oldest first.
pub fn Groups.groups(self) -> List<Group<K>> {
  claim terminates
  claim never panics
  claim result.size == @group_count() and every group in result { identical(group.groups, self) }
  claim every key: K {
    @has(key) == any group in result { group.includes(key) }
  }

  claim result.all_distinct(group => group.root)
  claim every i in 1..result.size { @born(result[i - 1].oldest()) <= @born(result[i].oldest()) }

  roots = @partition.roots_by_age()
  groups = roots.map(root => Group { groups: self, root })
  prove every key: K {
    if @root(key) is some(root) { roots.find(root) is some(i) and groups[i].includes(key) }
  }

  prove every group in groups {
    @born(group.oldest()) == @partition.rosters.first_birth(group.root)
  }

  groups
}

// Adds a key in a group of its own. Returns false, and changes nothing, if it's already there.
pub fn Groups.add(edit self, key: K) -> ignorable Bool {
  claim terminates
  claim never panics except [new_node, next_serial]
  claim result == not (old self).has(key) and @has(key)
  claim @key_count() == (old self).key_count() + Int(result)
  claim result or @answers_like(old self)
  claim @treats_others_like(old self, key)
  claim if result { @is_alone(key) and @handle(key) is none }
  claim if result {
    every other: K {
      if (old self).has(other) { @born(other) < @born(key) }
    }
  }

  if @has(key) { return false }
  @directory.put(key, @partition.add(@next_birth))
  @next_birth = next_serial(@next_birth)
  true
}

// Has the first key's group absorb the second's. Returns false if they were already together.
pub fn Groups.merge(edit self, a: K, b: K) -> ignorable Bool fails UnknownKey {
  claim terminates
  claim never panics except [next_rank]
  claim fails == not ((old self).has(a) and (old self).has(b))
  claim if succeeds { result == not (old self).together(a, b) }
  claim if succeeds and result { @is_merge_of(old self, a, b) } else { @answers_like(old self) }
  claim if succeeds { @has_tidied(old self, a) and @has_tidied(old self, b) }

  (node_a, node_b) = (@node(a), @node(b))
  keeper = @partition.find_and_tidy(node_a)
  absorbed = @partition.find_and_tidy(node_b)
  if keeper == absorbed { return false }
  @join(keeper, absorbed)
  true
}

// Deletes a key, and leaves the rest of its group together. Returns false if it wasn't there.
pub fn Groups.remove(edit self, key: K) -> ignorable Bool {
  claim terminates
  claim never panics except [new_node, next_rank]
  claim result == (old self).has(key) and not @has(key)
  claim @key_count() == (old self).key_count() - Int(result)
  claim @treats_others_like(old self, key)

  member = @directory.nodes.get(key) else return false
  root = @partition.forest.find(member)
  leave(edit @partition, edit @handles, member, root)
  @directory.remove(key)
  @compact_if_sparse()
  true
}

// Removes every key, and returns how many there were. The collection keeps its run number, and the
// handles that it has given out lead nowhere, for good.
pub fn Groups.clear(edit self) -> ignorable Size {
  claim terminates
  claim never panics
  claim result == (old self).key_count() and @holds_nothing()

  count = @key_count()
  @directory = Directory.new()
  @partition = Partition.new()
  @handles.end_all_groups()
  @next_birth = 0
  count
}

// Puts a key in a group of its own. Returns false if it was already alone.
pub fn Groups.split_off(edit self, key: K) -> ignorable Bool fails UnknownKey {
  claim terminates
  claim never panics except [new_node]
  claim fails == not (old self).has(key)
  claim if succeeds { result == not (old self).is_alone(key) and @is_alone(key) }
  claim if succeeds and result { @handle(key) is none } else { @answers_like(old self) }
  claim @treats_others_like(old self, key) and @has_keys_of(old self)

  member = @node(key)
  root = @partition.forest.find(member)
  proof lone_member_is_alone(self, key, member, root)
  if @partition.forest.member_count(root) == 1 { return false }
  _ = @isolate(key, member, root)
  true
}

// Moves one key into the group of another. Returns false if they were already together.
pub fn Groups.move(edit self, key: K, to: K) -> ignorable Bool fails UnknownKey {
  claim terminates
  claim never panics except [new_node, next_rank]
  claim fails == not ((old self).has(key) and (old self).has(to))
  claim if succeeds {
    result == not (old self).together(key, to) and @together(key, to)
  }

  claim (succeeds and result) or @answers_like(old self)
  claim if succeeds {
    @has_tidied(old self, to) and (result or @has_tidied(old self, key))
  }

  claim @treats_others_like(old self, key) and @has_keys_of(old self)

  (member, host) = (@node(key), @node(to))
  source = @partition.find_and_tidy(member)
  target = @partition.find_and_tidy(host)

  // Tidying changed no answer.
  prove @answers_like(old self)
  if source == target { return false }

  // No step disturbs another key. Saying so for each one keeps the proof quick.
  prove @treats_others_like(old self, key)
  alone = @isolate(key, member, source)
  spec isolated = self
  @join(target, alone)

  // The key's leaving disturbed no other.
  prove isolated.treats_others_like(old self, key)

  // Nor did its arrival.
  prove @treats_others_like(isolated, key)
  true
}

// Returns the current handle of a key's group. It stays the same until that group is absorbed or
// loses its last member. A group only gets a handle when it's first asked for one.
pub fn Groups.handle_of(edit self, key: K) -> Handle fails UnknownKey {
  claim terminates
  claim never panics except [next_serial]
  claim fails == not (old self).has(key)
  claim if succeeds { @handle(key) == result and @leads_to(result, key) }
  claim if succeeds { @has_tidied(old self, key) }
  claim if succeeds and (old self).handle(key) is none {
    @has_just_issued(old self, result)
  } else {
    @answers_like(old self)
  }

  root = @partition.find_and_tidy(@node(key))
  @handles.current_or_issue(root)
}

// Returns a handle's group, or the one that absorbed it. It's none once that group has ended.
pub fn Groups.group(self, handle: Handle) -> Group<K>? {
  claim terminates
  claim never panics
  claim if result is some(group) {
    identical(group.groups, self) and every key: K { group.includes(key) == @leads_to(handle, key) }
  } else {
    every key: K { not @leads_to(handle, key) }
  }

  Group { groups: self, root: try @handles.root(handle) }
}

// Returns the current handle of the group that a handle leads to. Two handles lead to the same
// group exactly when they have the same current one.
pub fn Groups.current_handle(self, handle: Handle) -> Handle? {
  claim terminates
  claim never panics
  claim (result is none) == @leads_nowhere(handle)
  claim every key: K {
    @leads_to(handle, key) == (result is not none and result == @handle(key))
  }

  @handles.current(try @handles.root(handle))
}

// Frees the record of an old handle, which then leads nowhere. Returns false, and changes nothing,
// if the handle is current or already leads nowhere.
pub fn Groups.forget_handle(edit self, handle: Handle) -> ignorable Bool {
  claim terminates
  claim never panics
  claim result == (old @handles).is_old(handle)
  claim @has_groups_of(old self) and every key: K { @handle(key) == (old self).handle(key) }
  claim every other: Handle {
    if result and other == handle { @leads_nowhere(other) } else { @leads_like(old self, other) }
  }

  @handles.forget(handle)
}

// Forgets all the old handles, and keeps the current ones.
pub fn Groups.forget_old_handles(edit self) {
  claim terminates
  claim never panics
  claim @has_groups_of(old self) and every key: K { @handle(key) == (old self).handle(key) }
  claim every handle: Handle {
    if (old @handles).is_old(handle) {
      @leads_nowhere(handle)
    } else {
      @leads_like(old self, handle)
    }
  }

  @handles.forget_old()
}

pub fn Group.size(self) -> Size {
  claim terminates
  claim never panics

  @groups.partition.forest.member_count(@root)
}

// Returns the member that was added to the collection first.
pub fn Group.oldest(self) -> K {
  claim terminates
  claim never panics
  claim @includes(result)
  claim every key: K {
    if @includes(key) { @groups.born(result) <= @groups.born(key) }
  }

  @groups.directory.key(@groups.partition.rosters.oldest(@root))
}

// Returns the members, oldest first.
pub fn Group.members(self) -> List<K> {
  claim terminates
  claim never panics
  claim every key: K { result.has(key) == @includes(key) }
  claim result.all_distinct(key => key) and result.size == @size()
  claim every i in 1..result.size { @groups.born(result[i - 1]) <= @groups.born(result[i]) }

  rosters = @groups.partition.rosters
  var members = rosters.members(@root)
  proof forest.member_count_is_list_size(@groups.partition.forest, @root, members)
  members.sort_by_int(member => rosters.birth(member))
  prove every member in members { @groups.directory.is_occupied(member) }
  members.map(member => copy @groups.directory.key(member))
}

// How many vacant nodes the group holds, which is never more than its size. It's for monitoring,
// and is the one answer that tidying and rebuilding change.
pub fn Group.vacant_nodes(self) -> Size {
  claim terminates
  claim never panics
  claim result == @groups.partition.forest.vacant_in(@root) and result <= @size()

  @groups.partition.forest.vacant_count(@root)
}

// Every live key belongs to exactly one group, and any other key to none.
pub proof fn groups_never_overlap<K: Key + Copy + Owned>(groups: Groups<K>, a: K, b: K, c: K) {
  claim groups.together(a, a) == groups.has(a)
  claim groups.together(a, b) == groups.together(b, a)
  claim if groups.together(a, b) and groups.together(b, c) { groups.together(a, c) }
}

// Collections with different run numbers never give out the same new handle.
pub proof fn runs_share_no_new_handle<K: Key + Copy + Owned>(
  a: Groups<K>,
  b: Groups<K>,
  handle: Handle,
) {
  require a.run() != b.run()

  claim not (a.handles.may_issue(handle) and b.handles.may_issue(handle))
}

fn Groups.node(self, key: K) -> Node fails UnknownKey {
  @directory.nodes.get(key) else fail UnknownKey {}
}

fn Groups.find(self, key: K) -> Node? {
  claim result == @root(key)

  @partition.forest.find(try @directory.nodes.get(key))
}

fn Groups.join(edit self, keeper: Node, absorbed: Node) {
  proved require keeper != absorbed
    and @partition.has_group(keeper)
    and @partition.has_group(absorbed)
  claim @has_keys_of(old self) and @has_storage_of(old self) and @revives_no_handle_of(old self)
  claim identical(@directory, old @directory)
  claim @partition.forest.keeps_shortcuts_of(old @partition.forest)
  claim every a: K {
    every b: K {
      @together(a, b) == is_joined((old self).root(a), (old self).root(b), keeper, absorbed)
    }
  }

  claim every handle: Handle {
    every key: K {
      @leads_to(handle, key)
        == is_joined((old @handles).root(handle), (old self).root(key), keeper, absorbed)
    }
  }

  claim every key: K {
    @handle(key)
      == if is_joined((old self).root(key), keeper, keeper, absorbed) {
        (old @handles).current(keeper) else (old @handles).current(absorbed)
      } else {
        (old self).handle(key)
      }
  }

  root = @partition.merge(keeper, absorbed)
  @handles.merge(keeper, absorbed, root)
}

// This isn't a method, since the directory is out of step until the caller has updated it.
fn leave(edit partition: Partition, edit handles: Handles, member: Node, root: Node) {
  proved require partition.home(member) == root and handles.is_valid()
  proved require every handle: Handle {
    if handles.root(handle) is some(home) { partition.has_group(home) }
  }

  claim handles.is_valid() and handles.serials_used == old handles.serials_used
  claim partition.is_without(old partition, member)
  claim partition.forest.keeps_shortcuts_of(old partition.forest)
  claim every node: Node {
    if partition.home(node) is some(home) { handles.current(home) == (old handles).current(home) }
  }

  claim every handle: Handle {
    handles.root(handle)
      == if (old handles).root(handle) is some(home) and partition.has_group(home) {
        some(home)
      } else {
        none
      }
  }

  partition.remove(member, root)
  if partition.forest.member_count(root) == 0 { handles.end_group(root) }
}

// Takes a key out of its group, and returns the new node where it's alone. It keeps its age.
fn Groups.isolate(edit self, key: K, member: Node, root: Node) -> Node {
  proved require @directory.nodes.get(key) == member and @partition.home(member) == root
  claim @has_keys_of(old self) and @handles.serials_used == old @handles.serials_used
  claim if (old self).is_compact() { @is_compact() }
  claim @revives_no_handle_of(old self)
  claim @root(key) == result and @handles.current(result) is none
  claim every other: K {
    other == key or (@root(other) == (old self).root(other) and @root(other) != result)
  }

  claim @treats_others_like(old self, key)
  claim every other: K {
    if other != key and (old self).has_tidied(old self, other) { @has_tidied(old self, other) }
  }

  birth = @partition.rosters.birth(member)
  leave(edit @partition, edit @handles, member, root)
  alone = @partition.add(birth)
  @directory.put(key, alone)
  alone
}

fn Groups.compact_if_sparse(edit self) {
  claim @answers_like(old self)
    and @is_compact()
    and @handles.serials_used == old @handles.serials_used
  claim @revives_no_handle_of(old self)

  if @stored_nodes() <= max_nodes_per_key * @key_count() + spare_nodes { return }
  (compact, new_roots) = @partition.compacted(@directory.nodes.values())
  @partition = compact
  @directory.renumber()
  @handles.renumber(new_roots)
}
