// Lasting names for groups, whose roots change as they're merged.
//
// A group has no record here until it's asked for a handle, so merges alone never make this grow.
import ./forest { Node }

// No number is issued twice, so a dead handle can't come to lead to another group.
pub type Handle { number: Int }

pub Handle is Equal

// All the handles that lead to one group: its current one, and those of the groups that it
// absorbed.
type Lineage { root: Node, current: Handle, handles: Set<Handle> }

// The number of the handle that a lineage began with.
type LineageId = Int

pub type Handles {
  lineages: Map<LineageId, Lineage> = Map(),
  by_handle: Map<Handle, LineageId> = Map(),
  by_root: Map<Node, LineageId> = Map(),
  issued: Int = 0,
  // How many handles have been dropped since the tables were last shrunk.
  dropped: Int = 0,
}

pub fn Handles.new() -> Handles { Handles {} }

// Returns the root of the group that a handle leads to.
pub fn Handles.root(self, handle: Handle) -> Node? {
  @lineages.get(try @by_handle.get(handle))?.root
}

// Returns a group's current handle, if it has one yet.
pub fn Handles.current(self, root: Node) -> Handle? {
  @lineages.get(try @by_root.get(root))?.current
}

pub fn Handles.current_or_issue(edit self, root: Node) -> Handle {
  if @current(root) is some(current) { return current }
  id = @issued
  @issued += 1
  handle = Handle { number: id }
  @lineages[id] = Lineage { root, current: handle, handles: Set.of([handle]) }
  @by_handle[handle] = id
  @by_root[root] = id
  handle
}

// Records that two groups became the one at `root`. The keeper's handle stays current. If it has
// none, it inherits the absorbed group's.
pub fn Handles.merge(edit self, keeper: Node, absorbed: Node, root: Node) {
  id = match (@by_root.swap_remove(keeper), @by_root.swap_remove(absorbed)) {
    (some(first), some(second)) => @join_lineages(first, second)
    (some(only), none) | (none, some(only)) => only
    (none, none) => return
  }

  @lineages[id].root = root
  @by_root[root] = id
}

// Records that a group has lost its last member.
pub fn Handles.end_group(edit self, root: Node) {
  id = @by_root.swap_remove(root) else return
  ended = @take_lineage(id)
  for handle in ended.handles { @by_handle.swap_remove(handle) }
  @note_dropped(ended.handles.size)
}

// Records that every group has a new root, which is listed at its old one.
pub fn Handles.renumber(edit self, new_roots: [Node?]) {
  @by_root.clear()
  for at in 0..@lineages.size {
    root = new_roots[@lineages.value_at(at).root] else panic("a handle's group has members")
    @lineages.value_at(at).root = root
    @by_root[root] = @lineages.key_at(at)
  }
}

// Drops a handle unless it's current, and returns whether it did.
pub fn Handles.forget(edit self, handle: Handle) -> Bool {
  id = @by_handle.get(handle) else return false
  if @lineages[id].current == handle { return false }
  @lineages[id].handles.swap_remove(handle)
  @by_handle.swap_remove(handle)
  @note_dropped(1)
  true
}

// Drops every handle that isn't current.
pub fn Handles.forget_old(edit self) {
  count = @by_handle.size
  @by_handle.retain((handle, id) => @lineages[id].current == handle)
  for at in 0..@lineages.size {
    edit lineage = @lineages.value_at(at)
    lineage.handles = Set.of([lineage.current])
  }

  @note_dropped(count - @by_handle.size)
}

// The smaller lineage moves into the larger, which costs amortized logarithmic time for each
// handle. In return there are no chains of old handles, so any one of them can be dropped by
// itself.
fn Handles.join_lineages(edit self, keeper: LineageId, absorbed: LineageId) -> LineageId {
  is_keeper_larger = @lineages[keeper].handles.size >= @lineages[absorbed].handles.size
  (larger, smaller) = if is_keeper_larger { (keeper, absorbed) } else { (absorbed, keeper) }
  @lineages[larger].current = @lineages[keeper].current
  moved = @take_lineage(smaller)
  for handle in moved.handles { @by_handle[handle] = larger }
  @lineages[larger].handles.add_all(moved.handles)
  larger
}

fn Handles.take_lineage(edit self, id: LineageId) -> Lineage {
  @lineages.swap_remove(id) else panic("a root's lineage is stored")
}

// A table keeps the room of what's removed from it. Shrinking them all takes time for each handle
// that's left, so it waits until more than that many have been dropped.
fn Handles.note_dropped(edit self, count: Int) {
  @dropped += count
  if @dropped <= @by_handle.size { return }
  @dropped = 0
  @by_handle.shrink_to_fit()
  @by_root.shrink_to_fit()
  @lineages.shrink_to_fit()
  for at in 0..@lineages.size { @lineages.value_at(at).handles.shrink_to_fit() }
}
