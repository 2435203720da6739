// Lasting names for groups, whose roots change as they're merged.
//
// A group has no record here until it's asked for a handle, so merges alone never make this grow.
import ./forest { Node }

// No number is issued twice, so a dead handle can't come to lead to another group.
pub type Handle { number: Int }

pub Handle is Equal

// All the handles that lead to one group: its current one, and those of the groups that it
// absorbed.
type Lineage { root: Node, current: Handle, handles: Set<Handle> }

// The number of the handle that a lineage began with.
type LineageId = Int

pub type Handles {
  lineages: Map<LineageId, Lineage> = Map(),
  by_handle: Map<Handle, LineageId> = Map(),
  by_root: Map<Node, LineageId> = Map(),
  issued: Int = 0,
}

pub fn Handles.new() -> Handles { Handles {} }

// Returns the root of the group that a handle leads to.
pub fn Handles.root(self, handle: Handle) -> Node? {
  @lineages.get(try @by_handle.get(handle))?.root
}

// Returns a group's current handle, if it has one yet.
pub fn Handles.current(self, root: Node) -> Handle? {
  @lineages.get(try @by_root.get(root))?.current
}

pub fn Handles.current_or_issue(edit self, root: Node) -> Handle {
  if @current(root) is some(current) { return current }
  id = @issued
  @issued += 1
  handle = Handle { number: id }
  @lineages[id] = Lineage { root, current: handle, handles: Set.of([handle]) }
  @by_handle[handle] = id
  @by_root[root] = id
  handle
}

// Records that two groups became the one at `root`. The keeper's handle stays current. If it has
// none, it inherits the absorbed group's.
pub fn Handles.merge(edit self, keeper: Node, absorbed: Node, root: Node) {
  id = match (@by_root.swap_remove(keeper), @by_root.swap_remove(absorbed)) {
    (some(first), some(second)) => @join_lineages(first, second)
    (some(only), none) | (none, some(only)) => only
    (none, none) => return
  }

  @lineages[id].root = root
  @by_root[root] = id
}

// Records that a group has lost its last member.
pub fn Handles.end_group(edit self, root: Node) {
  id = @by_root.swap_remove(root) else return
  for handle in @lineages[id].handles { @by_handle.swap_remove(handle) }
  @lineages.swap_remove(id)
}

// The smaller lineage moves into the larger, which costs amortized logarithmic time for each
// handle. In return there are no chains of old handles, so any one of them can be dropped by
// itself.
fn Handles.join_lineages(edit self, keeper: LineageId, absorbed: LineageId) -> LineageId {
  is_keeper_larger = @lineages[keeper].handles.size >= @lineages[absorbed].handles.size
  (larger, smaller) = if is_keeper_larger { (keeper, absorbed) } else { (absorbed, keeper) }
  @lineages[larger].current = @lineages[keeper].current
  moved = @lineages.swap_remove(smaller) else panic("a root's lineage is stored")
  for handle in moved.handles { @by_handle[handle] = larger }
  @lineages[larger].handles.add_all(moved.handles)
  larger
}
