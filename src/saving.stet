// Turns a collection into a snapshot, and back. Both go by nodes, and never look up one key for
// another's sake, since a huge key in a large group would then take quadratic time.
part of groups

// A group's label is its position in the list of groups.
fn Groups.to_snapshot(self, kind: Str) -> Snapshot<K> {
  roots = Set.of(@partition.roots_by_age())
  var members = @directory.nodes.values()
  members.sort_by_int(member => @partition.rosters.birth(member))
  keys = Map.of(
    members,
    member => (copy @directory.key(member), label_of(@partition.forest.find(member), roots)),
  )
  handles = Map.of(@handles.all(), handle => (handle, label_of(@handles.root(handle), roots)))
  Snapshot { kind, run: @handles.run, keys, handles }
}

fn label_of(root: Node?, roots: Set<Node>) -> Label {
  if root is some(node) and roots.position(node) is some(position) { return u32(position) }
  panic("every group is listed")
}

fn restored<K: Key + Copy + Owned>(take saved: Snapshot<K>, run: Int) -> Groups<K> {
  (partition, roots) = Partition.of(saved.keys.values())
  var handles = Handles.new(run)
  for handle, label in saved.handles { handles.restore(handle, roots[label]) }
  next_birth = saved.keys.size
  Groups { directory: Directory.of(take saved.keys), partition, handles, next_birth }
}
