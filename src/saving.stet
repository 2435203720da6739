// Turns a collection into a snapshot, and back. Both go by nodes, and never look up one key for
// another's sake, since a huge key in a large group would then take quadratic time.
part of groups

// A group's label is its position in the list of groups.
fn Groups.encode<K: Key + Copy + Owned + KeyKind + Bytes<Anywhere>>(self) -> List<u8> {
  claim @is_saved_in(result)

  roots = Set.of(@partition.roots_by_age())
  (keys, handles) = (@labeled_keys(roots), @labeled_handles(roots))
  spec saved = Snapshot { kind: K.kind, run: @run(), keys: as_map(keys), handles }
  proof labeling_describes(self, saved, roots)
  snapshot.encode(@handles.run, keys, handles)
}

fn Groups.labeled_keys(self, roots: Set<Node>) -> List<LabeledKey<K>> {
  proved require @has_roots(roots)
  claim key_map.lists(result, as_map(result)) and @has_labeled_keys(as_map(result), roots)

  var members = @directory.nodes.values()
  members.sort_by_int(member => @partition.rosters.birth(member))
  prove every member in members { @directory.is_occupied(member) }
  prove members.all_distinct(member => copy @directory.key(member))
  prove every key: K {
    if @directory.nodes.get(key) is some(node) { members.has(node) and @directory.key(node) == key }
  }

  entries = members.map(member => LabeledKey {
    key: @directory.key(member),
    label: label_of(@partition.forest.find(member), roots),
  })

  spec keys = as_map(entries)
  prove entries.all_distinct(entry => copy entry.key)
  prove keys.size == members.size
  prove every i, member in members { @directory.nodes.get(keys.key_at(i)) == member }
  entries
}

fn Groups.labeled_handles(self, roots: Set<Node>) -> Map<Handle, Label> {
  proved require @has_roots(roots)
  claim @has_labeled_handles(result, roots)

  Map.of(@handles.all(), handle => (handle, label_of(@handles.root(handle), roots)))
}

fn label_of(root: Node?, roots: Set<Node>) -> Label {
  if root is some(node) and roots.position(node) is some(position) { return u32(position) }
  panic("every group is listed")
}

fn restored<K: Key + Copy + Owned>(take saved: Snapshot<K>, run: Int) -> Groups<K> {
  proved require saved.is_sound() and saved.run < run
  claim result.is_described_by(old saved) and result.is_freshly_loaded(run)

  (partition, roots) = Partition.of(saved.keys.values())
  var handles = Handles.new(run)
  for at in 0..saved.handles.size {
    invariant handles.is_valid() and handles.run == run and handles.serials_used <= at
    invariant every handle: Handle {
      handles.root(handle)
        == if saved.handles.position(handle) is some(i) and i < at {
          roots.get(saved.handles.value_at(i))
        } else {
          none
        }
    }

    invariant every i in 0..at {
      roots.get(saved.handles.value_at(i)) is some(root)
        and handles.current(root) is some(current)
        and saved.handles.position(current) is some(first)
        and first <= i
    }

    handles.restore(saved.handles.key_at(at), roots[saved.handles.value_at(at)])
  }

  next_birth = saved.keys.size
  Groups { directory: Directory.of(take saved.keys), partition, handles, next_birth }
}
