// Turns a collection into a snapshot's contents, and back. Both go by nodes, and never look up one
// key for another's sake, since a huge key in a large group would then take quadratic time.
part of groups

// A group's label is its position in the list of groups.
fn Groups.to_contents<K: Key + Copy + Owned + KeyKind + Bytes<Anywhere>>(self) -> Contents {
  claim @is_held_in(result)

  roots = Set.of(@partition.roots_by_age())
  (keys, handles) = (@labeled_keys(roots), @labeled_handles(roots))
  contents = Contents { kind: K.kind, run: @handles.run, keys: key_map.write(keys), handles }
  proof labeling_describes(self, contents, keys, roots)
  contents
}

// Undoes `to_contents`, under a new run number. The contents may be forged.
fn Groups.from_contents<K: Key + Copy + Owned + KeyKind + Bytes<Anywhere>>(
  take contents: Contents,
  run: Int,
) -> Groups<K> fails LoadError {
  claim if succeeds { result.is_freshly_loaded(run) }
  claim every source: Groups<K> {
    if source.is_held_in(old contents) {
      if run <= source.run() {
        fails :stale_run(_)
      } else {
        succeeds and result.is_reload_of(source)
      }
    }
  }

  if contents.kind != K.kind { fail :unreadable }
  keys = key_map.read<K>(contents.keys) else fail :unreadable
  contents.keys = []  // This frees their bytes before the collection is built.
  if not contents.has_sound_handles(keys) { fail :unreadable }
  if run <= contents.run { fail :stale_run(contents.run) }
  loaded = restored(keys, contents.handles, run)
  proof loading_undoes_saving(loaded, contents.handles)
  loaded
}

// Returns the keys, oldest first. They're borrowed, since copies could take as much memory again.
fn Groups.labeled_keys(self, roots: Set<Node>) -> List<LabeledKey<K>> {
  proved require @has_roots(roots)
  claim @has_labeled_keys(result, roots)

  var members = @directory.nodes.values()
  members.sort_by_int(member => @partition.rosters.birth(member))
  prove every member in members { @directory.is_occupied(member) }
  prove members.all_distinct(member => copy @directory.key(member))
  prove every key: K {
    if @directory.nodes.get(key) is some(node) { members.has(node) and @directory.key(node) == key }
  }

  keys = members.map(member => LabeledKey {
    key: @directory.key(member),
    label: label_of(@partition.forest.find(member), roots),
  })

  prove every i, member in members { @directory.nodes.get(keys[i].key) == member }
  keys
}

fn Groups.labeled_handles(self, roots: Set<Node>) -> Map<Handle, Label> {
  proved require @has_roots(roots)
  claim @has_labeled_handles(result, roots)

  Map.of(@handles.all(), handle => (handle, label_of(@handles.root(handle), roots)))
}

fn label_of(root: Node?, roots: Set<Node>) -> Label {
  if root is some(node) and roots.position(node) is some(position) { return Label(position) }
  panic("every group is listed")
}

// Builds the collection in which keys and handles that share a label share a group.
fn restored<K: Key + Copy + Owned>(
  take keys: Map<K, Label>,
  handle_labels: Map<Handle, Label>,
  run: Int,
) -> Groups<K> {
  proved require every handle, label in handle_labels {
    handle.is_before(run) and keys.values().has(label)
  }

  claim result.is_freshly_loaded(run)
  claim every saved: List<LabeledKey<K>> {
    if key_map.lists(saved, old keys) { result.is_described_by(saved, handle_labels) }
  }

  (partition, roots) = Partition.of(keys.values())
  var handles = Handles.new(run)
  for at in 0..handle_labels.size {
    invariant handles.is_valid() and handles.run == run and handles.serials_used <= at
    invariant every handle: Handle {
      handles.root(handle)
        == if handle_labels.position(handle) is some(i) and i < at {
          roots.get(handle_labels.value_at(i))
        } else {
          none
        }
    }

    invariant every i in 0..at {
      roots.get(handle_labels.value_at(i)) is some(root)
        and handles.current(root) is some(current)
        and handle_labels.position(current) is some(first)
        and first <= i
    }

    handles.restore(handle_labels.key_at(at), roots[handle_labels.value_at(at)])
  }

  next_birth = keys.size
  Groups { directory: Directory.of(keys), partition, handles, next_birth }
}
