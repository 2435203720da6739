// Why a loaded collection answers as the saved one did: one snapshot describes them both.
part of groups

spec fn Groups.has_roots(self, roots: Set<Node>) -> Bool {
  every root: Node { roots.has(root) == @partition.has_group(root) }
}

// The Map that a snapshot of these entries holds. Only proofs call it, but a spec can't build a
// Map.
fn as_map<K: Key + Copy + Owned>(entries: [Entry<K>]) -> Map<K, Label> {
  require entries.size < 1 << 32
  claim terminates
  claim never panics
  claim if entries.all_distinct(entry => copy entry.key) { key_map.lists(entries, result) }

  var keys = Map<K, Label>()
  for entry in entries { keys[copy entry.key] = entry.label }

  keys
}

spec fn Groups.has_labeled_keys(self, keys: Map<K, Label>, roots: Set<Node>) -> Bool {
  keys.size == @key_count()
    and (every key: K { keys.has(key) == @has(key) })
    and (every key, label in keys { label < roots.size and @root(key) == roots.key_at(label) })
    and every j in 0..keys.size {
      every i in 0..j { @born(keys.key_at(i)) <= @born(keys.key_at(j)) }
    }
}

spec fn Groups.has_labeled_handles(self, labels: Map<Handle, Label>, roots: Set<Node>) -> Bool {
  (every handle: Handle { labels.has(handle) == (@handles.root(handle) is not none) })
    and (every handle, label in labels {
      label < roots.size and @handles.root(handle) == roots.key_at(label)
    })
    and every j in 0..labels.size {
      every i in 0..j {
        @handles.is_old(labels.key_at(j)) or not @handles.is_old(labels.key_at(i))
      }
    }
}

proof fn labeling_describes<K: Key + Copy + Owned>(
  groups: Groups<K>,
  saved: Snapshot<K>,
  roots: Set<Node>,
) {
  require groups.has_roots(roots), saved.run == groups.run()
  require groups.has_labeled_keys(saved.keys, roots),
    groups.has_labeled_handles(saved.handles, roots)

  claim groups.is_described_by(saved) and saved.is_sound()

  prove every _, label in saved.handles { saved.keys.values().has(label) } by {
    spec member = groups.partition.rosters.oldest(roots.key_at(label))
    prove groups.root(groups.directory.key(member)) == roots.key_at(label)
    prove saved.keys.get(groups.directory.key(member)) == label
  }
}

proof fn loading_undoes_saving<K: Key + Copy + Owned>(loaded: Groups<K>, decoded: Snapshot<K>) {
  require loaded.is_described_by(decoded), loaded.is_freshly_loaded(loaded.run())

  claim every source: Groups<K> {
    every saved: Snapshot<K> {
      if source.is_described_by(saved) and decoded.is_like(saved) { loaded.is_reload_of(source) }
    }
  }

  prove every source: Groups<K> {
    every saved: Snapshot<K> {
      if source.is_described_by(saved) and decoded.is_like(saved) { loaded.is_reload_of(source) }
    }
  } by {
    like_snapshot_describes(source, decoded, saved)
    description_settles_answers(source, loaded, decoded)
  }
}

proof fn like_snapshot_describes<K: Key + Copy + Owned>(
  groups: Groups<K>,
  a: Snapshot<K>,
  b: Snapshot<K>,
) {
  require groups.is_described_by(b), a.is_like(b)

  claim groups.is_described_by(a)
}

proof fn description_settles_answers<K: Key + Copy + Owned>(
  source: Groups<K>,
  loaded: Groups<K>,
  saved: Snapshot<K>,
) {
  require source.is_described_by(saved),
    loaded.is_described_by(saved),
    loaded.is_freshly_loaded(loaded.run())

  claim loaded.is_reload_of(source)

  prove every key: K { loaded.handle(key) == source.handle(key) } by {
    prove if source.handle(key) is some(handle) { source.leads_to(handle, key) }
    prove if loaded.handle(key) is some(handle) { loaded.leads_to(handle, key) }
  }
}
