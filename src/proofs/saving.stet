// The terms of the claims about saving, and why a loaded collection answers as the saved one did:
// one snapshot describes them both. The public claims use the first three terms.
part of groups

// The bytes are a snapshot of this collection.
pub spec fn Groups.is_saved_in<K: Key + Copy + Owned + KeyKind + Bytes<Anywhere>>(
  self,
  sealed: [u8],
) -> Bool {
  any saved: Snapshot<K> {
    saved.is_spelled_by(sealed)
      and saved.is_sound()
      and saved.kind == K.kind
      and saved.run == @run()
      and @is_described_by(saved)
  }
}

// It has this run number, a node for each key and no others, and no two keys of one age. None of
// its handles is from this run.
pub spec fn Groups.is_freshly_loaded(self, run: Int) -> Bool {
  @run() == run
    and @stored_nodes() == @key_count()
    and (every a: K {
      every b: K {
        if @has(a) and @has(b) and a != b { @born(a) != @born(b) }
      }
    })
    and every handle: Handle { @leads_nowhere(handle) or handle.is_before(run) }
}

// It has the keys, groups and handles of the collection that was saved, and an older key is still
// older. Loading numbers the ages afresh, so only their order is kept.
pub spec fn Groups.is_reload_of(self, before: Groups<K>) -> Bool {
  @key_count() == before.key_count()
    and (every key: K {
      @has(key) == before.has(key) and @handle(key) == before.handle(key)
    })
    and (every a: K {
      every b: K { @together(a, b) == before.together(a, b) }
    })
    and (every a: K {
      every b: K {
        if @has(a) and @has(b) and before.born(a) < before.born(b) { @born(a) < @born(b) }
      }
    })
    and every handle: Handle {
      @leads_like(before, handle) and @leads_nowhere(handle) == before.leads_nowhere(handle)
    }
}

// The snapshot has this collection's keys, ages, groups and handles.
spec fn Groups.is_described_by(self, saved: Snapshot<K>) -> Bool {
  @key_count() == saved.keys.size
    and (every key: K { @has(key) == saved.keys.has(key) })
    and (every a: K {
      every b: K {
        @together(a, b) == (saved.keys.has(a) and saved.keys.get(a) == saved.keys.get(b))
      }
    })
    and (every a: K {
      every b: K {
        if saved.keys.position(a) is some(i) and saved.keys.position(b) is some(j) and i < j {
          @born(a) <= @born(b)
        }
      }
    })
    and (every handle: Handle { @leads_nowhere(handle) == not saved.handles.has(handle) })
    and (every handle: Handle {
      every key: K {
        @leads_to(handle, key)
          == (saved.handles.has(handle) and saved.handles.get(handle) == saved.keys.get(key))
      }
    })
    and every handle: Handle {
      every key: K {
        if @leads_to(handle, key) {
          @handle(key) is some(current)
            and saved.handles.position(current) is some(i)
            and saved.handles.position(handle) is some(j)
            and i <= j
        }
      }
    }
}

spec fn Groups.has_roots(self, roots: Set<Node>) -> Bool {
  every root: Node { roots.has(root) == @partition.has_group(root) }
}

// The Map that a snapshot of these entries holds. Only proofs call it, but a spec can't build a
// Map.
fn as_map<K: Key + Copy + Owned>(entries: [LabeledKey<K>]) -> Map<K, Label> {
  require entries.size < 1 << 32
  claim terminates
  claim never panics
  claim if entries.all_distinct(entry => copy entry.key) { key_map.lists(entries, result) }

  var keys = Map<K, Label>()
  for entry in entries { keys[copy entry.key] = entry.label }

  keys
}

spec fn Groups.has_labeled_keys(self, keys: Map<K, Label>, roots: Set<Node>) -> Bool {
  keys.size == @key_count()
    and (every key: K { keys.has(key) == @has(key) })
    and (every key, label in keys { label < roots.size and @root(key) == roots.key_at(label) })
    and every j in 0..keys.size {
      every i in 0..j { @born(keys.key_at(i)) <= @born(keys.key_at(j)) }
    }
}

spec fn Groups.has_labeled_handles(self, labels: Map<Handle, Label>, roots: Set<Node>) -> Bool {
  (every handle: Handle { labels.has(handle) == (@handles.root(handle) is not none) })
    and (every handle, label in labels {
      label < roots.size and @handles.root(handle) == roots.key_at(label)
    })
    and every j in 0..labels.size {
      every i in 0..j {
        @handles.is_old(labels.key_at(j)) or not @handles.is_old(labels.key_at(i))
      }
    }
}

proof fn labeling_describes<K: Key + Copy + Owned>(
  groups: Groups<K>,
  saved: Snapshot<K>,
  roots: Set<Node>,
) {
  require groups.has_roots(roots), saved.run == groups.run()
  require groups.has_labeled_keys(saved.keys, roots),
    groups.has_labeled_handles(saved.handles, roots)

  claim groups.is_described_by(saved) and saved.is_sound()

  prove every _, label in saved.handles { saved.keys.values().has(label) } by {
    spec member = groups.partition.rosters.oldest(roots.key_at(label))
    prove groups.root(groups.directory.key(member)) == roots.key_at(label)
    prove saved.keys.get(groups.directory.key(member)) == label
  }
}

proof fn loading_undoes_saving<K: Key + Copy + Owned>(loaded: Groups<K>, decoded: Snapshot<K>) {
  require loaded.is_described_by(decoded), loaded.is_freshly_loaded(loaded.run())

  claim every source: Groups<K> {
    every saved: Snapshot<K> {
      if source.is_described_by(saved) and decoded.is_like(saved) { loaded.is_reload_of(source) }
    }
  }

  prove every source: Groups<K> {
    every saved: Snapshot<K> {
      if source.is_described_by(saved) and decoded.is_like(saved) { loaded.is_reload_of(source) }
    }
  } by {
    like_snapshot_describes(source, decoded, saved)
    description_settles_answers(source, loaded, decoded)
  }
}

proof fn like_snapshot_describes<K: Key + Copy + Owned>(
  groups: Groups<K>,
  a: Snapshot<K>,
  b: Snapshot<K>,
) {
  require groups.is_described_by(b), a.is_like(b)

  claim groups.is_described_by(a)
}

proof fn description_settles_answers<K: Key + Copy + Owned>(
  source: Groups<K>,
  loaded: Groups<K>,
  saved: Snapshot<K>,
) {
  require source.is_described_by(saved),
    loaded.is_described_by(saved),
    loaded.is_freshly_loaded(loaded.run())

  claim loaded.is_reload_of(source)

  prove every key: K { loaded.handle(key) == source.handle(key) } by {
    prove if source.handle(key) is some(handle) { source.leads_to(handle, key) }
    prove if loaded.handle(key) is some(handle) { loaded.leads_to(handle, key) }
  }
}
