// The terms of the claims about saving, and why a loaded collection answers as the saved one did:
// one snapshot describes them both. The public claims use the first three terms.
part of groups

// The bytes are a snapshot of this collection.
pub spec fn Groups.is_saved_in<K: Key + Copy + Owned + KeyKind + Bytes<Anywhere>>(
  self,
  sealed: [u8],
) -> Bool {
  any contents: Contents { contents.is_spelled_by(sealed) and @is_held_in(contents) }
}

// It has this run number, a node for each key and no others, and no two keys of one age. None of
// its handles is from this run.
pub spec fn Groups.is_freshly_loaded(self, run: Int) -> Bool {
  @run() == run
    and @stored_nodes() == @key_count()
    and (every a: K {
      every b: K {
        if @has(a) and @has(b) and a != b { @born(a) != @born(b) }
      }
    })
    and every handle: Handle { @leads_nowhere(handle) or handle.is_before(run) }
}

// It has the keys, groups and handles of the collection that was saved, and an older key is still
// older. Loading numbers the ages afresh, so only their order is kept.
pub spec fn Groups.is_reload_of(self, before: Groups<K>) -> Bool {
  @key_count() == before.key_count()
    and (every key: K {
      @has(key) == before.has(key) and @handle(key) == before.handle(key)
    })
    and (every a: K {
      every b: K { @together(a, b) == before.together(a, b) }
    })
    and (every a: K {
      every b: K {
        if @has(a) and @has(b) and before.born(a) < before.born(b) { @born(a) < @born(b) }
      }
    })
    and every handle: Handle {
      @leads_like(before, handle) and @leads_nowhere(handle) == before.leads_nowhere(handle)
    }
}

// The contents are this collection's, and pass the checks that loading makes.
spec fn Groups.is_held_in<K: Key + Copy + Owned + KeyKind + Bytes<Anywhere>>(
  self,
  contents: Contents,
) -> Bool {
  contents.kind == K.kind and contents.run == @run() and any keys: List<LabeledKey<K>> {
    key_map.spells(contents.keys, keys)
      and contents.is_sound(keys.map(entry => entry.label))
      and @is_described_by(keys, contents.handles)
  }
}

// These are the collection's keys, by age, and its handles. They share a label just when they share
// a group, and a group's first handle is its current one.
spec fn Groups.is_described_by(self, keys: [LabeledKey<K>], handles: Map<Handle, Label>) -> Bool {
  @lists_keys_by_age(keys)
    and (every a in keys {
      every b in keys { @together(a.key, b.key) == (a.label == b.label) }
    })
    and (every handle: Handle { @leads_nowhere(handle) == not handles.has(handle) })
    and (every handle: Handle {
      every entry in keys {
        @leads_to(handle, entry.key) == (handles.get(handle) == entry.label)
      }
    })
    and every handle: Handle {
      every key: K {
        if @leads_to(handle, key) {
          @handle(key) is some(current)
            and handles.position(current) is some(i)
            and handles.position(handle) is some(j)
            and i <= j
        }
      }
    }
}

// Each key is listed once, and none after a younger one.
spec fn Groups.lists_keys_by_age(self, keys: [LabeledKey<K>]) -> Bool {
  keys.size == @key_count()
    and key_map.has_no_repeats(keys)
    and (every key: K {
      @has(key) == any entry in keys { entry.key == key }
    })
    and every j in 0..keys.size {
      every i in 0..j { @born(keys[i].key) <= @born(keys[j].key) }
    }
}

spec fn Groups.has_roots(self, roots: Set<Node>) -> Bool {
  every root: Node { roots.has(root) == @partition.has_group(root) }
}

spec fn Groups.has_labeled_keys(self, keys: [LabeledKey<K>], roots: Set<Node>) -> Bool {
  @lists_keys_by_age(keys) and every entry in keys {
    entry.label < roots.size and @root(entry.key) == roots.key_at(entry.label)
  }
}

spec fn Groups.has_labeled_handles(self, labels: Map<Handle, Label>, roots: Set<Node>) -> Bool {
  (every handle: Handle { labels.has(handle) == (@handles.root(handle) is not none) })
    and (every handle, label in labels {
      label < roots.size and @handles.root(handle) == roots.key_at(label)
    })
    and every j in 0..labels.size {
      every i in 0..j {
        @handles.is_old(labels.key_at(j)) or not @handles.is_old(labels.key_at(i))
      }
    }
}

proof fn labeling_describes<K: Key + Copy + Owned>(
  groups: Groups<K>,
  contents: Contents,
  keys: [LabeledKey<K>],
  roots: Set<Node>,
) {
  require groups.has_roots(roots), contents.run == groups.run()
  require groups.has_labeled_keys(keys, roots), groups.has_labeled_handles(contents.handles, roots)

  claim groups.is_described_by(keys, contents.handles)
  claim contents.is_sound(keys.map(entry => entry.label))

  prove every _, label in contents.handles {
    any entry in keys { entry.label == label }
  } by {
    spec member = groups.partition.rosters.oldest(roots.key_at(label))
    prove groups.root(groups.directory.key(member)) == roots.key_at(label)
  }
}

proof fn loading_undoes_saving<K: Key + Copy + Owned>(
  loaded: Groups<K>,
  handles: Map<Handle, Label>,
) {
  require loaded.is_freshly_loaded(loaded.run())

  claim every source: Groups<K> {
    every keys: List<LabeledKey<K>> {
      if source.is_described_by(keys, handles) and loaded.is_described_by(keys, handles) {
        loaded.is_reload_of(source)
      }
    }
  } by {
    description_settles_answers(source, loaded, keys, handles)
  }
}

proof fn description_settles_answers<K: Key + Copy + Owned>(
  source: Groups<K>,
  loaded: Groups<K>,
  keys: [LabeledKey<K>],
  handles: Map<Handle, Label>,
) {
  require source.is_described_by(keys, handles),
    loaded.is_described_by(keys, handles),
    loaded.is_freshly_loaded(loaded.run())

  claim loaded.is_reload_of(source)

  prove every key: K { loaded.handle(key) == source.handle(key) } by {
    prove if source.handle(key) is some(handle) { source.leads_to(handle, key) }
    prove if loaded.handle(key) is some(handle) { loaded.leads_to(handle, key) }
  }
}
