// The terms that the public claims are written in, apart from those about saving, which are in
// proofs/saving.stet. None of this is compiled.
part of groups

// The root of a key's group, or none if the key isn't there. The other terms are built on it.
spec fn Groups.root(self, key: K) -> Node? { @partition.home(try @directory.nodes.get(key)) }

pub spec fn Groups.together(self, a: K, b: K) -> Bool {
  @root(a) is not none and @root(a) == @root(b)
}

pub spec fn Groups.is_alone(self, key: K) -> Bool {
  every other: K { @together(key, other) == (other == key) }
}

// When a key was added. A smaller number is older.
pub spec fn Groups.born(self, key: K) -> Int {
  if @directory.nodes.get(key) is some(node) { @partition.born(node) } else { 0 }
}

// The current handle of a key's group, if it has one yet.
pub spec fn Groups.handle(self, key: K) -> Handle? { @handles.current(try @root(key)) }

// Whether a handle leads to a key's group.
pub spec fn Groups.leads_to(self, handle: Handle, key: K) -> Bool {
  @root(key) is not none and @handles.root(handle) == @root(key)
}

pub spec fn Groups.leads_nowhere(self, handle: Handle) -> Bool { @handles.root(handle) is none }

pub spec fn Groups.run(self) -> Int { @handles.run }

pub spec fn Groups.is_compact(self) -> Bool { @stored_nodes() <= 4 * @key_count() + 8 }

// It has no keys, groups, nodes or working handles.
pub spec fn Groups.holds_nothing(self) -> Bool {
  @key_count() == 0
    and @group_count() == 0
    and @old_handle_count() == 0
    and @stored_nodes() == 0
    and (every key: K { not @has(key) })
    and every handle: Handle { @leads_nowhere(handle) }
}

pub spec fn Group.includes(self, key: K) -> Bool { @groups.root(key) == @root }

// The next terms compare a collection with what it was before a call.

pub spec fn Groups.has_keys_of(self, before: Groups<K>) -> Bool {
  @key_count() == before.key_count() and every key: K {
    @has(key) == before.has(key) and @born(key) == before.born(key)
  }
}

pub spec fn Groups.has_groups_of(self, before: Groups<K>) -> Bool {
  @has_keys_of(before) and every a: K {
    every b: K { @together(a, b) == before.together(a, b) }
  }
}

pub spec fn Groups.leads_like(self, before: Groups<K>, handle: Handle) -> Bool {
  every key: K { @leads_to(handle, key) == before.leads_to(handle, key) }
}

// No key has come or gone, or changed its age, its company or its handles.
pub spec fn Groups.answers_like(self, before: Groups<K>) -> Bool {
  @has_groups_of(before)
    and (every key: K { @handle(key) == before.handle(key) })
    and every handle: Handle { @leads_like(before, handle) }
}

// The same as `answers_like`, for all the keys but one.
pub spec fn Groups.treats_others_like(self, before: Groups<K>, changed: K) -> Bool {
  every key: K {
    if key != changed {
      @has(key) == before.has(key)
        and @born(key) == before.born(key)
        and (every other: K {
          other == changed or @together(key, other) == before.together(key, other)
        })
        and @handle(key) == before.handle(key)
        and every handle: Handle { @leads_to(handle, key) == before.leads_to(handle, key) }
    }
  }
}

// The group of `a` has absorbed that of `b`, and no other group has changed.
pub spec fn Groups.is_merge_of(self, before: Groups<K>, a: K, b: K) -> Bool {
  @has_keys_of(before) and every key: K {
    if before.together(key, a) or before.together(key, b) {
      (every other: K {
        @together(key, other) == (before.together(other, a) or before.together(other, b))
      })
        and @handle(key) == (before.handle(a) else before.handle(b))
        and every handle: Handle {
          @leads_to(handle, key) == (before.leads_to(handle, a) or before.leads_to(handle, b))
        }
    } else {
      (every other: K { @together(key, other) == before.together(key, other) })
        and @handle(key) == before.handle(key)
        and every handle: Handle { @leads_to(handle, key) == before.leads_to(handle, key) }
    }
  }
}

// The handle is one of this run's that nobody has had before, and nothing else has changed.
pub spec fn Groups.has_just_issued(self, before: Groups<K>, handle: Handle) -> Bool {
  @has_groups_of(before)
    and before.handles.may_issue(handle)
    and not @handles.may_issue(handle)
    and (every key: K { @leads_to(handle, key) or @handle(key) == before.handle(key) })
    and every other: Handle { other == handle or @leads_like(before, other) }
}

// Each handle that led nowhere still does, unless it was this run's and still to be given out.
pub spec fn Groups.revives_no_handle_of(self, before: Groups<K>) -> Bool {
  every handle: Handle {
    if not before.handles.may_issue(handle) and before.leads_nowhere(handle) {
      @leads_nowhere(handle)
    }
  }
}

// The key hangs straight from the root that its group had, so no vacant node is left between them.
pub spec fn Groups.has_tidied(self, before: Groups<K>, key: K) -> Bool {
  @directory.nodes.get(key) is some(node)
    and before.root(key) is some(root)
    and @partition.forest.hangs_from(node, root)
}
