// Lasting names for groups, whose roots change as they're merged.
//
// A group has no record here until it's asked for a handle, so merges alone never make this grow.
import ./forest { Node, is_one_to_one, merged }
import ./limits { next_serial }

// Tells apart the collections that a caller has made or loaded.
pub type Run = Int

// How many serial numbers a run has used.
pub type Count = Int where it >= 0

// A run gives each lineage that it starts the next of these. The count overflows before the largest
// Int is used.
type Serial = Count where it < Int.max_value()

// A new handle has the number of the lineage that it starts. No number is used twice in a run, so a
// dead handle can't come to lead to another group.
pub type Handle { internal readonly run: Run, number: Serial }

pub Handle is Equal

// Callers and snapshots store this text, so its form can never change.
pub Handle is Shown, FromText {
  fn text(self) -> Text { "{@run}:{@number}" }

  fn read(text: Str) -> Handle? {
    claim terminates
    claim never panics
    claim if result is some(handle) { "{handle}" == text }

    (run, number) = text.cut(':')
    handle = Handle { run: try run.to_int(), number: try Serial.of(try number?.to_int()) }

    // With a second spelling, such as "+1:07", texts that differ could be the same handle.
    if "{handle}" == text { handle } else { none }
  }
}

pub proof fn text_names_one_handle(a: Handle, b: Handle) {
  claim Handle.read("{a}") == a
  claim ("{a}" == "{b}") == (a == b)
}

pub spec fn Handle.is_before(self, run: Run) -> Bool { @run < run }

// All the handles that lead to one group: its current one, and those of the groups that it
// absorbed.
type Lineage { root: Node, current: Handle, handles: Set<Handle> }

pub type Handles {
  pub readonly run: Run,
  // Each is known by its serial number, here and in the next two tables.
  lineages: Map<Serial, Lineage> = Map(),
  by_handle: Map<Handle, Serial> = Map(),
  by_root: Map<Node, Serial> = Map(),
  // The handles that aren't current, so that forgetting them needn't visit the rest.
  old_handles: Set<Handle> = Set(),
  pub readonly serials_used: Count = 0,
  // How many handles have been dropped since the tables were last shrunk.
  dropped: Int = 0,
}

// Whether the numbering has gone past a handle, which may never have been given out. It's past all
// of an earlier run's.
pub spec fn Handles.has_passed(self, handle: Handle) -> Bool {
  handle.run < @run or (handle.run == @run and handle.number < @serials_used)
}

// Whether a handle is one of this run's that the numbering has yet to reach.
pub spec fn Handles.may_issue(self, handle: Handle) -> Bool {
  handle.run == @run and handle.number >= @serials_used
}

pub spec fn Handles.is_old(self, handle: Handle) -> Bool {
  @root(handle) is some(root) and @current(root) != handle
}

// The tables are shrunk before they've dropped more handles than they still have.
pub spec fn Handles.is_valid(self) -> Bool { @is_indexed() and 0 <= @dropped <= @by_handle.size }

// The indexes agree with the lineages.
spec fn Handles.is_indexed(self) -> Bool {
  @has_sound_lineages()
    and (every serial, lineage in @lineages { @by_root.get(lineage.root) == serial })
    and every root, serial in @by_root { @lineages.get(serial)?.root == root }
}

spec fn Handles.has_sound_lineages(self) -> Bool {
  (every serial, lineage in @lineages {
    serial < @serials_used and @by_handle.get(lineage.current) == serial
  })
    and (every handle, serial in @by_handle { @has_passed(handle) and @lineages.has(serial) })
    and (every handle: Handle {
      @old_handles.has(handle)
        == (@by_handle.get(handle) is some(serial) and @lineages.get(serial)?.current != handle)
    })
    and every serial, lineage in @lineages {
      every handle: Handle {
        lineage.handles.has(handle) == (@by_handle.get(handle) == serial)
      }
    }
}

pub fn Handles.new(run: Run) -> Handles {
  claim result.is_valid() and every handle: Handle { result.root(handle) is none }
  claim result.run == run
    and result.serials_used == 0
    and every root: Node { result.current(root) is none }

  Handles { run }
}

// Returns the root of the group that a handle leads to.
pub fn Handles.root(self, handle: Handle) -> Node? {
  @lineages.get(try @by_handle.get(handle))?.root
}

// Returns a group's current handle, if it has one yet.
pub fn Handles.current(self, root: Node) -> Handle? {
  @lineages.get(try @by_root.get(root))?.current
}

pub fn Handles.old_count(self) -> Size { @old_handles.size }

// Whether this is how many old handles there are.
pub spec fn Handles.counts_old(self, count: Int) -> Bool {
  count == @old_handles.size
    and every handle: Handle { @old_handles.has(handle) == @is_old(handle) }
}

pub fn Handles.current_or_issue(edit self, root: Node) -> Handle {
  proved require @is_valid()
  claim @is_valid() and @serials_used >= old @serials_used
  claim @root(result) == root and @current(root) == result
  claim if (old self).current(root) is some(current) {
    result == current
  } else {
    (old self).may_issue(result) and @has_passed(result)
  }

  claim every other: Handle { other == result or @root(other) == (old self).root(other) }
  claim every other: Node {
    other == root or @current(other) == (old self).current(other)
  }

  if @current(root) is some(current) { return current }
  serial = @take_serial()
  handle = Handle { run: @run, number: serial }
  @start_lineage(serial, handle, root)
  handle
}

// Returns every handle that leads somewhere, with the current ones first.
pub fn Handles.all(self) -> List<Handle> {
  proved require @is_valid()
  claim every handle: Handle { result.has(handle) == (@root(handle) is not none) }
  claim result.all_distinct(handle => handle)
  claim every j in 0..result.size {
    every i in 0..j { @is_old(result[j]) or not @is_old(result[i]) }
  }

  @lineages.map((_, lineage) => lineage.current) + @old_handles.keys()
}

// Has an earlier run's handle lead to a group. The first that a group gets is its current one, and
// starts a lineage. That takes a serial number of this run's, since the handle's own is only unique
// within its run. So a loaded collection's new handles don't start at 0, and callers can see that.
pub fn Handles.restore(edit self, handle: Handle, root: Node) {
  proved require @is_valid() and handle.run < @run and @root(handle) is none
  claim @is_valid() and @serials_used <= old @serials_used + 1
  claim every other: Handle {
    @root(other) == if other == handle { some(root) } else { (old self).root(other) }
  }

  claim @current(root) == ((old self).current(root) else handle)
  claim every other: Node {
    other == root or @current(other) == (old self).current(other)
  }

  if @by_root.get(root) is some(serial) {
    @lineages[serial].handles.add(handle)
    @by_handle[handle] = serial
    @old_handles.add(handle)
  } else {
    @start_lineage(@take_serial(), handle, root)
  }
}

// Records that two groups became the one at `root`. The keeper's handle stays current. If it has
// none, it inherits the absorbed group's.
pub fn Handles.merge(edit self, keeper: Node, absorbed: Node, root: Node) {
  proved require @is_valid() and keeper != absorbed and (root == keeper or root == absorbed)
  claim @is_valid() and @serials_used == old @serials_used
  claim every handle: Handle {
    @root(handle) == merged((old self).root(handle), keeper, absorbed, root)
  }

  claim @current(root) == ((old self).current(keeper) else (old self).current(absorbed))
  claim every other: Node {
    other == keeper or other == absorbed or @current(other) == (old self).current(other)
  }

  serial = match (@by_root.swap_remove(keeper), @by_root.swap_remove(absorbed)) {
    (some(first), some(second)) => @join_lineages(first, second)
    (some(only), none) | (none, some(only)) => only
    (none, none) => return
  }

  // Every other lineage is still found by its root, which is neither of these two.
  prove every other, lineage in @lineages { other == serial or @by_root.get(lineage.root) == other }
  @lineages[serial].root = root
  @by_root[root] = serial
}

// Records that a group has lost its last member.
pub fn Handles.end_group(edit self, root: Node) {
  proved require @is_valid()
  claim @is_valid() and @serials_used == old @serials_used
  claim every handle: Handle {
    @root(handle) == if (old self).root(handle) == root { none } else { (old self).root(handle) }
  }

  claim every other: Node {
    other == root or @current(other) == (old self).current(other)
  }

  serial = @by_root.swap_remove(root) else return
  ended = @take_lineage(serial)
  for handle in ended.handles {
    invariant every other: Handle {
      @by_handle.get(other)
        == if ended.handles.has(other) and not _rest.has(other) {
          none
        } else {
          (old @by_handle).get(other)
        }
    }

    invariant every other: Handle {
      @old_handles.has(other) == ((old @old_handles).has(other) and @by_handle.has(other))
    }

    @by_handle.swap_remove(handle)
    @old_handles.swap_remove(handle)
  }

  @note_dropped(ended.handles.size)
}

// Drops every handle, and frees the tables. The numbering carries on, or a handle that a caller has
// kept would come to lead to an unrelated group.
pub fn Handles.end_all_groups(edit self) {
  claim @is_valid() and @serials_used == old @serials_used and @run == old @run
  claim @old_count() == 0 and every handle: Handle { @root(handle) is none }

  self = Handles { run: @run, serials_used: @serials_used }
}

// Records that every group has a new root, which is listed at its old one.
pub fn Handles.renumber(edit self, new_roots: [Node?]) {
  proved require @is_valid() and is_one_to_one(new_roots)
  proved require every handle: Handle {
    if @root(handle) is some(root) { root < new_roots.size and new_roots[root] is not none }
  }

  claim @is_valid() and @serials_used == old @serials_used
  claim every handle: Handle {
    if (old self).root(handle) is some(root) {
      root < new_roots.size
        and @root(handle) == new_roots[root]
        and new_roots[root] is some(new_root)
        and @current(new_root) == (old self).current(root)
    } else {
      @root(handle) is none
    }
  }

  @by_root = Map()  // Clearing it would keep its spare room.
  for at in 0..@lineages.size {
    invariant @lineages.size == old @lineages.size
    invariant every i in 0..@lineages.size {
      @lineages.key_at(i) == (old @lineages).key_at(i)
        and @lineages.value_at(i).current == (old @lineages).value_at(i).current
        and identical(@lineages.value_at(i).handles, (old @lineages).value_at(i).handles)
    }

    invariant every i in at..@lineages.size {
      @lineages.value_at(i).root == (old @lineages).value_at(i).root
    }

    invariant every i in 0..at {
      (old @lineages).value_at(i).root < new_roots.size
        and new_roots[(old @lineages).value_at(i).root] == @lineages.value_at(i).root
        and @by_root.get(@lineages.value_at(i).root) == @lineages.key_at(i)
    }

    invariant every node, serial in @by_root {
      @lineages.position(serial) is some(i) and i < at and @lineages.value_at(i).root == node
    }

    prove (old self).root(@lineages.value_at(at).current) == @lineages.value_at(at).root
    root = new_roots[@lineages.value_at(at).root] else panic("a handle's group has members")
    @lineages.value_at(at).root = root
    @by_root[root] = @lineages.key_at(at)
  }
}

// Drops a handle unless it's current, and returns whether it did.
pub fn Handles.forget(edit self, handle: Handle) -> Bool {
  proved require @is_valid()
  claim @is_valid() and @serials_used == old @serials_used
  claim result == (old self).is_old(handle)
  claim every other: Handle {
    @root(other) == if result and other == handle { none } else { (old self).root(other) }
  }

  claim every root: Node { @current(root) == (old self).current(root) }

  if not @old_handles.swap_remove(handle) { return false }
  serial = @by_handle.swap_remove(handle) else panic("an old handle has a lineage")
  @lineages[serial].handles.swap_remove(handle)
  @note_dropped(1)
  true
}

// Drops every handle that isn't current.
pub fn Handles.forget_old(edit self) {
  proved require @is_valid()
  claim @is_valid() and @serials_used == old @serials_used
  claim every handle: Handle {
    @root(handle) == if (old self).is_old(handle) { none } else { (old self).root(handle) }
  }

  claim every root: Node { @current(root) == (old self).current(root) }

  handles = @old_handles.keys()
  for at, handle in handles {
    invariant every root: Node { @current(root) == (old self).current(root) }
    invariant every other: Handle {
      @root(other)
        == if (old self).is_old(other) and handles[..at].has(other) {
          none
        } else {
          (old self).root(other)
        }
    }

    _ = @forget(handle)
  }
}

fn Handles.take_serial(edit self) -> Serial {
  serial = @serials_used
  @serials_used = next_serial(serial)
  serial
}

fn Handles.start_lineage(edit self, serial: Serial, handle: Handle, root: Node) {
  @lineages[serial] = Lineage { root, current: handle, handles: Set.of([handle]) }
  @by_handle[handle] = serial
  @by_root[root] = serial
}

// The smaller lineage moves into the larger, which costs amortized logarithmic time for each
// handle. In return there are no chains of old handles, so any one of them can be dropped by
// itself.
fn Handles.join_lineages(edit self, keeper: Serial, absorbed: Serial) -> Serial {
  proved require @has_sound_lineages()
    and keeper != absorbed
    and @lineages.has(keeper)
    and @lineages.has(absorbed)
  claim @has_sound_lineages()
    and @serials_used == old @serials_used
    and identical(@by_root, old @by_root)
  claim @dropped == old @dropped and @by_handle.size == old @by_handle.size
  claim result == keeper or result == absorbed
  claim @lineages.has(keeper) == (result == keeper)
    and @lineages.has(absorbed) == (result == absorbed)
  claim @lineages.get(result)?.current == (old @lineages).get(keeper)?.current
  claim every other: Serial {
    other == keeper
      or other == absorbed
      or identical(@lineages.get(other), (old @lineages).get(other))
  }

  claim every handle: Handle {
    @by_handle.get(handle)
      == if (old @by_handle).get(handle) is some(was) and (was == keeper or was == absorbed) {
        some(result)
      } else {
        (old @by_handle).get(handle)
      }
  }

  is_keeper_larger = @lineages[keeper].handles.size >= @lineages[absorbed].handles.size
  (larger, smaller) = if is_keeper_larger { (keeper, absorbed) } else { (absorbed, keeper) }
  @old_handles.add(@lineages[absorbed].current)
  @lineages[larger].current = @lineages[keeper].current
  moved = @take_lineage(smaller)
  for handle in moved.handles {
    invariant @by_handle.size == old @by_handle.size
    invariant every other: Handle {
      @by_handle.get(other)
        == if moved.handles.has(other) and not _rest.has(other) {
          some(larger)
        } else {
          (old @by_handle).get(other)
        }
    }

    @by_handle[handle] = larger
  }

  @lineages[larger].handles.add_all(moved.handles)
  larger
}

fn Handles.take_lineage(edit self, serial: Serial) -> Lineage {
  @lineages.swap_remove(serial) else panic("a root's lineage is stored")
}

// A table keeps the room of what's removed from it. Shrinking them all takes time for each handle
// that's left, so it waits until more than that many have been dropped.
fn Handles.note_dropped(edit self, count: Size) {
  proved require @is_indexed() and @dropped >= 0
  claim @is_valid() and @serials_used == old @serials_used
  claim every handle: Handle { @root(handle) == (old self).root(handle) }
  claim every root: Node { @current(root) == (old self).current(root) }

  @dropped += count
  if @dropped <= @by_handle.size { return }
  @dropped = 0
  @by_handle.shrink_to_fit()
  @by_root.shrink_to_fit()
  @old_handles.shrink_to_fit()
  @lineages.shrink_to_fit()
  for at in 0..@lineages.size {
    invariant @is_valid()
    invariant every serial: Serial {
      @lineages.get(serial)?.root == (old @lineages).get(serial)?.root
    }

    invariant every serial: Serial {
      @lineages.get(serial)?.current == (old @lineages).get(serial)?.current
    }

    @lineages.value_at(at).handles.shrink_to_fit()
  }
}
