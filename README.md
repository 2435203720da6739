# groups
Disjoint sets whose members can be removed, moved or split off after they've been merged. It's a Stet package for long-running programs that merge clusters of keys, and later correct them one key at a time.

Add it to your project with `stet add PATH/TO/THIS/FOLDER local/groups`.

```stet
import local/groups { Groups }

fn main() {
  var people = Groups<Text>.new()
  for name in ["ann", "bo", "cy", "di"] { people.add(name) }
  handle = people.handle_of("bo")

  people.merge("ann", "bo")  // Ann's group absorbs Bo's, and the handle follows.
  people.merge("bo", "cy")
  people.remove("bo")  // Ann and Cy stay together.
  people.move("di", to: "cy")
  people.split_off("ann")

  if people.group(handle) is some(group) {
    Console.print("{group.members().join(" and ")}, of whom {group.oldest()} is older")
  }
}
```
That prints `cy and di, of whom cy is older`. demo/main.stet is a longer example. A key can be any owned value that a Map accepts and that can be copied.

| Call | What it does |
|-|-|
| `add(key)` | Adds a key in a group of its own. |
| `merge(a, b)` | Has the group of `a` absorb that of `b`. |
| `remove(key)` | Deletes a key. |
| `move(key, to: other)` | Moves one key into the group of another. |
| `split_off(key)` | Puts one key in a group of its own. |
| `has(key)`, `are_together(a, b)`, `key_count()` | Ask about keys. |
| `group_of(key)`, `group(handle)` | Return a group to read, or none. It has `size()`, `oldest()` and `members()`, which lists the oldest first. |
| `handle_of(key)` | Returns the current handle of a key's group. |
| `current_handle(handle)` | Returns the current handle of the group that a handle leads to, or none. |
| `forget_handle(handle)`, `forget_old_handles()` | Free the records of old handles. |
| `stored_nodes()`, a group's `vacant_nodes()` | Report on storage, for monitoring. |

The first five return whether they changed anything. `merge`, `move`, `split_off` and `handle_of` fail with `UnknownKey` if a key isn't there. The oldest member is the one that was added first. A key keeps its age until it's removed.

## Handles
A group's handle stays the same while members come and go. When the group is absorbed, its handle becomes an *old* one, and leads to the group that absorbed it. When a group loses its last member, all of its handles lead nowhere, for good. Use a handle only with the collection that it came from.

A group only gets a handle if you ask for one. Each old handle keeps a small record until its group ends or you forget it. So if you keep taking handles of groups that are then absorbed, now and then replace the ones that you've stored by their `current_handle`, and call `forget_old_handles()`.

## How it works
Each group is a union-find tree (src/forest.stet), with a pairing heap of its members by age (src/rosters.stet). A member that leaves a tree leaves a vacant node behind, if others hang from it. Changes shorten the paths that they walk, and free the vacant nodes that nothing hangs from any more. A call that would leave a group with more vacant nodes than members rebuilds that group, and one that would leave the storage mostly unused compacts all of it.

Merging takes nearly constant time. Removing, moving and splitting off take logarithmic time, as does merging two groups that both have handles. Those are amortized, so a single call that rebuilds or compacts takes linear time. Reading changes nothing, and walks a path of logarithmic length, though `members()` also lists and sorts the group. With a million Int keys, a change takes 0.2 to 1.5 µs (bench/main.stet), and a key about 95 bytes.

## What's proved
- Removing, moving or splitting off a key never changes whether two other keys are together, or their ages or handles. The key itself ends up where you asked.
- Every live key belongs to exactly one group, and any other key to none.
- A merge joins the two groups that you named, and no others.
- A group's members are exactly the keys in it, once each and oldest first. Its size is their number, and none of them is older than its oldest.
- Old handles lead to the group that absorbed them, and a new handle is never one that was given out before.
- No call leaves a group with more vacant nodes than members. Tidying, rebuilding and compacting change no answer, apart from the two reports on storage.
- No call leaves more than four nodes stored for each key, plus eight.
- The four calls that can fail do so exactly when a key is unknown, and then change no key, group or handle.

The proofs are checked for Int and Text keys, and are about calls that return. That calls do return, without a panic, is only tested, by comparison with a plain model (tests/model.tests) and on a million keys (test/large.stet). Indexes and counts are checked at run time, so a collection that needed more than 2^32 nodes, which takes over two billion keys, would panic. Times and memory in bytes, including that of handles, were only measured.
