# groups
Disjoint sets whose members can be removed, moved or split off after they've been merged. It's a Stet package for long-running programs that merge clusters of keys, and later correct them one key at a time.

Add it to your project with `stet add PATH/TO/THIS/FOLDER local/groups`.

```stet
import local/groups { Groups }

fn main() {
  var people = Groups<Text>.new()
  for name in ["ann", "bo", "cy", "di"] { people.add(name) }
  handle = people.handle_of("bo")

  people.merge("ann", "bo")  // Ann's group absorbs Bo's, and the handle follows.
  people.merge("bo", "cy")
  people.remove("bo")  // Ann and Cy stay together.
  people.move("di", to: "cy")
  people.split_off("ann")

  if people.group(handle) is some(group) {
    Console.print("{group.members().join(" and ")}, of whom {group.oldest()} is older")
  }
}
```
That prints `cy and di, of whom cy is older`. demo/main.stet is a longer example. A key can be any owned value that a Map accepts and that can be copied.

| Call | What it does |
|-|-|
| `Groups<K>.new(run)` | Makes an empty collection. The run number is 0 if you leave it out. |
| `add(key)` | Adds a key in a group of its own. |
| `merge(a, b)` | Has the group of `a` absorb that of `b`. |
| `remove(key)` | Deletes a key. |
| `clear()` | Removes every key, and returns how many there were. The run number stays. |
| `move(key, to: other)` | Moves one key into the group of another. |
| `split_off(key)` | Puts one key in a group of its own. |
| `has(key)`, `are_together(a, b)`, `key_count()` | Ask about keys. |
| `group_of(key)`, `group(handle)` | Return a group to read, or none. It has `size()`, `oldest()` and `members()`, which lists the oldest first. |
| `groups()` | Lists every group, by the age of its oldest member, oldest first. |
| `group_count()`, `old_handle_count()` | Count the groups and the old handles, in constant time. |
| `handle_of(key)` | Returns the current handle of a key's group. |
| `current_handle(handle)` | Returns the current handle of the group that a handle leads to, or none. |
| `forget_handle(handle)`, `forget_old_handles()` | Free the records of old handles. |
| `stored_nodes()`, a group's `vacant_nodes()` | Report on storage, for monitoring. |
| `"{handle}"`, `Handle.read(text)` | Write a handle as text, and read it back, or return none. |
| `save()`, `Groups<K>.load(bytes, run)` | Turn a collection into a snapshot, and back. |

`add`, `merge`, `remove`, `move` and `split_off` return whether they changed anything. `merge`, `move`, `split_off` and `handle_of` fail with `UnknownKey` if a key isn't there. The oldest member is the one that was added first. A key keeps its age until it's removed.

## Handles
A group's handle stays the same while members come and go. When the group is absorbed, its handle becomes an *old* one, and leads to the group that absorbed it. When a group loses its last member, all of its handles lead nowhere, for good. `clear()` does that to every group, and the handles that you take afterwards are new ones. So use it to start over: a new collection with the same run number would give out the earlier handles again.

Collections tell their handles apart by their run numbers, so give each collection its own. A copy in memory shares its original's, and so do two collections that were both left with 0. Between those, a handle may lead to an unrelated group, and nothing tells you so. So only use a handle with a copy that was made after you got it. In particular, if you undo changes by going back to an earlier copy, throw away the handles that you've taken since.

A group only gets a handle if you ask for one. Each old handle keeps a small record until its group ends or you forget it, and never expires by itself. `old_handle_count()` says how many there are. So if you keep taking handles of groups that are then absorbed, now and then replace the ones that you've stored by their `current_handle`, and call `forget_old_handles()`.

## Saving and restarting
`save()` returns bytes for you to store. The package itself uses no files, clock or randomness. Each time that this program starts, it carries on from its last save.

```stet
import error
import io
import local/groups { Groups, Handle }

// Returns a run number that's greater than `after` and than every earlier one. It's stored before
// it's used, so a crash can't repeat it.
fn new_run(after: Int) -> Int {
  var run = after
  io.update("people.run", stored => {
    last = (stored else "0").to_int() else fail error.other("people.run is damaged")
    run = max(last, after) + 1
    "{run}".into_bytes()
  })

  run
}

fn open_people() -> Groups<Text> {
  // Even a first start needs one. Counting from the clock skips those of runs that used the time.
  run = new_run(after: Clock.now().ms())
  saved = io.read("people.snapshot") catch io.Error { reason: :missing, .. } {
    return Groups.new(run)
  }

  Groups<Text>.load(saved, run) catch :stale_run(saved_run) {
    Groups<Text>.load(saved, new_run(after: saved_run))
  }
}

fn main() {
  var people = open_people()

  // This handle's text would come from your database, where an earlier run put it.
  if Env.args() is [text] and Handle.read(text) is some(handle) {
    Console.print(people.group(handle)?.oldest() else "that group is gone")
  }

  people.add("ann")
  Console.print("{people.handle_of("ann")}")  // At most 40 ASCII characters.
  io.save("people.snapshot", people.save())
}
```
It won't build until you allow it its two files. In your package.stet, add this line to the block that begins `limits src/main.stet`:

```
  may edit people.run, people.snapshot
```
A loaded collection has the keys, groups, ages and handles of the saved one, and no vacant nodes. Whatever happened after the save is lost. So a handle that has died since then works again, and one that was given out since then leads nowhere.

**Never repeat a run number.** A handle is a run number and a serial number. If two runs share a number, they give out the same handles, and one that your database kept from the first silently leads to an unrelated group in the second. Loading refuses a number that isn't greater than the saved collection's, but it can't know of a run that crashed before it saved. So the saved number plus one isn't safe. Nor is the start time, since a clock can go back. A counter that you store before you use it is, as people.run is above. Keep that file, even if you go back to an older snapshot. If it's missing, the program counts on from the clock or the snapshot, whichever is greater, and can't know of a run that crashed with a greater number still.

With text or whole-number keys, saving needs at most about twice the snapshot's size on top of the collection, counting the snapshot itself, plus 200 bytes for each key and handle. Half a million text keys of 1,000 bytes take 555 MB, and saving them raises that to 1,540 MB, for a snapshot of 480 MB.

`save` fails with a `SaveError`, and then changes nothing:

| Case | Why |
|-|-|
| `:largest_run` | The run number is the largest Int, so there's no greater one to load the snapshot with. Every other call still works. |
| `:lossy_key` | A key that's in the collection wouldn't read back as itself. Text and whole numbers always do. If both cases apply, you get `:largest_run`. |

`load` fails with a `LoadError`:

| Case | Why |
|-|-|
| `:unreadable` | The bytes are cut short, added to or changed, aren't a snapshot, or hold another kind of key. |
| `:unknown_version(version)` | They're undamaged, but in a format that this version doesn't know. |
| `:stale_run(saved_run)` | Your run number isn't greater than the saved collection's. |

The checksum catches accidents, and isn't a signature. Someone who can rewrite a snapshot can make it hold any valid collection. Later versions will read today's snapshots and handle texts.

### Your own kinds of key
Text and every type of whole number can be saved as they are. Any other key works with every call but `save` and `load`, until you give it two lines:

```stet
import bytes { Bytes }
import local/groups { KeyKind }

data Account { shop: Int, name: Text }
Account is Bytes { is_saved = true }
Account is KeyKind { kind = "shop account" }
```
The kind's name goes in each snapshot, and has to match when it's loaded, so choose your own and keep it. A key's type can't `skip` a field, or contain itself. `save` reads each such key back, and fails while any comes back changed, as "Ann" would from a type that writes itself in lower case. For a tuple or someone else's type, declare a record or a `distinct` type. `stet doc BYTES SCHEMAS` says how such a type is written, and how it may change later.

**Say `is_saved = true` from the start, and in every later version.** It puts the key's version in each snapshot, along with those of any records inside it, so loading applies each upgrade since the save exactly once. Say it too on any other type of yours that's saved with such keys in it. To give the account a second version, replace the lines above with these:

```stet
import bytes { Bytes }
import local/groups { KeyKind }

data Account { region: Text, shop: Int, name: Text }
Account is Bytes {
  is_saved = true
  version = 2
  fn upgrade(take old: AccountV1) -> Account {
    Account { region: "EU", shop: old.shop, name: old.name }
  }
}

Account is KeyKind { kind = "shop account" }

data AccountV1 { shop: Int, name: Text }
AccountV1 is Bytes
```
An upgrade mustn't overflow, or make two keys equal, since a snapshot that held both would be unreadable. Stet checks both once you've run `stet accept` (`stet doc HOW.migrate`).

**A snapshot that was saved without `is_saved = true` doesn't say which version its keys have.**
- If the key and the records inside it are still at their first version, just add the option. Nothing is lost.
- If any was saved at a later version, the snapshot only loads rightly while the declaration stays as it is. With the option added, its keys count as version 1, and are upgraded again. With a new version and no option, they miss the upgrade. Stet refuses either build if you have a saved/ folder, and nothing warns you if you don't. To carry on, give the key a new type, such as `AccountKey`, at version 1 and with the option. It needs the same kind, and the fields that were saved, with new types for any versioned records among them. Then run the `stet accept … Account=AccountKey` that Stet asks for.

## How it works
Each group is a union-find tree (src/forest.stet), with a pairing heap of its members by age (src/rosters.stet). A member that leaves a tree leaves a vacant node behind, if others hang from it. Changes shorten the paths that they walk, and free the vacant nodes that nothing hangs from any more. A call that would leave a group with more vacant nodes than members rebuilds that group, and one that would leave the storage mostly unused compacts all of it.

Merging takes nearly constant time. Removing, moving and splitting off take logarithmic time, as does merging two groups that both have handles. Forgetting takes constant time for each old handle that's forgotten. Those are amortized, so a single call that rebuilds or compacts takes linear time. Reading changes nothing, and walks a path of logarithmic length, though `members()` also lists and sorts the group. With a million Int keys, a change takes 0.2 to 2 µs (bench/main.stet), and a key about 95 bytes. Compacting hashes every key that's left, so one huge key slows the removals in a small collection. Clearing only frees memory, in linear time at most. It takes about 15 ms for a million Text keys with handles, where removing each takes 0.6 s.

A snapshot lists the keys by age and the handles that work, each with a label for its group (src/snapshot.stet, src/key_map.stet), inside an envelope with a version, a size and a checksum (src/envelope.stet). Listing the groups and saving visit every key, and sort. Loading takes linear time. A million Int keys save in 0.2 s and load in 0.3 s, or in 0.5 s and 0.8 s if each has a handle.

## What's proved
These rules are proved for Int and Text keys. Other kinds of key run the same code, but are only tested. The proofs take Stet's standard library as given, and say nothing of time, bytes or running out of memory, which includes a Map's limit of 2^32 - 1 entries.

**Groups**
- Removing, moving or splitting off a key never changes whether two other keys are together, or their ages or handles. The key itself ends up where you asked.
- Every live key belongs to exactly one group, and any other key to none.
- A merge joins the two groups that you named, and no others.
- A group's members are exactly the keys in it, once each and oldest first. Its size is their number, and none of them is older than its oldest.
- `groups()` lists each group once, by the age of its oldest member, and `group_count()` is their number.
- `clear()` returns how many keys there were, and keeps the run number. It leaves no keys, groups, stored nodes or working handles.

**Handles.** The first two rules are about one collection's calls, and don't cover going back to an earlier copy or snapshot.
- Old handles lead to the group that absorbed them, and `old_handle_count()` is their number.
- A new handle is never one that was given out before. A handle whose group has ended, or that was forgotten, never leads anywhere again. Both hold after `clear()` too.
- Collections with different run numbers never give out the same new handle. If another run's handle leads nowhere in a collection, it never will there.
- A handle's text reads back as that handle, different handles have different texts, and no other text reads as one.

**Snapshots**
- Saving Int or Text keys fails exactly when the run number is the largest Int.
- What was saved loads under any greater run number, of which there's at least one, and fails with `:stale_run` under any other.
- The loaded collection has the same keys and groups, and an older key is still older. Each handle leads where it did, and each group has the same current handle, or still none.
- A snapshot is unreadable if it's cut short, has bytes added or has any one byte changed.
- Any bytes that load, even forged ones, give a collection that keeps all these rules from then on. It starts with one node for each key, and with handles only from lower run numbers.

**Storage**
- No call leaves a group with more vacant nodes than members, or a vacant node that nothing hangs from.
- Tidying, rebuilding and compacting change no answer, apart from `stored_nodes()` and `vacant_nodes()`.
- `merge` and `handle_of` tidy each key that you name, and `move` tidies `to`: the key then hangs straight from the root that its group had before the call.
- No call leaves more than four nodes stored for each key, plus eight, and no table of keys or nodes has more entries than that. A handle only has a record while it leads somewhere. That the tables give back their spare room is only tested.

**Failures**
- `merge`, `move`, `split_off` and `handle_of` fail exactly when a key is unknown, and then change no key, group or handle.
- Every call ends, even `load` on forged bytes. A call can only panic when one of three counts reaches its limit (src/limits.stet): 2^32 for the nodes stored, which takes about two billion keys; 2^63 for the serial number of a key or a handle; and 256 for a tree's rank, which is a bound on its height. That serial numbers and ranks stay far below their limits, in normal use or after loading a forgery, is only tested.

## What's only tested
- **Bytes.** With Int keys, the heap holds at most 1,000 bytes for each live key and 1,200 for each working handle, plus 2,000, as thousands of keys and handles come and go (tests/memory.tests). That counts every table's spare room. A cleared collection holds no more than a new one. Saving stays within the limit above, plus 10 KB. Whether the runtime hands freed memory back to the system isn't checked.
- **Snapshots.** That one holds nothing of a removed key, and is small once most keys have left; that another kind of key, or an unknown version, is refused as such; that other kinds of key can be saved; and that the first version's snapshots and handle texts are still read (tests/snapshot_bytes.tests, tests/handle_text.tests). Loading the densest snapshots of Int keys that were tried takes at most 100 bytes for each of theirs, plus 20,000, and forged counts and labels take no room. A key of your own with a large optional field can take far more.
- **Lossy keys.** Saving fails for a key exactly when one of your own wouldn't read back (tests/lossy_keys.tests).
- **Upgrades.** A key that's declared as above gets each upgrade exactly once, whether or not you keep it in other saved data (test/upgrades.sh, tests/upgraded_keys.tests).
- **The restart program.** Whatever the clock says, and through crashes and power losses, it carries on from its last save and repeats no run number (restart/main.tests). test/restart.sh builds it as it's shown.
- **Carrying on.** Each call is proved by itself. That a whole history of calls, saves and returns to earlier snapshots gives the right answers is tested against the plain model. That a cleared collection saves the same bytes as a new one, and that clearing leaves a copy alone, is in tests/clearing.tests.
- **The rest of tidying.** A change shortens the whole way from a key to its root, and not just the key's own link. Removing or splitting off a key tidies the way that it leaves, as moving one does (tests/tidying.tests).
- **Work.** With 16 times the keys, a call takes at most twice the steps on average, in the shapes that tests/work.tests tries. Those include every call on a few keys among many others, and listing, saving and loading, counted for each key. Clearing takes at most a tenth of the steps of removing each key. test/large.stet takes a million keys through the built package. The times, the megabytes and the 95 bytes above were only measured.
- **The words of the claims.** They use `has`, `key_count` and the lookups of handles, so a slip there would change them too. tests/model.tests compares every call's answers with a plain model that shares no code with the package.
