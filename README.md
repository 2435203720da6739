# groups
This Stet package keeps keys in disjoint groups, and lets you remove, move or split off a key after its group has been merged. Ordinary union-find can't do that. It's for long-running programs that merge clusters, such as the accounts of one customer, and later correct them one key at a time.

## Grouping keys
Add the package to your project with `stet add PATH/TO/THIS/FOLDER local/groups`, and put this in src/main.stet:

```stet
import local/groups { Groups }

fn main() {
  var people = Groups<Text>.new()
  for name in ["ann", "bo", "cy", "di"] { people.add(name) }
  handle = people.handle_of("bo")

  people.merge("ann", "bo")  // Ann's group absorbs Bo's, and the handle follows.
  people.merge("bo", "cy")
  people.remove("bo")  // Ann and Cy stay together.
  people.move("di", to: "cy")
  people.split_off("ann")

  if people.group(handle) is some(group) {
    Console.print("{group.members().join(" and ")}, of whom {group.oldest()} is older")
  }
}
```
That prints `cy and di, of whom cy is older`. demo/main.stet is a longer example.

A key can be any owned value that a Map accepts and that can be copied. A group's oldest member is the one that was added first, and a key keeps its age until it's removed.

| Call | What it does |
|-|-|
| `Groups<K>.new(run)` | Makes an empty collection. The run number is 0 if you leave it out. |
| `add(key)` | Adds a key in a group of its own. |
| `merge(a, b)` | Has the group of `a` absorb that of `b`. |
| `remove(key)` | Deletes a key. |
| `clear()` | Removes every key, and returns how many there were. The run number stays. |
| `move(key, to: other)` | Moves one key into the group of another. |
| `split_off(key)` | Puts one key in a group of its own. |
| `has(key)`, `are_together(a, b)`, `key_count()` | Ask about keys. |
| `group_of(key)`, `group(handle)` | Return a group to read, or none. It has `size()`, `oldest()` and `members()`, which lists the oldest first. |
| `groups()` | Lists every group, by the age of its oldest member, oldest first. |
| `group_count()`, `old_handle_count()` | Count the groups and the old handles, in constant time. |
| `handle_of(key)` | Returns the current handle of a key's group. |
| `current_handle(handle)` | Returns the current handle of the group that a handle leads to, or none. |
| `forget_handle(handle)`, `forget_old_handles()` | Free the records of old handles. |
| `stored_nodes()`, a group's `vacant_nodes()` | Report on storage, for monitoring. |

`add`, `merge`, `remove`, `move` and `split_off` return whether they changed anything. `merge`, `move`, `split_off` and `handle_of` fail with `UnknownKey` if a key isn't there.

### Handles
A handle is a name for a group, which stays the same while members come and go. A group only gets one if you ask. When the group is absorbed, its handle becomes an *old* one, and leads to the group that absorbed it. When a group loses its last member, or you call `clear()`, its handles lead nowhere, for good.

**Give each collection its own run number.** A handle is a run number and a serial number, so collections that share a run number give out the same handles. One's handle may then lead to an unrelated group in the other, and nothing tells you so.
- Two collections that were both left with 0 share a number.
- A copy shares its original's, so only use a handle with a copy that was made after you got it. If you go back to an earlier copy, throw away the handles that you've taken since.
- To start over, call `clear()`. A new collection with the same number would give out the earlier handles again.

**Old handles never expire by themselves,** and each takes memory. If you keep taking handles of groups that are then absorbed, now and then replace the ones that you've stored by their `current_handle`, and call `forget_old_handles()`.

## Saving and restarting
`save()` returns a snapshot as bytes, and `Groups<K>.load(bytes, run)` turns it back into a collection. `"{handle}"` is a handle's text, and `Handle.read(text)` reads that back, or returns none. Later versions will read today's snapshots and texts.

Storing them is up to you, as the package uses no files, clock or randomness. Each time that this program starts, it carries on from its last save.

```stet
import error
import io
import local/groups { Groups, Handle }

// Returns a run number that's greater than `after` and than every earlier one. It's stored before
// it's used, so a crash can't repeat it.
fn new_run(after: Int) -> Int {
  var run = after
  io.update("people.run", stored => {
    last = (stored else "0").to_int() else fail error.other("people.run is damaged")
    run = max(last, after) + 1
    "{run}".into_bytes()
  })

  run
}

fn open_people() -> Groups<Text> {
  // Even a first start needs one. Counting from the clock skips those of runs that used the time.
  run = new_run(after: Clock.now().ms())
  saved = io.read("people.snapshot") catch io.Error { reason: :missing, .. } {
    return Groups.new(run)
  }

  Groups<Text>.load(saved, run) catch :stale_run(saved_run) {
    Groups<Text>.load(saved, new_run(after: saved_run))
  }
}

fn main() {
  var people = open_people()

  // This handle's text would come from your database, where an earlier run put it.
  if Env.args() is [text] and Handle.read(text) is some(handle) {
    Console.print(people.group(handle)?.oldest() else "that group is gone")
  }

  people.add("ann")
  Console.print("{people.handle_of("ann")}")  // At most 40 ASCII characters.
  io.save("people.snapshot", people.save())
}
```
It won't build until you add this line to your package.stet, in the block that begins `limits src/main.stet`:

```
  may edit people.run, people.snapshot
```
A loaded collection has the keys, groups, ages and handles of the saved one. Whatever happened after the save is lost, so a handle that has died since then works again, and one that was given out since then leads nowhere.

**Never repeat a run number,** or a handle that you stored may lead to an unrelated group. Loading can't know of a run that crashed before it saved, so the saved number plus one isn't safe. Nor is the time, since a clock can go back. Store a counter before you use it, as the program does in people.run, and keep that file even if you go back to an older snapshot. Without it, the program counts on from the clock or the snapshot, and may repeat a crashed run's number.

`save` fails with a `SaveError`, and then changes nothing. `load` fails with a `LoadError`.

| Call | Case | Why |
|-|-|-|
| `save` | `:largest_run` | The run number is the largest Int, so there's no greater one to load with. Every other call still works. |
| `save` | `:lossy_key` | A key of your own wouldn't read back as itself. If both cases apply, you get `:largest_run`. |
| `load` | `:unreadable` | The bytes are damaged, aren't a snapshot, or hold another kind of key. |
| `load` | `:unknown_version(version)` | They're undamaged, but in a format that this version doesn't know. |
| `load` | `:stale_run(saved_run)` | Your run number isn't greater than the saved collection's. |

### Saving your own kind of key
Text and whole numbers can be saved as they are. Any other key needs two more lines before you can call `save` or `load`:

```stet
import bytes { Bytes }
import local/groups { KeyKind }

data Account { shop: Int, name: Text }
Account is Bytes { is_saved = true }
Account is KeyKind { kind = "shop account" }
```
The kind's name has to match when a snapshot is loaded, so choose your own and keep it. For a tuple or someone else's type, declare a record or a `distinct` type. `stet doc BYTES SCHEMAS` says how a type is written.

**Say `is_saved = true` from the start, and in every later version.** It puts the versions of the key and the records inside it in each snapshot, so that each upgrade is applied exactly once. Say it too on any other type of yours that's saved with such keys in it.

### Upgrading a key
To give the account a second version, replace the lines above with these:

```stet
import bytes { Bytes }
import local/groups { KeyKind }

data Account { region: Text, shop: Int, name: Text }
Account is Bytes {
  is_saved = true
  version = 2
  fn upgrade(take old: AccountV1) -> Account {
    Account { region: "EU", shop: old.shop, name: old.name }
  }
}

Account is KeyKind { kind = "shop account" }

data AccountV1 { shop: Int, name: Text }
AccountV1 is Bytes
```
An upgrade mustn't overflow, or make two keys equal, since a snapshot that held both would be unreadable. Stet checks both once you've run `stet accept` (`stet doc HOW.migrate`).

**A snapshot that was saved without `is_saved = true` doesn't say which version its keys have.**
- If the key and the records inside it are still at their first version, just add the option.
- Otherwise it only loads rightly while the declaration stays as it is. Adding the option upgrades the keys again, and adding a version without it skips the upgrade. Stet refuses either build if you have a saved/ folder, and nothing warns you if you don't. To carry on, give the key a new type, such as `AccountKey`, at version 1 and with the option. It needs the same kind, and the fields that were saved, with new types for any versioned records among them. Then run the `stet accept … Account=AccountKey` that Stet asks for.

## Costs and limits
The times are for a million keys, which are Ints unless it says otherwise. bench/main.stet measures them.
- **A change takes 0.2 to 2 µs on average.** Merging takes nearly constant time, or logarithmic time if both groups have handles. Removing, moving, splitting off and reading take logarithmic time, though `members()` and `groups()` also sort what they list. Forgetting a handle takes constant time.
- **A single change can take linear time,** when it rebuilds a group or compacts the storage. The slowest removal from one large group took about 20 ms, or 120 ms if every key had been given a handle. Compacting hashes every key, so one huge key slows the removals in a small collection.
- **Clearing** takes linear time at most. That's about 15 ms for Text keys with handles, where removing each takes 0.6 s.
- **Saving sorts the keys, and loading takes linear time.** They take 0.2 s and 0.3 s, or 0.5 s and 0.8 s if each key has a handle.
- **An Int key takes about 95 bytes.** With text or whole-number keys, saving takes up to twice the snapshot's size on top of the collection, counting the snapshot, plus 200 bytes for each key and handle. Half a million keys of 1,000 bytes take 555 MB, and 1,540 MB while they're saved in 480 MB.
- **Loading** Int keys took at most 100 bytes for each of the snapshot's, plus 20,000. A key of your own with a large optional field can take far more.
- **A saved key's type** can't `skip` a field, or contain itself. Saving fails while any key would come back changed, as "Ann" would from a type that writes itself in lower case.
- **The checksum isn't a signature.** Someone who can rewrite a snapshot can make it hold any valid collection.
- **A call panics if a count reaches its limit** (src/limits.stet). That's 2^32 for the nodes stored, which takes about two billion keys, 2^63 for the serial numbers of keys or handles, and 256 for a tree's rank, which bounds its height. A Map also holds at most 2^32 - 1 entries.

## What's proved
These rules are proved for Int and Text keys, one call at a time. The proofs take Stet's standard library as given, and say nothing of time or of running out of memory, which includes a full Map.

**Groups**
- Removing, moving or splitting off a key never changes whether two other keys are together, or their ages or handles. The key itself ends up where you asked.
- Every live key belongs to exactly one group, and any other key to none.
- A merge joins the two groups that you named, and no others.
- A group's size, members and oldest member are right. `members()` and `groups()` list each once, oldest first, and `group_count()` is right.
- `clear()` returns how many keys there were, keeps the run number, and leaves no keys, groups, nodes or working handles.
- `merge`, `move`, `split_off` and `handle_of` fail exactly when a key is unknown, and then change no key, group or handle.
- Every call ends, even `load` on forged bytes, and only panics at one of the three limits above.

**Handles**
- Old handles lead to the group that absorbed them, and `old_handle_count()` is their number.
- Unless you go back to an earlier copy or snapshot, a new handle is never one that was given out before, and a handle that has died never works again.
- Collections with different run numbers never give out the same new handle. If another run's handle leads nowhere in a collection, it never will there.
- A handle's text reads back as that handle, and no other text does.

**Snapshots**
- Saving fails exactly when the run number is the largest Int. What was saved loads under any greater run number, and fails with `:stale_run` under any other.
- The loaded collection has the same keys, groups and handles, and an older key is still older.
- A snapshot is unreadable if it's cut short, has bytes added or has any one byte changed.
- Any bytes that load, even forged ones, give a collection that keeps all these rules. It starts with one node for each key, and with handles only from lower run numbers.

**Storage.** Each group is a tree of nodes, and a key that leaves may leave a vacant one behind.
- No call leaves a group with more vacant nodes than members, or a vacant node that nothing hangs from.
- Tidying, rebuilding and compacting change no answer, apart from `stored_nodes()` and `vacant_nodes()`.
- `merge` and `handle_of` leave each key that you name hanging straight from the root that its group had, and `move` does so for `to`.
- No call leaves more than four nodes stored for each key, plus eight. A handle only has a record while it leads somewhere.

## What's only tested
- Whole histories of calls, saves and loads give the same answers as a plain model. That also checks `has`, `key_count` and the lookups of handles, which the proved rules are stated in.
- Other kinds of key work, are refused if they wouldn't read back, and get each upgrade exactly once.
- With Int keys, the heap holds at most 1,000 bytes for each key and 1,200 for each working handle, plus 2,000, counting spare room. A cleared collection holds no more than a new one. Loading stays within the figure above, and saving within 10 KB of its own. A forged count takes no room. Whether freed memory goes back to the system isn't checked.
- With 16 times the keys, a call takes at most twice the steps on average, in the shapes that were tried. The times, the megabytes and the 95 bytes above were only measured.
- A change tidies the whole way from a key to its root, even if the key is leaving.
- Five million keys and handles can come and go, and a million keys can form the tallest tree, without reaching a limit. Nothing checks how far off the limits on serial numbers and ranks still are.
- A snapshot holds nothing of a removed key, and another kind of key or an unknown version is refused. The first version's snapshots and handle texts are still read.
- The examples here run as shown. The restart program carries on from its last save and repeats no run number, through wrong clocks, crashes and power losses.
