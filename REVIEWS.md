# Reviews

## 2027-01-08, at e428738
**No bug was found.**

### What was tried
All of it was done through callers that aren't committed.
- 1.2 million random calls on 3 to 300 keys, with clears, saves and returns to earlier snapshots. Every answer matched a model written for this review.
- 3 million forged snapshots with a correct checksum. None panicked, and the 55,192 that loaded could be listed, saved again and emptied. A huge forged count, deep nesting and misspelled handle texts were refused.
- Saving a dozen kinds of a caller's own key, such as tuples, variants, nested optionals, times and handles. Each came back exactly. Old snapshots load rightly after the key's type gets a new version and an `upgrade`. A key with a `skip`, or one that contains itself, doesn't compile with `save`.
- A million keys that differ only in their high bits, the extreme run numbers, steady turnover, splitting off the oldest again and again, draining a group by moves, and a million clears. None took more than about 2 s.
- The README's two programs, in a project that added the package, with a restart and a snapshot that was cut short.

### For the owner to decide
README.md or NOTES.md allows each of these, but each could hurt a user. The worst are first.
1. **A handle can lead to an unrelated group, with no warning.** Add ann and bo, and copy the collection. Take ann's handle in the original, and bo's in the copy. In the copy, ann's handle now leads to bo. The same happens between two loads of one snapshot under one run number, and between two collections made by a plain `new()`. Should `new` require a run number?
2. **`save()` can return a snapshot that won't load, with no warning.** Take a key of your own whose `StandIn` writes it in lower case, against the README's advice. "Ann" is loaded as "ann". With both "Ann" and "ann" in the collection, saving succeeds, and loading says that the whole snapshot is `:unreadable`. Should saving check that such keys read back?
3. **A collection whose run number is the largest Int can be saved, but never loaded,** since no number is greater. Should that number be refused at the start?
4. **Old handles grow without limit.** With two keys, split one off, take its handle and merge it back, a million times. The program peaks at about 105 MB, and the snapshot is 9.9 MB. After `forget_old_handles()` it's 46 bytes. You've already decided that they never expire.
5. **Loading a wide key of your own takes more than the README's 100 bytes for each byte.** With 100,000 keys of `{ id: Int, cert: [u8; 2048]? }`, none of which has a cert, a 1.3 MB snapshot peaks at about 415 MB. The README's figure was measured on Int keys.
6. **One huge key slows a small collection.** Adding and removing 12 short keys, 1,000 times over, takes 4 ms, but 2.6 s beside a key of 10 MB.

The open question in NOTES.md does no harm. After `clear()`, earlier handles lead nowhere, even when their keys come back and the collection is saved and loaded.

### What's called proved
- README.md called it proved that a collection can number 2^63 keys before it panics. No claim says where that count starts, or how fast it rises. In a scratch copy that started it near the limit, `stet prove` and all 111 tests passed, and adding and removing five million keys panicked. The committed code counts rightly, so only the README needs correcting.
- `stet prove` says that 14 lines aren't proved, "since this program doesn't build their code". That seems to hide no gap. It refused a false step planted on one of those lines, and a wrong order planted in `groups()` and in `save()`.

## 2027-01-08, at a332098
**No bug was found.** This review looked where the one above didn't, and didn't go through what's called proved.

### What was tried
All of it was done through callers that aren't committed.
- 600,000 random steps on two collections, one of which was saved and loaded after every step. They always gave the same answers.
- 23 sets of keys chosen to hash or encode alike, of up to 300,000 each: mirrored pairs, long texts that differ only in the middle, runs of NULs, lists split in different places, empty records and fields with defaults. Each came back exactly from a snapshot, and none took 2 s in all. Keys of `()`, `Int?` and a tree 1,000 levels deep work too, unsaved.
- One group of 20 million keys, saved, loaded and then emptied oldest first, in 17 s. A snapshot of 2.2 GB loads. One of over 4 GB wasn't tried, for lack of memory.
- A caller built by `stet release`, in which eight tasks share a collection and save it as they go, and handles pass through JSON.
- Changing a collection while holding one of its groups. That doesn't compile, so there's no stale answer or hidden copy.
- The package's tests, with `--js` and with `--wasm`. Those that can run there pass.
- Whether memory goes back to the system. With a million Text keys and handles, a process of about 400 MB falls to under 40 MB after `clear()`, and to 63 MB after removing all but ten.

### For the owner to decide
These are in addition to the six above. The worst are first.
1. **A key type that's already past its first version can't be upgraded again, if it has only the README's two lines.** Take an `Account` at `version = 2`, which the caller also keeps inside another saved type, and save a collection of them. The snapshot doesn't record the keys' version. At `version = 3`, Stet refuses the build, and says to add `is_saved = true`. With that added, it refuses again, and says to take it out. Going round it does harm:
   - After the `stet accept … Account:same` that the first error offers, the old snapshot is `:unreadable`.
   - With `is_saved = true` and no saved/ folder, it builds, and the first upgrade is silently applied again. Mine added 100 to `shop`, so shop 103 was loaded as 203.

   Going from version 1 to 2 works, once `is_saved = true` is added, and versions are recorded from then on. Should the README's example have `Account is Bytes { is_saved = true }`?
2. **Saving takes nearly four times the collection's memory at its peak,** if the keys are long, and README.md doesn't say so. Half a million Text keys of 1 KB take 554 MB, and `save()` raises that to 2,050 MB, for a snapshot of 506 MB. So a service can hold a collection that it hasn't the memory to save.
3. **One start with a wrong clock can stop the README's program from starting again.** It takes its run number from the clock. A snapshot saved under a time in 2100 is refused with `:stale_run` once the clock is right. Nothing is lost, and the error gives the number, but the caller has to find another source of run numbers for good.
4. **A single removal can pause a service.** The slowest took 63 ms while emptying a group of a million keys, and 376 ms with 20 million. README.md says that one call may take linear time, but gives only the average figures.
