# Notes

## Rules that must always hold
1. Removing, moving or splitting off a member never changes whether two other members are together.
2. Every live key belongs to exactly one group, and a removed key to none.
3. A merge joins the two groups that I named, and no others.
4. A group's size, members and oldest member are those of the keys that are in it now.
5. My handle leads to its group, or to the group that absorbed it, and never to any other. That holds in the collection that gave it to me, and through any save, crash or load so long as I never repeat a run number. Once it leads nowhere, it always will, unless I load a snapshot that was saved while it worked.
6. I never find a group with more vacant nodes than members. Changes tidy the vacant nodes that they pass, without waiting for a rebuild, and rebuilding never changes an answer.
7. Storage, and a snapshot's size, follow the keys that are there now and the handles that still work, however many have come and gone. A snapshot holds nothing of a removed key.
8. An emptied collection answers as a new one with its run number does, apart from the identity of new handles. No key, grouping or age from before shows in any later answer.
9. Saving fails only for the largest run number, or for a key that wouldn't read back as itself. A failed save changes nothing.
10. If saving succeeds, there's a run number under which the snapshot loads, with exactly the keys, groups, ages and handles that I saved. The loaded collection goes on answering as the saved one would under the same calls, apart from the reports on nodes and the identity of new handles.
11. No bytes, even forged ones, make loading crash, hang, take memory out of proportion to their length, or return a collection that breaks a rule.
12. Snapshots and handle texts that any version wrote are still read by later ones.
13. No upgrade is skipped or applied twice to a key that's declared as README.md shows.
14. README.md's restart program carries on from its last save, and never repeats a run number, whatever the clock says.

## Other rules
- Adding a key that's already there keeps its group and its age.
- An unknown key is together with nothing, not even itself. Removing one does nothing.
- Splitting off a key that's already alone keeps its group and its handle. Otherwise the handles stay with the members that it left.
- A group that has no handle yet inherits the current handle of a group that it absorbs.
- A current handle can't be forgotten.
- A group ends when its last member moves out, and isn't absorbed by the group that the member joins.
- A run numbers its handles from 0, and carries on after `clear()`. Loading skips one number for each group that has a handle.
- Any Int can be a run number, even a negative one.
- Each type of whole number is its own kind of key, so a snapshot of u32 keys doesn't load as Int keys. An empty snapshot has a kind too.
- A damaged snapshot is unreadable, even if the damage is to its version. Only a snapshot that can be read is refused for its run number.
- README.md's restart program stops with an error if its counter file doesn't hold a number.
