# Notes

## Open questions
None.

## Rules that must always hold
1. Removing, moving or splitting off a member never changes whether two other members are together.
2. Every live key belongs to exactly one group, and a removed key to none.
3. A merge joins the two groups that I named, and no others.
4. A group's size, members and oldest member are those of the keys that are in it now.
5. In the collection that gave it to me, my handle leads to its group, or to the group that absorbed it, and never to any other. Once it leads nowhere, it always will there. Loading a snapshot goes back to the handles that worked when it was saved.
6. I never find a group with more vacant nodes than members, and rebuilding never changes an answer.
7. Storage follows the keys that are there now and the handles that still work, however many have come and gone.
8. Vacant nodes are tidied by the changes that pass them, without waiting for a rebuild.
9. A loaded collection answers as the saved one did, and goes on doing so under the same calls, apart from the reports on nodes and the identity of new handles.
10. So long as I never repeat a run number, no save, crash or load makes a handle lead to an unrelated group.
11. No bytes, even forged ones, make loading crash, hang, take memory out of proportion to their length, or return a collection that breaks a rule.
12. A snapshot's size follows the live keys and working handles, and it holds nothing of a removed key.
13. Snapshots and handle texts that any version wrote are still read by later ones.
14. An emptied collection answers as a new one with its run number does, apart from the identity of new handles. No key, grouping or age from before shows in any later answer.
15. No upgrade is skipped or applied twice to a key that's declared as README.md shows.
16. If saving succeeds, there's a run number under which the snapshot loads, with exactly the keys, groups, ages and handles that I saved.
17. Saving fails only for the largest run number, or for a key that wouldn't read back as itself. A failed save changes nothing.
18. README.md's restart program carries on from its last save, and never repeats a run number, whatever the clock says.

## Other rules
- Adding a key that's already there keeps its group and its age. A key that's removed and added again is the youngest.
- An unknown key is together with nothing, not even itself. Removing one does nothing.
- Splitting off a key that's already alone keeps its group and its handle. Otherwise the handles stay with the members that it left.
- A group that has no handle yet inherits the current handle of a group that it absorbs.
- A current handle can't be forgotten.
- Old handles never expire by themselves.
- A group ends when its last member moves out, and isn't absorbed by the group that the member joins.
- Emptying a collection ends every group, so no handle from before leads anywhere there again, even if its keys come back. The numbering of handles carries on.
- Any Int can be a run number, even a negative one.
- README.md's restart program stops with an error if its counter file doesn't hold a number.
- A handle has just one text. Another spelling of its numbers, such as one with a plus sign, a leading zero or a space, is refused.
- Each type of whole number is its own kind of key, so a snapshot of u32 keys doesn't load as Int keys. An empty snapshot has a kind too.
- A damaged snapshot is unreadable, even if the damage is to its version. So is one with keys of another kind. Only a snapshot that can be read is refused for its run number.
