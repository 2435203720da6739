# Notes

## Open questions
- **Old handles against storage.** The spec wants old handles to keep working, and storage to follow the live population. A group that absorbs others forever can't have both, since each old handle needs a record. So a group gets a handle only when a caller asks for one, and an old handle works until its group ends or the caller forgets it. Storage follows the live keys plus those handles, so one key that has absorbed a million groups with handles holds tens of megabytes, and `stored_nodes()` doesn't show it. Should old handles expire by themselves instead?
- **Should a handle from another collection be refused?** A handle is only a serial number. In another collection, or in a copy that's older than the handle, it silently leads to whichever group gets that number there. Save a copy, take Cy's handle, go back to the copy and take Di's: Cy's handle now leads to Di. An id passed to `new` would tell collections apart, but not copies. A random part in each handle would tell both apart, but the package would then use the Random port, where today it uses none.
- **Who is oldest?** Here it's the key that was added first, and a key keeps its age when it's merged, moved or split off. The spec could also mean the key that has been in that group the longest.
- **Is a group absorbed when its last member moves out?** Here it isn't: the group ends, and its handles lead nowhere. A move corrects one key, and says nothing about the group that it was wrongly in.

## Rules that must always hold
1. Removing, moving or splitting off a member never changes whether two other members are together.
2. Every live key belongs to exactly one group, and a removed key to none.
3. A merge joins the two groups that I named, and no others.
4. A group's size, members and oldest member are those of the keys that are in it now.
5. In the collection that gave it to me, my handle leads to its group, or to the group that absorbed it, and never to any other. Once it leads nowhere, it always will.
6. I never find a group with more vacant nodes than members, and rebuilding never changes an answer.
7. Storage follows the keys that are there now and the handles that still work, however many have come and gone.
8. Vacant nodes are tidied by the changes that pass them, without waiting for a rebuild.

## Other rules
- Adding a key that's already there keeps its group and its age. A key that's removed and added again is the youngest.
- An unknown key is together with nothing, not even itself. Removing one does nothing.
- Splitting off a key that's already alone keeps its group and its handle. Otherwise the handles stay with the members that it left.
- A group that has no handle yet inherits the current handle of a group that it absorbs.
- A current handle can't be forgotten.
