# Notes

## Open questions about the spec
None.

## Rules that must always hold
1. A header reads back with the tag, size and age that it was packed with.
2. No object's age is ever over the age limit.
3. No collection of either kind loses, duplicates or changes an object that I can reach. Each is found through at most one forwarding pointer, and every pointer that led into the nursery now leads to the copy.
4. A minor collection copies no young object that can't be reached from a root or from old space. A full collection leaves no object in any space that can't be reached from a root.
5. A promotion ends with a forwarding pointer or is undone. An undone one leaves old space as it was, and the object in the survivor space with its age capped.
6. Copying in bulk leaves the heap exactly as copying one object at a time would.
7. Old space never holds more words than its capacity.
8. A collection never allocates or frees real memory.
9. A collection's statistics say exactly what it did, including what it reclaimed and moved, and the totals are their sum. Bytes promoted less bytes reclaimed is always what old space holds.
10. An `Object` that has moved or died is refused, and is never taken for another object of its heap, however old space has been packed since. When I read or write through a stale one, it's refused as stale, whatever the index.
11. Each collection promotes by the age limit that was set last. Changing the limit never moves or loses an object, and never makes an `Object` stale.
12. However often I change the age limit, all the changes between two collections cost no more than a few passes over the words in use, and a small fixed time each.
13. `allocate_collecting` leaves a heap that answers just as its collections and a plain `allocate` would.
14. All that README.md calls proved can be proved again by a project that imports the package. The gate doesn't check that, so run slow/importer_proof.sh after changing any code or claim.

## Other rules
- An undone promotion is tried again, and counted again, in each collection that finds the object at the age limit. A smaller object may still be promoted later in the same collection.
- A failed promotion's reason is `larger_than_old_space` if the object wouldn't fit in an empty old space, and otherwise `old_space_full`. Its `words_free` is the room that old space had at that moment.
- A promotion that's undone for either reason brings a full collection in `allocate_collecting`, even if the new object already fits.
- The statistics count a word as 8 bytes and include headers. What's copied includes what's promoted, and leaves out the part of a copy that was undone.
- Reclaimed and moved count only old objects, and copied, promoted and undone only young ones. An object has moved if its address has changed.
- `stale_object` reads "a collection has made the reference stale", since the object may neither have moved nor died.
- `Word.unpack` takes any 64 bits. It ignores bits 42 to 61 of a header, which a heap never sets.
