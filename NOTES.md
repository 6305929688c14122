# Notes

## Open questions about the spec
None.

## Rules that must always hold
1. A header reads back with the tag, size and age that it was packed with.
2. No object's age is ever over the age limit.
3. A collection never loses, duplicates or changes an object that I can reach. Each is found through at most one forwarding pointer, and every pointer that led into the nursery now leads to the copy.
4. A promotion ends with a forwarding pointer or is undone. An undone one leaves old space as it was, and the object in the survivor space with its age capped.
5. Copying in bulk leaves the heap exactly as copying one object at a time would.
6. Old space never holds more words than its capacity.
7. A collection never allocates or frees real memory.
8. A minor collection copies no young object that can't be reached from a root or from old space.
9. A collection's statistics say exactly what it did, and the totals are their sum.
10. An `Object` that has moved or died is refused, and is never taken for another object of its heap, however old space has been packed since.
11. A full collection never loses, duplicates or changes an object that I can reach from a root, and leaves no other object in any space.
12. The statistics say exactly what was reclaimed and moved. Bytes promoted less bytes reclaimed is always what old space holds.
13. Changing the age limit never moves or loses an object, and never makes an `Object` stale.
14. Each collection promotes by the age limit that was set last.
15. However often I change the age limit, all the changes between two collections cost no more than a few passes over the words in use, and a small fixed time each.
16. A stale `Object` is always refused as stale when I read or write through it, whatever the index.
17. `allocate_collecting` leaves a heap that answers just as its collections and a plain `allocate` would.
18. All that README.md calls proved can be proved again by a project that imports the package. The gate doesn't check that, so run slow/importer_proof.sh after changing any code or claim.

## Other rules
- The young generation is two equal halves. A collection copies the survivors into the idle half, and the rest of that half is the next nursery.
- An object grows one older with each collection that it survives while young, up to the limit. The collection that brings it to the limit, or finds it there, promotes it, so a limit of 1 promotes it the first time that it survives.
- The age limit can be set to 1, 2 or 3 at any time, and is the only part of the configuration that changes. Setting it isn't a collection: it promotes nothing, and leaves the totals and what `follow` gives as they were.
- Lowering the limit caps every object's age at the new one, in old space too. Raising it changes no age, and setting the one that the heap has changes nothing.
- When old space runs out, only the promotion that didn't fit is undone. Earlier ones stand, and a smaller object may still be promoted later in the same collection.
- Using an `Object` only with its own heap is the caller's job.
- A minor collection treats every old object as live, so a dead one keeps what it points to alive until a full collection.
- A full collection packs the old objects that it keeps from the start of old space, in the order that they had, and the rest of old space reads as nil. It then treats the young ones that it keeps as a minor collection would, with the room that it has just reclaimed.
- A full collection works when old space is completely full, and its time grows in line with the heap's size, whatever the graph's shape or depth.
- A full collection makes every `Object` stale, even one that didn't move. `follow` takes one that was good just before it, until the next collection of either kind.
- A full collection counts as one collection, and as one full collection. Reclaimed and moved count only old objects, and copied, promoted and undone only young ones. An object has moved if its address has changed.
- `allocate_collecting` collects nothing if the object fits, or never could. Otherwise it runs rounds until the object fits, at most as many as the age limit is then. A round is a minor collection, and then a full one if that undid any promotion, for either reason, even if the object now fits.
- If there's still no room, `allocate_collecting` is refused as `nursery_full`, and its collections stand. No other refusal changes a heap.
- An undone promotion is tried again, and counted again, in each collection that the object survives. But if the limit is raised, the object goes on aging like any survivor, and isn't tried until it reaches the new one.
- `stale_object` reads "a collection has made the reference stale", since the object may neither have moved nor died.
- A failed promotion's reason is `larger_than_old_space` if the object wouldn't fit in an empty old space, and otherwise `old_space_full`.
- `last_failure` describes the latest promotion that was undone, and its `words_free` is the room that old space had at that moment. The totals keep it until another is undone.
- The statistics count a word as 8 bytes and include headers. What's copied includes what's promoted, and leaves out the part of a copy that was undone.
- A field or a root holds nil, an object, or a number from -2^61 to 2^61 - 1. A tag has 8 bits, and a size 32.
- An object starts in the nursery however large it is, so one that needs more than `young_words` is refused.
- Each capacity is at most 2^32 words. `Heap.new` asks for all the memory at once, including what a full collection needs. The system may supply it only when it's first written, so a heap that's too large for the machine may end the program then, even in a collection.
- `Word.unpack` takes any 64 bits. It ignores bits 42 to 61 of a header, which a heap never sets.
