# Notes

## Open questions about the spec
- **What if the survivors don't fit in the survivor space?** The spec doesn't say, and an undone object needs somewhere to stay. So the young generation is two equal halves. A collection copies the survivors into the idle half, and the rest of that half is the next nursery. They always fit.
- **When does an object "reach" the age limit?** Its age is the number of collections that it has survived. The collection that would bring it to the limit promotes it, so a limit of 1 promotes it the first time that it survives.
- **How much is undone when old space runs out?** Only the promotion that didn't fit. Earlier ones stand, and a smaller object may still be promoted later in the same collection.
- **Should a heap always refuse another heap's `Object`?** Today it refuses one only if it has no object at that address, or the Object is young and the two have had different numbers of collections. Two heaps with the same Config give out the same addresses, so a mix-up between them silently reads or writes the wrong object, and their Objects compare equal. Telling them apart needs an id for each heap, either from the caller or from a source of random numbers that every importer would have to grant.

## Rules that must always hold
1. A header reads back with the tag, size and age that it was packed with.
2. No object's age is ever over the age limit.
3. A collection never loses, duplicates or changes an object that I can reach. Each is found through at most one forwarding pointer, and every pointer that led into the nursery now leads to the copy.
4. A promotion ends with a forwarding pointer or is undone. An undone one leaves old space as it was, and the object in the survivor space with its age capped.
5. Copying in bulk leaves the heap exactly as copying one object at a time would.
6. Old space never holds more words than its capacity.
7. A collection never allocates or frees real memory.
8. A collection copies no young object that can't be reached from a root or from old space.
9. A collection's statistics say exactly what it did, and the totals are their sum.
10. An `Object` that has moved or died is refused, and is never taken for another object of its heap.

## Other rules
- Old space is never collected. So an old object keeps what it points to alive even when it's dead itself, and a full old space stays full.
- An undone promotion is tried again, and counted again, in each collection that the object survives.
- A failed promotion's reason is `larger_than_old_space` if the object wouldn't fit in an empty old space, and otherwise `old_space_full`.
- `last_failure` describes the latest promotion that was undone, and its `words_free` is the room that old space had at that moment. The totals keep it until another is undone.
- The statistics count a word as 8 bytes and include headers. What's copied includes what's promoted, and leaves out the part of a copy that was undone.
- A field or a root holds nil, an object, or a number from -2^61 to 2^61 - 1. A tag has 8 bits, and a size 32.
- An object starts in the nursery however large it is, so one that needs more than `young_words` is refused.
- Each capacity is at most 2^32 words. `Heap.new` takes all the memory at once, which is about 8 bytes times `roots + 2 * young_words + old_words`, and the program ends if the machine can't give that.
- `Word.unpack` takes any 64 bits. It ignores bits 42 to 61 of a header, which a heap never sets.
