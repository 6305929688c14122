# Reviews

## 2027-01-07, at 7839b2d
I found two bugs, one of time and a small one of memory. I found no lost object, wrong count or panic.

### Bugs
**1. Changing the age limit often takes minutes, where the same work takes milliseconds.**
```stet
var heap = Heap.new(Config { young_words: 262_144, old_words: 65_536 })
for i in 0..2_000_000 {
  heap.set_age_limit(if i % 2 == 0 { 3 } else { 1 })
  cell = heap.allocate_collecting(0, 3)
  heap.set_root(0, :object(cell))
}
```
- *The right answer:* a second or so. The ticket says "I may raise or lower it at any point in a run, as often as I like", and a program that takes turns at its queue and its cache would do this. Only one object is ever live, and the run has just 30 collections.
- *What it did:* it took 150 s, against 18 ms without the `set_age_limit` line. Both runs had the same 30 collections, and copied 960 bytes. It took 3.7 s with 6,000 young words, and 38 s with 65,536. With 1,048,576, one change for each 100 allocations took 5.6 s.
- README.md's "Speed" says that lowering goes over the young words in use, but the figure that it gives is for a nearly empty nursery. One change for each collection is cheap.

**2. `Heap.new` returns a heap that the machine can't hold.** On a Linux machine with 23 GiB and no swap, call `Heap.new(Config { young_words: 900_000_000, old_words: 900_000_000, roots: 1, age_limit: 1 })`, which needs 43 GB.
- *The right answer:* NOTES.md says that `Heap.new` "takes all the memory at once, including what a full collection needs, and the program ends if the machine can't give that."
- *What it did:* it returned at once, and after an allocation and a collection of each kind the program held 14 MB. So the shortage would only show later, perhaps in a collection. I didn't fill the heap to see that. With both capacities at 2^32, the program does end in `Heap.new`.

### For the owner to decide
README.md or NOTES.md names each of these, and each could hurt a user.
- **One live cell too many makes a run 8,000 times slower.** Take 4,096 young words, 4,000,000 old words, a limit of 1 and a rooted list of one-field cells, and then make two million short-lived objects by `allocate_collecting`. With 1,999,999 cells that took 13 ms. With 2,000,001 it took 107 s, in 1,955 full collections that had nothing to reclaim. The ticket settles that an undone promotion brings a full collection, but perhaps not with this cost in mind.
- **Lowering the limit and raising it again delays a promotion.** With a limit of 3, a survivor of age 2 is promoted by the next collection. Set the limit to 1 and straight back to 3, and that collection promotes nothing, and leaves it with age 2. This is the open question in NOTES.md.
- **Another heap's `Object` is accepted without warning.** Make one object in each of two like heaps. The two `Object`s are `==`, and `set_field` on the second heap with the first's `Object` overwrites the second's object. An earlier ticket made this the caller's job.

### What I tried
All of it ran from a project that imports the package.
- 1.2 million random calls on 2,000 heaps, against a model in Python that predicts every word, answer and total. They covered both ways of copying, capacities and roots down to 0, both ends of a number's range, stale `Object`s, `follow`, and changes of the limit among collections of both kinds.
- The two differed in one harmless way: `set_field` with a stale `Object` and a negative index is refused as `:no_such_field`, and not as `:stale_object`. I let the model do the same.
- Arrays of 5 and 20 million objects, with room to promote only half. No object was lost, and the time grew in line with the size.
- README.md's example, the demo, and `stet release` of the importer, which all work. An importer can't write to `words`, `config` or `totals`, or forge an `Object`.
- A slip in a scratch copy, which made `allocate_collecting` wipe root 0 and forget the last collection's forwarding pointers. All 230 claims were still proved, so README.md has to say that this part is only tested.
