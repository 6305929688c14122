# Reviews

## 2027-01-07, at 7839b2d
I found two bugs, one of time and a small one of memory. I found no lost object, wrong count or panic.

### Bugs
**1. Changing the age limit often takes minutes, where the same work takes milliseconds.**
```stet
var heap = Heap.new(Config { young_words: 262_144, old_words: 65_536 })
for i in 0..2_000_000 {
  heap.set_age_limit(if i % 2 == 0 { 3 } else { 1 })
  cell = heap.allocate_collecting(0, 3)
  heap.set_root(0, :object(cell))
}
```
- *The right answer:* a second or so. The ticket says "I may raise or lower it at any point in a run, as often as I like", and a program that takes turns at its queue and its cache would do this. Only one object is ever live, and the run has just 30 collections.
- *What it did:* it took 150 s, against 18 ms without the `set_age_limit` line. Both runs had the same 30 collections, and copied 960 bytes. It took 3.7 s with 6,000 young words, and 38 s with 65,536. With 1,048,576, one change for each 100 allocations took 5.6 s.
- README.md's "Speed" says that lowering goes over the young words in use, but the figure that it gives is for a nearly empty nursery. One change for each collection is cheap.

**2. `Heap.new` returns a heap that the machine can't hold.** On a Linux machine with 23 GiB and no swap, call `Heap.new(Config { young_words: 900_000_000, old_words: 900_000_000, roots: 1, age_limit: 1 })`, which needs 43 GB.
- *The right answer:* NOTES.md says that `Heap.new` "takes all the memory at once, including what a full collection needs, and the program ends if the machine can't give that."
- *What it did:* it returned at once, and after an allocation and a collection of each kind the program held 14 MB. So the shortage would only show later, perhaps in a collection. I didn't fill the heap to see that. With both capacities at 2^32, the program does end in `Heap.new`.

### For the owner to decide
README.md or NOTES.md names each of these, and each could hurt a user.
- **One live cell too many makes a run 8,000 times slower.** Take 4,096 young words, 4,000,000 old words, a limit of 1 and a rooted list of one-field cells, and then make two million short-lived objects by `allocate_collecting`. With 1,999,999 cells that took 13 ms. With 2,000,001 it took 107 s, in 1,955 full collections that had nothing to reclaim. The ticket settles that an undone promotion brings a full collection, but perhaps not with this cost in mind.
- **Lowering the limit and raising it again delays a promotion.** With a limit of 3, a survivor of age 2 is promoted by the next collection. Set the limit to 1 and straight back to 3, and that collection promotes nothing, and leaves it with age 2. This is the open question in NOTES.md.
- **Another heap's `Object` is accepted without warning.** Make one object in each of two like heaps. The two `Object`s are `==`, and `set_field` on the second heap with the first's `Object` overwrites the second's object. An earlier ticket made this the caller's job.

### What I tried
All of it ran from a project that imports the package.
- 1.2 million random calls on 2,000 heaps, against a model in Python that predicts every word, answer and total. They covered both ways of copying, capacities and roots down to 0, both ends of a number's range, stale `Object`s, `follow`, and changes of the limit among collections of both kinds.
- The two differed in one harmless way: `set_field` with a stale `Object` and a negative index is refused as `:no_such_field`, and not as `:stale_object`. I let the model do the same.
- Arrays of 5 and 20 million objects, with room to promote only half. No object was lost, and the time grew in line with the size.
- README.md's example, the demo, and `stet release` of the importer, which all work. An importer can't write to `words`, `config` or `totals`, or forge an `Object`.
- A slip in a scratch copy, which made `allocate_collecting` wipe root 0 and forget the last collection's forwarding pointers. All 230 claims were still proved, so README.md has to say that this part is only tested.

## 2027-01-07, a second review, at f132e87
I looked where the first one didn't, and found two small bugs, neither in what a heap answers. I found no lost object, wrong count or panic. The code hasn't changed since the first review, so its two bugs are still open.

### Bugs
**1. A project that imports the package can't confirm its proofs.** Run `stet new app tool empty`. In app, run `stet add DIR scope/promoter`, put README.md's example in src/main.stet, and run `stet prove deps`, as `stet add` suggests.
- *The right answer:* it passes. README.md calls these claims proved, and this is how a user checks that. With the package as it was at bf7dc14, just before the age limit's ticket, the same steps pass, with 214 claims.
- *What it did:* after about three minutes it exited with 1, and said "scope/promoter's claims can't all be proved here" and "promoter.stet:377: not proved". That's the claim that a collection copies in the way that was asked for. It did the same in two separate projects.
- I saw nothing to suggest that the claim is false. `stet prove` and `stet release` pass in the package's own folder, and the importer still runs and releases.

**2. The benchmark says that collecting a small heap takes no time.** Run `stet build bench/main.stet -o tmp/bench`, and then `tmp/bench 64`, which is the young size of the ticket's cases.
- *The right answer:* some nanoseconds for each object, as it gives 8 to 22 with 4,096 words, or else a refusal of a size that's too small to time. It accepts any size from 4.
- *What it did:* it printed 0.0 for all 30 figures, with no warning, and exited with 0. With 256 words, 23 of them were 0.0. With 400, a tree's second copy took 0.0 one by one and 10.0 in bulk, though at the default size the two are level.

### For the owner to decide
Each of these follows a rule in README.md or NOTES.md, and each could hurt a user.
- **A policy can keep an object young forever.** With a limit of 3 and one rooted object, call `collect`, `set_age_limit(1)` and `set_age_limit(3)`, 1,000 times over. The object is never promoted, though it survives 1,000 collections. The first review saw this as a delay of one collection. It's the open question in NOTES.md.
- **The order of the roots can decide whether a heap is out of memory.** With 8 young words, 6 old words and a limit of 1, put an object of no fields in root 0, and one of 5 fields in root 1. `allocate_collecting(0, 2)` is refused as `:nursery_full` each time, with 1 of old space's 6 words in use. With the two roots swapped, it succeeds. The small object is promoted first, and earlier promotions stand.
- **Going back to a saved copy of a heap makes it "another heap".** Save a copy, allocate X with tag 7, restore the copy, and allocate Y with tag 9. X's `Object` is accepted, is `==` to Y's, and reads tag 9. A teaching tool with an undo would meet this, and README.md doesn't mention copies.

### What I tried
All but the benchmark, and the package's own proof and release, ran from a project that imports the package.
- Six million random steps on 300 heaps of up to 6,000 young words and 40,000 old ones, with objects of up to 900 fields, so that they span cards and runs. They mixed `allocate_collecting`, `collect`, `collect_full` and changes of the limit, and were checked against a plain graph through 279,000 collections, 113,000 of them full. Both ways of copying left the same checksum of every word throughout. None of the 23,000 refusals as `:nursery_full` left any garbage in the heap.
- A shorter run of the same under `stet run`, `stet build`, JavaScript and Wasm, with numbers near 2^53 and ±2^61. All four gave the same checksum.
- "Collections stay as fast": the benchmark is within 8% of bf7dc14's, in both directions.
- A minor collection beside a large, idle old space. With 1,024 young words, 20 million allocations took 0.07 s beside 100 old words, 1.8 s beside 100 million and 6.5 s beside 400 million. So its time does grow with old space, but slowly.
- Filling a heap until it's refused, a million roots, two million `Object`s in a Set, and old addresses over 2^31. All were right, and took seconds at most.
- A limit, an age, a number or a capacity that's out of range at run time. Each stops the caller at its own line, before it reaches the heap.
