// Why copying a run in bulk leaves the heap as copying its objects one by one does.

part of collector

// The size of all the young objects that the slots from `start` to `end` point to.
spec fn Collection.words_copied(self, words: [u64], start: Int, end: Int) -> Int {
  decreases end - start
  claim result >= 0

  if end <= start { return 0 }
  pointer = words.get(end - 1) else word.nil
  size = if @from.holds(pointer) {
    Header.unpack(words.get(pointer) else word.nil).words()
  } else {
    0
  }

  @words_copied(words, start, end - 1) + size
}

// Each young object that the run's slots point to can join it, and starts where the last one ended.
spec fn Collection.is_run(self, words: [u64], start: Int, run: Run) -> Bool {
  0 <= start <= run.slots_end <= words.size
    and @from.start <= run.source
    and run.source + run.size <= min(@from.top, words.size)
    and run.size <= @survivors.free()
    and run.size == @words_copied(words, start, run.slots_end)
    and every slot in start..run.slots_end {
      @words_copied(words, start, slot + 1) <= run.size
        and if @from.holds(words[slot]) {
          words[slot] == run.source + @words_copied(words, start, slot)
            and @can_join_run(words[words[slot]])
        }
    }
}

spec fn Collection.can_start_run(self, words: [u64], object: Int) -> Bool {
  header = words.get(object) else word.nil
  size = Header.unpack(header).words()
  @can_join_run(header) and object + size <= @from.top and size <= @survivors.free()
}

// `second` is the next slot after `first` that points to a young object, and that object starts no
// further on than a small one would end.
spec fn Collection.are_neighbors(self, words: [u64], first: Int, second: Int) -> Bool {
  0 <= first < second < words.size
    and @are_forwarded(words, first + 1, second)
    and 0 < words[second] - words[first] <= max_small_words
}

// Everything that forwarding a slot can change.
spec data State { collection: Collection, words: [u64] }

spec fn state_of(collection: Collection, words: [u64]) -> State { State { collection, words } }

// `found` is the state in which a run was found at the slot `first`. Its words have been moved, and
// its slots before `next` forwarded. The rest of its slots and objects are as they were.
spec fn is_in_run(found: State, first: Int, run: Run, next: Int, now: State) -> Bool {
  done = found.collection.words_copied(found.words, first, next)
  target = found.collection.survivors.top
  found.collection.can_scan(found.words, first, run.slots_end)
    and found.collection.is_run(found.words, first, run)
    and first <= next <= run.slots_end
    and done <= run.size
    and now.collection.has_grown_from(found.collection)
    and now.collection.survivors.top == target + done
    and now.words.size == found.words.size
    and (every i in next..run.slots_end { now.words[i] == found.words[i] })
    and (every i in run.source + done..run.source + run.size { now.words[i] == found.words[i] })
    and every i in target + done..target + run.size {
      now.words[i] == found.words[i - target + run.source]
    }
}

// The slot's object can join a run, and its words are also in the survivor space's first free
// words.
spec fn Collection.is_in_place(self, words: [u64], slot: Int) -> Bool {
  object = Int(words.get(slot) else word.nil)
  header = words.get(object) else word.nil
  size = Header.unpack(header).words()
  @can_join_run(header)
    and object + size <= @from.top
    and size <= @survivors.free()
    and @fits(words)
    and every i in @survivors.top..@survivors.top + size {
      words[i] == words[i - @survivors.top + object]
    }
}

// The slot's object, of `size` words, has been copied to the survivor space, aged and forwarded.
spec fn is_copied(before: State, after: State, slot: Int, size: Int) -> Bool {
  (earlier, later) = (before.collection, after.collection)
  (object, target) = (Int(before.words.get(slot) else word.nil), earlier.survivors.top)
  later.has_grown_from(earlier)
    and later.survivors.top == target + size
    and later.old_space == earlier.old_space
    and later.stats.objects_copied == earlier.stats.objects_copied + 1
    and later.stats == Stats { ..earlier.stats, objects_copied: later.stats.objects_copied }
    and after.words.size == before.words.size
    and size > 0
    and max(object, target) + size <= before.words.size
    and every i, value in after.words {
      value
        == if i == slot {
          u64(target)
        } else if i == object {
          word.forwarding_to(target)
        } else if i == target {
          before.words[object] +% 1
        } else if target < i < target + size {
          before.words[i - target + object]
        } else {
          before.words[i]
        }
    }
}

spec fn agree_outside(a: [u64], b: [u64], start: Int, end: Int) -> Bool {
  a.size == b.size and every i in 0..a.size { start <= i < end or a[i] == b[i] }
}

// A bulk move only writes to free words, so it spoils nothing.
proof fn free_words_dont_matter(collection: Collection, before: [u64], after: [u64]) {
  require collection.is_sound(before)
  require agree_outside(before, after, collection.survivors.top, collection.survivors.end)
  claim collection.has_advanced(after, collection, before)

  fields_leave_no_gaps(collection.old_space, before, after)
  one_stops_waiting(before, after, collection.from.start, collection.from.top, -1)
  prove every first: Image {
    if collection.is_faithful(before, first) { collection.is_faithful(after, first) }
  } by {
    later = collection.image(after, collection.survivors)
    prove later.has_one_copy_of_each(first)
    only_copies_are_added(first, collection.image(before, collection.survivors), later, -1)
    prove collection.only_follows_live(after, first)
    other_words_arent_counted(
      collection.stats,
      first,
      collection.image(before, collection.survivors),
      later,
    )
  }
}

proof fn next_is_in_place(found: State, first: Int, run: Run, next: Int, now: State) {
  require is_in_run(found, first, run, next, now) and next < run.slots_end
  claim if now.collection.from.holds(now.words[next]) {
    now.collection.is_in_place(now.words, next)
  }
}

// At the next slot, the two versions find the same object.
proof fn both_see_the_same(
  found: State,
  first: Int,
  run: Run,
  next: Int,
  fast: State,
  plain_words: [u64],
) {
  require is_in_run(found, first, run, next, fast) and next < run.slots_end
  require agree_outside(
    fast.words,
    plain_words,
    fast.collection.survivors.top,
    found.collection.survivors.top + run.size,
  )
  claim plain_words[next] == fast.words[next]
  claim if fast.collection.from.holds(fast.words[next]) {
    header = plain_words[plain_words[next]]
    header == fast.words[fast.words[next]] and fast.collection.can_join_run(header)
  }
}

proof fn stays_in_run(found: State, first: Int, run: Run, next: Int, before: State, after: State) {
  require is_in_run(found, first, run, next, before) and next < run.slots_end
  require before.collection.from.holds(before.words[next])
  require is_copied(before, after, next, Header.unpack(before.words[before.words[next]]).words())
  claim is_in_run(found, first, run, next + 1, after)
}

// Both versions copy the same object, so they now agree about its copy too.
proof fn still_agree(
  fast: State,
  fast_after: State,
  plain_words: [u64],
  plain_after: State,
  slot: Int,
  end: Int,
) {
  require fast.collection.can_scan(fast.words, slot, slot + 1)
    and fast.collection.from.holds(fast.words[slot])
  require fast.collection.is_in_place(fast.words, slot) and end <= fast.collection.survivors.end
  require agree_outside(fast.words, plain_words, fast.collection.survivors.top, end)
  require {
    size = Header.unpack(fast.words[fast.words[slot]]).words()
    is_copied(fast, fast_after, slot, size)
      and is_copied(state_of(fast.collection, plain_words), plain_after, slot, size)
  }

  claim fast_after.collection == plain_after.collection
  claim agree_outside(fast_after.words, plain_after.words, fast_after.collection.survivors.top, end)
}
