// Why copying a run in bulk leaves the heap as copying its objects one by one does.

part of collector

// The size of all the young objects that the slots from `start` to `end` point to.
spec fn Collection.words_copied(self, words: [u64], start: Int, end: Int) -> Int {
  decreases end - start
  claim result >= 0

  if end <= start { return 0 }
  pointer = words.get(end - 1) else word.nil
  size = if @from.holds(pointer) {
    Header.unpack(words.get(pointer) else word.nil).words()
  } else {
    0
  }

  @words_copied(words, start, end - 1) + size
}

// Each young object that the run's slots point to can join it, and starts where the last one ended.
spec fn Collection.is_run(self, words: [u64], start: Int, run: Run) -> Bool {
  0 <= start <= run.slots_end <= words.size
    and @from.start <= run.source
    and run.source + run.size <= min(@from.top, words.size)
    and run.size <= @survivors.free()
    and run.size == @words_copied(words, start, run.slots_end)
    and every slot in start..run.slots_end {
      @words_copied(words, start, slot + 1) <= run.size
        and if @from.holds(words[slot]) {
          words[slot] == run.source + @words_copied(words, start, slot)
            and @can_join_run(words[words[slot]])
        }
    }
}

// Everything that forwarding a slot can change.
spec data State { collection: Collection, words: [u64] }

spec fn state_of(collection: Collection, words: [u64]) -> State { State { collection, words } }

// `start` is the state in which a run was found at the slot `first`. Both versions have since come
// to the slot `next`, and the fast one has also copied the rest of the run's words.
spec fn is_ahead(start: State, first: Int, run: Run, next: Int, fast: State, plain: State) -> Bool {
  done = start.collection.words_copied(start.words, first, next)
  target = start.collection.survivors.top
  start.collection.can_scan(start.words, first, run.slots_end)
    and start.collection.is_run(start.words, first, run)
    and first <= next <= run.slots_end
    and done <= run.size
    and fast.collection.has_grown_from(start.collection)
    and plain.collection.has_grown_from(start.collection)
    and fast.collection.survivors.top == target + run.size
    and plain.collection.survivors.top == target + done
    and fast.collection.old_space == plain.collection.old_space
    and fast.collection.stats == plain.collection.stats
    and fast.words.size == start.words.size
    and plain.words.size == start.words.size
    and (every i in 0..start.words.size {
      fast.words[i]
        == if target + done <= i < target + run.size {
          start.words[i - target + run.source]
        } else {
          plain.words[i]
        }
    })
    and (every i in next..run.slots_end { plain.words[i] == start.words[i] })
    and (every i in run.source + done..run.source + run.size { plain.words[i] == start.words[i] })
}

// A slot's object has been aged and forwarded to `target`, and `size` of its words copied there.
spec fn is_forwarded(before: State, after: State, slot: Int, target: Int, size: Int) -> Bool {
  (earlier, later) = (before.collection, after.collection)
  object = Int(before.words.get(slot) else word.nil)
  later.has_grown_from(earlier)
    and later.old_space == earlier.old_space
    and later.stats.objects_copied == earlier.stats.objects_copied + 1
    and later.stats == Stats { ..earlier.stats, objects_copied: later.stats.objects_copied }
    and after.words.size == before.words.size
    and size > 0
    and 0 <= target
    and max(object, target) + size <= before.words.size <= 1 << 48
    and every i in 0..after.words.size {
      after.words[i]
        == if i == slot {
          u64(target)
        } else if i == object {
          word.forwarding_to(target)
        } else if i == target {
          before.words[object] +% 1
        } else if target < i < target + size {
          before.words[i - target + object]
        } else {
          before.words[i]
        }
    }
}

// At the next slot, the two versions find the same object.
proof fn both_see_the_same(
  start: State,
  first: Int,
  run: Run,
  next: Int,
  fast: State,
  plain: State,
) {
  require is_ahead(start, first, run, next, fast, plain) and next < run.slots_end
  claim fast.words[next] == plain.words[next] and fast.collection.from == plain.collection.from
  claim if plain.collection.from.holds(plain.words[next]) {
    object = Int(plain.words[next])
    size = Header.unpack(plain.words[object]).words()
    plain.collection.can_join_run(plain.words[object])
      and fast.words[object] == plain.words[object]
      and object - run.source == plain.collection.survivors.top - start.collection.survivors.top
      and object + size <= run.source + run.size
  }
}

// The plain version copies that whole object, where the fast one only has to write its header.
proof fn stays_ahead(
  start: State,
  first: Int,
  run: Run,
  next: Int,
  fast: State,
  plain: State,
  fast_after: State,
  plain_after: State,
) {
  require is_ahead(start, first, run, next, fast, plain) and next < run.slots_end
  require if plain.collection.from.holds(plain.words[next]) {
    target = plain.collection.survivors.top
    size = Header.unpack(plain.words[plain.words[next]]).words()
    is_forwarded(plain, plain_after, next, target, size)
      and plain_after.collection.survivors.top == target + size
      and is_forwarded(fast, fast_after, next, target, 1)
      and fast_after.collection.survivors == fast.collection.survivors
  } else {
    fast_after == fast and plain_after == plain
  }

  claim is_ahead(start, first, run, next + 1, fast_after, plain_after)

  both_see_the_same(start, first, run, next, fast, plain)
}
