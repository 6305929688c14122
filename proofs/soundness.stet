// Why a minor collection leaves every object whole, and every pointer leading to one.

part of collector

// Whether an address is in a root, a copy or an old object, which all outlast the collection.
spec fn Collection.keeps(self, address: Int) -> Bool {
  0 < address < @roots_end or @survivors.has(address) or @old_space.has(address)
}

spec fn Collection.is_kept_object(self, words: [u64], address: Int) -> Bool {
  (@survivors.has(address) or @old_space.has(address))
    and address < words.size
    and word.is_header(words[address])
}

// A pointer leads to an object, or to the forwarding pointer that has replaced a young object's
// header. A forwarding pointer leads straight to an object.
spec fn Collection.has_sound_pointers(self, words: [u64]) -> Bool {
  every address, value in words {
    if @keeps(address) or @from.has(address) {
      (if word.is_pointer(value) {
        @is_kept_object(words, Int(value))
          or (@from.holds(value) and value < words.size and not word.is_value(words[value]))
      })
        and if word.is_forwarding(value) {
          @from.has(address) and @is_kept_object(words, word.target_of(value))
        }
    }
  }
}

// The young objects that have no copy yet would all fit in the survivor space, and no count can
// overflow.
spec fn Collection.has_room(self, words: [u64]) -> Bool {
  waiting = words_waiting(words, @from.start, @from.top)
  waiting <= @survivors.free()
    and @stats.objects_copied + waiting <= @from.used()
    and @stats.are_minor_and_consistent()
}

// What holds between one slot and the next.
spec fn Collection.is_sound(self, words: [u64]) -> Bool {
  opaque

  @fits(words)
    and @from.has_whole_objects(words, @age_limit)
    and @survivors.has_whole_objects(words, @age_limit)
    and @old_space.has_whole_objects(words, @age_limit)
    and @old_space.is_clean(words)
    and @old_space.has_no_gaps(words)
    and @has_sound_pointers(words)
    and @has_room(words)
}

// What every stage of a collection does: it may make more copies, and spoils nothing.
spec fn Collection.has_advanced(
  self,
  words: [u64],
  earlier: Collection,
  earlier_words: [u64],
) -> Bool {
  @is_sound(words) and @has_grown_from(earlier) and @stays_faithful(words, earlier, earlier_words)
}

// Such a stage has forwarded the slots from `start` to `end`, and no others.
spec fn Collection.has_forwarded(
  self,
  words: [u64],
  earlier: Collection,
  earlier_words: [u64],
  start: Int,
  end: Int,
) -> Bool {
  @has_advanced(words, earlier, earlier_words)
    and @are_forwarded(words, start, end)
    and earlier.keeps_all_but(earlier_words, words, start, end)
}

spec fn Collection.can_forward(self, words: [u64], slot: Int) -> Bool {
  @is_sound(words) and @keeps(slot) and slot < words.size and @from.holds(words[slot])
}

// The slots from `start` to `end` are all in the roots, the survivors or old space.
spec fn Collection.can_scan(self, words: [u64], start: Int, end: Int) -> Bool {
  @fits(words)
    and start <= end
    and ((0 < start and end <= @roots_end)
      or (@survivors.start <= start and end <= @survivors.top)
      or (@old_space.start <= start and end <= @old_space.top))
}

// No slot from `start` to `end` points into the half that's being emptied.
spec fn Collection.are_forwarded(self, words: [u64], start: Int, end: Int) -> Bool {
  0 <= start and end <= words.size and every slot in start..end { not @from.holds(words[slot]) }
}

// The roots, the copies and the old objects haven't changed, apart from `start` to `end`.
spec fn Collection.keeps_all_but(self, before: [u64], after: [u64], start: Int, end: Int) -> Bool {
  after.size == before.size and every address, value in before {
    if @keeps(address) and not start <= address < end { after[address] == value }
  }
}

// In old space up to `top`, the slots before `next` are forwarded, and any that points to a young
// object or its copy is on a marked card.
spec fn Collection.are_marked(self, words: [u64], cards: CardTable, top: Int, next: Int) -> Bool {
  top <= words.size and every slot in @old_space.start..top {
    (if @from.holds(words[slot]) { slot >= next and cards.is_marked(slot) })
      and if @survivors.start <= words[slot] < @survivors.end { cards.is_marked(slot) }
  }
}

// The young object has been copied to `target`, which was the first free word of the survivor space
// or of old space. Its header has been aged there, and replaced by a forwarding pointer. No other
// word has changed, even if a promotion was begun and undone.
spec fn is_moved(before: State, after: State, object: Int, target: Int) -> Bool {
  (earlier, later) = (before.collection, after.collection)
  header = before.words.get(object) else word.nil
  size = word.words_of(header)
  is_promoted = word.age_of(header) + 1 >= earlier.age_limit and size <= earlier.old_space.free()
  later.has_grown_from(earlier)
    and earlier.from.has(object)
    and word.is_header(header)
    and object + size <= before.words.size
    and after.words.size == before.words.size
    and target == (if is_promoted { earlier.old_space.top } else { earlier.survivors.top })
    and later.old_space.top == earlier.old_space.top + (if is_promoted { size } else { 0 })
    and later.survivors.top == earlier.survivors.top + (if is_promoted { 0 } else { size })
    and has_counted(earlier, later, header)
    and later.stats.are_minor_and_consistent()
    and every address, value in after.words {
      if address == object {
        word.is_forwarding(value) and word.target_of(value) == target
      } else if address == target {
        value == word.aged(header, earlier.age_limit)
      } else if target < address < target + size {
        value == before.words[address - target + object]
      } else {
        value == before.words[address]
      }
    }
}

// Objects don't overlap, so their sizes add up to no more than the room that they're in.
proof fn whole_objects_fit(space: Space, words: [u64], limit: AgeLimit, start: Int) {
  require space.has_whole_objects(words, limit) and space.start <= start <= space.top
  decreases space.top - start
  claim words_waiting(words, start, space.top) <= space.top - start

  if start == space.top { return }
  next = start + if word.is_header(words[start]) { word.words_of(words[start]) } else { 1 }

  whole_objects_fit(space, words, limit, next)
}

// If only the header at `object` has gone from a range, then only its object has stopped waiting.
proof fn one_stops_waiting(before: [u64], after: [u64], start: Int, end: Int, object: Int) {
  require 0 <= start <= end <= before.size and after.size == before.size
  require every address in start..end {
    if address == object {
      word.is_header(before[address]) and not word.is_header(after[address])
    } else {
      after[address] == before[address]
    }
  }

  decreases end - start
  claim words_waiting(after, start, end)
    == words_waiting(before, start, end)
      - if start <= object < end { word.words_of(before[object]) } else { 0 }

  if start < end { one_stops_waiting(before, after, start + 1, end, object) }
}

proof fn moving_is_sound(before: State, after: State, object: Int, target: Int) {
  require before.collection.is_sound(before.words) and is_moved(before, after, object, target)
  claim after.collection.is_sound(after.words)

  (collection, words) = (after.collection, after.words)
  prove object + word.words_of(before.words[object]) <= collection.from.top
  one_stops_waiting(before.words, words, collection.from.start, collection.from.top, object)
  prove collection.has_room(words)
  prove collection.from.has_whole_objects(words, collection.age_limit)
  prove collection.survivors.has_whole_objects(words, collection.age_limit)
  prove collection.old_space.has_whole_objects(words, collection.age_limit)
  prove collection.old_space.has_no_gaps(words)
  prove collection.has_sound_pointers(words)
}

// Pointing a slot at its object's copy keeps the heap sound.
proof fn pointing_is_sound(collection: Collection, words: [u64], slot: Int, target: u64) {
  require collection.is_sound(words)
    and collection.keeps(slot)
    and collection.from.holds(words[slot])
  require word.is_forwarding(words[words[slot]]) and target == word.target_of(words[words[slot]])
  claim collection.is_sound(words.with_item_at(slot, target))
}

// The young object's copy is at `target`, and was either just made or there already.
spec fn is_evacuated(before: State, after: State, object: Int, target: Int) -> Bool {
  first = before.words.get(object) else word.nil
  if word.is_forwarding(first) { return after == before and target == word.target_of(first) }
  if before.collection.is_sound(before.words)
      and before.collection.from.has(object)
      and word.is_header(first) {
    is_moved(before, after, object, target)
  } else {
    true
  }
}

// Forwarding the slot can't fail.
proof fn has_room_for(collection: Collection, words: [u64], slot: Int) {
  require collection.can_forward(words, slot)
  claim collection.stats.are_minor_and_consistent()
    and collection.stats.objects_copied <= collection.from.used()
  claim if word.is_forwarding(words[words[slot]]) {
    word.target_of(words[words[slot]]) < collection.old_space.end
  } else {
    size = Header.unpack(words[words[slot]]).words()
    size <= collection.survivors.free() and words[slot] + size <= collection.from.top
  }
}

// Forwarding a slot is a move, unless the object has a copy already, and then a pointing.
proof fn forwarding_is_sound(before: State, after: State, slot: Int, target: u64) {
  require 0 <= slot < before.words.size
  require if before.collection.can_forward(before.words, slot) {
    is_evacuated(before, after, Int(before.words[slot]), Int(target))
  }

  claim if before.collection.can_forward(before.words, slot) {
    after.words.size == before.words.size
      and after.collection.has_forwarded(
        after.words.with_item_at(slot, target),
        before.collection,
        before.words,
        slot,
        slot + 1,
      )
  }

  (collection, object) = (before.collection, Int(before.words[slot]))
  if collection.can_forward(before.words, slot) {
    if word.is_header(before.words[object]) { moving_is_sound(before, after, object, Int(target)) }
    pointing_is_sound(after.collection, after.words, slot, target)
    prove every first: Image {
      if collection.is_faithful(before.words, first) {
        after.collection.is_faithful(after.words.with_item_at(slot, target), first)
      }
    } by {
      if word.is_header(before.words[object]) {
        moving_is_faithful(before, after, object, Int(target), first)
      }

      pointing_is_faithful(after.collection, after.words, slot, target, first)
    }
  }
}

// Forwarding the slots from `start` to `slot`, and then `slot` itself, forwards them all.
proof fn forwarding_goes_on(first: State, before: State, after: State, start: Int, slot: Int) {
  require first.collection.can_scan(first.words, start, slot + 1) and start <= slot
  require before.collection.has_forwarded(before.words, first.collection, first.words, start, slot)
  require after.collection.has_forwarded(
    after.words,
    before.collection,
    before.words,
    slot,
    slot + 1,
  )
  claim after.collection.has_forwarded(after.words, first.collection, first.words, start, slot + 1)
}
