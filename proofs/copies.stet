// Why each copy has what its object had.

part of collector

// The heap so far is what copying some of the young objects makes of the heap `first`.
spec fn Collection.is_faithful(self, words: [u64], first: Image) -> Bool {
  opaque

  now = @image(words, @survivors)
  first.young == @from
    and first.roots_end == @roots_end
    and first.age_limit == @age_limit
    and @old_space.has_grown_from(first.old_space)
    and now.is_copy_of(first, :under_way)
    and now.has_one_copy_of_each(first)
    and now.has_only_copies(first)
    and is_report_of(@stats, first, now)
    and @only_follows_live(words, first)
}

// Whichever heap the collection began with, it's still faithful to it.
spec fn Collection.stays_faithful(
  self,
  words: [u64],
  earlier: Collection,
  earlier_words: [u64],
) -> Bool {
  every first: Image {
    if earlier.is_faithful(earlier_words, first) { @is_faithful(words, first) }
  }
}

// No forwarding pointer has changed, and any new object is the copy of the one at `object`.
proof fn only_copies_are_added(first: Image, earlier: Image, later: Image, object: Int) {
  require earlier.has_only_copies(first)
  require first.young.top <= later.words.size == earlier.words.size
  require every other in first.young.start..first.young.top {
    if word.is_forwarding(earlier.words[other]) { later.words[other] == earlier.words[other] }
  }

  require every target in 0..later.words.size {
    if later.is_object(target) and not earlier.is_object(target) {
      first.young.has(object)
        and word.is_forwarding(later.words[object])
        and word.target_of(later.words[object]) == target
    }
  }

  claim later.has_only_copies(first)
}

proof fn moving_is_faithful(before: State, after: State, object: Int, target: Int, first: Image) {
  require before.collection.is_sound(before.words) and is_moved(before, after, object, target)
  require before.collection.is_faithful(before.words, first) and first.can_reach(object)
  claim after.collection.is_faithful(after.words, first)

  from = before.collection.from
  earlier = before.collection.image(before.words, before.collection.survivors)
  later = after.collection.image(after.words, after.collection.survivors)
  prove object + word.words_of(before.words[object]) <= from.top
  one_stops_waiting(before.words, after.words, from.start, from.top, object)
  prove later.has_one_copy_of_each(first)

  prove every field in object..object + word.words_of(before.words[object]) {
    before.words[field] == first.words[field]
  }

  prove later.has_copy_at(first, object, target, :under_way)
  prove every other in from.start..from.top {
    if word.is_forwarding(before.words[other]) {
      later.has_copy_at(first, other, word.target_of(before.words[other]), :under_way)
    }
  } by {
    prove earlier.has_copy_at(first, other, word.target_of(before.words[other]), :under_way)
  }

  prove later.is_copy_of(first, :under_way)
  only_copies_are_added(first, earlier, later, object)
  moving_is_live(before, after, object, target, first)
  moving_is_counted(before, after, object, target, first)
}

proof fn pointing_is_faithful(
  collection: Collection,
  words: [u64],
  slot: Int,
  target: u64,
  first: Image,
) {
  require collection.is_sound(words)
    and collection.keeps(slot)
    and collection.from.holds(words[slot])
  require word.is_forwarding(words[words[slot]]) and target == word.target_of(words[words[slot]])
  require collection.is_faithful(words, first)
  claim collection.is_faithful(words.with_item_at(slot, target), first)

  from = collection.from
  earlier = collection.image(words, collection.survivors)
  later = collection.image(words.with_item_at(slot, target), collection.survivors)
  prove later.has_one_copy_of_each(first)

  prove every object in from.start..from.top {
    if word.is_forwarding(words[object]) {
      later.has_copy_at(first, object, word.target_of(words[object]), :under_way)
    }
  } by {
    prove earlier.has_copy_at(first, object, word.target_of(words[object]), :under_way)
  }

  prove later.is_copy_of(first, :under_way)
  only_copies_are_added(first, earlier, later, -1)
  other_words_arent_counted(collection.stats, first, earlier, later)
  prove collection.only_follows_live(words.with_item_at(slot, target), first)
}

// Once every slot is forwarded, the collection is finished.
proof fn finishing_is_faithful(collection: Collection, words: [u64], first: Image) {
  require collection.is_sound(words) and collection.is_faithful(words, first)
  require every slot, value in words {
    if collection.keeps(slot) { not collection.from.holds(value) }
  }

  claim collection.image(words, collection.survivors).is_minor_collection_of(first)
  claim is_report_of(collection.stats, first, collection.image(words, collection.survivors))
}
