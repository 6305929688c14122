// Why a minor collection's statistics describe what it did.

part of collector

// The statistics have counted one more copy, of an object with this header.
spec fn has_counted(earlier: Collection, later: Collection, header: u64) -> Bool {
  (was, now) = (earlier.stats, later.stats)
  size = word.words_of(header)
  is_due = word.age_of(header) + 1 >= earlier.age_limit
  is_undone = is_due and size > earlier.old_space.free()
  is_too_large = is_due and size > earlier.old_space.capacity()
  now.collections == was.collections
    and now.objects_copied == was.objects_copied + 1
    and now.objects_promoted == was.objects_promoted + Int(is_due and not is_undone)
    and now.undone_old_space_full == was.undone_old_space_full + Int(is_undone and not is_too_large)
    and now.undone_larger_than_old_space == was.undone_larger_than_old_space + Int(is_too_large)
    and if is_undone {
      now.last_failure is some(failure)
        and (failure.reason == :larger_than_old_space) == is_too_large
        and failure.tag == Header.unpack(header).tag
        and failure.words_needed == size
        and failure.words_free == earlier.old_space.free()
    } else {
      now.last_failure == was.last_failure
    }
}

proof fn starting_is_counted(first: Image, now: Image) {
  require first.is_sound() and now.words == first.words
  claim is_report_of(Stats { collections: 1 }, first, now)
}

// The report only reads the half that's being emptied, and how much room old space has left.
proof fn other_words_arent_counted(stats: Stats, first: Image, earlier: Image, later: Image) {
  require is_report_of(stats, first, earlier) and later.old_space == earlier.old_space
  require later.words.size == earlier.words.size and first.young.top <= later.words.size
  require every address in first.young.start..first.young.top {
    later.words[address] == earlier.words[address]
  }

  claim is_report_of(stats, first, later)

  prove fates(first, later) == fates(first, earlier)
}

proof fn moving_is_counted(before: State, after: State, object: Int, target: Int, first: Image) {
  require before.collection.is_sound(before.words) and is_moved(before, after, object, target)
  require before.collection.is_faithful(before.words, first)
  claim is_report_of(
    after.collection.stats,
    first,
    after.collection.image(after.words, after.collection.survivors),
  )

  earlier = before.collection.image(before.words, before.collection.survivors)
  later = after.collection.image(after.words, after.collection.survivors)

  one_more_is_counted(before.collection, after.collection, first, earlier, later, object)
}

// Only the object's fate has changed. If it was undone, it lies past the others that were, so it's
// now the latest.
proof fn one_more_is_counted(
  before: Collection,
  after: Collection,
  first: Image,
  earlier: Image,
  later: Image,
  object: Int,
) {
  require first.young.has(object) and first.young.top <= first.words.size
  require first.words.size == earlier.words.size == later.words.size
  require first.age_limit == before.age_limit and before.old_space.has_grown_from(first.old_space)
  require earlier.old_space == before.old_space and later.old_space.has_grown_from(before.old_space)
  require is_report_of(before.stats, first, earlier)
    and has_counted(before, after, first.words[object])
  require not word.is_forwarding(earlier.words[object]) and word.is_forwarding(later.words[object])
  require (word.target_of(later.words[object]) >= first.old_space.start)
    == (word.age_of(first.words[object]) + 1 >= first.age_limit
      and word.words_of(first.words[object]) <= before.old_space.free())
  require every other in first.young.start..first.young.top {
    (other == object or later.words[other] == earlier.words[other])
      and if fate_of(first, earlier, other) is :undone(_) {
        word.target_of(earlier.words[other]) < word.target_of(later.words[object])
      }
  }

  claim is_report_of(after.stats, first, later)

  fate = fate_of(first, later, object)
  prove every other in first.young.start..first.young.top {
    other == object or fate_of(first, later, other) == fate_of(first, earlier, other)
  }

  prove fates(first, later) == fates(first, earlier).with_item_at(object - first.young.start, fate)
  prove has_counts_of(after.stats, fates(first, later))
  prove if fate is :undone(_) { is_last_undone(first, later, object) }
  prove if fate is :undone(_) {
    after.stats.last_failure is some(failure) and is_failure_of(failure, first, later, object)
  }

  prove is_last_failure(after.stats.last_failure, first, later)
}
