// What a minor collection's statistics have to say, given the heap before and after it. It's all
// for claims, and is never built.

import ./image { Image }
import ./stats { FailedPromotion, Reason, Stats }
import ./word { Header }

// What a minor collection did at an address of the young half. Nothing is copied from a dead
// object's address, or from a field's.
pub type Fate = not_copied | survived | promoted | undone(Reason)

pub spec fn fate_of(before: Image, after: Image, object: Int) -> Fate {
  header = before.words.get(object) else word.nil
  first = after.words.get(object) else word.nil
  if not word.is_forwarding(first) { return :not_copied }
  if word.target_of(first) >= before.old_space.start { return :promoted }
  if word.age_of(header) + 1 < before.age_limit { return :survived }
  if word.words_of(header) > before.old_space.capacity() { return :undone(:larger_than_old_space) }
  :undone(:old_space_full)
}

pub spec fn fates(before: Image, after: Image) -> [Fate] {
  range_list(before.young.start, before.young.top).map(object => fate_of(before, after, object))
}

// The counts of objects and of undone promotions are right, and so is the latest failure.
pub spec fn is_report_of(stats: Stats, before: Image, after: Image) -> Bool {
  opaque

  has_counts_of(stats, fates(before, after)) and is_last_failure(stats.last_failure, before, after)
}

pub spec fn has_counts_of(stats: Stats, all: [Fate]) -> Bool {
  stats.collections == 1
    and stats.objects_copied == all.count(fate => fate != :not_copied)
    and stats.objects_promoted == all.count(fate => fate == :promoted)
    and stats.undone_old_space_full == all.count(fate => fate == :undone(:old_space_full))
    and stats.undone_larger_than_old_space
      == all.count(fate => fate == :undone(:larger_than_old_space))
}

pub spec fn is_last_failure(reported: FailedPromotion?, before: Image, after: Image) -> Bool {
  (start, top) = (before.young.start, before.young.top)
  match reported {
    none => every object in start..top { fate_of(before, after, object) is not :undone(_) }
    some(failure) => any object in start..top {
      is_failure_of(failure, before, after, object) and is_last_undone(before, after, object)
    }
  }
}

// Old space only fills, so the room that it had then is between what it had before and after.
pub spec fn is_failure_of(
  failure: FailedPromotion,
  before: Image,
  after: Image,
  object: Int,
) -> Bool {
  header = before.words.get(object) else word.nil
  fate_of(before, after, object) == :undone(failure.reason)
    and failure.tag == Header.unpack(header).tag
    and failure.words_needed == word.words_of(header)
    and failure.words_free < failure.words_needed
    and after.old_space.free() <= failure.words_free <= before.old_space.free()
}

// The survivor space fills from its start, so the latest object to be undone is the furthest in.
pub spec fn is_last_undone(before: Image, after: Image, object: Int) -> Bool {
  before.young.has(object)
    and before.young.top <= after.words.size
    and every other in before.young.start..before.young.top {
      if fate_of(before, after, other) is :undone(_) {
        word.target_of(after.words[other]) <= word.target_of(after.words[object])
      }
    }
}
