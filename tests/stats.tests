// What a collection reports about the promotions that failed, and how the totals add up.

import promoter { FailedPromotion, Heap, Stats }
import ./helpers { new_heap }

// Each object is due for promotion the first time that it survives.
fn heap_with_six_old_words() -> Heap { new_heap(young_words: 32, old_words: 6, age_limit: 1) }

// Puts a new object with this tag, which takes up this many words, in a root.
fn keep_tagged(edit heap: Heap, root: Int, tag: u8, words: u32) {
  object = heap.allocate(tag, words - 1)
  heap.set_root(root, :object(object))
}

test "a collection reports its latest failure, with the room that there was at the time" {
  var heap = heap_with_six_old_words()
  for root, words in [7, 2, 5, 3] { keep_tagged(edit heap, root, u8(10 + root), u32(words)) }

  stats = heap.collect()
  expect stats.undone_larger_than_old_space == 1 and stats.undone_old_space_full == 1
  expect stats.last_failure
    == FailedPromotion { reason: :old_space_full, tag: 12, words_needed: 5, words_free: 4 }
}

test "an object is only too large for old space if it wouldn't fit in an empty one" {
  var heap = heap_with_six_old_words()
  keep_tagged(edit heap, 0, 1, 1)
  keep_tagged(edit heap, 1, 2, 6)
  expect heap.collect().last_failure
    == FailedPromotion { reason: :old_space_full, tag: 2, words_needed: 6, words_free: 5 }

  keep_tagged(edit heap, 1, 3, 7)
  expect heap.collect().last_failure
    == FailedPromotion { reason: :larger_than_old_space, tag: 3, words_needed: 7, words_free: 5 }
}

test "the totals add up each count, and keep the latest failure until there's another" {
  var heap = heap_with_six_old_words()
  for (tag, promoted_words, undone_words) in [(1, 2, 7), (2, 3, 4)] {
    keep_tagged(edit heap, 0, 0, u32(promoted_words))
    keep_tagged(edit heap, 1, u8(tag), u32(undone_words))
    _ = heap.collect()
  }

  heap.set_root(1, :nil)
  expect heap.collect() == Stats { collections: 1 }
  expect heap.totals.promotions_undone() == 2
  expect heap.totals == Stats {
    collections: 3,
    objects_copied: 4,
    bytes_copied: 128,
    objects_promoted: 2,
    bytes_promoted: 40,
    undone_old_space_full: 1,
    undone_larger_than_old_space: 1,
    last_failure: FailedPromotion {
      reason: :old_space_full,
      tag: 2,
      words_needed: 4,
      words_free: 1,
    },
  }
}
