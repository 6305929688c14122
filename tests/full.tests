// The full collection.

import promoter { FailedPromotion, Header, Heap, Place, Stats }
import ./helpers { build, build_in_root, in_root, new_heap, object_in }

fn old_start(heap: Heap) -> Int { heap.words.size - heap.config.old_words }

// Puts a new object in a root, and collects until it's due for promotion.
fn build_old(edit heap: Heap, root: Int, size: Size) {
  _ = build_in_root(edit heap, root, List.filled(size, :nil))
  for _ in 0..heap.config.age_limit { _ = heap.collect() }
}

// A, B and C are in old space, in that order, and in roots 0, 1 and 2. A points to C, which
// holds 7.
fn heap_with_three_old_objects() -> Heap {
  var heap = new_heap(age_limit: 1)
  for root in 0..3 { build_old(edit heap, root, root + 1) }
  heap.set_field(in_root(heap, 0), 0, heap.root(2))
  heap.set_field(in_root(heap, 2), 0, :number(7))
  heap
}

test "a dead old object is reclaimed, and the rest are packed in order" {
  var heap = heap_with_three_old_objects()
  heap.set_root(1, :nil)
  expect heap.collect_full() == Stats {
    collections: 1,
    full_collections: 1,
    objects_reclaimed: 1,
    bytes_reclaimed: 24,
    objects_moved: 1,
    bytes_moved: 32,
  }

  (a, c) = (in_root(heap, 0), in_root(heap, 2))
  expect (a.address, c.address) == (old_start(heap), old_start(heap) + 2)
  expect heap.field(a, 0) == :object(c) and heap.field(c, 0) == :number(7)
  expect heap.header(c) == Header { tag: 0, size: 3, age: 1 }
  expect heap.words[old_start(heap) + 6..] == [u64(0); 10]

  totals = heap.totals
  expect (totals.collections, totals.full_collections) == (4, 1)
  expect (totals.bytes_promoted, totals.bytes_reclaimed) == (72, 24)
  expect heap.collect_full() == Stats { collections: 1, full_collections: 1 }
}

test "every Object goes stale, even if it didn't move or another object has its address" {
  var heap = heap_with_three_old_objects()
  kept = [0, 1, 2].map(root => in_root(heap, root)) + [build_in_root(edit heap, 3, [])]
  heap.set_root(1, :nil)

  for _ in 0..3 {
    _ = heap.collect_full()
    expect in_root(heap, 0).address == kept[0].address
    expect in_root(heap, 2).address == kept[1].address
    for object in kept {
      expect heap.header(object) fails :stale_object
      expect heap.set_root(4, :object(object)) fails :stale_object
      expect [0, 2, 3].all(root => heap.root(root) != :object(object))
    }
  }
}

test "follow finds an Object from just before a full collection, until the next collection" {
  var heap = heap_with_three_old_objects()
  (live, dead) = (build_in_root(edit heap, 3, []), build(edit heap, 0, []))
  (a, b, c) = (in_root(heap, 0), in_root(heap, 1), in_root(heap, 2))
  heap.set_root(1, :nil)
  _ = heap.collect_full()

  // Other calls don't change the answers.
  _ = build_in_root(edit heap, 4, [heap.root(0)])
  (new_a, new_c, promoted) = (in_root(heap, 0), in_root(heap, 2), in_root(heap, 3))
  expect heap.follow(a) == new_a and heap.follow(b) is none and heap.follow(c) == new_c
  expect heap.follow(live) == promoted and heap.follow(dead) is none

  is_full = each(false, true)
  _ = if is_full { heap.collect_full() } else { heap.collect() }
  for object in [a, b, c, live, dead] { expect heap.follow(object) fails :stale_object }

  if not is_full {
    expect heap.field(new_a, 0) == :object(new_c) and heap.field(new_c, 0) == :number(7)
    expect heap.follow(new_c) == new_c
  }
}

test "follow takes an old Object that was still good, however many minor collections it has seen" {
  var heap = heap_with_three_old_objects()
  young = build_in_root(edit heap, 3, [])
  c = in_root(heap, 2)
  heap.set_root(1, :nil)
  for _ in 0..each(1, 2) { _ = heap.collect() }

  _ = heap.collect_full()
  expect heap.follow(c) == in_root(heap, 2)
  expect heap.follow(young) fails :stale_object
}

// An old object and a new one point at each other. Root 0 is nil, and root 1 holds the new one.
fn heap_with_cycle() -> Heap {
  var heap = new_heap(age_limit: 2)
  build_old(edit heap, 0, 1)
  young = build_in_root(edit heap, 1, [heap.root(0)])
  heap.set_field(in_root(heap, 0), 0, :object(young))
  heap.set_root(0, :nil)
  heap
}

test "a cycle across the generations dies in a full collection, but not in a minor one" {
  var heap = heap_with_cycle()
  heap.set_root(1, :nil)
  var other = copy heap
  expect other.collect() == Stats { collections: 1, objects_copied: 1, bytes_copied: 16 }
  expect other.words_in(:old_space) == 2

  expect heap.collect_full()
    == Stats { collections: 1, full_collections: 1, objects_reclaimed: 1, bytes_reclaimed: 16 }
  expect Place.all.all(place => heap.words_in(place) == 0)
}

test "a root that holds the young object of a cycle keeps the old one too" {
  var heap = heap_with_cycle()
  expect heap.collect_full()
    == Stats { collections: 1, full_collections: 1, objects_copied: 1, bytes_copied: 16 }

  young = in_root(heap, 1)
  expect heap.place_of(young) == :survivor_space and heap.header(young).age == 1
  expect heap.field(object_in(heap.field(young, 0)), 0) == :object(young)
}

test "the room that's reclaimed is used at once" {
  var heap = new_heap(old_words: 4, age_limit: 1)
  build_old(edit heap, 0, 3)
  build_old(edit heap, 1, 2)
  copied = Stats { collections: 1, full_collections: 1, objects_copied: 1, bytes_copied: 24 }
  failure = FailedPromotion { reason: :old_space_full, tag: 0, words_needed: 3, words_free: 0 }
  expect heap.collect_full() == Stats { ..copied, undone_old_space_full: 1, last_failure: failure }

  heap.set_root(0, :nil)
  expect heap.collect_full() == Stats {
    ..copied,
    objects_reclaimed: 1,
    bytes_reclaimed: 32,
    objects_promoted: 1,
    bytes_promoted: 24,
  }

  expect in_root(heap, 1).address == old_start(heap)
}

test "an old object that has moved to another card still keeps its young one alive" {
  var heap = new_heap(young_words: 256, old_words: 256)
  build_old(edit heap, 0, 200)
  build_old(edit heap, 1, 1)
  heap.set_root(0, :nil)
  young = build(edit heap, 9, [])
  heap.set_field(in_root(heap, 1), 0, :object(young))

  stats = heap.collect_full()
  expect (stats.bytes_reclaimed, stats.bytes_moved, stats.bytes_copied) == (1608, 16, 8)

  holder = in_root(heap, 1)
  for (place, age) in [(Place.survivor_space, 1), (:survivor_space, 2), (:old_space, 3)] {
    held = object_in(heap.field(holder, 0))
    expect heap.place_of(held) == place and heap.header(held) == Header { tag: 9, size: 0, age }
    _ = heap.collect()
  }
}

test "a heap with no words can have a full collection" {
  var heap = new_heap(young_words: 0, old_words: 0, roots: 0)
  expect heap.collect_full() == Stats { collections: 1, full_collections: 1 }
}
