// Changing the age limit of a running heap.

import promoter { Config, FailedPromotion, Header, Heap, Place }
import ./helpers { build, build_in_root, in_root, new_heap }

// The place and age of the object in a root.
fn state_of(heap: Heap, root: Int) -> (Place, Int) {
  object = in_root(heap, root)
  (heap.place_of(object), heap.header(object).age)
}

test "raising the limit puts off a promotion" {
  var heap = new_heap(age_limit: 2)
  _ = build_in_root(edit heap, 0, [:nil, :nil])
  _ = heap.collect()

  before = heap.config
  heap.set_age_limit(3)
  expect heap.config == Config { ..before, age_limit: 3 }

  stats = heap.collect()
  expect (stats.bytes_copied, stats.objects_promoted) == (24, 0)
  expect state_of(heap, 0) == (:survivor_space, 2)
  expect heap.collect().objects_promoted == 1
  expect state_of(heap, 0) == (:old_space, 3)
}

test "lowering the limit brings a promotion forward, to the next collection" {
  var heap = new_heap(age_limit: 3)
  _ = build_in_root(edit heap, 0, [:nil])
  _ = heap.collect()
  _ = build_in_root(edit heap, 1, [:nil, :nil])

  heap.set_age_limit(2)
  expect state_of(heap, 0) == (:survivor_space, 1)

  stats = heap.collect()
  expect (stats.bytes_copied, stats.bytes_promoted) == (40, 16)
  expect state_of(heap, 0) == (:old_space, 2) and state_of(heap, 1) == (:survivor_space, 1)
}

test "an undone object isn't tried again until it reaches a raised limit" {
  var heap = new_heap(old_words: 4, age_limit: 1)
  _ = build_in_root(edit heap, 0, [:nil, :nil, :nil])
  _ = build_in_root(edit heap, 1, [:nil, :nil])
  expect heap.collect().promotions_undone() == 1

  heap.set_age_limit(3)
  expect state_of(heap, 0) == (:old_space, 1)
  expect heap.collect().promotions_undone() == 0
  expect state_of(heap, 0) == (:old_space, 1) and state_of(heap, 1) == (:survivor_space, 2)

  stats = heap.collect()
  expect stats.undone_old_space_full == 1
  expect stats.last_failure
    == FailedPromotion { reason: :old_space_full, tag: 0, words_needed: 3, words_free: 0 }
  expect state_of(heap, 0) == (:old_space, 1) and state_of(heap, 1) == (:survivor_space, 3)
}

test "setting the limit isn't a collection" {
  var heap = new_heap(age_limit: 2)
  a = build_in_root(edit heap, 0, [])
  b = build(edit heap, 0, [])
  _ = heap.collect()
  c = build(edit heap, 7, [])

  heap.set_age_limit(each(3, 1))
  expect heap.totals.collections == 1
  expect heap.header(c) == Header { tag: 7, size: 0, age: 0 }
  expect heap.follow(a) == in_root(heap, 0) and state_of(heap, 0) == (:survivor_space, 1)
  expect heap.follow(b) is none
  expect heap.header(a) fails :stale_object

  before = copy heap.words
  heap.set_age_limit(heap.config.age_limit)
  expect heap.words == before
}

test "the allocation that collects runs its rounds by the new limit" {
  (first, limit) = each((1, 3), (3, 1))
  var heap = new_heap(young_words: 8, old_words: 8, age_limit: first)
  for root in 0..2 { _ = build_in_root(edit heap, root, [:nil, :nil, :nil]) }

  heap.set_age_limit(limit)
  _ = heap.allocate_collecting(0, 3)
  expect (heap.totals.collections, heap.totals.full_collections) == (limit, 0)
}

test "a full collection promotes by the new limit" {
  var heap = new_heap(age_limit: 1)
  _ = build_in_root(edit heap, 0, [])
  _ = heap.collect()
  heap.set_age_limit(2)
  _ = build_in_root(edit heap, 1, [:nil, :nil])

  stats = heap.collect_full()
  expect (stats.bytes_copied, stats.objects_promoted) == (24, 0)
  expect state_of(heap, 1) == (:survivor_space, 1)
  expect heap.collect_full().objects_promoted == 1
  expect state_of(heap, 1) == (:old_space, 2)
}

test "lowering the limit caps each age that's over it, and raising it doesn't restore one" {
  // The first is promoted, and the second is undone. The number's low bits look like an age of 3.
  var heap = new_heap(old_words: 2, age_limit: 3)
  for root in [0, 1, 2, 3, 4] {
    if root > 1 { _ = heap.collect() }
    _ = build_in_root(edit heap, root, [:number(3)])
  }

  expect state_of(heap, 0) == (:old_space, 3) and state_of(heap, 1) == (:survivor_space, 3)

  limit = each(1, 2)
  for next in [limit, 3] {
    heap.set_age_limit(next)
    expect List.filled_by(5, root => state_of(heap, root).1) == [limit, limit, limit, 1, 0]
    for root in 0..5 { expect heap.field(in_root(heap, root), 0) == :number(3) }
  }
}

test "a survivor that was older than a lowered limit is promoted by the next collection" {
  var heap = new_heap(age_limit: 3)
  _ = build_in_root(edit heap, 0, [])
  for _ in 0..2 { _ = heap.collect() }

  heap.set_age_limit(1)
  expect state_of(heap, 0) == (:survivor_space, 1)
  expect heap.collect().objects_promoted == 1
  expect state_of(heap, 0) == (:old_space, 1)
}

test "lowering the limit and raising it again after each collection keeps an object young" {
  var heap = new_heap()
  _ = build_in_root(edit heap, 0, [:nil])
  for _ in 0..1_000 {
    _ = heap.collect()
    heap.set_age_limit(1)
    heap.set_age_limit(3)
  }

  expect heap.totals.objects_promoted == 0 and state_of(heap, 0) == (:survivor_space, 1)
  expect heap.collect().objects_promoted == 0
  expect heap.collect().objects_promoted == 1
  expect state_of(heap, 0) == (:old_space, 3)
}

test "lowering the limit again caps what's been promoted since, even if it has been packed" {
  (limit, is_packed) = (each(1, 2), each(false, true))
  var heap = new_heap(age_limit: 3)
  for root in 0..2 {
    heap.set_age_limit(3)
    _ = build_in_root(edit heap, root, [])
    for _ in 0..3 { _ = heap.collect() }

    // The second object slides to where the first one was capped.
    if root == 1 and is_packed {
      heap.set_root(0, :nil)
      expect heap.collect_full().objects_moved == 1
    }

    expect state_of(heap, root) == (:old_space, 3)
    heap.set_age_limit(limit)
    expect state_of(heap, root) == (:old_space, limit)
  }
}

test "an Object from before a full collection can still be followed" {
  var heap = new_heap(age_limit: 3)
  for root in 0..2 { _ = build_in_root(edit heap, root, []) }
  for _ in 0..3 { _ = heap.collect() }
  (dead, moved) = (in_root(heap, 0), in_root(heap, 1))
  heap.set_root(0, :nil)
  _ = heap.collect_full()

  heap.set_age_limit(1)
  expect heap.follow(dead) is none and heap.follow(moved) == in_root(heap, 1)
}
