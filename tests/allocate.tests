// The allocation that collects. test/queue.stet runs it for two million cells.

import promoter { Header, Heap }
import ./helpers { build_in_root, in_root, new_heap }

// Puts a new object of four words in a root, and collects first if it must.
fn keep_collecting(edit heap: Heap, root: Int) {
  object = heap.allocate_collecting(0, 3)
  heap.set_root(root, :object(object))
}

fn collections(heap: Heap) -> (Int, Int) { (heap.totals.collections, heap.totals.full_collections) }

test "an object that fits, or never could, is answered with no collection" {
  var heap = new_heap(young_words: 8, old_words: 8, age_limit: 2)
  first = heap.allocate_collecting(7, 3)
  _ = heap.allocate_collecting(0, 3)
  before = copy heap.words

  expect heap.allocate_collecting(0, each(8, 0xffff_ffff)) fails :object_too_large
  expect heap.words == before and collections(heap) == (0, 0)
  expect heap.header(first) == Header { tag: 7, size: 3, age: 0 }
}

test "a heap runs out of memory, and recovers when a root is cleared" {
  var heap = new_heap(young_words: 8, old_words: 8, age_limit: 2)
  for root in 0..4 { keep_collecting(edit heap, root) }
  expect collections(heap) == (2, 0)

  expect keep_collecting(edit heap, 4) fails :nursery_full
  expect collections(heap) == (5, 1) and heap.totals.promotions_undone() == 4

  expect heap.allocate_collecting(0, 8) fails :object_too_large
  expect collections(heap) == (5, 1)

  heap.set_root(0, :nil)
  keep_collecting(edit heap, 4)
  expect collections(heap) == (7, 2)
  expect (heap.totals.bytes_reclaimed, heap.totals.bytes_moved) == (32, 32)
}

test "a promotion undone for either reason brings a full collection, even if the object now fits" {
  var heap = new_heap(young_words: 8, old_words: each(3, 4), age_limit: 1)
  for root in 0..2 { keep_collecting(edit heap, root) }
  if heap.config.old_words == 3 { heap.set_root(1, :nil) }

  _ = heap.allocate_collecting(0, 3)
  expect collections(heap) == (2, 1)
}

test "the order of the roots can decide whether an allocation is refused" {
  (small_root, large_root) = each((0, 1), (1, 0))
  var heap = new_heap(young_words: 8, old_words: 6, age_limit: 1)
  _ = build_in_root(edit heap, small_root, [])
  _ = build_in_root(edit heap, large_root, [:nil; 5])

  if small_root == 0 {
    expect heap.allocate_collecting(0, 2) fails :nursery_full
    expect heap.words_in(:old_space) == 1
  } else {
    _ = heap.allocate_collecting(0, 2)
    expect heap.words_in(:old_space) == 6
  }

  expect collections(heap) == (2, 1)
}

test "when live objects overfill old space, every round runs a full collection" {
  var heap = new_heap(young_words: 8, old_words: 4, age_limit: 1)
  for root in 0..2 { _ = build_in_root(edit heap, root, [:nil; 3]) }
  for _ in 0..3 { _ = heap.allocate_collecting(0, 3) }

  totals = heap.totals
  expect collections(heap) == (6, 3)
  expect (totals.objects_promoted, totals.promotions_undone(), totals.bytes_reclaimed) == (1, 6, 0)
}

test "an Object can be followed if the allocation ran just one minor collection" {
  var heap = new_heap(young_words: 8, old_words: 8, age_limit: 2)
  a = build_in_root(edit heap, 0, [:nil, :nil, :nil])
  b = heap.allocate(0, 3)

  _ = heap.allocate_collecting(0, 3)
  expect collections(heap) == (1, 0)

  survivor = in_root(heap, 0)
  expect heap.follow(a) == survivor and heap.follow(b) is none
  expect heap.place_of(survivor) == :survivor_space and heap.header(survivor).age == 1
}

test "only an old Object can be followed if the allocation ended with a full collection" {
  var heap = new_heap(young_words: 8, old_words: 8, age_limit: 1)
  for root in 0..2 {
    keep_collecting(edit heap, root)
    expect heap.collect().objects_promoted == 1
  }

  (c, d) = (in_root(heap, 0), in_root(heap, 1))
  heap.set_root(0, :nil)
  e = build_in_root(edit heap, 2, [:nil, :nil, :nil])
  _ = heap.allocate(0, 3)

  _ = heap.allocate_collecting(0, 3)
  expect collections(heap) == (4, 1)

  moved = in_root(heap, 1)
  expect heap.follow(c) is none and heap.follow(d) == moved
  expect moved.address == heap.words.size - heap.config.old_words
  expect heap.follow(e) fails :stale_object
}
