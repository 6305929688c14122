// Copying the young objects.

import promoter { Config, Header, Heap, Stats }
import ./helpers { build, build_in_root, in_root, new_heap }

test "a live object is copied to the survivor space, and a dead one isn't" {
  var heap = new_heap(young_words: 12, old_words: 12)
  dead = build(edit heap, 1, [:number(1)])
  live = build(edit heap, 2, [:number(2), :nil])
  heap.set_root(0, :object(live))
  expect heap.place_of(live) == :nursery

  expect heap.collect() == Stats { collections: 1, objects_copied: 1, bytes_copied: 24 }
  moved = in_root(heap, 0)
  expect heap.place_of(moved) == :survivor_space
  expect heap.header(moved) == Header { tag: 2, size: 2, age: 1 }
  expect heap.field(moved, 0) == :number(2)
  expect heap.follow(live) == moved and heap.follow(moved) == moved and heap.follow(dead) is none
}

test "follow gives the same answers until the next collection, whatever else is called" {
  var heap = new_heap(young_words: 12, old_words: 12)
  config = heap.config
  (live, dead) = (build_in_root(edit heap, 0, [:nil]), build(edit heap, 1, []))
  _ = heap.collect()
  moved = in_root(heap, 0)

  newer = build_in_root(edit heap, 0, [:object(moved); 9])
  heap.set_field(moved, 0, :object(newer))
  expect heap.follow(live) == moved and heap.follow(dead) is none
  expect heap.config == config
}

test "an object that's shared, or in a cycle, is copied once" {
  var heap = new_heap(young_words: 12, old_words: 12)
  inner = build_in_root(edit heap, 0, [:nil])
  outer = build_in_root(edit heap, 1, [:object(inner), :object(inner)])
  heap.set_field(inner, 0, :object(outer))

  expect heap.collect().objects_copied == 2
  expect heap.field(in_root(heap, 0), 0) == heap.root(1)
  expect heap.field(in_root(heap, 1), each(0, 1)) == heap.root(0)
}

test "a number that equals an object's address isn't a pointer" {
  var heap = new_heap(young_words: 12, old_words: 12)
  dead = build(edit heap, 0, [])
  heap.set_root(0, :number(dead.address))
  expect heap.collect().objects_copied == 0
  expect heap.root(0) == :number(dead.address)
}

test "an Object from before a collection is refused, even when its address is used again" {
  var heap = new_heap(young_words: 12, old_words: 12)
  object = build_in_root(edit heap, 0, [])
  _ = heap.collect()
  expect heap.header(object) fails :stale_object

  _ = heap.collect()
  expect in_root(heap, 0).address == object.address
  expect heap.set_root(1, :object(object)) fails :stale_object
  expect heap.follow(object) fails :stale_object
}

test "a saved copy of a heap isn't touched by the first one's writes and collections" {
  var heap = new_heap()
  object = build(edit heap, 0, [:number(1)])
  saved = copy heap

  heap.set_field(object, 0, :number(2))
  _ = heap.collect()
  expect heap.field(object, 0) fails :stale_object
  expect saved.field(object, 0) == :number(1) and saved.totals.collections == 0
}

test "a full nursery can all survive, and its words are reused once it's dead" {
  var heap = new_heap(young_words: 12, old_words: 12)
  _ = build_in_root(edit heap, 0, [:number(9); 11])
  expect heap.collect().bytes_copied == 96
  expect heap.allocate(0, 0) fails :nursery_full

  heap.set_root(0, :nil)
  _ = heap.collect()
  expect heap.field(heap.allocate(0, 11), 10) == :nil
  expect heap.totals == Stats { collections: 2, objects_copied: 1, bytes_copied: 96 }
}

test "a heap with no words can be collected" {
  var heap = new_heap(young_words: 0, old_words: 0, roots: 0)
  expect heap.collect() == Stats { collections: 1 }
}

test "unless it's told otherwise, a heap copies in bulk" {
  expect Heap.new(Config { young_words: 12, old_words: 12 }).config
    == Config { young_words: 12, old_words: 12, age_limit: 3, roots: 16, copying: :bulk }
}
