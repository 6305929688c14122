// Promoting objects, and undoing that when old space runs out.

import promoter { FailedPromotion, Stats }
import ./helpers { build, build_in_root, in_root, new_heap, object_in }

test "an object is promoted by the collection that brings it to the age limit" {
  age_limit = each(1, 2, 3)
  var heap = new_heap(young_words: 32, old_words: 8, age_limit: age_limit)
  _ = build_in_root(edit heap, 0, [:number(4)])

  for age in 1..=age_limit {
    expect heap.collect().objects_promoted == Int(age == age_limit)
    expect heap.header(in_root(heap, 0)).age == age
  }

  // From then on it stays where it is, and gets no older.
  object = in_root(heap, 0)
  expect heap.collect() == Stats { collections: 1 }
  expect heap.root(0) == :object(object) and heap.follow(object) == object
  expect heap.place_of(object) == :old_space and heap.header(object).age == age_limit
  expect heap.field(object, 0) == :number(4)
}

test "old space runs out partway through a collection, and a smaller object still fits" {
  var heap = new_heap(young_words: 32, old_words: 5, age_limit: 1)
  first = build_in_root(edit heap, 0, [:number(1), :number(2)])
  second = build_in_root(edit heap, 1, [:number(3), :number(4)])
  third = build_in_root(edit heap, 2, [:number(5)])

  expect heap.collect() == Stats {
    collections: 1,
    objects_copied: 3,
    bytes_copied: 64,
    objects_promoted: 2,
    bytes_promoted: 40,
    undone_old_space_full: 1,
    last_failure: FailedPromotion {
      reason: :old_space_full,
      tag: 0,
      words_needed: 3,
      words_free: 2,
    },
  }

  places =
    [first, second, third].map(object => heap.place_of(heap.follow(object) else panic("it's live")))
  expect places == [:old_space, :survivor_space, :old_space]
  expect heap.words_in(:old_space) == 5 and heap.words_in(:survivor_space) == 3
  expect heap.field(in_root(heap, 1), 1) == :number(4)
}

test "an undone object stays a survivor with its age capped, and leaves no trace in old space" {
  (old_words, age_limit) = (each(0, 2), each(1, 2, 3))
  var heap = new_heap(young_words: 32, old_words: old_words, age_limit: age_limit)
  _ = build_in_root(edit heap, 0, [:number(1), :number(2)])

  for collections in 1..=6 {
    _ = heap.collect()
    object = in_root(heap, 0)
    expect heap.place_of(object) == :survivor_space
    expect heap.header(object).age == min(collections, age_limit)
    expect heap.words_in(:old_space) == 0
      and heap.words.last_items(old_words).all(word => word == 0)
  }

  expect heap.totals.undone_larger_than_old_space == 7 - age_limit
  expect heap.totals.promotions_undone() == 7 - age_limit
  expect heap.totals.last_failure?.reason == :larger_than_old_space
}

test "an old object keeps a young one alive for as long as it points to it" {
  var heap = new_heap(young_words: 32, old_words: 2, age_limit: 1)
  _ = build_in_root(edit heap, 0, [:nil])
  _ = heap.collect()
  parent = in_root(heap, 0)
  heap.set_field(parent, 0, :object(build(edit heap, 9, [])))

  for _ in 0..3 {
    expect heap.collect().objects_copied == 1
    expect heap.header(object_in(heap.field(parent, 0))).tag == 9
  }

  heap.set_field(parent, 0, :nil)
  expect heap.collect().objects_copied == 0
}

test "an object that's promoted before its child keeps that child alive" {
  var heap = new_heap(young_words: 32, old_words: 8, age_limit: 3)
  _ = build_in_root(edit heap, 0, [:nil])
  for _ in 0..2 { _ = heap.collect() }
  heap.set_field(in_root(heap, 0), 0, :object(build(edit heap, 9, [])))

  for age in 1..=3 {
    _ = heap.collect()
    child = object_in(heap.field(in_root(heap, 0), 0))
    expect heap.header(child).tag == 9 and heap.header(child).age == age
  }
}
