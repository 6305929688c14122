// Building object graphs, and reading them back.

import promoter { Header, Number }
import ./helpers { build_in_root, in_root, small_heap }

test "a new object has its tag and size, an age of 0 and fields that are nil" {
  var heap = small_heap()
  object = heap.allocate(7, 2)
  expect heap.header(object) == Header { tag: 7, size: 2, age: 0 }
  expect heap.field(object, 0) == :nil and heap.field(object, 1) == :nil
}

test "fields and roots hold numbers and objects" {
  var heap = small_heap()
  pair = heap.allocate(1, 2)
  leaf = heap.allocate(2, 0)
  heap.set_field(pair, 0, :number(-5))
  heap.set_field(pair, 1, :object(leaf))
  heap.set_root(1, :object(pair))

  expect heap.field(pair, 0) == :number(-5) and heap.field(pair, 1) == :object(leaf)
  expect heap.root(0) == :nil and heap.root(1) == :object(pair)
}

test "any number stays as it was stored, through each space" (number: Number) {
  var heap = small_heap()
  object = build_in_root(edit heap, 0, [:number(number)])
  heap.set_root(1, heap.field(object, 0))

  for _ in 0..=heap.config.age_limit {
    expect heap.root(1) == :number(number)
    expect heap.field(in_root(heap, 0), 0) == :number(number)
    _ = heap.collect()
  }
}

test "the nursery can be filled to its last word, and no further" {
  var heap = small_heap()
  expect heap.allocate(0, each(8, 0xffff_ffff)) fails :object_too_large
  _ = heap.allocate(0, 7)
  expect heap.allocate(0, 0) fails :nursery_full
}

test "an index that's out of range is refused, and changes nothing" {
  var heap = small_heap()
  object = heap.allocate(0, 2)
  before = copy heap.words
  index = each(Int.min_value(), -1, 2, Int.max_value())

  expect heap.field(object, index) fails :no_such_field
  expect heap.set_field(object, index, :number(1)) fails :no_such_field
  expect heap.root(index) fails :no_such_root
  expect heap.set_root(index, :number(1)) fails :no_such_root
  expect heap.words == before
}

test "another heap's object can't be used to point into the middle of one, or past the last" {
  var other = small_heap(), heap = small_heap()
  _ = other.allocate(0, each(0, 5))
  stranger = other.allocate(0, 0)
  _ = heap.allocate(0, 3)
  expect heap.set_root(0, :object(stranger)) fails :no_such_object
}
