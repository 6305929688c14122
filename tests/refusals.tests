// Objects that a heap has to refuse: its own that have moved, and those of another heap.

import promoter { Capacity, Config, Heap, Object, Problem, Value }
import ./helpers { build_in_root, in_root, new_heap, small_heap }

// An object at this address in another heap, which has had no collections.
fn stranger_at(address: Capacity) -> Object {
  var other = Heap.new(Config { young_words: 1, old_words: 0, roots: address - 1 })
  other.allocate(0, 0)
}

// The problem that each call that takes an Object has with it, apart from `follow`.
fn problems_with(edit heap: Heap, object: Object, holder: Object) -> List<Problem> {
  var problems = List<Problem>()
  _ = heap.header(object) catch problem { problems.push(problem) }
  _ = heap.place_of(object) catch problem { problems.push(problem) }
  _ = heap.field(object, 0) catch problem { problems.push(problem) }
  heap.set_field(object, 0, :number(1)) catch problem { problems.push(problem) }
  heap.set_field(holder, 0, :object(object)) catch problem { problems.push(problem) }
  heap.set_root(0, :object(object)) catch problem { problems.push(problem) }
  problems
}

test "every call refuses an object that has moved, and changes nothing" {
  var heap = small_heap()
  object = build_in_root(edit heap, 0, [:nil])
  for _ in 0..each(1, 2) { _ = heap.collect() }

  (holder, before) = (in_root(heap, 0), copy heap.words)
  expect problems_with(edit heap, object, holder) == [Problem.stale_object; 6]
  expect heap.words == before
}

test "a stale object is refused as stale, whatever the index" {
  var heap = new_heap()
  stale = heap.allocate(0, 1)
  _ = heap.collect()
  good = heap.allocate(0, 1)
  before = copy heap.words

  for index in [-1, 0, 1] {
    expect heap.field(stale, index) fails :stale_object
    expect heap.set_field(stale, index, :number(1)) fails :stale_object
  }

  for index in [-1, 1] {
    expect heap.field(good, index) fails :no_such_field
    expect heap.set_field(good, index, :number(1)) fails :no_such_field
  }

  expect heap.words == before
}

test "a bad index is refused ahead of a stale value" {
  var heap = new_heap()
  stale = Value.object(heap.allocate(0, 1))
  _ = heap.collect()
  good = heap.allocate(0, 1)

  for index in [-1, 1] {
    expect heap.set_field(good, index, stale) fails :no_such_field
  }

  expect heap.set_field(good, 0, stale) fails :stale_object
  for index in [-1, 16] { expect heap.set_root(index, stale) fails :no_such_root }
  expect heap.set_root(0, stale) fails :stale_object
}

test "a negative index is refused ahead of another heap's object, but no other index is" {
  var other = new_heap(), heap = new_heap()
  stranger = other.allocate(0, 1)

  expect heap.field(stranger, -1) fails :no_such_field
  expect heap.set_field(stranger, -1, :number(1)) fails :no_such_field
  for index in [0, 1] {
    expect heap.field(stranger, index) fails :no_such_object
    expect heap.set_field(stranger, index, :number(1)) fails :no_such_object
  }
}

test "the stale refusal doesn't say that the object has moved or died" {
  expect "{Problem.stale_object}" == "a collection has made the reference stale"
}

test "each other refusal says what's wrong" {
  expect "{Problem.nursery_full}" == "the nursery has no room for the object"
  expect "{Problem.object_too_large}" == "the object needs more words than young_words"
  expect "{Problem.no_such_object}" == "the object isn't in this heap"
  expect "{Problem.no_such_field}" == "the object has no such field"
  expect "{Problem.no_such_root}" == "the heap has no such root"
}

test "every call refuses another heap's object if there's none at that address" {
  var heap = small_heap()
  holder = build_in_root(edit heap, 0, [:number(1), :nil])
  before = copy heap.words

  for address in 1..40 {
    if address == holder.address { continue }
    expect problems_with(edit heap, stranger_at(address), holder) == [Problem.no_such_object; 6]
    expect heap.follow(stranger_at(address)) fails :no_such_object
    expect heap.words == before
  }
}

test "the header of a dead object in the emptied half isn't an object" {
  var heap = small_heap(), other = Heap.new(Config { young_words: 1, old_words: 0, roots: 1 })
  dead = heap.allocate(0, 1)
  _ = heap.collect()
  _ = other.collect()
  stranger = other.allocate(0, 0)
  expect stranger.address == dead.address

  holder = heap.allocate(0, 1)
  expect problems_with(edit heap, stranger, holder) == [Problem.no_such_object; 6]
}

test "follow refuses another heap's object unless the emptied half had one at that address" {
  var heap = small_heap()
  live = build_in_root(edit heap, 0, [:number(1), :nil])
  dead = heap.allocate(0, 0)
  _ = heap.collect()
  expect (live.address, dead.address, in_root(heap, 0).address) == (3, 6, 11)

  // This includes the header of the copy, and addresses past the end of the heap.
  for address in 1..40 {
    stranger = stranger_at(address)
    match address {
      3 => expect heap.follow(stranger) == in_root(heap, 0)
      6 => expect heap.follow(stranger) is none
      else => expect heap.follow(stranger) fails :no_such_object
    }
  }
}

test "follow doesn't read a forwarding pointer that's left from an earlier collection" {
  var heap = small_heap()
  _ = heap.allocate(0, 3)
  first = build_in_root(edit heap, 0, [])
  for _ in 0..3 { _ = heap.collect() }

  var other = small_heap()
  for _ in 0..2 { _ = other.collect() }
  _ = other.allocate(0, 3)
  stranger = other.allocate(0, 0)
  expect stranger.address == first.address
  expect heap.follow(stranger) fails :no_such_object
}
