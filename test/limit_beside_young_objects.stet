// Changes the age limit millions of times between a few collections. It would take minutes if each
// lowering went over the young words in use.

import promoter { Config, Copying, Heap }
import ../tests/helpers { object_in }

const young_words = 262_144
const cells = 100_000

fn check_time(start: MonotonicTime) {
  if Clock.monotonic() - start > 5s { panic("changing the limit took too long") }
}

fn change_before_each_allocation(copying: Copying) {
  var heap = Heap.new(Config { young_words, old_words: 65_536, copying })
  start = Clock.monotonic()
  for index in 0..2_000_000 {
    heap.set_age_limit(if index % 2 == 0 { 3 } else { 1 })
    object = heap.allocate_collecting(0, 3)
    heap.set_root(0, :object(object))
    if index % 1_000 == 0 { check_time(start) }
  }

  Console.print("{copying.name}, before each allocation: {Clock.monotonic() - start}")
  totals = heap.totals
  if (totals.collections, totals.full_collections) != (30, 0) { panic("wrong collections") }
  if (totals.bytes_copied, totals.objects_promoted) != (960, 29) { panic("wrong copies") }
}

fn check_ages(heap: Heap, age: Int) {
  var next = heap.root(0)
  for index in 0..cells {
    cell = object_in(next)
    if heap.header(cell).age != age { panic("cell {index} should have age {age}") }
    next = heap.field(cell, 0)
  }
}

fn change_beside_survivors(copying: Copying) {
  var heap = Heap.new(Config { young_words, old_words: young_words, copying })
  for _ in 0..cells {
    cell = heap.allocate(0, 1)
    heap.set_field(cell, 0, heap.root(0))
    heap.set_root(0, :object(cell))
  }

  for _ in 0..2 { _ = heap.collect() }

  start = Clock.monotonic()
  for index in 0..1_000_000 {
    heap.set_age_limit(1)
    heap.set_age_limit(3)
    if index % 1_000 == 0 { check_time(start) }
  }

  Console.print("{copying.name}, beside survivors: {Clock.monotonic() - start}")
  check_ages(heap, 1)
  if heap.collect().objects_promoted != 0 { panic("no cell should be promoted yet") }
  check_ages(heap, 2)
  heap.set_age_limit(1)
  check_ages(heap, 1)
  if heap.collect().objects_promoted != cells { panic("every cell should be promoted") }
}

fn main() {
  for copying in Copying.all {
    change_before_each_allocation(copying)
    change_beside_survivors(copying)
  }
}
