// Pushes two million cells through a short queue. Most of them are promoted before they die, so
// this runs out of memory unless old space is reclaimed.

import promoter { Config, Copying, Heap }
import ../tests/helpers { in_root }

const count = 2_000_000
const kept = 1_000

const head_root = 0
const tail_root = 1
const next_field = 0
const number_field = 1

fn push(edit heap: Heap, number: Int) {
  cell = heap.allocate_collecting(0, 3)
  heap.set_field(cell, number_field, :number(number))
  if heap.root(tail_root) is :object(tail) {
    heap.set_field(tail, next_field, :object(cell))
  } else {
    heap.set_root(head_root, :object(cell))
  }

  heap.set_root(tail_root, :object(cell))
}

// Drops the head, and checks that it had this number.
fn pop(edit heap: Heap, number: Int) {
  head = in_root(heap, head_root)
  if heap.field(head, number_field) != :number(number) { panic("cell {number} has changed") }
  heap.set_root(head_root, heap.field(head, next_field))
}

fn main() {
  for copying in Copying.all {
    var heap = Heap.new(Config { young_words: 6_000, old_words: 65_536, age_limit: 2, copying })
    for number in 0..count {
      push(edit heap, number)
      if number >= kept { pop(edit heap, number - kept) }
    }

    for number in count - kept..count { pop(edit heap, number) }
    if heap.root(head_root) != :nil { panic("the queue has too many cells") }
  }
}
