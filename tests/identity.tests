// Telling whether two references lead to the same object.

import promoter { Object }
import ./helpers { build_in_root, in_root, new_heap }

test "two references are equal just when they lead to the same object" {
  var heap = new_heap(young_words: 8, old_words: 8, age_limit: 2)
  shared_object = build_in_root(edit heap, 0, [])
  heap.set_root(1, :object(shared_object))
  _ = build_in_root(edit heap, 2, [])

  // They're in the nursery, then in the survivor space, and then in old space.
  for _ in 0..3 {
    expect heap.root(0) == heap.root(1) and heap.root(0) != heap.root(2) and heap.root(3) == :nil
    expect Set<Object>.of([0, 1, 2].map(root => in_root(heap, root))).size == 2
    _ = heap.collect()
  }
}
