// The helpers that only tests use. `import ./helpers` gives these and those of helpers.stet.

import promoter { AgeLimit, Capacity, Config, Copying }

// A test that calls this runs once for each way of copying.
pub fn new_heap(
  young_words: Capacity = 64,
  old_words: Capacity = 16,
  age_limit: AgeLimit = 3,
  roots: Capacity = 16,
) -> Heap {
  Heap.new(Config { young_words, old_words, age_limit, roots, copying: each(Copying.all) })
}

// The roots are at 1 and 2, the young halves start at 3 and 11, and old space is from 19 to 27.
pub fn small_heap() -> Heap { new_heap(young_words: 8, old_words: 8, roots: 2) }

// Makes an object with these fields.
pub fn build(edit heap: Heap, tag: u8, fields: [Value]) -> Object {
  object = heap.allocate(tag, u32(fields.size))
  for index, value in fields { heap.set_field(object, index, value) }
  object
}

// Makes an object with these fields, and puts it in a root.
pub fn build_in_root(edit heap: Heap, root: Int, fields: [Value]) -> Object {
  object = build(edit heap, 0, fields)
  heap.set_root(root, :object(object))
  object
}
