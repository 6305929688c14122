// The helpers that only tests use. `import ./helpers` gives these and those of helpers.stet.

// Makes an object with these fields.
pub fn build(edit heap: Heap, tag: u8, fields: [Value]) -> Object {
  object = heap.allocate(tag, u32(fields.size))
  for index, value in fields { heap.set_field(object, index, value) }
  object
}

// Makes an object with these fields, and puts it in a root.
pub fn build_in_root(edit heap: Heap, root: Int, fields: [Value]) -> Object {
  object = build(edit heap, 0, fields)
  heap.set_root(root, :object(object))
  object
}
