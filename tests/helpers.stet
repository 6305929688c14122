// Reads objects back, for these tests and for the scripts in test/.

import promoter { Heap, Object, Value }

pub fn object_in(value: Value) -> Object {
  :object(object) = value else panic("the value should be an object")
  object
}

pub fn in_root(heap: Heap, root: Int) -> Object { object_in(heap.root(root)) }
