import ./space { Space }

// The addresses that get a mark. The first two words after nil's are the roots.
fn marked(roots: [u64; 2], objects: [u64]) -> List<Int> {
  words = [word.nil, roots[0], roots[1]] + objects
  var table = List<Address>.filled(words.size, unmarked)
  var young = Space.new(3, objects.size)
  _ = young.reserve(objects.size)
  old_space = Space.new(young.end, 0)
  spec image = Image { words, roots_end: 3, young, old_space, age_limit: 1 }
  mark(words, edit table, 3, proof_only(image))
  List.filled_by(words.size, address => address).filter(address => table[address] != unmarked)
}

fn object(fields: [u64]) -> List<u64> {
  [Header { tag: 0, size: u32(fields.size), age: 0 }.pack()] + fields
}

test "an object is marked just when a chain of pointers leads to it from a root" {
  // These are at 3, 6, 8, 9 and 11.
  objects = object([9, 8]) + object([3]) + object([]) + object([11]) + object([])
  expect marked([word.nil, word.nil], objects).is_empty()
  expect marked([8, 9], objects) == [8, 9, 11]
  expect marked([word.nil, 3], objects) == [3, 8, 9, 11]
}

test "a cycle is marked only if a root leads into it" {
  objects = object([5]) + object([3]) + object([7])
  expect marked([5, 5], objects) == [3, 5]
  expect marked([7, word.nil], objects) == [7]
}

test "a number that equals an object's address doesn't mark it" {
  expect marked([3, word.pack_number(5)], object([word.pack_number(5)]) + object([])) == [3]
}
