// Finds the objects, young and old, that a chain of pointers leads to from a root.
//
// The marks are kept in a table that has an entry for each word of the heap. The objects whose
// fields are still to be scanned make a list, which is linked through their own entries. So a graph
// of any depth needs no stack, and each object is scanned once.

import ./word { Address, Header }

// Any other entry is a mark.
pub const unmarked: Address = 0

// No object can be at the last address.
const end_of_list: Address = (1 << 62) - 1

// Marks the objects that can be reached. The entries of the words in use have to start unmarked.
pub fn mark(words: [u64], edit table: [Address], roots_end: Address) {
  // The slots from `start` to `end` are the roots, and then the fields of one object at a time.
  var start: Address = word.first_address, end = roots_end, next = end_of_list
  loop {
    for slot in start..end {
      value = words[slot]
      if word.is_pointer(value) and table[value] == unmarked {
        table[value] = next
        next = Address(value)
      }
    }

    if next == end_of_list { return }
    (start, end) = (next + 1, next + Header.unpack(words[next]).words())
    next = table[next]
  }
}
