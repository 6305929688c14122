// Finds the objects, young and old, that a chain of pointers leads to from a root.
//
// The marks are kept in a table that has an entry for each word of the heap. The objects whose
// fields are still to be scanned make a list, which is linked through their own entries. So a graph
// of any depth needs no stack, and each object is scanned once.

part proofs/marks

import ./image { Image, SlotPath, field_is_rooted, path_is_rooted }
import ./word { Address, Header }

// Any other entry is a mark.
pub const unmarked: Address = 0

// No object can be at the last address.
const end_of_list: Address = word.last_address

// Marks the objects that can be reached. `image` is the heap, which only the proofs need.
pub fn mark(words: [u64], edit table: [Address], roots_end: Address, image: ProofOnly<Image>) {
  proved require image.words == words
    and image.roots_end == roots_end
    and image.is_laid_out_and_sound()
  proved require table.size == words.size and every address, entry in table {
    if image.is_in_a_space(address) { entry == unmarked }
  }

  claim image.is_marked_in(table)
  claim terminates
  claim never panics

  // The slots from `start` to `end` are the roots, and then the fields of one object at a time.
  var start: Address = word.first_address, end = roots_end, next = end_of_list
  spec var waiting: [Int] = []
  loop {
    invariant has_only_rooted(image, table) and is_list(image, table, next, waiting)
    invariant are_rooted_slots(image, start, end) and is_closed(image, table, waiting, start - 1)
    invariant start == word.first_address or is_scanned(image, table, word.first_address, roots_end)
    decreases table.count_of(unmarked) + waiting.size

    spec work = table.count_of(unmarked) + waiting.size
    for slot in start..end {
      invariant has_only_rooted(image, table) and is_list(image, table, next, waiting)
      invariant is_closed(image, table, waiting, start - 1)
        and is_scanned(image, table, start, slot)
      invariant start == word.first_address
        or is_scanned(image, table, word.first_address, roots_end)
      invariant table.count_of(unmarked) + waiting.size == work

      proof slot_is_rooted(image, start, end, slot)
      value = words[slot]
      if word.leads_to_object(value) and table[value] == unmarked {
        table[value] = next
        next = Address(value)
        spec waiting = waiting + [next]
      }
    }

    // Only the objects on the list have fields that are still to be scanned.
    prove is_closed(image, table, waiting, 0)
    if next == end_of_list { break }
    (start, end) = (next + 1, next + Header.unpack(words[next]).words())
    next = table[next]
    spec waiting = waiting[..waiting.size - 1]
  }

  proof marking_is_complete(image, table)
}
