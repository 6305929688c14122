// Why the marker finds the objects that a root leads to, and no others.

part of marker

// Each mark is on an object that a root leads to.
spec fn has_only_rooted(image: Image, table: [Address]) -> Bool {
  table.size == image.words.size and every address, entry in table {
    if image.is_in_a_space(address) and entry != unmarked {
      image.is_object(address) and image.is_rooted(address)
    }
  }
}

// The list that begins at `next` has the objects of `waiting`, last first, and they're all marked.
spec fn is_list(image: Image, table: [Address], next: Int, waiting: [Int]) -> Bool {
  next == (waiting.last() else end_of_list) and every at, object in waiting {
    0 < object < table.size
      and image.is_in_a_space(object)
      and table[object] == if at == 0 { end_of_list } else { waiting[at - 1] }
  }
}

// Each pointer from `start` to `end` leads to a marked object.
spec fn is_scanned(image: Image, table: [Address], start: Int, end: Int) -> Bool {
  end <= image.words.size and 0 <= start and every slot in start..end {
    value = image.words[slot]
    if word.is_pointer(value) { value < table.size and table[value] != unmarked }
  }
}

// Each marked object's fields have been scanned, unless it's waiting or is the one at `current`.
spec fn is_closed(image: Image, table: [Address], waiting: [Int], current: Int) -> Bool {
  table.size == image.words.size and every object, entry in table {
    if image.is_in_a_space(object) and entry != unmarked and object != current {
      waiting.has(object)
        or is_scanned(image, table, object + 1, object + word.words_of(image.words[object]))
    }
  }
}

// The slots are the roots, or the fields of an object that a root leads to.
spec fn are_rooted_slots(image: Image, start: Int, end: Int) -> Bool {
  (start == word.first_address and end == image.roots_end)
    or (image.is_object(start - 1)
      and image.is_rooted(start - 1)
      and end == start - 1 + word.words_of(image.words[start - 1]))
}

proof fn slot_is_rooted(image: Image, start: Int, end: Int, slot: Int) {
  require image.is_laid_out_and_sound()
    and are_rooted_slots(image, start, end)
    and start <= slot < end
  claim slot < image.words.size and image.is_in_use(slot)
  claim image.is_rooted(Int(image.words[slot]))

  if end == image.roots_end {
    path_is_rooted(image, SlotPath { slots: [slot] }, Int(image.words[slot]))
  } else {
    field_is_rooted(image, start - 1, slot)
  }
}

// Once nothing is left to scan, every step of a path from a root is on a marked object.
proof fn path_is_marked(image: Image, table: [Address], slots: [Int]) {
  require image.is_laid_out_and_sound() and image.is_path(slots)
  require slots.size > 0 and slots[0] < image.roots_end
  require is_scanned(image, table, 1, image.roots_end) and is_closed(image, table, [], 0)
  claim is_scanned(image, table, slots[slots.size - 1], slots[slots.size - 1] + 1)

  if slots.size > 1 { path_is_marked(image, table, slots[..slots.size - 1]) }
}

proof fn marking_is_complete(image: Image, table: [Address]) {
  require image.is_laid_out_and_sound() and has_only_rooted(image, table)
  require is_scanned(image, table, 1, image.roots_end) and is_closed(image, table, [], 0)
  claim image.is_marked_in(table)

  prove every object in 0..table.size {
    if image.is_in_a_space(object) and image.is_rooted(object) { table[object] != unmarked }
  } by {
    prove every path: SlotPath {
      if image.leads_to(path, object) and path.slots[0] < image.roots_end {
        table[object] != unmarked
      }
    } by {
      path_is_marked(image, table, path.slots)
    }
  }
}
