// What a full collection makes of a heap's words. It's all for claims, and is never built.

part of image

// Whether a chain of pointers leads to the object from a root.
pub spec fn Image.is_rooted(self, object: Int) -> Bool {
  opaque

  any path: SlotPath { @leads_to(path, object) and path.slots[0] < @roots_end }
}

// The roots and the spaces are in the heap, in that order, and the heap is sound.
pub spec fn Image.is_ready(self) -> Bool {
  0 < @roots_end <= @young.start
    and @young.end <= @old_space.start
    and @old_space.end <= @words.size
    and @is_sound()
}

pub spec fn Image.is_in_a_space(self, address: Int) -> Bool {
  @young.has(address) or @old_space.has(address)
}

// The table has a mark for each object that a root leads to, and for no other word of either space.
pub spec fn Image.is_marked_in(self, table: [Address]) -> Bool {
  table.size == @words.size and every address, entry in table {
    if @is_in_a_space(address) {
      (entry != 0) == @is_rooted(address) and if entry != 0 { @is_object(address) }
    }
  }
}

pub proof fn path_is_rooted(image: Image, path: SlotPath, object: Int) {
  require image.leads_to(path, object) and path.slots[0] < image.roots_end
  claim image.is_rooted(object)
}

pub proof fn field_is_rooted(image: Image, object: Int, field: Int) {
  require image.is_rooted(object) and image.is_object(object) and 0 < object
  require object < field < min(object + word.words_of(image.words[object]), image.words.size)
  claim image.is_rooted(Int(image.words[field]))

  prove every path: SlotPath {
    if image.leads_to(path, object) and path.slots[0] < image.roots_end {
      image.is_rooted(Int(image.words[field]))
    }
  } by {
    longer = SlotPath { slots: path.slots + [field] }
    prove image.is_path(longer.slots)
    path_is_rooted(image, longer, Int(image.words[field]))
  }
}
